test "a field counts anywhere in the paragraph below a From line, however it's spaced" {
  above = each("", "broken\n", ">From root\n", " indented\n")
  field = each("Subject:u", "Subject:", "X-Status : F", "X-Status: F")
  text = "Subject: Old\n\nHi\n\nFrom root\n{above}{field}\n\nHidden\n"
  expect may_hide_another(text.replace("\n", each("\n", "\r\n")))
}

test "a field doesn't count above the From line, or in a later paragraph" {
  text = "Subject: Old\n\nNote: one\nFrom here on\nit's easy: really.\n\nNote: two\n"
  expect not may_hide_another(text.replace("\n", each("\n", "\r\n")))
}
