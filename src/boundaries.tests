test "a From line may hide a message if any line of its paragraph is a field, however spaced" {
  above = each("", "broken\n", ">From root\n", " indented\n")
  field = each("Subject:u", "Subject:", "X-Status : F", "X-Status: F")
  text = "Subject: Old\n\nHi\n\nFrom root\n{above}{field}\n\nHidden\n"
  expect may_hide_another(text.replace("\n", each("\n", "\r\n")))
}

test "a From line hides no message if the fields are above it, or in a later paragraph" {
  text = "Subject: Old\n\nNote: one\nFrom here on\nit's easy: really.\n\nNote: two\n"
  expect not may_hide_another(text.replace("\n", each("\n", "\r\n")))
}

const from_line = "From bob@example.com Thu Jan  7 08:00:00 2027"

test "a dated From line may hide a message at the end of another line" {
  before = each("Hi", " ", "To: ", "> Hi", "Sent From ", "From her", "\u{feff}", "\0\0")
  text = "Subject: Old\n\n{before}{from_line}\nX-Status: F\n\nHidden\n"
  expect may_hide_another(text.replace("\n", each("\n", "\r\n")))
}

test "a From line with no date that can be read may hide a message at the end of another line" {
  line = each(
    "HiFrom bob@example.com",
    "Subject: NeFrom bob@example.com",
    "Subject: From bob@example.com Thu Jan  7 08:00:00 PST 2027",
  )
  expect may_hide_another("{line}\nTo: ann@example.com\n\nHi\n")
}

test "a stray CR raises no doubt, unless a From line is before it and a field after it" {
  expect may_hide_another("Subject: Old\n\nxFrom 0:0 0000\r!:\n")
  expect not may_hide_another("Subject: Old\n\nNote: one\rFrom here on\rit's easy\r\r\n")
}

test "a From line that's quoted, or is only a subject's last words, hides no message" {
  line = each(
    ">>{from_line}",
    "> > {from_line}",
    "X-Mailbox-Line: {from_line}",
    "Subject: News From bob@example.com",
    "Subject: News From Paris",
  )
  expect not may_hide_another("{line}\nTo: ann@example.com\n\nHi\n")
}

test "any one of the usual fields makes a header" {
  name = each("Date", "From", "Message-ID", "Received", "Return-Path", "Status", "TO", "x-uid")
  expect not may_be_fragment(
    :empty_line,
    header.fields("broken\n{name}{each(":", " :")} 1\n\nHi\n"),
  )
  expect may_be_fragment(:empty_line, header.fields("{name}\n\n{name}: 1\n"))
}
