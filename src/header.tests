test "a field has the lines that continue it, and the header ends at an empty line" {
  expect fields("A: 1\n 2\n\t3\nbroken\nB:4\n\nC: 5\n").map(field => field.utf8_lossy())
    == ["A: 1\n 2\n\t3", "broken", "B:4"]
  expect fields("A: 1\r\n\r\n B: 2\r\n").size == 1
  expect fields("A: no line ending").size == 1
  expect fields(each("", "\nA: 1\n", "\r\nA: 1\n")).is_empty()
}

test "the subject is the first one, unfolded and decoded" {
  expect subject(fields("subject: One\r\n two\r\nSubject: Three\r\n\r\n")) == "One two"
  expect subject(fields("Subject: =?utf-8?q?Ca?=\n =?utf-8?q?f=C3=A9?=\n\n")) == "Café"
  expect subject(fields("To: ann\n\nSubject: In the body\n")) == ""
}
