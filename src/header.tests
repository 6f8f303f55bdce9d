test "a field has the lines that continue it, and the header ends at an empty line" {
  expect fields("A: 1\n 2\n\t3\nbroken\nB:4\n\nC: 5\n").map(field => field.utf8_lossy())
    == ["A: 1\n 2\n\t3", "broken", "B:4"]
  expect fields("A: 1\r\n\r\n B: 2\r\n").size == 1
  expect fields("A: no line ending").size == 1
  expect fields(each("", "\nA: 1\n", "\r\nA: 1\n")).is_empty()
}

test "a name's values come in the header's order, whatever the case of its letters" {
  found = values(fields("To: a\nTo\nX-To: b\nto :c\n d\n\nTo: e\n"), "TO")
  expect found.map(value => value.utf8_lossy()) == [" a", "c\n d"]
  expect found.last()?.utf8_lossy() == "c\n d"
}
