fn rule(line_number: Size, action: Action, test: Test, written: Str) -> Rule {
  is_domain = test is :from | :to and written.starts_with("@")
  value = if is_domain { written[1..] } else { written }
  Rule { line_number, action, pattern: Pattern { test, value, is_domain } }
}

fn refusal(contents: [u8]) -> (Size, Mistake)? {
  _ = parse("rules", contents) catch e { return (e.line_number, e.mistake) }
  none
}

test "a rule is two words and the rest of the line, and every line is counted" {
  text =
    "\u{feff}# mine\r\n\r\n  keep\tsubject  Invoice  FÜR # 2 \r\n \t# keep\n \nbulk has List-Id"
  expect parse("rules", text)
    == [rule(3, :keep, :subject, "invoice  fÜr # 2"), rule(6, :bulk, :has, "list-id")]
}

test "a rules file may have no rules in it" {
  expect parse("rules", each("", "\u{feff}", "\n", "#", " \t\r\n")).is_empty()
}

test "a rule may pair any action with any test" {
  (action, test) = (each(Action.all), each(Test.all))
  value = each("@bank.example", "ann+x@host", "é@é.example")
  expect parse("rules", "\u{feff}{action.name} {test.name} {value}\n")
    == [rule(1, action, test, value)]
}

test "the first bad line is the one that's named" {
  (line, mistake) = each(
    ("kept to a@b.example", Mistake.unknown_action),
    ("Keep to a@b.example", Mistake.unknown_action),
    ("\u{feff}keep to a@b.example", Mistake.unknown_action),
    ("keep", Mistake.unknown_test),
    ("keep To a@b.example", Mistake.unknown_test),
    ("bulk body offer", Mistake.unknown_test),
    ("keep subject", Mistake.no_value),
    ("bulk label \t\r", Mistake.no_value),
    ("drop subject", Mistake.no_value),
    ("drop from news.example", Mistake.not_an_address),
    ("bulk has List Id", Mistake.not_a_field_name),
    ("bulk has List\tId", Mistake.not_a_field_name),
    ("bulk has List-Id:", Mistake.not_a_field_name),
  )
  expect refusal("# mine\n\nkeep has To\n{line}\nwrong\n") == (4, mistake)
}

test "a from or to rule needs just one address, with a domain" {
  test = each("from", "to")
  value = each(
    "bank.example",
    "@",
    "ann@",
    "a@b@",
    "@.example",
    `"a@b"`,
    "a@b c",
    "a\t@b",
    "a@b,c@d",
    "<a@b",
    "a@b>",
  )
  expect refusal("keep {test} {value}") == (1, :not_an_address)
}

test "a value that begins with @ is one address, and no domain, if it has a second @" {
  expect Pattern(:from, "@Ann@bank.example") == Pattern { test: :from, value: "@ann@bank.example" }
}

test "a line that isn't UTF-8 is bad, even a comment, unless an earlier one is" {
  line = concat([each("keep subject caf", "# caf"), [0xe9], "\n"])
  expect refusal(concat(["\n", line])) == (2, :not_utf8)
  expect refusal(concat(["wrong\n", line])) == (1, :unknown_action)
}

test "a subject rule's value is read whole, or else refused" (noise: List<u8>) {
  value = concat(["x", noise.filter(byte => byte != '\n'), "x"])
  contents = concat(["keep subject ", value])
  match value.utf8() {
    none => expect refusal(contents) == (1, :not_utf8)
    some(text) if text.has('\r') => expect refusal(contents) == (1, :text_after_cr)
    some(text) => expect parse("rules", contents) == [rule(1, :keep, :subject, text.lower_ascii())]
  }
}

table Line | text: Str {
  comment  | "# mine"
  blank    | " "
  keep     | "keep subject a"
  drop     | "drop has b"
}

table Ending | text: Str {
  lf         | "\n"
  cr_lf      | "\r\n"
  cr         | "\r"
}

test "however its lines end, a file gives every rule that an editor shows, or is refused" (
  lines: List<(Line, Ending)>,
) {
  contents = lines.map(((line, ending)) => "{line.text}{ending.text}").join("")

  var line_number = 1, follows_cr = false
  for (line, ending) in lines {
    if follows_cr and line != :blank {
      expect refusal(contents)?.0 == line_number
      return
    }

    follows_cr = ending == :cr
    if not follows_cr { line_number += 1 }
  }

  expect parse("rules", contents).map(rule => rule.action.name)
    == lines.filter(((line, _)) => line is :keep | :drop).map(((line, _)) => line.name)
}
