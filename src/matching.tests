import ./message { author_in }

fn rule(action: Action, test: Test, value: Str) -> Rule {
  Rule { line_number: 1, action, pattern: Pattern(test, value) }
}

fn meets(test: Test, value: Str, message: [u8], sender: Str = "-") -> Bool {
  var matcher = Matcher([rule(:keep, test, value)])
  matcher.try_rules(sender, header.fields(message)).keep
}

test "a domain covers its subdomains, and no lookalike" {
  (written, is_match) = each(
    ("a@bank.example", true),
    ("The Bank <A@Mail.EU.Bank.Example>", true),
    ("a@notbank.example", false),
    ("a@bank.example.org", false),
    ("a@example", false),
    ("bank.example", false),
    ("bank.example@x.example", false),
    (`"a@bank.example"@x.example`, false),
    (`"a@bank.example" <a@x.example> (b@bank.example)`, false),
  )
  (test, name) = each((Test.from, "From"), (Test.to, "To"), (Test.to, "cc"))
  expect meets(test, "@BANK.example", "{name}: {written}\n\n") == is_match
}

test "a whole address matches only itself, with or without quotation marks" {
  value = each("Ann@example.com", `"ann"@example.com`)
  expect meets(:from, value, "From: {each("aNN", `"ann"`)}@Example.com\n\n")
  expect not meets(:from, value, "From: joann@example.com, ann@mail.example.com\n\n")
}

test "a from rule matches the From line's sender too, and a to rule doesn't" {
  sender = each("ann@example.com", "<ann@example.com>", "ann@example.com (Ann)")
  value = each("ann@example.com", "@example.com")
  expect meets(:from, value, "From: bob@example.org\n\n", sender)
  expect not meets(:to, value, "From: ann@example.com\nBcc: ann@example.com\n\n", sender)
  expect not meets(:from, value, "Sender: ann@example.com\nTo: ann@example.com\n\n")
}

test "a domain of very many parts takes no longer than its size" {
  expect meets(:from, "@bank.example", "From: a@{"a.".repeat(200_000)}bank.example\n\n")
}

test "a subject is decoded, and only its ASCII letters match in either case" {
  message = "Subject: Lunch\nSubject: =?UTF-8?Q?Your_INVOICE_f=C3=BCr?=\r\n\tMarch\n\n"
  expect meets(:subject, each("unc", "invoice für march"), message)
  expect not meets(:subject, each("FÜR", "utf-8", "lunch your"), message)
}

test "a label or a tag matches only as a whole" {
  message = concat([
    "X-Gmail-Labels: =?UTF-8?Q?Ge=C3=B6ffnet,Markiert?=\n",
    "X-Gmail-Labels: Inbox, Tax\n\tpapers\n",
    "X-Mozilla-Keys: junk\n $label10     \n\n",
  ])
  expect meets(:label, each("geöffnet", "markiert", "Tax papers", "Junk", "$label10"), message)
  expect not meets(
    :label,
    each("GEÖFFNET", "Tax", "Inbox, Tax papers", "$label1", "junk $label10"),
    message,
  )
}

test "a has rule looks for a field's whole name, anywhere in the header" {
  expect meets(:has, "List-Id", each("list-id:\n\n", "broken\nLIST-ID : x\r\n\r\n"))
  expect not meets(
    :has,
    "List-Id",
    each("X-List-Id: x\n\n", "List-Id\n\n", "To: a\n List-Id: x\n\n", "To: a\n\nList-Id: x\n"),
  )
}

// The model never parses a header. It's given the words that one is written from.
table Word    | text: Str {
  ann         | "ann@bank.example"
  capitals    | "ANN@Bank.Example"
  joann       | "joann@bank.example"
  subdomain   | "ann@mail.bank.example"
  lookalike   | "ann@notbank.example"
  domain      | "@bank.example"
  top_domain  | "@example"
  field_name  | "subject"
  accent      | "café"
  capital_one | "CAFÉ"
}

table Name | text: Str        | separator: Str {
  from     | "From"           | ","
  to       | "TO"             | ","
  cc       | "Cc"             | ","
  subject  | "Subject"        | ""
  labels   | "X-Gmail-Labels" | ","
  keys     | "x-mozilla-keys" | ""
  other    | "Reply-To"       | ","
}

type Words = List<Word> where it.size <= 3
data Field { name: Name, words: Words, is_folded: Bool }
data Line { action: Action, test: Test, word: Word }

fn Field.text(self) -> Text {
  is_address = @name is :from | :to | :cc
  items = @words.map(word => {
    if is_address { "\"{Word.ann.text}\" <{word.text}> ({Word.joann.text})" } else { word.text }
  })

  gap = if @is_folded { "\r\n\t" } else { " " }
  "{@name.text}: {items.join("{@name.separator}{gap}")}\n"
}

fn model_meets(line: Line, sender: Word, fields: [Field]) -> Bool {
  value = line.word.text.lower_ascii()
  var texts = List<Text>()
  if line.test == :from { texts.push(sender.text.lower_ascii()) }
  for field in fields {
    if line.test == :has { texts.push(field.name.text.lower_ascii()) }
    if (line.test, field.name) is (:from, :from)
        | (:to, :to | :cc)
        | (:subject, :subject)
        | (:label, :labels | :keys) {
      texts.extend(field.words.map(word => word.text.lower_ascii()))
    }
  }

  texts.any(text => match line.test {
    :subject => text.contains(value)
    :from | :to if value.starts_with("@") =>
      text.ends_with(value) or (text.has('@') and text.ends_with(".{value[1..]}"))
    :from | :to => text == value and text.has('@')
    :label | :has => text == value
  })
}

test "a message's matches agree with a slow model" (
  lines: List<Line>,
  sender: Word,
  fields: List<Field>,
) {
  numbered = List.filled_by(lines.size, index => {
    line = lines[index]
    Rule { ..rule(line.action, line.test, line.word.text), line_number: index + 1 }
  })

  var matcher = Matcher(numbered)
  message = fields.map(field => field.text()).join("") + "\nTo: ann@bank.example\n"
  met = lines.filter(line => model_meets(line, sender, fields))

  expect matcher.try_rules(sender.text, header.fields(message)) == Matches {
    keep: met.any(line => line.action == :keep),
    bulk: met.any(line => line.action == :bulk),
    drop_line: lines.find_where(line => line.action == :drop and met.has(line)).map(at => at + 1),
  }

  // A later message that matches nothing doesn't undo a match.
  expect matcher.try_rules("-", []) == Matches {}
  expect matcher.unmatched() == numbered.filter(rule => not met.has(lines[rule.line_number - 1]))
}

test "a rule matches whatever the other fields hold" (noise: List<u8>) {
  line = noise.filter(byte => byte != '\n')
  (test, name) = each(
    (Test.from, "From"),
    (Test.to, "Cc"),
    (Test.subject, "Subject"),
    (Test.label, "X-Gmail-Labels"),
    (Test.label, "X-Mozilla-Keys"),
  )
  message = concat(["{name}:", line, "\n{name}: a@b\n{name}:", line, "\n\n"])
  expect meets(test, "a@b", message, line.utf8_lossy())
}

// What an address may have before its domain. Two are the same mailbox if their names are.
table LocalPart   | written: Str | name: Str {
  plain           | "ab"         | "ab"
  quoted          | `"AB"`       | "ab"
  empty           | `""`         | ""
  at_sign         | `"@ab"`      | "@ab"
  with_quote      | `"a\"b"`     | `a"b`
  with_backslash  | `"a\\b"`     | `a\b`
  with_two_quotes | `"a\"\"b"`   | `a""b`
}

test "a rule for a sender as it's listed matches that address, and no other" {
  (ruled, sent) = (each(LocalPart.all), each(LocalPart.all))
  domain = each("bank.example", "mail.bank.example")
  (test, name) = each((Test.from, "From"), (Test.to, "To"))
  listed = author_in(["From: <{ruled.written}@bank.example>"]) else panic("it isn't listed")

  var matcher = Matcher(Action.all.map(action => rule(action, test, listed)))
  message = "{name}: Ann <{sent.written}@{domain}>\n\n"
  is_same = ruled.name == sent.name and domain == "bank.example"
  expect matcher.try_rules("-", header.fields(message))
    == if is_same { Matches { keep: true, bulk: true, drop_line: 1 } } else { Matches {} }
  expect meets(test, "@bank.example", message)
}
