// Reads a rules file, which says what to keep, what's only bulk mail and what to drop.
import io
import ./address

pub type Action = keep | bulk | drop
pub type Test = from | to | subject | label | has

// A test, and a value that's spelled so that two which mean the same are equal. A domain's value
// has no `@`.
pub data Pattern { test: Test, value: Text, is_domain: Bool = false }

// Returns the pattern that a rule's value stands for.
pub fn Pattern.new(test: Test, written: Str) -> Pattern {
  claim if result.is_domain { written.starts_with("@") }

  if test is not :from | :to { return Pattern { test, value: written.lower_ascii() } }

  // With a second `@`, the first is part of a mailbox's name, so that's one address.
  if written.strip_prefix("@") is some(domain) and not domain.has('@') {
    Pattern.of_domain(test, domain)
  } else {
    Pattern.of_address(test, written)
  }
}

pub fn Pattern.of_domain(test: Test, domain: Str) -> Pattern {
  Pattern { test, value: domain.lower_ascii(), is_domain: true }
}

pub fn Pattern.of_address(test: Test, whole: Str) -> Pattern {
  value = whole.lower_ascii()
  Pattern { test, value: if value.has('"') { address.without_quotes(value) } else { value } }
}

pub data Rule { line_number: Size, action: Action, pattern: Pattern }

pub table Mistake  | text: LogLine {
  not_utf8         | "it isn't UTF-8"
  text_after_cr    | "it has a CR with more text after it, and lines have to end in LF or CR LF"
  unknown_action   | "a rule begins with keep, bulk or drop"
  unknown_test     | "the second word has to be from, to, subject, label or has"
  no_value         | "the rule has no value"
  not_an_address   | "the value has to be one address, or @ and a domain"
  not_a_field_name | "a field's name has no space or colon"
}

pub data BadLine { file: Path, line_number: Size, mistake: Mistake }

const blanks = ascii_set(" \t")
const never_in_address = ascii_set(" \t,<>")
const never_in_field_name = ascii_set(" \t:")

// Returns the first word, and the rest from the next word on.
fn cut_word(text: Str) -> (Str, Str) {
  (word, rest) = text.cut_in(blanks)
  (word, (rest else "").trim_start())
}

// Returns none for a blank line or a comment.
fn parse_line(line: [u8], line_number: Size) -> Rule? fails Mistake {
  text = line.trim().utf8() else fail Mistake.not_utf8
  if line.trim_end().has('\r') { fail Mistake.text_after_cr }
  if text.is_empty() or text.starts_with("#") { return none }

  (first, rest) = cut_word(text)
  (second, value) = cut_word(rest)
  action = Action.from_name(first) else fail Mistake.unknown_action
  test = Test.from_name(second) else fail Mistake.unknown_test
  if value.is_empty() { fail Mistake.no_value }

  match test {
    :from | :to => if value.bytes.find_in(never_in_address) is not none
        or address.domain_of(value) is none {
      fail Mistake.not_an_address
    }
    :has => if value.bytes.find_in(never_in_field_name) is not none {
      fail Mistake.not_a_field_name
    }
    :subject | :label => {}
  }

  Rule { line_number, action, pattern: Pattern(test, value) }
}

fn parse(file: Path, contents: [u8]) -> List<Rule> fails BadLine {
  var rules = List<Rule>()
  for index, line in (contents.strip_prefix("\u{feff}") else contents).lines() {
    line_number = index + 1
    parsed = parse_line(line, line_number) catch mistake {
      fail BadLine { file, line_number, mistake }
    }

    if take parsed is some(rule) { rules.push(rule) }
  }

  rules
}

pub fn read_file(file: Path) -> List<Rule> { parse(file, io.read(file)) }
