// Tries the user's rules on each message. A message's addresses, labels and field names are looked
// up among the rules, so more of those rules take no more time.
import ./address
import ./header
import ./rules { Action, Pattern, Rule, Test }

// The kinds of rule that a message matches, with the line of the first `drop` rule among them.
pub data Matches { keep: Bool = false, bulk: Bool = false, drop_line: Size? = none }

pub type Matcher {
  pub readonly rules: List<Rule>,
  to_keep: Set<Pattern>,
  to_bulk: Set<Pattern>,
  drop_lines: Map<Pattern, Size>,
  tests: Set<Test>,  // The header is only searched for what these need.
  subject_parts: Set<Text>,
  longest_value: Size,
  matched: Set<Pattern> = Set(),  // The rules' patterns that some message has met.
}
  claim lists_patterns(@to_keep, :keep, @rules) and lists_patterns(@to_bulk, :bulk, @rules)
  claim lists_drop_lines(@drop_lines, @rules)

// Whether `patterns` has those of the rules of this kind, and no others.
spec fn lists_patterns(patterns: Set<Pattern>, action: Action, rules: [Rule]) -> Bool {
  (every rule in rules {
    if rule.action == action { patterns.has(rule.pattern) }
  })
    and every pattern in patterns {
      any rule in rules { rule.action == action and rule.pattern == pattern }
    }
}

// Whether `lines` has each `drop` rule's pattern, with the first such line, and no other pattern.
spec fn lists_drop_lines(lines: Map<Pattern, Size>, rules: [Rule]) -> Bool {
  (every rule in rules {
    if rule.action == :drop {
      lines.get(rule.pattern) is some(line) and line <= rule.line_number
    }
  })
    and every pattern, line in lines {
      any rule in rules {
        rule.action == :drop and rule.pattern == pattern and rule.line_number == line
      }
    }
}

// Whether a rule of this kind has one of the patterns that were found in a message.
pub spec fn applies(action: Action, rules: [Rule], found: [Pattern]) -> Bool {
  any rule in rules { rule.action == action and found.has(rule.pattern) }
}

// Whether `line` is that of the first `drop` rule that applies, or is none because none does.
spec fn is_first_drop_line(line: Size?, rules: [Rule], found: [Pattern]) -> Bool {
  first = line else return not applies(:drop, rules, found)
  (any rule in rules {
    rule.action == :drop and found.has(rule.pattern) and rule.line_number == first
  })
    and every rule in rules {
      if rule.action == :drop and found.has(rule.pattern) { first <= rule.line_number }
    }
}

fn patterns_for(action: Action, rules: [Rule]) -> Set<Pattern> {
  claim lists_patterns(result, action, rules)

  var patterns = Set<Pattern>()
  for rule in rules {
    if rule.action == action { patterns.add(rule.pattern) }
  }

  patterns
}

fn drop_lines_of(rules: [Rule]) -> Map<Pattern, Size> {
  claim lists_drop_lines(result, rules)

  var lines = Map<Pattern, Size>()
  for rule in rules {
    if rule.action != :drop { continue }
    if lines.get(rule.pattern) is some(first) and first <= rule.line_number { continue }
    lines[rule.pattern] = rule.line_number
  }

  lines
}

pub fn Matcher.new(rules: [Rule]) -> Matcher {
  claim result.rules == rules and result.matched.is_empty()

  subject_rules = rules.filter(rule => rule.pattern.test == :subject)
  Matcher {
    rules,
    to_keep: patterns_for(:keep, rules),
    to_bulk: patterns_for(:bulk, rules),
    drop_lines: drop_lines_of(rules),
    tests: Set.of(rules.map(rule => rule.pattern.test)),
    subject_parts: Set.of(subject_rules.map(rule => copy rule.pattern.value)),
    longest_value: rules.map(rule => rule.pattern.value.size).max() else 0,
  }
}

// Adds each address in an unfolded value, its domain, and the domains above that.
fn Matcher.add_addresses(self, test: Test, value: [u8], edit found: List<Pattern>) {
  for whole in address.all_in(value) {
    found.push(Pattern.of_address(test, whole))

    var rest = address.domain_of(whole)
    while rest is some(domain) {
      // No rule names a longer one, and a sender could write a domain of a million parts.
      if domain.size <= @longest_value { found.push(Pattern.of_domain(test, domain)) }
      rest = domain.cut('.').1
    }
  }
}

// Adds the patterns that one field meets.
fn Matcher.add_field(self, field: [u8], edit found: List<Pattern>) {
  (name, value) = header.split_field(field) else return
  if @tests.has(:has) and name.utf8() is some(text) { found.push(Pattern(:has, text)) }

  if name.equals_no_case_ascii("From") and @tests.has(:from) {
    @add_addresses(:from, header.unfold(value), edit found)
  } else if (name.equals_no_case_ascii("To") or name.equals_no_case_ascii("Cc"))
      and @tests.has(:to) {
    @add_addresses(:to, header.unfold(value), edit found)
  } else if name.equals_no_case_ascii("Subject") and @tests.has(:subject) {
    subject = header.decode(value).replace("\t", " ").lower_ascii()
    for part in @subject_parts {
      if subject.contains(part) { found.push(Pattern(:subject, part)) }
    }
  } else if name.equals_no_case_ascii("X-Gmail-Labels") and @tests.has(:label) {
    labels = header.decode(value.replace("\n\t", "\n "))
    for label in labels.split(',') { found.push(Pattern(:label, label.trim())) }
  } else if name.equals_no_case_ascii("X-Mozilla-Keys") and @tests.has(:label) {
    for tag in value.words() {
      if tag.utf8() is some(text) { found.push(Pattern(:label, text)) }
    }
  }
}

// Returns patterns that a message meets, which include all those that a rule has.
fn Matcher.find_patterns(self, sender: Str, fields: [[u8]]) -> List<Pattern> {
  var found = List<Pattern>()
  if @rules.is_empty() { return found }

  if @tests.has(:from) { @add_addresses(:from, sender, edit found) }
  for field in fields { @add_field(field, edit found) }
  found
}

// `sender` is the From line's, and `fields` are the header's.
pub fn Matcher.try_rules(edit self, sender: Str, fields: [[u8]]) -> Matches {
  // Every rule has its say, wherever it is in the file.
  claim last Matcher.find_patterns(_, given_sender, given_fields) returned found
    and given_sender == sender
    and given_fields == fields
    and result.keep == applies(:keep, @rules, found)
    and result.bulk == applies(:bulk, @rules, found)
    and is_first_drop_line(result.drop_line, @rules, found)
    and every rule in @rules {
      @matched.has(rule.pattern) == ((old @matched).has(rule.pattern) or found.has(rule.pattern))
    }

  claim @rules == old @rules
  claim if @rules.all(rule => rule.action != :drop) { result.drop_line is none }
  claim if @rules.is_empty() { result == Matches {} }

  var matches = Matches {}
  for pattern in @find_patterns(sender, fields) {
    (keep, bulk) = (@to_keep.has(pattern), @to_bulk.has(pattern))
    drop_line = @drop_lines.get(pattern)
    if keep { matches.keep = true }
    if bulk { matches.bulk = true }
    if drop_line is some(line) { matches.drop_line = min(line, matches.drop_line else line) }
    if keep or bulk or drop_line is not none { @matched.add(pattern) }
  }

  matches
}

// Returns the rules that no message has matched so far.
pub fn Matcher.unmatched(self) -> List<Rule> {
  @rules.filter(rule => not @matched.has(rule.pattern))
}
