// Tries the user's rules on each message. A message's addresses, labels and field names are looked
// up among the rules, so more of those rules take no more time.
import ./address
import ./header
import ./rules { Action, Pattern, Rule, Test }

// The kinds of rule that a message matches, with the line of the first `drop` rule among them.
pub data Matches { keep: Bool = false, bulk: Bool = false, drop_line: Size? = none }

// Adds the rules that `other` stands for.
fn Matches.add(edit self, other: Matches) {
  @keep = @keep or other.keep
  @bulk = @bulk or other.bulk
  if other.drop_line is some(line) { @drop_line = min(line, @drop_line else line) }
}

// Returns the matches of a message that meets just this rule.
fn Matches.of(rule: Rule) -> Matches {
  match rule.action {
    :keep => Matches { keep: true }
    :bulk => Matches { bulk: true }
    :drop => Matches { drop_line: rule.line_number }
  }
}

pub type Matcher {
  pub readonly rules: List<Rule>,
  by_pattern: Map<Pattern, Matches>,
  tests: Set<Test>,  // The header is only searched for what these need.
  subject_parts: Set<Text>,
  longest_value: Size,
  matched: Set<Pattern> = Set(),  // The rules' patterns that some message has met.
}
  claim is_index_of(@by_pattern, @rules)

// Whether a rule of this kind has one of the patterns that were found in a message.
pub spec fn applies(action: Action, rules: [Rule], found: [Pattern]) -> Bool {
  any rule in rules { rule.action == action and found.has(rule.pattern) }
}

// Whether `line` is that of the first `drop` rule that applies, or is none because none does.
spec fn is_first_drop_line(line: Size?, rules: [Rule], found: [Pattern]) -> Bool {
  first = line else return not applies(:drop, rules, found)
  (any rule in rules {
    rule.action == :drop and found.has(rule.pattern) and rule.line_number == first
  })
    and every rule in rules {
      if rule.action == :drop and found.has(rule.pattern) { first <= rule.line_number }
    }
}

// Whether `matches` has what the rules say of a message that meets these patterns.
spec fn follows_rules(matches: Matches, rules: [Rule], found: [Pattern]) -> Bool {
  matches.keep == applies(:keep, rules, found)
    and matches.bulk == applies(:bulk, rules, found)
    and is_first_drop_line(matches.drop_line, rules, found)
}

// Whether `index` has each rule's pattern, with what all the rules say of that pattern.
spec fn is_index_of(index: Map<Pattern, Matches>, rules: [Rule]) -> Bool {
  (every rule in rules { index.has(rule.pattern) })
    and every pattern, matches in index { follows_rules(matches, rules, [pattern]) }
}

fn index_of(rules: [Rule]) -> Map<Pattern, Matches> {
  claim is_index_of(result, rules)

  var index = Map<Pattern, Matches>()
  for rule in rules {
    index.get_or_insert(rule.pattern, Matches {}).add(Matches.of(rule))
  }

  index
}

pub fn Matcher.new(rules: [Rule]) -> Matcher {
  claim result.rules == rules and result.matched.is_empty()

  subject_rules = rules.filter(rule => rule.pattern.test == :subject)
  Matcher {
    rules,
    by_pattern: index_of(rules),
    tests: Set.of(rules.map(rule => rule.pattern.test)),
    subject_parts: Set.of(subject_rules.map(rule => copy rule.pattern.value)),
    longest_value: rules.map(rule => rule.pattern.value.size).max() else 0,
  }
}

// Adds each address in an unfolded value, its domain, and the domains above that.
fn Matcher.add_addresses(self, test: Test, value: [u8], edit found: List<Pattern>) {
  for whole in address.all_in(value) {
    found.push(Pattern.of_address(test, whole))

    var rest = address.domain_of(whole)
    while rest is some(domain) {
      // No rule names a longer one, and a sender could write a domain of a million parts.
      if domain.size <= @longest_value { found.push(Pattern.of_domain(test, domain)) }
      rest = domain.cut('.').1
    }
  }
}

// Adds the patterns that one field meets.
fn Matcher.add_field(self, field: [u8], edit found: List<Pattern>) {
  (name, value) = header.split_field(field) else return
  if @tests.has(:has) and name.utf8() is some(text) { found.push(Pattern(:has, text)) }

  if name.equals_no_case_ascii("From") and @tests.has(:from) {
    @add_addresses(:from, header.unfold(value), edit found)
  } else if (name.equals_no_case_ascii("To") or name.equals_no_case_ascii("Cc"))
      and @tests.has(:to) {
    @add_addresses(:to, header.unfold(value), edit found)
  } else if name.equals_no_case_ascii("Subject") and @tests.has(:subject) {
    subject = header.decode(value).replace("\t", " ").lower_ascii()
    for part in @subject_parts {
      if subject.contains(part) { found.push(Pattern(:subject, part)) }
    }
  } else if name.equals_no_case_ascii("X-Gmail-Labels") and @tests.has(:label) {
    labels = header.decode(value.replace("\n\t", "\n "))
    for label in labels.split(',') { found.push(Pattern(:label, label.trim())) }
  } else if name.equals_no_case_ascii("X-Mozilla-Keys") and @tests.has(:label) {
    for tag in value.words() {
      if tag.utf8() is some(text) { found.push(Pattern(:label, text)) }
    }
  }
}

// Returns patterns that a message meets, which include all those that a rule has.
fn Matcher.find_patterns(self, sender: Str, fields: [[u8]]) -> List<Pattern> {
  var found = List<Pattern>()
  if @rules.is_empty() { return found }

  if @tests.has(:from) { @add_addresses(:from, sender, edit found) }
  for field in fields { @add_field(field, edit found) }
  found
}

// `sender` is the From line's, and `fields` are the header's.
pub fn Matcher.try_rules(edit self, sender: Str, fields: [[u8]]) -> Matches {
  // Every rule has its say, wherever it is in the file.
  claim last Matcher.find_patterns(_, given_sender, given_fields) returned found
    and given_sender == sender
    and given_fields == fields
    and follows_rules(result, @rules, found)
    and every rule in @rules {
      @matched.has(rule.pattern) == ((old @matched).has(rule.pattern) or found.has(rule.pattern))
    }

  claim @rules == old @rules
  claim if @rules.all(rule => rule.action != :drop) { result.drop_line is none }
  claim if @rules.is_empty() { result == Matches {} }

  var matches = Matches {}
  for pattern in @find_patterns(sender, fields) {
    of_pattern = @by_pattern.get(pattern) else continue
    matches.add(of_pattern)
    @matched.add(pattern)
  }

  matches
}

// Returns the rules that no message has matched so far.
pub fn Matcher.unmatched(self) -> List<Rule> {
  @rules.filter(rule => not @matched.has(rule.pattern))
}
