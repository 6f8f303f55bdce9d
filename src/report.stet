// Words what a run tells its user.
import io
import printf
import time
import ./entries { Entry }
import ./retention { Verdict }
import ./rules { Rule }

// Whether a line begins with this message's number and this reason.
spec fn is_about(line: Str, index: Int, reason: Str) -> Bool {
  opaque
  (signed_decimal(index + 1) + ['\t'] + reason.bytes + ['\t']).is_prefix_of(line.bytes)
}

// Returns a line of tab-separated columns. Messages are numbered from 1, as mail readers do.
fn line_for(index: Size, entry: Entry, reason: Str) -> Text {
  claim is_about(result, index, reason)

  summary = entry.summary
  received_at = summary.mail.received_at.map(moment => "{time.Timestamp.of(moment)}") else "-"
  sender = printf.replace_control_chars(summary.sender)
  subject = printf.replace_control_chars(summary.subject.replace("\t", " "))
  "{index + 1}\t{reason}\t{received_at}\t{sender}\t{subject}"
}

// Whether `lines` has one for each dropped message, in order and with its reason, and no other.
pub spec fn lists_dropped(lines: [Text], verdicts: [Verdict]) -> Bool {
  lines.size == count_dropped(verdicts) and every index, verdict in verdicts {
    if verdict is :drop(reason) {
      lines.get(count_dropped(verdicts[..index])) is some(line)
        and is_about(line, index, reason.text())
    }
  }
}

spec fn count_dropped(verdicts: [Verdict]) -> Int { verdicts.count(verdict => verdict is :drop(_)) }

// Returns a line for each message that's dropped, with the reason.
pub fn dropped(entries: [Entry], verdicts: [Verdict]) -> List<Text> {
  require entries.size == verdicts.size
  claim lists_dropped(result, verdicts)

  var lines = List<Text>()
  for index, verdict in verdicts {
    if verdict is :drop(reason) { lines.push(line_for(index, entries[index], reason.text())) }
  }

  lines
}

pub fn print(lines: [Text]) fails io.Error {
  claim if succeeds { io.printed() == lines.flat_map(line => "{line}\n".bytes) }

  io.with_stdout(add => for line in lines { add("{line}\n") })
}

// Whether the user has been told why this message is kept, if it's in doubt.
spec fn is_reported(entry: Entry, index: Int) -> Bool {
  if entry.summary.doubt is some(doubt) {
    any io.print_error(line) returned _ { is_about(line, index, "kept: {doubt.text}") }
  }
}

// Prints a line for each message that's kept because the schedule can't judge it.
pub fn warn(entries: [Entry]) {
  claim every index, entry in entries { is_reported(entry, index) }

  for index, entry in entries {
    if entry.summary.doubt is some(doubt) {
      io.print_error(line_for(index, entry, "kept: {doubt.text}"))
    }
  }
}

pub fn warn_unmatched(unmatched: [Rule]) {
  for rule in unmatched { io.print_error("line {rule.line_number} matches no message") }
}

pub fn totals(verdicts: [Verdict], is_dry_run: Bool) -> Text {
  kept_count = verdicts.count(verdict => verdict is :keep)
  kept = kept_count.with_noun("message", "messages")
  rest = (verdicts.size - kept_count).with_commas()
  if is_dry_run { "would keep {kept} and drop {rest}" } else { "kept {kept} and dropped {rest}" }
}
