// Words what a run tells its user.
import printf
import time
import ./archive { Entry }
import ./retention { Verdict }

// Returns a line of tab-separated columns. Messages are numbered from 1, as mail readers do.
fn line_for(index: Size, entry: Entry, reason: Str) -> Text {
  summary = entry.summary
  received_at = summary.mail.received_at.map(moment => "{time.Timestamp.of(moment)}") else "-"
  sender = printf.replace_control_chars(summary.sender)
  subject = printf.replace_control_chars(summary.subject)
  "{index + 1}\t{reason}\t{received_at}\t{sender}\t{subject}"
}

// Returns a line for each message that's dropped, with the rule that drops it.
pub fn dropped(entries: [Entry], verdicts: [Verdict]) -> List<Text> {
  require entries.size == verdicts.size

  var lines = List<Text>()
  for index, verdict in verdicts {
    if verdict is :drop(rule) { lines.push(line_for(index, entries[index], rule.text)) }
  }

  lines
}

// Returns a line for each message that's kept because the schedule can't judge it.
pub fn warnings(entries: [Entry]) -> List<Text> {
  var lines = List<Text>()
  for index, entry in entries {
    if entry.summary.doubt is some(doubt) {
      lines.push(line_for(index, entry, "kept: {doubt.text}"))
    }
  }

  lines
}

pub fn totals(verdicts: [Verdict], is_dry_run: Bool) -> Text {
  kept_count = verdicts.count(verdict => verdict is :keep)
  kept = kept_count.with_noun("message", "messages")
  rest = (verdicts.size - kept_count).with_commas()
  if is_dry_run { "would keep {kept} and drop {rest}" } else { "kept {kept} and dropped {rest}" }
}
