// Reads what the program needs to know from one message.
import extra/mbox
import ./address
import ./boundaries { Above }
import ./doubts { Doubt }
import ./flags
import ./header
import ./matching { Matcher, Matches }
import ./receipt
import ./retention { Mail }

// The sender and the subject are only for reports, and may hold any characters.
pub data Summary { mail: Mail, doubt: Doubt? = none, sender: Text, subject: Text }

// Keeps and reports this message if the next one in the file puts it in doubt.
pub fn Summary.allow_for(edit self, next: Summary) {
  doubt = doubts.cast_by_next(next.doubt, @mail.is_protected) else return
  @mail.is_protected = true
  @doubt = doubt
}

// Returns the first address in the From field, as it's written.
pub fn author_in(fields: [[u8]]) -> Text? {
  for value in header.values(fields, "From") {
    if address.first_in(header.unfold(value)) is some(first) { return first }
  }

  none
}

fn subject_in(fields: [[u8]]) -> Text {
  header.decode(header.values(fields, "Subject").first() else return "")
}

// Returns what the schedule needs to know about the message that has these fields.
fn mail_for(fields: [[u8]], received_at: Moment?, doubt: Doubt?, matches: Matches) -> Mail {
  Mail {
    received_at,
    is_protected: doubt is not none or matches.keep or fields.any(field => flags.is_flag(field)),
    is_deleted: fields.any(field => flags.marks_deleted(field)),
    is_bulk: matches.bulk,
    drop_line: matches.drop_line,
  }
}

// Whether a flag, a `keep` rule or a doubt has protected the message, whatever else its header
// holds, and nothing else has.
spec fn is_rightly_protected(summary: Summary, bytes: [u8], matches: Matches) -> Bool {
  is_wanted = matches.keep or summary.doubt is not none
  if summary.mail.is_protected {
    is_wanted or flags.may_have_flag(bytes)
  } else {
    not is_wanted and not flags.has_flag(bytes)
  }
}

pub fn summarize(message: mbox.Message, above: Above, edit matcher: Matcher) -> Summary {
  // The time and the doubt are those that their modules give, so the claims there hold of them.
  spec own_fields = header.fields(message.bytes)
  spec may_be_fragment = boundaries.may_be_fragment(above, own_fields)
  claim result.mail.received_at == receipt.time_of(message, own_fields, may_be_fragment)
    and result.doubt == doubts.about(message, result.mail.received_at, may_be_fragment)

  // The rules are tried once, on this message.
  claim matcher.rules == old matcher.rules
  claim before Matcher.try_rules(tried, sender, fields) {
    Matcher.try_rules never called
      and tried.rules == (old matcher).rules
      and sender == message.sender
      and fields == own_fields
  }

  // The rest follows from what they matched, and from the header's flags and marks.
  claim last Matcher.try_rules(_, _, _) returned matches
    and is_rightly_protected(result, message.bytes, matches)
    and result.mail.is_bulk == matches.bulk
    and result.mail.drop_line == matches.drop_line
  claim result.mail.is_deleted == flags.has_deletion_mark(message.bytes)

  fields = header.fields(message.bytes)
  is_fragment = boundaries.may_be_fragment(above, fields)
  received_at = receipt.time_of(message, fields, is_fragment)
  doubt = doubts.about(message, received_at, is_fragment)
  matches = matcher.try_rules(message.sender, fields)
  Summary {
    mail: mail_for(fields, received_at, doubt, matches),
    doubt,
    sender: author_in(fields) else message.sender,
    subject: subject_in(fields),
  }
}
