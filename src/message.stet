// Reads what the program needs to know from one message.
import extra/mbox
import ./boundaries { Above }
import ./flags
import ./header
import ./matching { Matcher }
import ./receipt
import ./retention { Mail }

// Why the schedule can't judge a message. It's kept, and the user is told.
pub table Doubt    | text: Str {
  undated          | "no receipt time"
  may_hide_another | "may hold a second message"
  may_be_fragment  | "may be part of the message before it"
  may_go_on        | "may go on in the next message"
}

// The sender and the subject are only for reports, and may hold any characters.
pub data Summary { mail: Mail, doubt: Doubt? = none, sender: Text, subject: Text }

// Keeps a message whose end may have been cut off, since that end is kept.
pub fn Summary.keep_with_fragment(edit self) {
  if @mail.is_protected { return }
  @mail.is_protected = true
  @doubt = :may_go_on
}

pub fn summarize(message: mbox.Message, above: Above, edit matcher: Matcher) -> Summary {
  // No flag is missed, whatever else the header holds.
  claim if flags.has_flag(message.bytes) {
    result.mail.is_protected or result.mail.received_at is none
  }

  // Nor is a second message, flagged or not, that the reader has joined to this one.
  claim if boundaries.has_inner_header(message.bytes) { result.doubt is not none }

  // A From line that's inside a header, or that has text above it and no From field below, is never
  // taken for the start of a message.
  claim if above == :header
      or (above == :body
        and not header.fields(message.bytes).any(field => header.is_named(field, "From"))) {
    result.doubt == :may_be_fragment and result.mail.received_at is none
  }

  // The rules are tried once, on this message. A `keep` rule protects it whatever else is so.
  claim before Matcher.try_rules(tried, sender, fields) {
    Matcher.try_rules never called
      and tried.rules == (old matcher).rules
      and sender == message.sender
      and fields == header.fields(message.bytes)
  }

  claim last Matcher.try_rules(_, _, _) returned matches
    and (if matches.keep { result.mail.is_protected })
    and (if result.mail.received_at is not none {
      result.mail.is_bulk == matches.bulk and result.mail.drop_line == matches.drop_line
    })

  claim matcher.rules == old matcher.rules

  // Nothing else exempts a message from the schedule.
  claim if result.mail.is_protected {
    flags.may_have_flag(message.bytes)
      or result.doubt is not none
      or any Matcher.try_rules(_, _, _) returned matches { matches.keep }
  }

  // A message that competes counts as deleted just when it's marked so.
  claim if result.mail.received_at is not none {
    result.mail.is_deleted == flags.has_deletion_mark(message.bytes)
  }

  // Whatever is reported as kept is protected.
  claim if result.doubt is not none { result.mail.is_protected }

  // Anything with no time is reported, apart from a folder's own data.
  claim if result.mail.received_at is none { result.doubt is not none or message.is_folder_data() }

  // The time is the one that receipt.stet gives, so its claims hold of it.
  spec own_fields = header.fields(message.bytes)
  claim result.mail.received_at
    == receipt.time_of(message, own_fields, boundaries.may_be_fragment(above, own_fields))

  fields = header.fields(message.bytes)
  sender = header.author(fields) else message.sender
  subject = header.subject(fields)
  matches = matcher.try_rules(message.sender, fields)

  is_fragment = boundaries.may_be_fragment(above, fields)
  received_at = receipt.time_of(message, fields, is_fragment)
  doubt: Doubt? = if is_fragment {
    :may_be_fragment
  } else if received_at is none and not message.is_folder_data() {
    :undated
  } else if boundaries.may_hide_another(message.bytes) {
    :may_hide_another
  } else {
    none
  }

  is_protected = fields.any(field => flags.is_flag(field)) or matches.keep or doubt is not none
  is_deleted = fields.any(field => flags.marks_deleted(field))
  mail = Mail {
    received_at,
    is_protected,
    is_deleted,
    is_bulk: matches.bulk,
    drop_line: matches.drop_line,
  }

  Summary { mail, doubt, sender, subject }
}
