// Reads what the program needs to know from one message.
import system
import time
import extra/mbox
import ./header
import ./retention { Mail }

// Why the schedule can't judge a message. It's kept, and the user is told.
pub table Doubt    | text: Str {
  undated          | "no receipt time"
  may_hide_another | "may hold a second message"
}

// The sender and the subject are only for reports, and may hold any characters.
pub data Summary { mail: Mail, doubt: Doubt? = none, sender: Text, subject: Text }

// Returns a reader of the messages that `summarize` takes.
pub fn new_reader() -> mbox.Reader {
  var reader = mbox.Reader.new()
  reader.max_message_bytes = system.no_limit
  reader.keeps_quoting = true  // `may_hide_another` has to tell ">From " from "From ".
  reader
}

const field_name_chars = ascii_set_where(c => c is '!'..='9' | ';'..='~')

fn is_field(line: [u8]) -> Bool {
  name_end = line.skip(0, field_name_chars)
  name_end > 0 and line.get(name_end) == ':'
}

// Programs that have no date to write use the start of 1970, in any time zone, or an earlier one.
// Git uses this one.
const git_placeholder = Moment.from_seconds(1_000_684_800)  // 2001-09-17T00:00:00Z

fn is_placeholder(moment: Moment) -> Bool {
  time.date(moment).year <= 1970 or moment == git_placeholder
}

// Whether a From line inside the message is followed by a header. The reader runs two messages
// together if the second's From line is unusual, as "From root" is, or if the first's
// Content-Length covers both. Dropping the first would then lose the second unseen.
fn may_hide_another(bytes: [u8]) -> Bool {
  var follows_from_line = false
  for line in bytes.split('\n') {
    if follows_from_line and is_field(line) and line.contains(": ") { return true }
    follows_from_line = line.starts_with("From ")
  }

  false
}

pub fn summarize(message: mbox.Message, is_first: Bool) -> Summary {
  // No flag is missed, whatever else the header holds.
  claim if header.has_flag(message.bytes) {
    result.mail.is_protected or result.mail.received_at is none
  }

  // Nothing else exempts a message from the schedule.
  claim if result.mail.is_protected {
    header.may_have_flag(message.bytes) or result.doubt is not none
  }

  // Whatever is reported as kept is protected.
  claim if result.doubt is not none { result.mail.is_protected }

  fields = header.fields(message.bytes)
  sender = message.sender
  subject = header.subject(fields)

  // This isn't mail. With no time, it's kept, and takes no real message's place.
  if is_first and message.is_folder_data() {
    return Summary { mail: Mail { received_at: none }, sender, subject }
  }

  received_at = if message.received_at is some(moment) and not is_placeholder(moment) {
    moment
  } else {
    none
  }

  doubt: Doubt? = if received_at is none {
    :undated
  } else if may_hide_another(message.bytes) {
    :may_hide_another
  } else {
    none
  }

  is_protected = fields.any(field => header.is_flag(field)) or doubt is not none
  Summary { mail: Mail { received_at, is_protected }, doubt, sender, subject }
}
