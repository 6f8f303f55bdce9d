// Reads what the program needs to know from one message.
import extra/mbox
import extra/mime
import ./retention { Mail }

// The sender and the subject are only for reports, and may hold any characters.
pub data Summary { mail: Mail, sender: Text, subject: Text }

const field_name_chars = ascii_set_where(c => c is '!'..='9' | ';'..='~')

fn is_field(line: [u8]) -> Bool {
  name_end = line.skip(0, field_name_chars)
  name_end > 0 and line.get(name_end) == ':'
}

// Returns the header without any malformed lines. The libraries stop at the first of those, and so
// would miss a flag that a mail reader has added below it.
fn well_formed_header(bytes: [u8]) -> List<u8> {
  var header = List<u8>(), is_in_field = false
  for line in bytes.split('\n') {
    if line is [] | ['\r'] { break }
    if line is not [' ' | '\t', ..] { is_in_field = is_field(line) }
    if is_in_field {
      header.extend(line)
      header.push('\n')
    }
  }

  header
}

fn has_flag(header: [u8]) -> Bool {
  var message = mbox.Message { bytes: header }
  message.take_flags().standard.has(:flagged)
}

// Gmail's export writes a flag as a label.
fn is_starred(fields: mime.Headers) -> Bool {
  labels = fields.get_text("x-gmail-labels") else return false
  labels.split(',').any(label => label.trim() == "Starred")
}

pub fn summarize(message: mbox.Message) -> Summary {
  header = well_formed_header(message.bytes)
  fields = mime.Headers.parse(header)
  is_flagged = has_flag(header) or is_starred(fields)
  Summary {
    mail: Mail { received_at: message.received_at, is_protected: is_flagged },
    sender: message.sender,
    subject: fields.get_text("subject") else "",
  }
}
