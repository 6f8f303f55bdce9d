// Notices where the reader may have divided the archive in the wrong place.
import extra/mbox
import ./header
import ./lines { line_end, starts_empty_line, starts_line, starts_with_empty_line }

// Whether a line that starts at `at` has a field's name and then a colon, and isn't a web address.
spec fn starts_field(bytes: [u8], at: Int, colon: Int) -> Bool {
  starts_line(bytes, at)
    and at < colon < bytes.size
    and bytes[colon] == ':'
    and (every index in at..colon { '!' <= bytes[index] <= '~' and bytes[index] != ':' })
    and not (appears_at(bytes, "http://", at) or appears_at(bytes, "https://", at))
}

// Whether an unquoted From line starts at `from`, with no empty line from there to `at`.
spec fn is_below_from_line(bytes: [u8], from: Int, at: Int) -> Bool {
  from < at
    and starts_line(bytes, from)
    and appears_at(bytes, "From ", from)
    and every index in from..at { not starts_empty_line(bytes, index) }
}

// Whether a message has a From line inside it, and a field anywhere in the paragraph below that.
pub spec fn has_inner_header(bytes: [u8]) -> Bool {
  any from in 0..bytes.size {
    any at in 0..bytes.size {
      any colon in 0..bytes.size {
        is_below_from_line(bytes, from, at) and starts_field(bytes, at, colon)
      }
    }
  }
}

const field_name_chars = ascii_set_where(c => c is '!'..='9' | ';'..='~')
const blanks = ascii_set(" \t")

fn looks_like_field(line: [u8]) -> Bool {
  if line.starts_with("http://") or line.starts_with("https://") { return false }
  name_end = line.skip(0, field_name_chars)
  name_end > 0 and line.get(line.skip(name_end, blanks)) == ':'
}

// Whether a From line has been joined to the end of another line. That happens when mail is
// appended to a file that lacks its last line ending, as after an interrupted delivery.
fn ends_with_from_line(line: [u8]) -> Bool {
  var at = line.find_bytes("From ") else return false
  while line[at + 1..].find_bytes("From ") is some(gap) { at += 1 + gap }

  // It's only quoted, in a reply or in the field that Postfix makes of it.
  before = line[..at]
  if before.starts_with(">") and before.all(byte => byte is '>' | ' ') { return false }
  if before == "X-Mailbox-Line: " { return false }

  // With no time of day, it's just a subject's last words, as in "News From bob@example.com".
  if before.starts_with("Subject:") and before.ends_with(" ") and not line[at..].has(':') {
    return false
  }

  _ = mbox.parse(concat([line[at..], "\n"])) catch mbox.FormatError(_) { return false }
  true
}

// Whether a From line inside the message is followed by a header. The reader runs two messages
// together if the second's From line is unusual, as "From root" is, if it doesn't start a line,
// or if the first's Content-Length covers both. Dropping the first would then lose the second
// unseen.
pub fn may_hide_another(bytes: [u8]) -> Bool {
  claim if has_inner_header(bytes) { result }

  // Mail with no "From " in it is never in doubt, and most mail has none.
  claim if result { bytes.contains("From ") }

  if not bytes.contains("From ") { return false }

  var start: Size = 0, follows_from_line = false
  while start < bytes.size {
    invariant starts_line(bytes, start) or start >= bytes.size
    invariant follows_from_line
      or start > bytes.size
      or every from in 0..start { not is_below_from_line(bytes, from, start) }
    invariant every from: Int {
      every at in 0..start {
        every colon: Int {
          not (is_below_from_line(bytes, from, at) and starts_field(bytes, at, colon))
        }
      }
    }

    end = line_end(bytes, start)
    line = bytes[start..end]
    if follows_from_line and looks_like_field(line) { return true }

    // Mail from an old Mac has CR alone for a line ending, so all of it is in one line here.
    if line.trim_end().has('\r') and may_hide_another(line.replace("\r", "\n")) { return true }

    if starts_with_empty_line(bytes[start..]) { follows_from_line = false }
    if line.starts_with("From ") or ends_with_from_line(line) { follows_from_line = true }
    start = end + 1
  }

  false
}

const usual_names: List<Text> = [
  "date", "from", "message-id", "received", "return-path", "status", "subject", "to",
]

// Whether a field is one that mail programs write. Prose has colons too, as in "PS: call me".
fn is_usual_field(field: [u8]) -> Bool {
  (name, _) = header.split_field(field) else return false
  name.first_items(2).equals_no_case_ascii("x-")
    or usual_names.any(usual => name.equals_no_case_ascii(usual))
}

pub fn lacks_header(fields: [[u8]]) -> Bool { not fields.any(field => is_usual_field(field)) }

// What's just above a From line.
pub type Above = start_of_file | empty_line | body | header

// Whether a message's last line is in its header, or in that of a message that it may hide.
pub fn ends_in_header(bytes: [u8]) -> Bool {
  var start: Size = 0, last_empty_line: Size? = none
  while start < bytes.size {
    if starts_with_empty_line(bytes[start..]) { last_empty_line = start }
    start = line_end(bytes, start) + 1
  }

  last_paragraph = last_empty_line else return true
  may_hide_another(bytes[last_paragraph..])
}

// Whether the reader may have cut a message off the one before it, at an unquoted From line inside
// that one. `fields` are those below the From line.
pub fn may_be_fragment(above: Above, fields: [[u8]]) -> Bool {
  // A From line that's inside a header, or that has text above it and no From field below, is never
  // taken for the start of a message.
  claim if above == :header
      or (above == :body and not fields.any(field => header.is_named(field, "From"))) {
    result
  }

  match above {
    :start_of_file => false
    :empty_line => lacks_header(fields)
    :body => header.values(fields, "From").first() is none
    :header => true
  }
}
