// Finds where a Content-Length field says that a body ends, and whether that can be so.
import ./header
import ./source { Source }

// Returns the body's size by the last Content-Length field, which is the one that extra/mbox uses.
pub fn given_in(fields: [[u8]]) -> Size? {
  written = try header.values(fields, "Content-Length").last()
  Size.of(try written.trim().parse_digits(10))
}

// Returns where the body below these fields starts, or none if no empty line ends them.
pub fn body_start(source: Source, header_start: Size, fields: [[u8]]) -> Size? {
  header_end = header_start + fields.sum(field => field.size + 1)
  match source.bytes_at(header_end, 2) {
    ['\n', ..] => header_end + 1
    ['\r', '\n'] => header_end + 2
    else => none
  }
}

// What an interrupted delivery can leave of "From ", short of all of it.
const torn_starts: List<Text> = ["", "F", "Fr", "Fro", "From"]

// Enough bytes to see the longest of those, and the start of the next delivery after it.
const look_ahead = "From".size + "From ".size

// Whether `at` is in the file, and past any empty lines, either the file ends or a From line
// begins. That line may be torn anywhere, and have a line ending or the next delivery after the
// tear.
pub fn can_end_message(source: Source, at: Size) -> Bool {
  if source.bytes_at(at - 1, 1).is_empty() { return false }

  ahead = source.bytes_at(source.find_where(at, byte => byte is not '\r' | '\n'), look_ahead)
  torn_starts.any(torn => {
    rest = ahead.strip_prefix(torn) else return false
    rest is [] | ['\r' | '\n', ..] or rest.starts_with("From ")
  })
}
