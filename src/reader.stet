// Reads messages with extra/mbox, and adds the two kinds of From line that it doesn't know: an
// unusual first one, and one whose date is plainly written. The library doesn't show a From line,
// so those are read from the file.
import io
import system
import extra/mbox
import ./boundaries
import ./header
import ./source { Source }

pub type Reader { library: mbox.Reader, pub readonly source: Source }

fn library_reader() -> mbox.Reader {
  var reader = mbox.Reader.new()
  reader.max_message_bytes = system.no_limit
  reader.keeps_quoting = true  // `may_hide_another` has to tell ">From " from "From ".
  reader
}

pub fn Reader.new(file: io.File) -> Reader {
  Reader { library: library_reader(), source: Source(file) }
}

// Returns where in the file the messages so far end.
pub fn Reader.offset(self) -> Size { @library.offset() }

// Returns the From line of the message at `start`, and where that line's LF is. The file's first
// may have blank lines above it.
fn from_line_at(source: Source, start: Size) -> (List<u8>, Size) {
  first = source.find_where(start, byte => byte is not ' ' | '\t' | '\r' | '\n')
  if source.bytes_at(first, "From ".size) != "From " { fail mbox.FormatError {} }

  end = source.find_where(first, byte => byte == '\n')
  (source.bytes_at(first, end - first), end)
}

// Returns where the header starts, for the message at `start`.
pub fn Reader.header_start(self, start: Size) -> Size { from_line_at(@source, start).1 + 1 }

// Reads a From line that says GMT or UTC or gives no seconds, by spelling it as the library needs.
// Only its last three words can be the time, the zone and the year.
fn read_plain_date(line: [u8], edit message: mbox.Message) {
  words = line.words().list()
  var respelled = List<u8>()
  for index, word in words {
    from_end = words.size - index
    is_utc = from_end <= 2 and (word == "GMT" or word == "UTC")
    lacks_seconds =
      from_end is 2 | 3 and word[0].is_digit() and word.count(byte => byte == ':') == 1
    respelled.extend(if is_utc { "+0000".bytes } else { word })
    respelled.extend(if lacks_seconds { ":00 " } else { " " })
  }

  parsed = mbox.parse(respelled) catch mbox.FormatError(_) { return }
  if parsed is [dated] and dated.received_at is not none {
    message.sender = dated.sender
    message.received_at = dated.received_at
  }
}

// Reads the file's first message after the library has refused its From line, as it does "From
// root". A new reader is given an empty From line of the same size in that one's place.
fn Reader.read_unusual_first(edit self) -> mbox.Message {
  (line, line_end) = from_line_at(@source, 0)
  [_, name, ..] = line.words().list() else fail mbox.FormatError {}
  if line.trim_end().has('\r') { fail mbox.FormatError {} }

  @source.seek(line_end)
  @library = library_reader()
  var stand_in: List<u8>? = "From ".pad_end(line_end).into_bytes()
  var message = @library.next(() => stand_in.take() else @source.next_chunk())
    else panic("an empty From line starts a message")

  // With more than a name after "From" and no header, it's probably prose.
  if line.words().count() > 2 and boundaries.lacks_header(header.fields(message.bytes)) {
    fail mbox.FormatError {}
  }

  message.sender = name.utf8_lossy()
  message
}

// Returns the next message, or none at the end of the file.
pub fn Reader.next(edit self) -> mbox.Message? {
  start = @offset()
  next = @library.next(() => @source.next_chunk()) catch mbox.FormatError(error) {
    if start > 0 { fail error }
    @read_unusual_first()
  }

  var message = try next
  if message.received_at is none {
    read_plain_date(from_line_at(@source, start).0, edit message)
  }

  message
}

// Passes over each message that starts before `end`.
pub fn Reader.skip_to(edit self, end: Size) {
  while @offset() < end and @library.next(() => @source.next_chunk()) is not none {}
}
