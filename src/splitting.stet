// Divides the archive into messages. extra/mbox finds the From lines, but doesn't show them or
// what's around them, so that's read from the file.
import system
import extra/mbox
import ./boundaries { Above }
import ./content_length
import ./header
import ./source { Source }

// A message, with what's above its From line and where in the file it ends.
pub data Part { message: mbox.Message, above: Above, end: Size }

pub type Splitter {
  reader: mbox.Reader,
  above: Above = :start_of_file,
  pending_length: Size? = none,  // The Content-Length of a header that a From line has cut short.
}

fn new_reader() -> mbox.Reader {
  var reader = mbox.Reader.new()
  reader.max_message_bytes = system.no_limit
  reader.keeps_quoting = true  // `may_hide_another` has to tell ">From " from "From ".
  reader
}

pub fn Splitter.new() -> Splitter { Splitter { reader: new_reader() } }

fn follows_empty_line(source: Source, at: Size) -> Bool {
  source.bytes_at(at - 3, 3) is [_, '\n', '\n'] | ['\n', '\r', '\n']
}

// Returns the From line of the message at `start`, and where that line's LF is. The file's first
// may have blank lines above it.
fn from_line_at(source: Source, start: Size) -> (List<u8>, Size) {
  first = source.find_where(start, byte => byte is not ' ' | '\t' | '\r' | '\n')
  if source.bytes_at(first, "From ".size) != "From " { fail mbox.FormatError {} }

  end = source.find_where(first, byte => byte == '\n')
  (source.bytes_at(first, end - first), end)
}

// Reads a From line that says GMT or UTC or gives no seconds, by spelling it as the library needs.
// Only its last three words can be the time, the zone and the year.
fn read_plain_date(line: [u8], edit message: mbox.Message) {
  words = line.words().list()
  var respelled = List<u8>()
  for index, word in words {
    from_end = words.size - index
    is_utc = from_end <= 2 and (word == "GMT" or word == "UTC")
    lacks_seconds =
      from_end is 2 | 3 and word[0].is_digit() and word.count(byte => byte == ':') == 1
    respelled.extend(if is_utc { "+0000".bytes } else { word })
    respelled.extend(if lacks_seconds { ":00 " } else { " " })
  }

  parsed = mbox.parse(respelled) catch mbox.FormatError(_) { return }
  if parsed is [dated] and dated.received_at is not none {
    message.sender = dated.sender
    message.received_at = dated.received_at
  }
}

// A message's place by its Content-Length, from the start of its header to the end of its body.
data Extent { start: Size, end: Size }

// Returns the extent that the message whose From line is at `start` claims. If a From line has cut
// its header short, the length is carried over to the next part, which has the rest of that header.
fn Splitter.claimed_extent(edit self, start: Size, bytes: [u8], source: Source) -> Extent? {
  fields = header.fields(bytes)
  carried = @pending_length.take()
  length = try (content_length.given_in(fields) else carried)

  header_start = from_line_at(source, start).1 + 1
  body_start = content_length.body_start(source, header_start, fields) else {
    @pending_length = length
    return none
  }

  Extent { start: header_start, end: try Size.of(body_start + length) }
}

// Reads on to the first From line that's past `extent`, and returns all the bytes from its start.
fn Splitter.read_through(edit self, extent: Extent, edit source: Source) -> List<u8> {
  while @reader.offset() < extent.end and @reader.next(() => source.next_chunk()) is not none {}
  source.bytes_at(extent.start, @reader.offset() - extent.start)
}

// Reads the file's first message after the library has refused its From line, as it does "From
// root". A new reader is given an empty From line of the same size in that one's place.
fn Splitter.read_unusual_first(edit self, edit source: Source) -> mbox.Message {
  (line, line_end) = from_line_at(source, 0)
  [_, name, ..] = line.words().list() else fail mbox.FormatError {}
  if line.trim_end().has('\r') { fail mbox.FormatError {} }

  source.seek(line_end)
  @reader = new_reader()
  var stand_in: List<u8>? = "From ".pad_end(line_end).into_bytes()
  var message = @reader.next(() => stand_in.take() else source.next_chunk())
    else panic("an empty From line starts a message")

  // With more than a name after "From" and no header, it's probably prose.
  if line.words().count() > 2 and boundaries.lacks_header(header.fields(message.bytes)) {
    fail mbox.FormatError {}
  }

  message.sender = name.utf8_lossy()
  message
}

// Returns the next message, or none at the end of the file.
pub fn Splitter.next(edit self, edit source: Source) -> Part? {
  claim if succeeds and result is none { last mbox.Reader.next returned none }

  start = @reader.offset()
  next = @reader.next(() => source.next_chunk()) catch mbox.FormatError(error) {
    if start > 0 { fail error }
    @read_unusual_first(edit source)
  }

  var message = try next
  if message.received_at is none { read_plain_date(from_line_at(source, start).0, edit message) }

  // The library only trusts a Content-Length that has a whole From line right after it. Otherwise
  // it cuts the message at any From line that's inside.
  if @claimed_extent(start, message.bytes, source) is some(extent)
      and extent.end > @reader.offset()
      and content_length.can_end_message(source, extent.end) {
    message.bytes = @read_through(extent, edit source)
  }

  end = @reader.offset()
  below: Above = if follows_empty_line(source, end) {
    :empty_line
  } else if boundaries.ends_in_header(message.bytes) {
    :header
  } else {
    :body
  }

  Part { message, above: replace(edit @above, below), end }
}
