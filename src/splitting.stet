// Divides the archive into parts, which are the reader's messages, joined wherever a correct
// Content-Length covers more than one.
import io
import extra/mbox
import ./boundaries { Above }
import ./content_length
import ./header
import ./reader { Reader }

// A message, with what's above its From line and where in the file it ends.
pub data Part { message: mbox.Message, above: Above, end: Size }

pub type Splitter {
  reader: Reader,
  above: Above = :start_of_file,
  pending_length: Size? = none,  // The Content-Length of a header that a From line has cut short.
}

pub fn Splitter.new(file: io.File) -> Splitter { Splitter { reader: Reader(file) } }

// A message's place by its Content-Length, from the start of its header to the end of its body.
data Extent { start: Size, end: Size }

// Returns the extent that the message whose From line is at `start` claims. If a From line has cut
// its header short, the length is carried over to the next part, which has the rest of that header.
fn Splitter.claimed_extent(edit self, start: Size, bytes: [u8]) -> Extent? {
  fields = header.fields(bytes)
  carried = @pending_length.take()
  length = try (content_length.given_in(fields) else carried)

  header_start = @reader.header_start(start)
  body_start = content_length.body_start(@reader.source, header_start, fields) else {
    @pending_length = length
    return none
  }

  Extent { start: header_start, end: try Size.of(body_start + length) }
}

// Whether the reader has stopped inside a correct Content-Length. The library only trusts one that
// has a whole From line right after it.
fn Splitter.has_stopped_inside(self, extent: Extent) -> Bool {
  @reader.offset() < extent.end and content_length.can_end_message(@reader.source, extent.end)
}

// Reads on to the first From line that's past `extent`, and returns all the bytes from its start.
fn Splitter.read_through(edit self, extent: Extent) -> List<u8> {
  @reader.skip_to(extent.end)
  @reader.source.bytes_at(extent.start, @reader.offset() - extent.start)
}

// Returns what's above the next From line, given the message that was just read.
fn Splitter.above_next(self, bytes: [u8]) -> Above {
  last_bytes = @reader.source.bytes_at(@reader.offset() - 3, 3)
  if last_bytes is [_, '\n', '\n'] | ['\n', '\r', '\n'] { return :empty_line }
  if boundaries.ends_in_header(bytes) { :header } else { :body }
}

// Returns the next part, or none at the end of the file.
pub fn Splitter.next(edit self) -> Part? {
  claim if succeeds and result is none { last mbox.Reader.next returned none }

  start = @reader.offset()
  var message = try @reader.next()
  if @claimed_extent(start, message.bytes) is some(extent) and @has_stopped_inside(extent) {
    message.bytes = @read_through(extent)
  }

  above = @above
  @above = @above_next(message.bytes)
  Part { message, above, end: @reader.offset() }
}
