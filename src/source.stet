// Reads the archive file in chunks, and looks at any other part of it on request.
import io

// The archive's bytes, for one pass through them. `chunk` has those that were read last, up to
// `end`.
pub type Source { file: read io.File, chunk: List<u8> = [], end: Size = 0 }

pub fn Source.new(file: io.File) -> Source { Source { file } }

pub fn Source.next_chunk(edit self) -> List<u8>? {
  @chunk = try @file.next_at(edit @end)
  @chunk
}

// Makes the next chunk begin at `at`.
pub fn Source.seek(edit self, at: Size) {
  @chunk.clear()
  @end = at
}

// Returns `size` bytes from anywhere in the file, or fewer if it ends first.
pub fn Source.bytes_at(self, at: Size, size: Size) -> List<u8> {
  offset = at - (@end - @chunk.size)
  if @chunk.slice(offset, offset + size) is some(bytes) { return bytes }

  var bytes = List.filled(size, u8(0))
  bytes.truncate(@file.read_at(at, edit bytes))
  bytes
}

// Most searches are for the end of a From line, and this is enough for a usual one. Any size above
// 0 gives the same answers.
const first_search_size = 100

// Returns the place of the first such byte from `start` on, or else the end of the file.
pub fn Source.find_where(self, start: Size, is_wanted: fn(u8) -> Bool) -> Size {
  var at = start
  loop {
    // Each read doubles what has been searched, so a very long line takes few of them.
    bytes = @bytes_at(at, max(at - start, first_search_size))
    if bytes.is_empty() { return at }
    if bytes.find_where(is_wanted) is some(index) { return at + index }
    at += bytes.size
  }
}
