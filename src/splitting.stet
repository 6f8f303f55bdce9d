// Divides the archive into messages. extra/mbox finds the From lines, but doesn't show what's
// around them, so that's read from the file.
import system
import extra/mbox
import ./archive { Source }
import ./boundaries { Above }

// A message, with what's above its From line and where in the file it ends.
pub data Part { message: mbox.Message, above: Above, end: Size }

pub type Splitter { reader: mbox.Reader, above: Above = :start_of_file }

pub fn Splitter.new() -> Splitter {
  var reader = mbox.Reader.new()
  reader.max_message_bytes = system.no_limit
  reader.keeps_quoting = true  // `may_hide_another` has to tell ">From " from "From ".
  Splitter { reader }
}

fn follows_empty_line(source: Source, at: Size) -> Bool {
  source.bytes_at(at - 3, 3) is [_, '\n', '\n'] | ['\n', '\r', '\n']
}

// Returns the next message, or none at the end of the file.
pub fn Splitter.next(edit self, edit source: Source) -> Part? {
  claim if succeeds and result is none { last mbox.Reader.next returned none }

  message = try @reader.next(() => source.next_chunk())
  end = @reader.offset()
  below: Above = if follows_empty_line(source, end) {
    :empty_line
  } else if boundaries.ends_in_header(message.bytes) {
    :header
  } else {
    :body
  }

  Part { message, above: replace(edit @above, below), end }
}
