// Reads the archive file.
import io
import system
import extra/mbox
import ./message { Summary }

// A message, and its place in the file. That runs from its From line up to the next one.
pub data Entry { start: Size, end: Size, summary: Summary }

pub type Archive { pub readonly entries: List<Entry> }

// Only one message is in memory at a time.
fn read_entries(file: io.File) -> List<Entry> {
  var reader = mbox.Reader.new(), at: Size = 0, start: Size = 0, entries = List<Entry>()
  reader.max_message_bytes = system.no_limit
  while reader.next(() => file.next_at(edit at)) is some(next) {
    end = reader.offset()
    entries.push(Entry { start, end, summary: message.summarize(next) })
    start = end
  }

  entries
}

pub fn Archive.read(path: Path) -> Archive {
  file = io.open(path)
  Archive { entries: file.fail_if_changed(() => read_entries(file)) }
}
