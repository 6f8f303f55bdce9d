// Reads the archive file, and replaces it with a pruned copy.
import file_changes
import io
import system
import extra/mbox
import ./message { Summary }
import ./retention { Verdict }

// A message, and its place in the file. That runs from its From line up to the next one.
pub data Entry { start: Size, end: Size, summary: Summary }

pub type Archive { path: Path, file: io.File, pub readonly entries: List<Entry> }

// Only one message is in memory at a time.
fn read_entries(file: io.File) -> List<Entry> {
  var reader = mbox.Reader.new(), at: Size = 0, start: Size = 0, entries = List<Entry>()
  reader.max_message_bytes = system.no_limit
  while reader.next(() => file.next_at(edit at)) is some(next) {
    end = reader.offset()
    entries.push(Entry { start, end, summary: message.summarize(next) })
    start = end
  }

  entries
}

pub fn Archive.read(path: Path) -> Archive {
  file = io.open(path)
  entries = file.fail_if_changed(() => read_entries(file))
  Archive { path, file, entries }
}

// Copies a message just as it's stored. `mbox.write` wouldn't do, since it rewrites the From line,
// changes the quoting and leaves out Content-Length.
fn Archive.copy_entry(self, entry: Entry, edit out: file_changes.Writer) {
  size = entry.end - entry.start
  bytes = @file.read_exact(entry.start, size) else fail @file.error(:changed)
  out.add(bytes)
}

// Writes the kept messages to a hidden file beside the archive, which takes the archive's place
// once it's complete and on the disk.
pub fn Archive.replace(self, verdicts: [Verdict]) {
  require verdicts.size == @entries.size

  if verdicts.all(verdict => verdict is :keep) {
    io.sync_parent(@path)  // An earlier run may have been killed before its swap was durable.
    return
  }

  file_changes.save_by_writer(@path, out => {
    for index, entry in @entries {
      if verdicts[index] is :keep { @copy_entry(entry, edit out) }
    }
  })
}
