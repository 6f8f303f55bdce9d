// Reads the archive file, and replaces it with a pruned copy.
import file_changes
import io
import system { Disk }
import ./message { Summary }
import ./retention { Verdict }

// A message, and its place in the file. That runs from its From line up to the next one.
pub data Entry { start: Size, end: Size, summary: Summary }

// `as_read` describes the file from before `entries` were read.
pub type Archive { path: Path, file: io.File, as_read: io.Stat, pub readonly entries: List<Entry> }

// Another program has changed the archive, or is about to, so a swap could lose mail.
pub data InUse {}

// Only one message is in memory at a time.
fn read_entries(file: io.File) -> List<Entry> {
  var reader = message.new_reader(), at: Size = 0, start: Size = 0, entries = List<Entry>()
  while reader.next(() => file.next_at(edit at)) is some(next) {
    end = reader.offset()
    entries.push(Entry { start, end, summary: message.summarize(next, is_first: start == 0) })
    start = end
  }

  entries
}

pub fn Archive.read(path: Path) -> Archive {
  file = io.open(path)
  as_read = file.stat()
  entries = file.fail_if_changed(() => read_entries(file)) catch io.Error { reason: :changed, .. } {
    fail InUse {}
  }

  Archive { path, file, as_read, entries }
}

// Copies a message just as it's stored. `mbox.write` wouldn't do, since it rewrites the From line,
// changes the quoting and leaves out Content-Length.
fn Archive.copy_entry(self, entry: Entry, edit out: file_changes.Writer) {
  size = entry.end - entry.start
  bytes = @file.read_exact(entry.start, size) else fail InUse {}
  out.add(bytes)
}

// Takes the fcntl lock that mail programs use, and fails unless the archive is still as it was
// read. The lock lasts until the result is dropped.
//
// It's only taken for the swap. A delivery that waited for it during a long copy would go on to
// write to the old file.
fn Archive.lock_if_unchanged(self) -> io.File {
  // This can't be asked of a link.
  if io.is_open_for_writing(system.any_path(io.real_path(@path))) == true { fail InUse {} }

  locked = io.open_to_write(@path, create: false)
  match Disk.lock(locked.handle, 0, 1 << 61, :exclusive) {
    :done => {}
    :failed(:busy) => fail InUse {}
    :failed(reason) => fail locked.error(reason)
  }

  if io.stat(@path) != @as_read { fail InUse {} }
  locked
}

// Writes the kept messages to a hidden file beside the archive, which takes the archive's place
// once it's complete and on the disk.
pub fn Archive.replace(self, verdicts: [Verdict]) {
  require verdicts.size == @entries.size

  if verdicts.all(verdict => verdict is :keep) {
    io.sync_parent(@path)  // An earlier run may have been killed before its swap was durable.
    return
  }

  var lock: io.File? = none  // It's out here so that it lasts until after the swap.
  file_changes.save_by_writer(@path, out => {
    for index, entry in @entries {
      if verdicts[index] is :keep { @copy_entry(entry, edit out) }
    }

    // The save would sync anyway, but that's slow, and has to come before the last look.
    out.sync()
    lock = @lock_if_unchanged()
  })
}
