// Writes the kept messages to the pruned copy.
import file_changes
import io
import ./entries { Entry }
import ./locks { InUse }
import ./retention { Verdict, kept_indexes }

// Copies a message just as it's stored. `mbox.write` wouldn't do, since it rewrites the From line,
// changes the quoting and leaves out Content-Length.
fn copy_entry(archive: io.File, entry: Entry, edit out: file_changes.Writer) {
  claim before file_changes.Writer.add(_, bytes) {
    last io.File.read_exact(file, at, size) returned some(stored)
      and file.name == archive.name
      and at == entry.start
      and at + size == entry.end
      and bytes == stored
  }

  claim if succeeds {
    file_changes.Writer.add.calls.size == 1 and file_changes.Writer.add never failed
  }

  claim never uses files except [files.read, file_changes.Writer.add]

  size = entry.end - entry.start
  bytes = archive.read_exact(entry.start, size) else fail InUse {}
  out.add(bytes)
}

pub fn copy_kept(
  archive: io.File,
  entries: [Entry],
  verdicts: [Verdict],
  edit out: file_changes.Writer,
) {
  require verdicts.size == entries.size

  // The copy gets each kept message in turn, and nothing else.
  claim before copy_entry(file, entry, _) {
    file.name == archive.name
      and kept_indexes(verdicts).get(copy_entry.calls.size) is some(index)
      and entry == entries[index]
  }

  claim if succeeds {
    copy_entry.calls.size == kept_indexes(verdicts).size and copy_entry never failed
  }

  claim never uses files except [copy_entry]

  for index, entry in entries {
    invariant copy_entry.calls.size == range_list(0, index).count(at => verdicts.get(at) == :keep)

    proof range_list_join(0, index, verdicts.size)
    proof filter_join(
      range_list(0, index),
      range_list(index, verdicts.size),
      at => verdicts.get(at) == :keep,
    )
    if verdicts[index] is :keep { copy_entry(archive, entry, edit out) }
  }
}
