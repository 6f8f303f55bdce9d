// Reads the archive file, and replaces it with a pruned copy.
import file_changes
import file_details
import io
import system { Disk, FileTime }
import tasks
import ./copying { copy_kept }
import ./entries { Entry, cuts_no_message, leaves_no_gap, read_entries }
import ./locks { DotLock, InUse, is_dot_lock }
import ./matching { Matcher }
import ./retention { Verdict }
import ./rules { Rule }

// `as_read` and `changed_at` describe the file from before `entries` were read. A program can put
// the modification time back after an edit, but not `changed_at`, which is the ctime.
pub type Archive {
  path: Path,
  file: io.File,
  as_read: io.Stat,
  changed_at: FileTime,
  pub readonly entries: List<Entry>,
  pub readonly unmatched_rules: List<Rule>,
}
  claim leaves_no_gap(@entries) and cuts_no_message(@entries)

// Waits for the disk's clock to tick. An edit that keeps the file's size, as setting a flag may,
// leaves no trace if it comes in the same tick as the one before it.
fn wait_for_tick(changed_at: FileTime) {
  has_coarse_clock = changed_at.subsecond_nanos == 0  // FAT's ticks every two seconds.
  _ = tasks.sleep(if has_coarse_clock { 2s } else { 20ms })
}

pub fn Archive.read(path: Path, user_rules: [Rule]) -> Archive {
  claim if succeeds { result.path == path and result.file.name == path.display() }
  claim if succeeds {
    last read_entries(_, _) returned entries and result.entries == entries
  }

  claim before read_entries(_, matcher) { matcher.rules == user_rules }

  // What the last look compares with comes from before the messages were read.
  claim before read_entries(source, _) {
    source.name == path.display()
      and io.File.stat returned _
      and file_details.metadata_of<io.File> returned _
  }

  claim if succeeds {
    io.File.stat.calls.first()?.result == result.as_read
      and file_details.metadata_of<io.File>.calls.first()?.result?.changed == result.changed_at
  }

  file = io.open(path)
  as_read = file.stat()
  changed_at = file_details.metadata_of(file).changed
  wait_for_tick(changed_at)

  var matcher = Matcher(user_rules)
  entries = file.fail_if_changed(
    () => read_entries(file, edit matcher)
  ) catch io.Error { reason: :changed, .. } {
    fail InUse {}
  }

  Archive { path, file, as_read, changed_at, entries, unmatched_rules: matcher.unmatched() }
}

// Takes the fcntl lock, and fails unless the archive is still as it was read. The lock lasts until
// the result is dropped.
//
// It's only taken for the swap. A delivery that waited for it during a long copy would go on to
// write to the old file.
fn Archive.lock_if_unchanged(self) -> io.File {
  // The last look comes under the lock, so nothing that honors it can slip in before the swap. The
  // claim spells out `locks.whole_file`, so that a slip there would break it.
  claim before io.stat(_) { Disk.lock(_, 0, 1 << 61, :exclusive) returned :done }
  claim if succeeds {
    last io.stat(path) returned now and path == @path and now == @as_read
  }

  claim if succeeds {
    last file_details.metadata_of<io.File>(_) returned now and now.changed == @changed_at
  }

  // The archive is opened only to be locked.
  claim before io.open_to_write(path, create, _) { path == @path and not create }
  claim never uses files except [files.read, io.open_to_write, Disk.lock]

  locked = locks.take_fcntl_lock(@path)
  if io.stat(@path) != @as_read { fail InUse {} }
  if file_details.metadata_of(@file).changed != @changed_at { fail InUse {} }
  locked
}

// Writes the kept messages to a hidden file beside the archive, which takes the archive's place
// once it's complete and on the disk.
pub fn Archive.replace(self, verdicts: [Verdict]) {
  require verdicts.size == @entries.size

  // The swap comes only after the one copy is complete and synced, and the archive has passed its
  // last look.
  claim before copy_kept(file, entries, given, _) {
    entries == @entries and file.name == @file.name and given == verdicts and copy_kept never called
  }

  claim never uses files except [
    files.read,
    io.sync_parent,
    file_changes.save_by_writer,
    file_changes.Writer.sync,
    copy_kept,
    Archive.lock_if_unchanged,
    DotLock.create,
    DotLock.release,
  ]
  claim before file_changes.Writer.sync(_) { copy_kept returned _ }
  claim before Archive.lock_if_unchanged(_) { file_changes.Writer.sync returned _ }
  claim before Disk.publish(_, _, _) { Archive.lock_if_unchanged returned _ }

  // No delivery that honors the dot-lock can come between the last look and the swap.
  claim before Archive.lock_if_unchanged(_) {
    any io.create_new(lock, _) returned _ { is_dot_lock(lock, @path) }
  }

  claim before Disk.publish(_, _, _) { io.remove never called }

  // That lock holds up mail, so it isn't taken until the copy is synced, and is always released.
  claim before DotLock.create(_) { file_changes.Writer.sync returned _ }
  claim after DotLock.create(_) returned _ { DotLock.release called }

  // Besides the archive and its copy, the only file that's made or removed is the run's own lock.
  claim before DotLock.create(archive) { archive == @path and DotLock.create never called }
  claim before DotLock.release(held) {
    any DotLock.create(_) returned created { held.path == created.path }
  }

  // If anything is dropped, success means that the archive was replaced.
  claim before file_changes.save_by_writer(path, durable, _) {
    path == @path and durable and file_changes.save_by_writer never called
  }

  claim if succeeds and verdicts.any(verdict => verdict is :drop(_)) {
    file_changes.save_by_writer returned _
  }

  if verdicts.all(verdict => verdict is :keep) {
    io.sync_parent(@path)  // An earlier run may have been killed before its swap was durable.
    return
  }

  // The locks are out here so that they last until after the swap.
  var dot_lock: DotLock? = none, lock: io.File? = none
  file_changes.save_by_writer(@path, out => {
    copy_kept(@file, @entries, verdicts, edit out)

    // The save would sync anyway, but that's slow, and has to come before the last look.
    out.sync()
    dot_lock = DotLock.create(@path)
    lock = @lock_if_unchanged()
  }) catch e {
    if take dot_lock is some(held) { held.release() }
    fail e
  }

  if take dot_lock is some(held) { held.release() }
}
