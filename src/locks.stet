// Takes the two kinds of lock that mail programs use: an fcntl lock on the archive, and a dot-lock
// beside it.
import io
import system { Disk }

// Another program has changed the archive, or is about to, so a swap could lose mail.
pub data InUse {}

// Another program has the archive's dot-lock, or has left it behind.
pub data DotLocked { lock: Path }

// The most bytes that `Disk.lock` accepts. A lock on them also covers mail that's yet to be added.
pub const whole_file = 1 << 61

// Fails if another program has the archive locked, or open for writing. The lock lasts until the
// result is dropped.
pub fn take_fcntl_lock(archive: Path) -> io.File {
  // This can't be asked of a link.
  if io.is_open_for_writing(system.any_path(io.real_path(archive))) == true { fail InUse {} }

  locked = io.open_to_write(archive, create: false)
  match Disk.lock(locked.handle, 0, whole_file, :exclusive) {
    :done => locked
    :failed(:busy) => fail InUse {}
    :failed(reason) => fail locked.error(reason)
  }
}

// The file ARCHIVE.lock, which a delivery creates before it opens the archive. It's kept open so
// that no other file can be given its identity.
pub type DotLock { pub readonly path: Path, file: io.File }

// Whether `lock` is the dot-lock of the file that `archive` leads to.
pub spec fn is_dot_lock(lock: Path, archive: Path) -> Bool {
  any io.real_path(link) returned real {
    link == archive and lock == system.any_path("{real}.lock")
  }
}

// Fails if the lock exists, however old it is.
pub fn DotLock.create(archive: Path) -> DotLock {
  claim before io.create_new(path, _) { is_dot_lock(path, archive) }
  claim if succeeds {
    last io.create_new(path, _) returned _ and result.path == path
  }

  claim never uses files except [files.read, io.create_new]

  path = system.any_path("{io.real_path(archive)}.lock")
  file = io.create_new(path, replacing: none) catch io.Error { reason: :exists, .. } {
    fail DotLocked { lock: path }
  }

  DotLock { path, file }
}

// If someone has taken this lock for a stale one and replaced it, theirs is left alone.
pub fn DotLock.release(take self) {
  claim before io.remove(path, _) { path == @path }
  claim never uses files except [files.read, io.remove]

  is_ours = io.stat(@path) is some(found) and found.is_same_file(@file.stat())
  _ = take @file
  if is_ours { io.remove(@path) }
}
