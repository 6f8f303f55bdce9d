import file_trees
import system { FakeDisk }
import ./helpers { stored }
import ./locks { DotLocked }

const dropped = stored("2020-05-01 08:00:00", "Dropped")

// It's large enough to take several writes.
fn kept() -> Text {
  stored("2020-05-02 08:00:00", "Kept", body: "0123456789\n".repeat(30_000))
}

fn original() -> List<u8> { concat([kept(), dropped, kept()]) }

const verdicts: List<Verdict> = [:keep, :drop(:expired), :keep]

fn disk_with_archive() -> FakeDisk {
  var disk = FakeDisk.new()
  disk.files["mail"] = original()
  disk
}

with Fs, Disk, FileInfo, FileControl = disk_with_archive()

test "the pruned copy is fully written and synced before it replaces the original" {
  pruned = concat([kept(), kept()])
  Archive.read("mail", []).replace(verdicts)

  expect Disk.publish.calls.size == 1
  expect before Disk.publish(_, _, _) {
    Disk.write_at.calls.flat_map(call => call.args.data) == pruned
      and last Disk.sync_yielding returned :done
  }

  expect before Disk.write_at(_, _, _) { Disk.sync_yielding never called }
  expect Fs.files["mail"] == pruned
}

test "a full disk leaves the original, and no copy" {
  Fs.free_bytes = 400_000
  expect Archive.read("mail", []).replace(verdicts) fails io.Error { reason: :full, .. }
  expect Fs.files.keys() == ["mail"] and Fs.files["mail"] == original()
}

test "with nothing to drop, the archive isn't written" {
  Archive.read("mail", []).replace([:keep, :keep, :keep])
  expect Disk.write_at never called and Disk.publish never called
}

test "a change since the archive was read stops the swap, even if the size is the same" {
  archive = Archive.read("mail", [])
  Fs.time += 1_000_000_000
  io.open_to_write("mail").write_at(5, "A")
  edited = io.read("mail")

  expect archive.replace(verdicts) fails InUse {}
  expect Fs.files.keys() == ["mail"] and Fs.files["mail"] == edited
}

test "a change stops the swap even if the modification time was put back" {
  archive = Archive.read("mail", [])
  Fs.time += 1_000_000_000
  io.open_to_write("mail").write_at(5, "A")
  file_details.set_times("mail", archive.as_read.modified, archive.as_read.modified)
  expect io.stat("mail") == archive.as_read
  edited = io.read("mail")

  expect archive.replace(verdicts) fails InUse {}
  expect Fs.files.keys() == ["mail"] and Fs.files["mail"] == edited
}

test "a program that has the archive locked, or open for writing, stops the swap" {
  is_writer = each(true, false)
  other = if is_writer { io.open_to_write("mail") } else { io.open("mail") }
  if not is_writer {
    expect Disk.lock(other.handle, 0, locks.whole_file, :shared) == :done
  }

  expect Archive.read("mail", []).replace(verdicts) fails InUse {}
  expect Fs.files.keys() == ["mail"] and Fs.files["mail"] == original()
}

test "a power cut after a run doesn't bring its dot-lock back" {
  Archive.read("mail", []).replace(verdicts)
  Disk.restart(each(0..10))
  expect Fs.files.keys() == ["mail"] and Fs.files["mail"] == concat([kept(), kept()])
}

test "whatever has the lock's name stops the swap, and is left alone" {
  match each("file", "folder", "link") {
    "file" => io.save("mail.lock", "0\n")
    "folder" => io.make_folders("mail.lock")
    else => file_details.make_symlink("nowhere", "mail.lock")
  }

  expect Archive.read("mail", []).replace(verdicts) fails DotLocked { .. }
  expect io.list_names(".") == ["mail", "mail.lock"] and Fs.files["mail"] == original()
}

test "a lock that has replaced the run's own isn't removed" {
  lock = DotLock.create("mail")
  io.remove("mail.lock")
  io.save_new("mail.lock", "0\n")

  lock.release()
  expect Fs.files["mail.lock"] == "0\n".bytes
}

test "whichever call fails, no other file changes, and a lock that is left is named" {
  neighbors = ["link.lock", "mail.bak", "other", "other.lock"]
  for name in neighbors { io.save("./{name}", name) }
  file_details.make_symlink("mail", "link")
  names = io.list_names(".")
  archive = Archive.read("link", [])

  call = each(0..=60)
  Fs.failing_calls = [call]
  var failure = ""
  archive.replace(verdicts) catch e { failure = "{e}" }
  if call == 60 { expect not Fs.failing_calls.is_empty() }  // So no call was left out.
  Fs.failing_calls = []

  if io.exists("mail.lock") {
    expect failure.contains("mail.lock")
    io.remove("mail.lock")
  }

  // A failing disk can leave the hidden copy, for the next run to remove.
  expect io.list_names(".").filter(name => not file_trees.is_unfinished(name)) == names
  for name in neighbors { expect Fs.files[name] == name.bytes }
  expect Fs.files["mail"] == original() or Fs.files["mail"] == concat([kept(), kept()])
}
