// Runs that meet another run, a delivery or a mail reader.
import io
import sim
import system { Disk }
import tasks
import server/scenarios { CommandResult, check_concurrent, read_file, run_command, write_file }
import ../helpers { stored }
import ../locks { whole_file }
import ../main { with_archive }
import ./samples { century, daily, pruned_sample, sample, tiers }

table Concurrent | arguments: Str {
  dry_run        | "mail {tiers} --dry-run"
  fewer_days     | "mail --recent 0 --days 9 --weeks 0 --months 0"
  fewer_months   | "mail --recent 9 --days 0 --weeks 3 --months 0"
}

test "two runs at once act as if one ran after the other" (first: Concurrent, second: Concurrent)
    with scenarios {
  with_archive(sample().join(""), () => {
    check_concurrent(first.arguments, second.arguments, busy: ["the archive is in use"])
  })
}

test "a real run gives way to a delivery that holds the dot-lock" with scenarios {
  contents = stored("2020-03-02 08:00:00", "First") + stored("2020-03-10 09:00:00", "Second")
  with_archive(contents, () => {
    write_file("mail.lock", "0\n")
    result = run_command("mail {century}")
    expect result.exit_code == 3 and result.stdout == "" and result.stderr.contains("mail.lock")
    expect read_file("mail") == contents and read_file("mail.lock") == "0\n"

    expect run_command("mail {century} --dry-run") == CommandResult {
      stdout: "2\tone per month\t2020-03-10T09:00:00Z\tann@example.com\tSecond\n",
      stderr: "would keep 1 message and drop 1\n",
    }

    expect run_command("mail {daily}")
      == CommandResult { stderr: "kept 2 messages and dropped 0\n" }
    expect read_file("mail") == contents and read_file("mail.lock") == "0\n"
  })
}

test "a run removes its dot-lock, so the next one can take it" with scenarios {
  contents = stored("2020-03-02 08:00:00", "First") + stored("2020-03-10 09:00:00", "Second")
  with_archive(contents, () => {
    expect run_command("mail {century}")
      == CommandResult { stderr: "kept 1 message and dropped 1\n" }
    expect run_command("mail --days 7 --weeks 4 --months 0")
      == CommandResult { stderr: "kept 0 messages and dropped 1\n" }
    expect read_file("mail") == "" and read_file("mail.lock") is none
  })
}

// Calls `other` on the machine that has the archive, as another program.
fn as_other_program<T>(other: concurrent fn() -> T fails io.Error) -> T {
  scenarios.main_host().run_function(() => other() catch e { panic("{e}") })
}

// Starts a real run, and pauses it while `other` runs, for `longest_pause` at most. The test is
// repeated with the pause at each file operation. The second result is none if the run ended first.
fn run_interrupted<T>(
  longest_pause: Duration,
  other: concurrent fn() -> T fails io.Error,
) -> (CommandResult, T?) {
  last_operation = 50
  operation = each(1..=last_operation)
  results = sim.pause_at_file_operation(
    operation,
    longest_pause,
    () => run_command("mail {tiers}"),
    _ => as_other_program(other),
  )

  if operation == last_operation { expect results.1 is none }  // So no operation was left out.
  results
}

// Adds a message as a delivery agent does. Returns false if the archive is locked, in which case
// the agent would try again later.
fn append_under_lock(text: Str) -> Bool {
  file = io.open_to_write("mail", create: false)
  if Disk.lock(file.handle, 0, whole_file, :exclusive) is :failed(:busy) { return false }
  file.add(text)
  true
}

test "mail that's delivered at any point of a run isn't lost" with scenarios {
  with_archive(sample().join(""), () => {
    arrival = stored("2027-01-07 03:00:00", "New")
    (result, was_delivered) = run_interrupted(1m, () => append_under_lock(arrival))
    if was_delivered != true {
      expect result.exit_code == 0 and as_other_program(() => append_under_lock(arrival))
    }

    if result.exit_code == 3 {
      expect read_file("mail") == sample().join("") + arrival
    } else {
      expect result.exit_code == 0 and read_file("mail") == pruned_sample() + arrival
    }
  })
}

// Stars a message in place, as Thunderbird does, which leaves the file's size as it was. Returns
// false if the archive is locked or no longer has the message.
fn star_under_lock() -> Bool {
  file = io.open_to_write("mail", create: false)
  if Disk.lock(file.handle, 0, whole_file, :exclusive) is :failed(:busy) { return false }
  offset = io.read("mail").find_bytes("X-Mozilla-Status: 0001") else return false
  file.write_at(offset, "X-Mozilla-Status: 0005")
  true
}

test "mail that's flagged at any point of a run isn't lost" with scenarios {
  unstarred = stored("2020-05-01 07:00:00", "Wanted", "X-Mozilla-Status: 0001\n")
  starred = unstarred.replace("0001", "0005")
  with_archive(unstarred + sample().join(""), () => {
    (result, was_starred) = run_interrupted(1m, () => star_under_lock())
    if was_starred != true {
      expect result.exit_code == 0 and read_file("mail") == pruned_sample()
    } else if result.exit_code == 3 {
      expect read_file("mail") == starred + sample().join("")
    } else {
      expect result.exit_code == 0 and read_file("mail") == starred + pruned_sample()
    }
  })
}

// Adds a message as procmail does, under the dot-lock alone. It waits for the lock, and stalls
// before the step with this number.
fn append_under_dot_lock(text: Str, slow_step: Int) {
  loop {
    _ = io.create_new("mail.lock", replacing: none) catch io.Error { reason: :exists, .. } {
      _ = tasks.sleep(1s)
      continue
    }

    break
  }

  if slow_step == 1 { _ = tasks.sleep(1m) }
  file = io.open_to_write("mail", create: false)
  if slow_step == 2 { _ = tasks.sleep(1m) }
  file.add(text[..60])
  if slow_step == 3 { _ = tasks.sleep(1m) }
  file.add(text[60..])
  _ = take file
  if slow_step == 4 { _ = tasks.sleep(1m) }
  expect io.exists("mail.lock")
  io.remove("mail.lock")
}

// The run is paused for half a second at most, so it goes on while the delivery waits or stalls.
test "mail that's delivered under the dot-lock isn't lost, whenever it arrives" with scenarios {
  with_archive(sample().join(""), () => {
    arrival = stored("2027-01-07 03:00:00", "New")
    slow_step = each(0..=4)
    (result, delivery) = run_interrupted(500ms, () => append_under_dot_lock(arrival, slow_step))
    delivered = if delivery is none { "" } else { arrival }
    if result.exit_code == 3 {
      expect delivery is not none and read_file("mail") == sample().join("") + delivered
    } else {
      expect result.exit_code == 0 and read_file("mail") == pruned_sample() + delivered
    }
  })
}
