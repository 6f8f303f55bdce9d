// These tests run the real main on a simulated machine. Those of each narrower topic have a file in
// end_to_end/.
import server/scenarios {
  CommandResult, check_all_or_nothing, read_file, read_file_bytes, run_command,
}
import ./boundaries
import ./end_to_end/samples { nothing, pruned_sample, sample, tiers, undated_warning }
import ./helpers { at, stored }

// Runs a test's commands on the night of January 7, 2027, with these contents in the file "mail".
pub fn with_archive(contents: [u8], scene: fn()) {
  scenarios.run(main, autostart: false, files: [("mail", contents)], () => {
    scenarios.move_clock(at("2027-01-07 03:00:00") - Clock.now())
    scene()
  })
}

test "a dry run lists each message that it would drop, with its rule" with scenarios {
  with_archive(sample().join(""), () => {
    expect run_command("mail {tiers} --dry-run") == CommandResult {
      stdout: """
        1\ttoo old\t2020-05-01T08:00:00Z\tann@example.com\tAncient
        3\tone per month\t2026-11-20T09:00:00Z\tann@example.com\tLater in the month
        7\tone per week\t2026-12-20T09:00:00Z\tann@example.com\tLater in the week
        9\tone per day\t2027-01-02T09:00:00Z\tann@example.com\tTied

        """,
      stderr: "{undated_warning}would keep 7 messages and drop 4\n",
    }

    expect read_file("mail") == sample().join("")
  })
}

test "a real run drops what the dry run listed, and a second drops nothing" with scenarios {
  with_archive(sample().join(""), () => {
    expect run_command("mail {tiers}")
      == CommandResult { stderr: "{undated_warning}kept 7 messages and dropped 4\n" }
    expect read_file("mail") == pruned_sample()

    expect run_command("mail {tiers}").stderr.ends_with("kept 7 messages and dropped 0\n")
    expect read_file("mail") == pruned_sample()
  })
}

test "the recent window is 30 days unless it's given" with scenarios {
  contents = stored("2026-12-07 23:59:59", "Out") + stored("2026-12-08 00:00:00", "In")
  with_archive(contents, () => {
    expect run_command("mail {nothing} -n").stdout
      == "1\ttoo old\t2026-12-07T23:59:59Z\tann@example.com\tOut\n"
  })
}

test "an empty archive has nothing to drop" with scenarios {
  with_archive("", () => {
    expect run_command("mail {tiers}")
      == CommandResult { stderr: "kept 0 messages and dropped 0\n" }
  })
}

test "a file that's missing or isn't an mbox is refused" with scenarios {
  with_archive("Dear diary\n", () => {
    expect run_command("other {tiers}")
      == CommandResult { exit_code: 1, stderr: "prune-mail: \"other\": no such file or folder\n" }

    result = run_command("mail {tiers}")
    expect result.exit_code == 1 and result.stderr.contains("isn't an mbox")
    expect read_file("mail") == "Dear diary\n"
  })
}

test "a count that's missing or negative is refused" with scenarios {
  with_archive(sample().join(""), () => {
    counts =
      each("--days 1 --weeks 1", "--days=-1 --weeks 1 --months 1", "--days x --weeks 1 --months 1")
    expect run_command("mail {counts}").exit_code == 2
    expect read_file("mail") == sample().join("")
  })
}

// Ways to store a message that reading it and writing it again would change.
table Oddity   | header: Str           | body: Str {
  plain        | ""                    | "Hello.\n"
  quoted       | ""                    | ">From here\n>>From there\n"
  unquoted     | ""                    | "Hi.\n\nFrom here on\n"
  with_length  | "Content-Length: 7\n" | "Hello.\n"
  wrong_length | "Content-Length: 3\n" | "Hello.\n"
  blank_lines  | "Status: RO\n"        | "\n\n\n"
}

data Piece { oddity: Oddity, has_cr_lf: Bool, noise: List<u8>, is_old: Bool }

fn Piece.last_line(self) -> List<u8> { concat(["x", @noise.filter(byte => byte != '\n'), "\n"]) }

fn Piece.bytes(self) -> List<u8> {
  received_at = if @is_old { "2020-05-01 08:00:00" } else { "2027-01-06 08:00:00" }
  text = stored(received_at, "Odd", "From: ann\n{@oddity.header}", @oddity.body)
  concat([if @has_cr_lf { text.replace("\n", "\r\n") } else { text }, @last_line()])
}

// Noise may have CRs in it, and so can spell out a second message.
fn Piece.is_kept(self) -> Bool { not @is_old or boundaries.may_hide_another(@last_line()) }

test "kept messages keep their order and their bytes" (pieces: List<Piece>) with scenarios {
  unfinished = "From ann@example.com Wed Jan  6 08:00:00 2027\nFrom: ann\nSubject: No line ending"
  with_archive(concat([pieces.flat_map(piece => piece.bytes()), unfinished]), () => {
    expect run_command("mail {tiers}").exit_code == 0
    kept = pieces.filter(piece => piece.is_kept()).flat_map(piece => piece.bytes())
    expect read_file_bytes("mail") == concat([kept, unfinished])
  })
}

// Does what README.md asks of the user after a kill or a failing disk.
fn main_without_stale_lock() -> u8 {
  io.remove("mail.lock", durable: false) catch _ { return 1 }
  main()
}

test "whatever fails, the archive is the old one or the pruned one" with scenarios {
  contents = sample().join("")
  scenarios.run(main_without_stale_lock, autostart: false, files: [("mail", contents)], () => {
    scenarios.move_clock(at("2027-01-07 03:00:00") - Clock.now())
    check_all_or_nothing("mail {tiers}", ignored_files: ["mail.lock"])
  })
}
