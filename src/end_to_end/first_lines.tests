// Archives that begin with an unusual From line, or with none.
import server/scenarios { CommandResult, read_file, run_command, write_file }
import ../main { with_archive }
import ./samples { lunch_and_minutes, monthly, nothing, pasted_offer, with_dates_in_utc }

test "an archive that begins with From root is pruned, and that message is kept" with scenarios {
  with_archive("From root\nSubject: Cron\n\nHello\n\n{with_dates_in_utc()}", () => {
    expect run_command("mail {monthly} -n") == CommandResult {
      stdout: """
        3\tone per month\t2020-05-02T08:00:00Z\tbob@example.com\tTwo
        4\tone per month\t2020-05-03T08:00:00Z\tbob@example.com\tThree
        5\tone per month\t2020-05-04T08:30:00Z\tbob@example.com\tFour

        """,
      stderr: """
        1\tkept: no receipt time\t-\troot\tCron
        6\tkept: no receipt time\t-\tbob@example.com\tFive
        would keep 3 messages and drop 3

        """,
    }
  })
}

test "an unusual first line starts a message if it's one name, or has a header" with scenarios {
  (line, header) = each(
    ("From root", ""),
    ("From root", "Content-Length: {pasted_offer.size}\n\n{pasted_offer}"),
    ("\n\nFrom root\r", "To: ann\r\n"),
    ("From root at home{" ".repeat(300_000)}", "To: ann\n"),
  )
  first = "{line}\n{header}\n"
  with_archive(first + lunch_and_minutes(), () => {
    write_file("rules", "drop has To\n")
    result = run_command("mail {nothing} --rules rules")
    expect result.stderr.starts_with("1\tkept: no receipt time\t-\troot\t\n")
    expect result.exit_code == 0 and read_file("mail") == first
  })
}

test "prose that begins with From, or mail whose lines end in CR, is no mbox" with scenarios {
  start =
    each("From the desk of Ann\n\n", "From root\rTo: ann\r\rHello.\n\n", "From: ann\n\n", "\u{c}")
  with_archive(start + lunch_and_minutes(), () => {
    result = run_command("mail {nothing}")
    expect result.exit_code == 1 and result.stdout == "" and result.stderr.contains("isn't an mbox")
    expect read_file("mail") == start + lunch_and_minutes()
  })
}
