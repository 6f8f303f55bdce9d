// Rules files that are bad or empty, and rules that match nothing.
import server/scenarios { CommandResult, read_file, run_command, write_file }
import ../helpers { stored }
import ../main { with_archive }
import ./samples { monthly, pruned_sample, sample, tiers, undated_warning }

test "nothing is listed or changed unless there's just one rules file, and it's good"
    with scenarios {
  (files, exit_code, complaint) = each(
    ("bad.txt", u8(2), "bad.txt: line 3: the value has to be one address, or @ and a domain"),
    ("missing.txt", u8(1), "\"missing.txt\": no such file or folder"),
    ("empty.txt --rules=empty.txt", u8(2), "--rules was given twice (see --help)"),
    ("empty.txt --rules=more.txt", u8(2), "--rules was given twice (see --help)"),
  )
  with_archive(sample().join(""), () => {
    write_file("bad.txt", "# mine\n\nkeep from bank.example\nkept to a@b.example\n")
    write_file("empty.txt", "")
    write_file("more.txt", "keep has To\n")
    result = run_command("mail {tiers} --rules {files}{each("", " -n")}")
    expect result.exit_code == exit_code and result.stdout == ""
    expect result.stderr.starts_with("prune-mail: {complaint}\n")
    expect read_file("mail") == sample().join("")
  })
}

test "a rules file whose lines end in CR alone is refused, even after a comment" with scenarios {
  statement = stored("2020-05-02 08:00:00", "Statement", sender: "s@bank.example")
  with_archive(stored("2020-05-01 08:00:00", "Lunch") + statement, () => {
    write_file("rules", "# My rules\rkeep from @bank.example\r")
    result = run_command("mail {monthly} --rules rules -n")
    expect result.exit_code == 2 and result.stdout == "" and result.stderr.contains("line 1")
  })
}

test "an empty rules file is the same as none" with scenarios {
  with_archive(sample().join(""), () => {
    write_file("rules", "")
    expect run_command("mail {tiers} --rules rules -n") == run_command("mail {tiers} -n")
  })
}

test "a rule has matched even if it changes nothing, and an unmatched one stops no run"
    with scenarios {
  with_archive(sample().join(""), () => {
    write_file(
      "rules",
      """
        keep subject undated
        bulk subject Undated
        keep has List-Id
        keep subject recent
        keep subject also recent
        bulk subject ancient
        keep has List-Id
        bulk to @example.com
        """,
    )

    unmatched = [3, 7, 8].map(number => "line {number} matches no message\n").join("")
    expect run_command("mail {tiers} --rules rules")
      == CommandResult { stderr: "{undated_warning}{unmatched}kept 7 messages and dropped 4\n" }
    expect read_file("mail") == pruned_sample()
  })
}
