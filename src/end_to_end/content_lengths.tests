// Messages whose end is given by a Content-Length field.
import server/scenarios { CommandResult, read_file, run_command, write_file }
import ../helpers { stored }
import ../main { with_archive }
import ./samples { lunch_and_minutes, minutes_listed, monthly, pasted_offer, tiers }

test "a pasted message inside a Content-Length stays, before two empty lines or a torn From line"
    with scenarios {
  header = "X-Status: F\nContent-Length: {pasted_offer.size}\n"
  letters = [
    stored("2020-05-04 08:00:00", "Contract", header, pasted_offer),
    "\n",
    stored("2020-05-05 08:00:00", "Contract again", header, pasted_offer),
    "From cy@example.com Mon Ju",
  ]

  with_archive(lunch_and_minutes() + letters.join(""), () => {
    expect run_command("mail {monthly} -n") == CommandResult {
      stdout: minutes_listed,
      stderr: """
        3\tkept: may hold a second message\t2020-05-04T08:00:00Z\tann@example.com\tContract
        4\tkept: may hold a second message\t2020-05-05T08:00:00Z\tann@example.com\tContract again
        would keep 3 messages and drop 1

        """,
    }
  })
}

// Returns an old message whose Content-Length covers this many pasted messages, with no empty line
// after it. `header` has the lines below that field.
fn with_pastes(count: Int, header: Str, line_ending: Str) -> Text {
  body = pasted_offer.repeat(count).replace("\n", line_ending)
  top = "From - Fri May  1 08:00:00 2020\nContent-Length: {body.size}\n{header}\n"
  top.replace("\n", line_ending) + body
}

test "a Content-Length holds whatever comes next, so the mail around it is judged as usual" (
  empty_lines: u8,
  has_cr_lf: Bool,
) with scenarios {
  line_ending = if has_cr_lf { "\r\n" } else { "\n" }
  header = each("X-Status: F\n", "To: ann\n", "To: ann\nFrom -\nX-Status: F\n")
  wanted = with_pastes(2, header, line_ending) + line_ending.repeat(empty_lines)
  old = stored("2020-05-01 06:00:00", "Old", "From: ann@example.com\n")
  with_archive(old + wanted + old + wanted, () => {
    write_file("rules", "drop from eve@example.com\n")
    for _ in 0..2 {
      expect run_command("mail {tiers} --rules rules").exit_code == 0
      expect read_file("mail") == wanted + wanted
    }
  })
}

test "a Content-Length holds wherever the next From line is torn, even once more mail has come"
    with scenarios {
  line_ending = each("\n", "\r\n")
  next = "{line_ending}From cy@example.com Mon Jun  1 08:00:00 2020{line_ending}"
  wanted = with_pastes(2, "X-Status: F\n", line_ending) + next[..each(0..=next.size)]
  arrival = stored("2027-01-06 08:00:00", "New")
  kept = wanted + each("", arrival, "\n\n{arrival}")
  with_archive(stored("2020-05-01 06:00:00", "Old") + kept, () => {
    expect run_command("mail {tiers}").exit_code == 0
    expect read_file("mail") == kept
  })
}

test "a Content-Length holds however long the message and the empty lines are" with scenarios {
  wanted = with_pastes(2000, "X-Status: F\n", "\n") + "\n".repeat(300_000)
  with_archive(wanted + stored("2020-05-01 06:00:00", "Old"), () => {
    expect run_command("mail {tiers}").stderr.ends_with("kept 1 message and dropped 1\n")
    expect read_file("mail") == wanted
  })
}

test "a Content-Length that ends inside the next message, or past the file, joins nothing"
    with scenarios {
  next = stored("2020-05-01 07:00:00", "Next", "From: ann@example.com\n")
  rest = "Hello.\n\n{next}"
  inside_next = each("Hello.\n\nF".size..rest.trim_end().size)
  length = each("{inside_next}", "{rest.size + 1}", "{Int.max_value()}", "9".repeat(30))
  with_archive(stored("2020-05-01 06:00:00", "Old", "Content-Length: {length}\n") + next, () => {
    expect run_command("mail {tiers}").stderr == "kept 0 messages and dropped 2\n"
  })
}
