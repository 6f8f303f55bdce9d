// How a subject and a sender are shown, in a listing or a warning.
import server/scenarios { CommandResult, run_command }
import ../helpers { stored }
import ../main { with_archive }
import ./samples { tiers, undated }

test "a subject can't add a line or a column, or control the terminal" with scenarios {
  with_archive(stored("2020-05-01 08:00:00", "=?utf-8?q?a=0Ab=09c=1B[2J?="), () => {
    expect run_command("mail {tiers} -n").stdout
      == "1\ttoo old\t2020-05-01T08:00:00Z\tann@example.com\ta\u{fffd}b c\u{fffd}[2J\n"
  })
}

test "a subject that's folded with a tab is listed with a space" with scenarios {
  with_archive(stored("2020-05-01 08:00:00", "Lunch\n\ton Friday"), () => {
    expect run_command("mail {tiers} -n").stdout
      == "1\ttoo old\t2020-05-01T08:00:00Z\tann@example.com\tLunch on Friday\n"
  })
}

// What may come between two words of a subject, and how it's listed.
table Gap       | written: Str        | listed: Str {
  space         | " "                 | " "
  tab           | "\t"                | " "
  two_tabs      | "\t\t"              | "  "
  space_fold    | "\n "               | " "
  tab_fold      | "\n\t"              | " "
  cr_lf_fold    | "\r\n\t "           | "  "
  encoded_tab   | " =?utf-8?q?=09?= " | "   "
  encoded_break | " =?utf-8?q?=0A?= " | " \u{fffd} "
  escape        | "\u{1b}"            | "\u{fffd}"
  vertical_tab  | "\u{b}"             | "\u{fffd}"
}

test "each tab in a subject is listed as a space, in a warning too" (gaps: List<Gap>)
    with scenarios {
  written = "a" + gaps.map(gap => "{gap.written}b").join("")
  listed = "a" + gaps.map(gap => "{gap.listed}b").join("")
  with_archive(stored("2020-05-01 08:00:00", written) + undated.replace("Undated", written), () => {
    expect run_command("mail {tiers} -n") == CommandResult {
      stdout: "1\ttoo old\t2020-05-01T08:00:00Z\tann@example.com\t{listed}\n",
      stderr: "2\tkept: no receipt time\t-\tbob@example.com\t{listed}\nwould keep 1 message and drop 1\n",
    }
  })
}

test "the sender that's shown is the From field's first address, if it has one" with scenarios {
  (header, shown) = each(
    ("From: The Bank <Alerts@Mail.Bank.Example>\n", "Alerts@Mail.Bank.Example"),
    ("from : \"a@bank.example\"\r\n\t<Evil@x.example>, b@x.example\r\n", "Evil@x.example"),
    ("From: Nobody\nFrom: a@x.example\nFrom: b@x.example\n", "a@x.example"),
    ("From: \"a\tb\"@x.example\n", "\"a\u{fffd}b\"@x.example"),
    ("From: \"a@bank.example\"\n", "-"),
    ("Reply-To: a@x.example\n\nFrom: b@x.example\n", "-"),
  )
  rest = "Subject: Hi\n{header}\nHello.\n\n"
  with_archive("From - Mon Mar  2 08:00:00 2020\n{rest}From -\n{rest}", () => {
    expect run_command("mail {tiers} -n") == CommandResult {
      stdout: "1\ttoo old\t2020-03-02T08:00:00Z\t{shown}\tHi\n",
      stderr: "2\tkept: no receipt time\t-\t{shown}\tHi\nwould keep 1 message and drop 1\n",
    }
  })
}
