// These tests run the real main on a simulated machine. Those of each narrower topic have a file in
// end_to_end/.
import server/scenarios {
  CommandResult, check_all_or_nothing, read_file, read_file_bytes, run_command, write_file,
}
import ./boundaries
import ./end_to_end/samples {
  BodyLine, body_of, century, daily, monthly, nothing, pruned_sample, sample, tiers,
  undated_warning, weekly,
}
import ./helpers { at, stored }

// Runs a test's commands on the night of January 7, 2027, with these contents in the file "mail".
pub fn with_archive(contents: [u8], scene: fn()) {
  scenarios.run(main, autostart: false, files: [("mail", contents)], () => {
    scenarios.move_clock(at("2027-01-07 03:00:00") - Clock.now())
    scene()
  })
}

test "a dry run lists each message that it would drop, with its rule" with scenarios {
  with_archive(sample().join(""), () => {
    expect run_command("mail {tiers} --dry-run") == CommandResult {
      stdout: """
        1\ttoo old\t2020-05-01T08:00:00Z\tann@example.com\tAncient
        3\tone per month\t2026-11-20T09:00:00Z\tann@example.com\tLater in the month
        7\tone per week\t2026-12-20T09:00:00Z\tann@example.com\tLater in the week
        9\tone per day\t2027-01-02T09:00:00Z\tann@example.com\tTied

        """,
      stderr: "{undated_warning}would keep 7 messages and drop 4\n",
    }

    expect read_file("mail") == sample().join("")
  })
}

test "the recent window is 30 days unless it's given" with scenarios {
  contents = stored("2026-12-07 23:59:59", "Out") + stored("2026-12-08 00:00:00", "In")
  with_archive(contents, () => {
    expect run_command("mail {nothing} -n").stdout
      == "1\ttoo old\t2026-12-07T23:59:59Z\tann@example.com\tOut\n"
  })
}

test "an empty archive has nothing to drop" with scenarios {
  with_archive("", () => {
    expect run_command("mail {tiers}")
      == CommandResult { stderr: "kept 0 messages and dropped 0\n" }
  })
}

test "a file that's missing or isn't an mbox is refused" with scenarios {
  with_archive("Dear diary\n", () => {
    expect run_command("other {tiers}")
      == CommandResult { exit_code: 1, stderr: "prune-mail: \"other\": no such file or folder\n" }

    result = run_command("mail {tiers}")
    expect result.exit_code == 1 and result.stderr.contains("isn't an mbox")
    expect read_file("mail") == "Dear diary\n"
  })
}

test "a count that's missing or negative is refused" with scenarios {
  with_archive(sample().join(""), () => {
    counts =
      each("--days 1 --weeks 1", "--days=-1 --weeks 1 --months 1", "--days x --weeks 1 --months 1")
    expect run_command("mail {counts}").exit_code == 2
    expect read_file("mail") == sample().join("")
  })
}

test "a real run drops what the dry run listed, and a second drops nothing" with scenarios {
  with_archive(sample().join(""), () => {
    expect run_command("mail {tiers}")
      == CommandResult { stderr: "{undated_warning}kept 7 messages and dropped 4\n" }
    expect read_file("mail") == pruned_sample()

    expect run_command("mail {tiers}").stderr.ends_with("kept 7 messages and dropped 0\n")
    expect read_file("mail") == pruned_sample()
  })
}

// Ways to store a message that reading it and writing it again would change.
table Oddity   | header: Str           | body: Str {
  plain        | ""                    | "Hello.\n"
  quoted       | ""                    | ">From here\n>>From there\n"
  unquoted     | ""                    | "Hi.\n\nFrom here on\n"
  with_length  | "Content-Length: 7\n" | "Hello.\n"
  wrong_length | "Content-Length: 3\n" | "Hello.\n"
  blank_lines  | "Status: RO\n"        | "\n\n\n"
}

data Piece { oddity: Oddity, has_cr_lf: Bool, noise: List<u8>, is_old: Bool }

fn Piece.last_line(self) -> List<u8> { concat(["x", @noise.filter(byte => byte != '\n'), "\n"]) }

fn Piece.bytes(self) -> List<u8> {
  received_at = if @is_old { "2020-05-01 08:00:00" } else { "2027-01-06 08:00:00" }
  text = stored(received_at, "Odd", "From: ann\n{@oddity.header}", @oddity.body)
  concat([if @has_cr_lf { text.replace("\n", "\r\n") } else { text }, @last_line()])
}

// Noise may have CRs in it, and so can spell out a second message.
fn Piece.is_kept(self) -> Bool { not @is_old or boundaries.may_hide_another(@last_line()) }

test "kept messages keep their order and their bytes" (pieces: List<Piece>) with scenarios {
  unfinished = "From ann@example.com Wed Jan  6 08:00:00 2027\nFrom: ann\nSubject: No line ending"
  with_archive(concat([pieces.flat_map(piece => piece.bytes()), unfinished]), () => {
    expect run_command("mail {tiers}").exit_code == 0
    kept = pieces.filter(piece => piece.is_kept()).flat_map(piece => piece.bytes())
    expect read_file_bytes("mail") == concat([kept, unfinished])
  })
}

// Does what README.md asks of the user after a kill or a failing disk.
fn main_without_stale_lock() -> u8 {
  io.remove("mail.lock", durable: false) catch _ { return 1 }
  main()
}

test "whatever fails, the archive is the old one or the pruned one" with scenarios {
  contents = sample().join("")
  scenarios.run(main_without_stale_lock, autostart: false, files: [("mail", contents)], () => {
    scenarios.move_clock(at("2027-01-07 03:00:00") - Clock.now())
    check_all_or_nothing("mail {tiers}", ignored_files: ["mail.lock"])
  })
}

// Thunderbird writes a dash for the From line's sender, so only its fields say who sent a message.
const from_bob = "From: bob@example.org\n"
const from_shop = "From: news@shop.example\nList-Unsubscribe: <mailto:off@shop.example>\n"

test "keep rules look at addresses, and not at names, comments or the body" with scenarios {
  contents = [
    stored(
      "2020-03-02 08:00:00",
      "Statement",
      "From: The Bank <Alerts@Mail.Bank.Example>\nX-Status: D\n",
      sender: "-",
    ),
    stored("2020-03-03 08:00:00", "Lookalike", "From: a@notbank.example\n", sender: "-"),
    stored(
      "2020-03-04 08:00:00",
      "Display name",
      "From: \"a@bank.example\" <Evil@x.example> (b@bank.example)\n",
      sender: "-",
    ),
    stored("2020-03-05 08:00:00", "From line only"),
    stored("2020-03-06 08:00:00", "Longer name", "From: joann@example.com\n", sender: "-"),
    stored(
      "2020-03-07 08:00:00",
      "Copied",
      "To: me@home.example\nCc: bob@example.org,\n\t\"Lee, Kim\" <kim@law.example>\n",
      sender: "-",
    ),
    "From bob@example.org Sun Mar  8 08:00:00 2020\nSubject: Only in the body\n\nTo: kim@law.example\n\n",
  ]

  with_archive(contents.join(""), () => {
    write_file(
      "rules",
      "keep from @bank.example\nkeep from ANN@example.com\nkeep to kim@law.example\n",
    )
    expect run_command("mail {nothing} --rules rules -n") == CommandResult {
      stdout: """
        2\ttoo old\t2020-03-03T08:00:00Z\ta@notbank.example\tLookalike
        3\ttoo old\t2020-03-04T08:00:00Z\tEvil@x.example\tDisplay name
        5\ttoo old\t2020-03-06T08:00:00Z\tjoann@example.com\tLonger name
        7\ttoo old\t2020-03-08T08:00:00Z\tbob@example.org\tOnly in the body

        """,
      stderr: "would keep 3 messages and drop 4\n",
    }
  })
}

test "a month also keeps its earliest message that's neither bulk nor deleted" with scenarios {
  contents = [
    stored("2020-03-01 01:00:00", "Deleted offer", "{from_shop}X-Status: D\n", sender: "-"),
    stored("2020-03-01 02:00:00", "Offer", from_shop, sender: "-"),
    stored("2020-03-01 03:00:00", "Receipt", from_shop, sender: "-"),
    stored("2020-03-01 04:00:00", "Another offer", from_shop, sender: "-"),
    stored("2020-03-01 09:00:00", "Deleted note", "{from_bob}X-Status: D\n", sender: "-"),
    stored("2020-03-02 09:00:00", "Letter", from_bob, sender: "-"),
    stored("2020-03-02 09:00:00", "Same second", from_bob, sender: "-"),
    stored("2020-04-01 01:00:00", "April offer", from_shop, sender: "-"),
    stored("2020-04-02 01:00:00", "Last offer", from_shop, sender: "-"),
    stored("2020-05-01 09:00:00", "Receipt from Bob", from_bob, sender: "-"),
    stored("2020-05-02 09:00:00", "Lunch", from_bob, sender: "-"),
  ]

  with_archive(contents.join(""), () => {
    lines = ["bulk has list-unsubscribe\n", "keep subject receipt\n"]
    write_file("rules", each(lines.join(""), lines.reversed().join("")))
    expect run_command("mail {century} --rules rules -n").stdout == """
      4\tone per month\t2020-03-01T04:00:00Z\tnews@shop.example\tAnother offer
      5\tone per month\t2020-03-01T09:00:00Z\tbob@example.org\tDeleted note
      7\tone per month\t2020-03-02T09:00:00Z\tbob@example.org\tSame second
      9\tone per month\t2020-04-02T01:00:00Z\tnews@shop.example\tLast offer
      11\tone per month\t2020-05-02T09:00:00Z\tbob@example.org\tLunch

      """
  })
}

test "a week, and a month that begins in it, also keep their earliest that isn't bulk"
    with scenarios {
  contents = [
    stored("2020-03-30 01:00:00", "Monday offer", from_shop, sender: "-"),
    stored("2020-03-30 09:00:00", "Monday letter", from_bob, sender: "-"),
    stored("2020-03-31 09:00:00", "Tuesday letter", from_bob, sender: "-"),
    stored("2020-04-01 01:00:00", "Wednesday offer", from_shop, sender: "-"),
    stored("2020-04-02 01:00:00", "Thursday offer", from_shop, sender: "-"),
    stored("2020-04-02 09:00:00", "Thursday letter", from_bob, sender: "-"),
    stored("2020-04-03 09:00:00", "Friday letter", from_bob, sender: "-"),
  ]

  with_archive(contents.join(""), () => {
    write_file("rules", "bulk from @shop.example\n")
    expect run_command("mail {weekly} --rules rules -n").stdout == """
      3\tone per week\t2020-03-31T09:00:00Z\tbob@example.org\tTuesday letter
      5\tone per week\t2020-04-02T01:00:00Z\tnews@shop.example\tThursday offer
      7\tone per week\t2020-04-03T09:00:00Z\tbob@example.org\tFriday letter

      """
  })
}

test "a real run follows keep and bulk rules" with scenarios {
  contents = [
    stored("2020-03-02 01:00:00", "Offer", from_shop, sender: "-"),
    stored("2020-03-02 02:00:00", "Another offer", from_shop, sender: "-"),
    stored("2020-03-02 09:00:00", "Letter", from_bob, sender: "-"),
    stored("2020-03-02 10:00:00", "Lunch", from_bob, sender: "-"),
    stored("2020-03-02 11:00:00", "Statement", "From: a@bank.example\n", sender: "-"),
  ]

  with_archive(contents.join(""), () => {
    write_file("rules", "keep from @bank.example\nbulk has List-Unsubscribe\n")
    expect run_command("mail {daily} --rules rules")
      == CommandResult { stderr: "kept 3 messages and dropped 2\n" }
    expect read_file("mail") == contents[0] + contents[2] + contents[4]

    expect run_command("mail {nothing} -n").stdout == """
      1\ttoo old\t2020-03-02T01:00:00Z\tnews@shop.example\tOffer
      2\ttoo old\t2020-03-02T09:00:00Z\tbob@example.org\tLetter
      3\ttoo old\t2020-03-02T11:00:00Z\ta@bank.example\tStatement

      """
  })
}

test "nothing is listed or changed unless there's just one rules file, and it's good"
    with scenarios {
  (files, exit_code, complaint) = each(
    ("bad.txt", u8(2), "bad.txt: line 3: the value has to be one address, or @ and a domain"),
    ("missing.txt", u8(1), "\"missing.txt\": no such file or folder"),
    ("empty.txt --rules=empty.txt", u8(2), "--rules was given twice (see --help)"),
  )
  with_archive(sample().join(""), () => {
    write_file("bad.txt", "# mine\n\nkeep from bank.example\nkept to a@b.example\n")
    write_file("empty.txt", "")
    result = run_command("mail {tiers} --rules {files}{each("", " -n")}")
    expect result.exit_code == exit_code and result.stdout == ""
    expect result.stderr.starts_with("prune-mail: {complaint}\n")
    expect read_file("mail") == sample().join("")
  })
}

test "an empty rules file is the same as none" with scenarios {
  with_archive(sample().join(""), () => {
    write_file("rules", "")
    expect run_command("mail {tiers} --rules rules -n") == run_command("mail {tiers} -n")
  })
}

test "a message that matches a keep rule is kept whole, and reported as a flagged one is" (
  lines: List<BodyLine>,
) with scenarios {
  wanted = stored("2020-05-01 08:00:00", "Wanted", "X-Status: D\n", body_of(lines))
  ancient = stored("2020-05-01 06:00:00", "Ancient")
  with_archive(ancient + wanted + ancient, () => {
    write_file("rules", "keep subject wanted\n")
    write_file("flagged", ancient + wanted.replace("X-Status: D", "X-Status: DF") + ancient)
    expect run_command("mail {tiers} --rules rules") == run_command("flagged {tiers}")
    expect read_file("mail") == wanted
  })
}

test "subjects, labels and tags are matched, and a rule that matches nothing is named"
    with scenarios {
  contents = [
    stored("2020-03-02 08:00:00", "=?UTF-8?Q?Your_INVOICE_f=C3=BCr_March?="),
    stored("2020-03-03 08:00:00", "Lunch", "X-Gmail-Labels: =?UTF-8?Q?Ge=C3=B6ffnet,Markiert?=\n"),
    stored("2020-03-04 08:00:00", "Return", "X-Gmail-Labels: Inbox,Tax papers\n"),
    stored("2020-03-05 08:00:00", "Other label", "X-Gmail-Labels: Old tax papers,Tax\n"),
    stored("2020-03-06 08:00:00", "Tagged", "X-Mozilla-Keys: junk $label1     \n"),
    stored("2020-03-07 08:00:00", "Other tag", "X-Mozilla-Keys: $label10\n"),
  ]

  with_archive(contents.join(""), () => {
    start = "\u{feff}# mine\r\n\r\n  keep\tsubject  invoice für \r\nkeep label markiert\r\n"
    write_file("rules", "{start}keep label Tax papers\r\nkeep label $label1\r\nkeep has List-Id")
    expect run_command("mail {nothing} --rules rules -n") == CommandResult {
      stdout: """
        4\ttoo old\t2020-03-05T08:00:00Z\tann@example.com\tOther label
        6\ttoo old\t2020-03-07T08:00:00Z\tann@example.com\tOther tag

        """,
      stderr: "line 7 matches no message\nwould keep 4 messages and drop 2\n",
    }
  })
}

test "a rule has matched even if it changes nothing, and an unmatched one stops no run"
    with scenarios {
  with_archive(sample().join(""), () => {
    write_file(
      "rules",
      """
        keep subject undated
        bulk subject Undated
        keep has List-Id
        keep subject recent
        keep subject also recent
        bulk subject ancient
        keep has List-Id
        bulk to @example.com
        """,
    )

    unmatched = [3, 7, 8].map(number => "line {number} matches no message\n").join("")
    expect run_command("mail {tiers} --rules rules")
      == CommandResult { stderr: "{undated_warning}{unmatched}kept 7 messages and dropped 4\n" }
    expect read_file("mail") == pruned_sample()
  })
}

const news = "n@news.example"
const unsubscribe = "List-Unsubscribe: <mailto:x@example.com>\n"

test "a drop rule takes a day's earliest message, and the day chooses another" with scenarios {
  contents = [
    stored("2020-05-01 02:00:00", "Morning news", sender: news),
    stored("2020-05-01 09:00:00", "Lunch"),
    stored("2020-05-01 10:00:00", "Minutes", sender: "bob@example.com"),
    stored("2020-05-01 18:00:00", "Evening news", sender: news),
  ]

  with_archive(contents.join(""), () => {
    write_file("rules", "drop from @news.example\n")
    expect run_command("mail {daily} --rules rules -n") == CommandResult {
      stdout: """
        1\tdropped by line 1\t2020-05-01T02:00:00Z\tn@news.example\tMorning news
        3\tone per day\t2020-05-01T10:00:00Z\tbob@example.com\tMinutes
        4\tdropped by line 1\t2020-05-01T18:00:00Z\tn@news.example\tEvening news

        """,
      stderr: "would keep 1 message and drop 3\n",
    }
  })
}

test "a drop rule can leave a month empty" with scenarios {
  contents = [
    stored("2020-03-10 08:00:00", "Your login code is 1234", sender: "s@shop.example"),
    stored("2020-04-02 08:00:00", "Your order", sender: "s@shop.example"),
    stored("2020-04-03 08:00:00", "Lunch"),
  ]

  with_archive(contents.join(""), () => {
    write_file("rules", "drop subject your LOGIN code\n")
    expect run_command("mail {century} --rules rules -n") == CommandResult {
      stdout: """
        1\tdropped by line 1\t2020-03-10T08:00:00Z\ts@shop.example\tYour login code is 1234
        3\tone per month\t2020-04-03T08:00:00Z\tann@example.com\tLunch

        """,
      stderr: "would keep 1 message and drop 2\n",
    }
  })
}

test "the first drop rule that matches is listed, even for mail that's too old" with scenarios {
  contents = [
    stored("2020-05-01 08:00:00", "Offers", "{unsubscribe}To: list@club.example\n", sender: news),
    stored("2020-05-02 08:00:00", "News", unsubscribe, sender: news),
    stored(
      "2020-05-03 08:00:00",
      "Prize",
      "X-Gmail-Labels: Inbox,Spam\n",
      sender: "bob@example.com",
    ),
    stored("2020-05-04 08:00:00", "Lunch"),
    stored("2020-05-05 08:00:00", "Sale", unsubscribe, sender: "s@shop.example"),
  ]

  with_archive(contents.join(""), () => {
    write_file(
      "rules",
      """
        # junk

        drop to list@club.example
        drop has List-Unsubscribe
        drop from @news.example
        drop label spam
        drop has list-unsubscribe
        """,
    )

    expect run_command("mail {nothing} --rules rules -n") == CommandResult {
      stdout: """
        1\tdropped by line 3\t2020-05-01T08:00:00Z\tn@news.example\tOffers
        2\tdropped by line 4\t2020-05-02T08:00:00Z\tn@news.example\tNews
        3\tdropped by line 6\t2020-05-03T08:00:00Z\tbob@example.com\tPrize
        4\ttoo old\t2020-05-04T08:00:00Z\tann@example.com\tLunch
        5\tdropped by line 4\t2020-05-05T08:00:00Z\ts@shop.example\tSale

        """,
      stderr: "would keep 0 messages and drop 5\n",
    }
  })
}

test "bulk or not, mail that a drop rule takes has none of a month's three places" with scenarios {
  contents = [
    stored("2020-05-01 01:00:00", "News", unsubscribe, sender: news),
    stored("2020-05-02 01:00:00", "Oops", "X-Status: D\n", sender: "bob@example.com"),
    stored("2020-05-03 01:00:00", "Sale", unsubscribe, sender: "s@shop.example"),
    stored("2020-05-04 01:00:00", "Sale again", unsubscribe, sender: "s@shop.example"),
    stored("2020-05-05 01:00:00", "Welcome", sender: news),
    stored("2020-05-06 09:00:00", "Lunch"),
    stored("2020-05-06 09:00:00", "Minutes", sender: "bob@example.com"),
  ]

  with_archive(contents.join(""), () => {
    write_file("rules", "bulk has List-Unsubscribe\ndrop from n@news.example\n")
    expect run_command("mail {century} --rules rules -n").stdout == """
      1\tdropped by line 2\t2020-05-01T01:00:00Z\tn@news.example\tNews
      4\tone per month\t2020-05-04T01:00:00Z\ts@shop.example\tSale again
      5\tdropped by line 2\t2020-05-05T01:00:00Z\tn@news.example\tWelcome
      7\tone per month\t2020-05-06T09:00:00Z\tbob@example.com\tMinutes

      """
  })
}

test "mail that a drop rule takes has no place in its week, or in a month that begins in it"
    with scenarios {
  contents = [
    stored("2020-04-27 02:00:00", "Monday news", sender: news),
    stored("2020-04-28 09:00:00", "Lunch"),
    stored("2020-04-29 09:00:00", "Minutes", sender: "bob@example.com"),
    stored("2020-05-01 02:00:00", "Friday news", sender: news),
    stored("2020-05-02 09:00:00", "Walk"),
    stored("2020-05-03 09:00:00", "Agenda", sender: "bob@example.com"),
  ]

  with_archive(contents.join(""), () => {
    write_file("rules", "drop from @news.example\n")
    expect run_command("mail {weekly} --rules rules -n").stdout == """
      1\tdropped by line 1\t2020-04-27T02:00:00Z\tn@news.example\tMonday news
      3\tone per week\t2020-04-29T09:00:00Z\tbob@example.com\tMinutes
      4\tdropped by line 1\t2020-05-01T02:00:00Z\tn@news.example\tFriday news
      6\tone per week\t2020-05-03T09:00:00Z\tbob@example.com\tAgenda

      """
  })
}

test "a real run follows drop rules, names an unmatched one, and stops at a bad line"
    with scenarios {
  contents = [
    stored("2020-05-01 02:00:00", "News", sender: news),
    stored("2020-05-01 09:00:00", "Lunch"),
    stored("2020-05-02 02:00:00", "More news", sender: news),
    stored("2020-05-03 09:00:00", "Minutes", sender: "bob@example.com"),
  ]

  with_archive(contents.join(""), () => {
    write_file("rules", "drop from @news.example\ndrop from nobody@example.com\n")
    expect run_command("mail {daily} --rules rules")
      == CommandResult { stderr: "line 2 matches no message\nkept 2 messages and dropped 2\n" }

    (line, complaint) = each(
      ("drop from news.example", "the value has to be one address, or @ and a domain"),
      ("delete from @news.example", "a rule begins with keep, bulk or drop"),
    )
    write_file("bad.txt", "drop from ann@example.com\n{line}\n")
    expect run_command("mail {nothing} --rules bad.txt")
      == CommandResult { exit_code: 2, stderr: "prune-mail: bad.txt: line 2: {complaint}\n" }
    expect read_file("mail") == contents[1] + contents[3]
  })
}

test "a drop rule spares whatever is always kept, and changes no warning" with scenarios {
  spared = each(
    stored("2020-05-01 02:00:00", "Flagged", "X-Status: F\n", sender: news),
    stored("2020-05-01 02:00:00", "Wanted", sender: news),
    stored("2027-01-06 02:00:00", "Recent", sender: news),
    stored("1970-01-01 00:00:00", "Undated", sender: news),
    stored("2020-05-01 02:00:00", "Folder data", "X-IMAP: 1 2\n", sender: news),
    stored("2020-05-01 02:00:00", "Hides another", sender: news) + "From root\nSubject: Hidden\n\n",
    stored("2020-05-01 02:00:00", "Cut", sender: news)
      + "From n@news.example Fri May  1 03:00:00 2020\nBye\n\n",
  )
  lunch = stored("2020-05-01 09:00:00", "Lunch")
  with_archive(spared + stored("2020-05-01 08:00:00", "Junk", sender: news) + lunch, () => {
    lines = ["drop from @news.example\n", "keep subject wanted\n"]
    write_file("rules", each(lines.join(""), lines.reversed().join("")))
    warnings =
      run_command("mail {daily} -n").stderr.lines().filter(line => line.has('\t')).join("\n")

    result = run_command("mail {daily} --rules rules")
    expect result.stderr.lines().filter(line => line.has('\t')).join("\n") == warnings
    expect result.exit_code == 0 and read_file("mail") == spared + lunch
  })
}

test "a rules file whose lines end in CR alone is refused, even after a comment" with scenarios {
  statement = stored("2020-05-02 08:00:00", "Statement", sender: "s@bank.example")
  with_archive(stored("2020-05-01 08:00:00", "Lunch") + statement, () => {
    write_file("rules", "# My rules\rkeep from @bank.example\r")
    result = run_command("mail {monthly} --rules rules -n")
    expect result.exit_code == 2 and result.stdout == "" and result.stderr.contains("line 1")
  })
}

test "a drop rule for an address with nothing in its quotation marks takes no other's mail"
    with scenarios {
  prize = stored("2020-05-02 08:00:00", "Prize", "From: Prize <\"\"@example.com>\n", sender: "-")
  with_archive(stored("2020-05-01 08:00:00", "Lunch") + prize, () => {
    write_file("rules", "drop from \"\"@example.com\n")
    expect run_command("mail {monthly} --rules rules -n").stdout
      == "2\tdropped by line 1\t2020-05-02T08:00:00Z\t\"\"@example.com\tPrize\n"
  })
}
