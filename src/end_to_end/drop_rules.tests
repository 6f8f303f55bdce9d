// What `drop` rules take, and what they spare.
import server/scenarios { CommandResult, read_file, run_command, write_file }
import ../helpers { stored }
import ../main { with_archive }
import ./samples { century, daily, monthly, nothing, undated, undated_warning, weekly }

const news = "n@news.example"
const unsubscribe = "List-Unsubscribe: <mailto:x@example.com>\n"

test "a drop rule takes a day's earliest message, and the day chooses another" with scenarios {
  contents = [
    stored("2020-05-01 02:00:00", "Morning news", sender: news),
    stored("2020-05-01 09:00:00", "Lunch"),
    stored("2020-05-01 10:00:00", "Minutes", sender: "bob@example.com"),
    stored("2020-05-01 18:00:00", "Evening news", sender: news),
  ]

  with_archive(contents.join(""), () => {
    write_file("rules", "drop from @news.example\n")
    expect run_command("mail {daily} --rules rules -n") == CommandResult {
      stdout: """
        1\tdropped by line 1\t2020-05-01T02:00:00Z\tn@news.example\tMorning news
        3\tone per day\t2020-05-01T10:00:00Z\tbob@example.com\tMinutes
        4\tdropped by line 1\t2020-05-01T18:00:00Z\tn@news.example\tEvening news

        """,
      stderr: "would keep 1 message and drop 3\n",
    }
  })
}

test "a drop rule can leave a month empty" with scenarios {
  contents = [
    stored("2020-03-10 08:00:00", "Your login code is 1234", sender: "s@shop.example"),
    stored("2020-04-02 08:00:00", "Your order", sender: "s@shop.example"),
    stored("2020-04-03 08:00:00", "Lunch"),
  ]

  with_archive(contents.join(""), () => {
    write_file("rules", "drop subject your LOGIN code\n")
    expect run_command("mail {century} --rules rules -n") == CommandResult {
      stdout: """
        1\tdropped by line 1\t2020-03-10T08:00:00Z\ts@shop.example\tYour login code is 1234
        3\tone per month\t2020-04-03T08:00:00Z\tann@example.com\tLunch

        """,
      stderr: "would keep 1 message and drop 2\n",
    }
  })
}

test "the first drop rule that matches is listed, even for mail that's too old" with scenarios {
  contents = [
    stored("2020-05-01 08:00:00", "Offers", "{unsubscribe}To: list@club.example\n", sender: news),
    stored("2020-05-02 08:00:00", "News", unsubscribe, sender: news),
    stored(
      "2020-05-03 08:00:00",
      "Prize",
      "X-Gmail-Labels: Inbox,Spam\n",
      sender: "bob@example.com",
    ),
    stored("2020-05-04 08:00:00", "Lunch"),
    stored("2020-05-05 08:00:00", "Sale", unsubscribe, sender: "s@shop.example"),
  ]

  with_archive(contents.join(""), () => {
    write_file(
      "rules",
      """
        # junk

        drop to list@club.example
        drop has List-Unsubscribe
        drop from @news.example
        drop label spam
        drop has list-unsubscribe
        """,
    )

    expect run_command("mail {nothing} --rules rules -n") == CommandResult {
      stdout: """
        1\tdropped by line 3\t2020-05-01T08:00:00Z\tn@news.example\tOffers
        2\tdropped by line 4\t2020-05-02T08:00:00Z\tn@news.example\tNews
        3\tdropped by line 6\t2020-05-03T08:00:00Z\tbob@example.com\tPrize
        4\ttoo old\t2020-05-04T08:00:00Z\tann@example.com\tLunch
        5\tdropped by line 4\t2020-05-05T08:00:00Z\ts@shop.example\tSale

        """,
      stderr: "would keep 0 messages and drop 5\n",
    }
  })
}

test "bulk or not, mail that a drop rule takes has none of a month's three places" with scenarios {
  contents = [
    stored("2020-05-01 01:00:00", "News", unsubscribe, sender: news),
    stored("2020-05-02 01:00:00", "Oops", "X-Status: D\n", sender: "bob@example.com"),
    stored("2020-05-03 01:00:00", "Sale", unsubscribe, sender: "s@shop.example"),
    stored("2020-05-04 01:00:00", "Sale again", unsubscribe, sender: "s@shop.example"),
    stored("2020-05-05 01:00:00", "Welcome", sender: news),
    stored("2020-05-06 09:00:00", "Lunch"),
    stored("2020-05-06 09:00:00", "Minutes", sender: "bob@example.com"),
  ]

  with_archive(contents.join(""), () => {
    write_file("rules", "bulk has List-Unsubscribe\ndrop from n@news.example\n")
    expect run_command("mail {century} --rules rules -n").stdout == """
      1\tdropped by line 2\t2020-05-01T01:00:00Z\tn@news.example\tNews
      4\tone per month\t2020-05-04T01:00:00Z\ts@shop.example\tSale again
      5\tdropped by line 2\t2020-05-05T01:00:00Z\tn@news.example\tWelcome
      7\tone per month\t2020-05-06T09:00:00Z\tbob@example.com\tMinutes

      """
  })
}

test "mail that a drop rule takes has no place in its week, or in a month that begins in it"
    with scenarios {
  contents = [
    stored("2020-04-27 02:00:00", "Monday news", sender: news),
    stored("2020-04-28 09:00:00", "Lunch"),
    stored("2020-04-29 09:00:00", "Minutes", sender: "bob@example.com"),
    stored("2020-05-01 02:00:00", "Friday news", sender: news),
    stored("2020-05-02 09:00:00", "Walk"),
    stored("2020-05-03 09:00:00", "Agenda", sender: "bob@example.com"),
  ]

  with_archive(contents.join(""), () => {
    write_file("rules", "drop from @news.example\n")
    expect run_command("mail {weekly} --rules rules -n").stdout == """
      1\tdropped by line 1\t2020-04-27T02:00:00Z\tn@news.example\tMonday news
      3\tone per week\t2020-04-29T09:00:00Z\tbob@example.com\tMinutes
      4\tdropped by line 1\t2020-05-01T02:00:00Z\tn@news.example\tFriday news
      6\tone per week\t2020-05-03T09:00:00Z\tbob@example.com\tAgenda

      """
  })
}

test "a drop rule for an address with nothing in its quotation marks takes no other's mail"
    with scenarios {
  prize = stored("2020-05-02 08:00:00", "Prize", "From: Prize <\"\"@example.com>\n", sender: "-")
  with_archive(stored("2020-05-01 08:00:00", "Lunch") + prize, () => {
    write_file("rules", "drop from \"\"@example.com\n")
    expect run_command("mail {monthly} --rules rules -n").stdout
      == "2\tdropped by line 1\t2020-05-02T08:00:00Z\t\"\"@example.com\tPrize\n"
  })
}

test "a real run follows drop rules, names an unmatched one, and stops at a bad line"
    with scenarios {
  contents = [
    stored("2020-05-01 02:00:00", "News", sender: news),
    stored("2020-05-01 09:00:00", "Lunch"),
    stored("2020-05-02 02:00:00", "More news", sender: news),
    stored("2020-05-03 09:00:00", "Minutes", sender: "bob@example.com"),
  ]

  with_archive(contents.join(""), () => {
    write_file("rules", "drop from @news.example\ndrop from nobody@example.com\n")
    expect run_command("mail {daily} --rules rules")
      == CommandResult { stderr: "line 2 matches no message\nkept 2 messages and dropped 2\n" }

    (line, complaint) = each(
      ("drop from news.example", "the value has to be one address, or @ and a domain"),
      ("delete from @news.example", "a rule begins with keep, bulk or drop"),
    )
    write_file("bad.txt", "drop from ann@example.com\n{line}\n")
    expect run_command("mail {nothing} --rules bad.txt")
      == CommandResult { exit_code: 2, stderr: "prune-mail: bad.txt: line 2: {complaint}\n" }
    expect read_file("mail") == contents[1] + contents[3]
  })
}

test "a drop rule spares whatever is always kept, and changes no warning" with scenarios {
  spared = each(
    stored("2020-05-01 02:00:00", "Flagged", "X-Status: F\n", sender: news),
    stored("2020-05-01 02:00:00", "Wanted", sender: news),
    stored("2027-01-06 02:00:00", "Recent", sender: news),
    stored("1970-01-01 00:00:00", "Undated", sender: news),
    stored("2020-05-01 02:00:00", "Folder data", "X-IMAP: 1 2\n", sender: news),
    stored("2020-05-01 02:00:00", "Hides another", sender: news) + "From root\nSubject: Hidden\n\n",
    stored("2020-05-01 02:00:00", "Cut", sender: news)
      + "From n@news.example Fri May  1 03:00:00 2020\nBye\n\n",
  )
  lunch = stored("2020-05-01 09:00:00", "Lunch")
  with_archive(spared + stored("2020-05-01 08:00:00", "Junk", sender: news) + lunch, () => {
    lines = ["drop from @news.example\n", "keep subject wanted\n"]
    write_file("rules", each(lines.join(""), lines.reversed().join("")))
    warnings =
      run_command("mail {daily} -n").stderr.lines().filter(line => line.has('\t')).join("\n")

    result = run_command("mail {daily} --rules rules")
    expect result.stderr.lines().filter(line => line.has('\t')).join("\n") == warnings
    expect result.exit_code == 0 and read_file("mail") == spared + lunch
  })
}

test "a drop rule spares each kind of flag, and mail that's undated, recent or in the future"
    with scenarios {
  contents = [
    stored("2020-05-01 08:00:00", "Flagged", "X-Status: F\n"),
    stored("2020-05-02 08:00:00", "Thunderbird star", "X-Mozilla-Status: 0005\n"),
    stored("2020-05-03 08:00:00", "Gmail star", "X-Gmail-Labels: Inbox,Starred\n"),
    stored("2020-05-04 08:00:00", "Invoice"),
    undated,
    stored("2020-05-05 08:00:00", "Junk", "X-Gmail-Labels: Not Starred\n"),
    stored("2100-01-01 08:00:00", "From the future"),
  ]

  with_archive(contents.join(""), () => {
    write_file("rules", "drop from @example.com\nkeep subject invoice\n")
    expect run_command("mail {monthly} --rules rules -n") == CommandResult {
      stdout: "6\tdropped by line 1\t2020-05-05T08:00:00Z\tann@example.com\tJunk\n",
      stderr: "{undated_warning}would keep 6 messages and drop 1\n",
    }

    expect run_command("mail {nothing} --recent 20000 --rules rules")
      == CommandResult { stderr: "{undated_warning}kept 7 messages and dropped 0\n" }
    expect read_file("mail") == contents.join("")
  })
}
