// Which messages have a receipt time, and what it is.
import zone
import server/scenarios { CommandResult, read_file, run_command, write_file }
import ../helpers { at, stored }
import ../main { with_archive }
import ./samples { monthly, nothing, pruned_sample, sample, tiers, with_dates_in_utc }

test "a From line that says GMT or UTC, or gives no seconds, has a receipt time" with scenarios {
  with_archive(with_dates_in_utc(), () => {
    expect run_command("mail {monthly} -n") == CommandResult {
      stdout: """
        2\tone per month\t2020-05-02T08:00:00Z\tbob@example.com\tTwo
        3\tone per month\t2020-05-03T08:00:00Z\tbob@example.com\tThree
        4\tone per month\t2020-05-04T08:30:00Z\tbob@example.com\tFour

        """,
      stderr: "5\tkept: no receipt time\t-\tbob@example.com\tFive\nwould keep 2 messages and drop 3\n",
    }
  })
}

// A zone with no hours gives no time.
table ZoneWord | text: Str | hours: Int? {
  unnamed      | ""        | 0
  gmt          | "GMT"     | 0
  utc          | "UTC"     | 0
  offset       | "+0200"   | 2
  pacific      | "PST"     | none
  universal    | "UT"      | none
  shifted_gmt  | "GMT+2"   | none
  two_zones    | "GMT PST" | none
}

test "a From line's time is the same however it's plainly written" (
  written_zone: ZoneWord,
  seconds: u32,
  has_seconds: Bool,
  is_zone_last: Bool,
) with scenarios {
  local = at("1980-01-01 00:00:00") + Duration.from_seconds(seconds / 4)
  sender = each("ann@example.com", "", "GMT", "ann 10:00 UTC")
  clock = zone.format(if has_seconds { "%a %b %e %T" } else { "%a %b %e %H:%M" }, local)
  year = zone.format("%Y", local)
  rest = if is_zone_last { "{year} {written_zone.text}" } else { "{written_zone.text} {year}" }
  message = "From {sender} {clock} {rest}{each("\n", "\r\n")}Subject: Hi\n\nHello.\n\n"

  with_archive("\n{message}{message}", () => {
    listed = run_command("mail {nothing} -n")
    if written_zone.hours is some(hours) {
      shown = zone.format(if has_seconds { "%FT%TZ" } else { "%FT%H:%M:00Z" }, local - 1h * hours)
      expect listed.stdout == [1, 2].map(n => "{n}\ttoo old\t{shown}\t{sender}\tHi\n").join("")
    } else {
      expect listed.stdout == "" and listed.stderr.count("kept: no receipt time") == 2
    }
  })
}

test "a From line's offset decides which month its message is in" with scenarios {
  contents = [
    stored("2020-04-15 08:00:00", "April"),
    "From ann@example.com Fri May  1 01:00:00 +0200 2020\nSubject: Still April\n\nHello\n\n",
    stored("2020-05-01 08:00:00", "Breakfast"),
    "From ann@example.com Thu Apr 30 20:00:00 -0700 2020\nSubject: Already May\n\nHello\n\n",
  ]

  with_archive(contents.join(""), () => {
    expect run_command("mail {monthly} -n") == CommandResult {
      stdout: """
        2\tone per month\t2020-04-30T23:00:00Z\tann@example.com\tStill April
        3\tone per month\t2020-05-01T08:00:00Z\tann@example.com\tBreakfast

        """,
      stderr: "would keep 2 messages and drop 2\n",
    }
  })
}

const relayed = "Received: from mx.example.net by mail.example.org;"

test "mail that has a conversion's time on its From line is kept, and takes no place"
    with scenarios {
  (time, sender) = ("2020-05-01 08:00:00", "MAILER-DAEMON")
  folded = "from mx.example.net (helo; tls)\n\tby mail.example.org;\n\t"
  contents = [
    stored(time, "Lease", "{relayed} Mon, 5 Mar 2018 09:00:00 +0000\n", sender: sender),
    stored(
      time,
      "Wedding",
      "Received: {folded}Tue, 4 Jun 2019 09:00:00 -0700 (PDT)\n",
      sender: sender,
    ),
    stored(time, "My reply", "Date: Wed, 5 Jun 2019 10:00:00 +0100\n", sender: sender),
    stored("2020-05-02 08:00:00", "Lunch", "{relayed} Sat, 2 May 2020 08:00:00 +0000\n"),
    stored("2020-05-03 08:00:00", "Minutes", "{relayed} Sun, 3 May 2020 08:00:00 +0000\n"),
  ]

  with_archive(contents.join(""), () => {
    write_file("rules", "drop subject Wedding\n")
    expect run_command("mail {monthly} --rules rules -n") == CommandResult {
      stdout: "5\tone per month\t2020-05-03T08:00:00Z\tann@example.com\tMinutes\n",
      stderr: """
        1\tkept: no receipt time\t-\tMAILER-DAEMON\tLease
        2\tkept: no receipt time\t-\tMAILER-DAEMON\tWedding
        3\tkept: no receipt time\t-\tMAILER-DAEMON\tMy reply
        would keep 4 messages and drop 1

        """,
    }
  })
}

test "only a date that's more than 720 hours earlier puts a From line in doubt" with scenarios {
  (time, long_ago) = ("2020-05-31 08:00:00", "Mon, 5 Mar 2018 09:00:00 +0000\n")
  contents = [
    stored("2020-05-01 08:00:00", "Lunch"),
    stored(time, "Just 720 hours", "{relayed} Fri, 1 May 2020 07:00:00 -0100\n"),
    stored(time, "A second more", "{relayed} Fri, 1 May 2020 08:59:59 +0100\n"),
    stored(
      time,
      "Slow first hop",
      "{relayed} Sun, 31 May 2020 08:00:00 +0000\n{relayed} {long_ago}Date: {long_ago}",
    ),
    stored(time, "Unreadable", "{relayed} yesterday\nDate: {long_ago}"),
    stored(time, "Dated ahead", "Date: Mon, 5 Jul 2021 09:00:00 +0000\n"),
  ]

  with_archive(contents.join(""), () => {
    expect run_command("mail {monthly} -n") == CommandResult {
      stdout: """
        2\tone per month\t2020-05-31T08:00:00Z\tann@example.com\tJust 720 hours
        4\tone per month\t2020-05-31T08:00:00Z\tann@example.com\tSlow first hop
        5\tone per month\t2020-05-31T08:00:00Z\tann@example.com\tUnreadable
        6\tone per month\t2020-05-31T08:00:00Z\tann@example.com\tDated ahead

        """,
      stderr: "3\tkept: no receipt time\t-\tann@example.com\tA second more\nwould keep 2 messages and drop 4\n",
    }
  })
}

test "a header's date with no known zone is in UTC, but gmt on a From line is no time"
    with scenarios {
  contents = [
    stored("2020-05-01 08:00:00", "Lunch"),
    stored("2020-05-31 08:00:00", "No zone", "Date: Fri, 1 May 2020 08:00:00\n"),
    stored("2020-05-31 08:00:00", "Unknown zone", "Date: Fri, 1 May 2020 07:59:59 XYZ\n"),
    "From ann@example.com Sat May  2 08:00:00 gmt 2020\nSubject: Small letters\n\nHello\n\n",
  ]

  with_archive(contents.join(""), () => {
    expect run_command("mail {monthly} -n") == CommandResult {
      stdout: "2\tone per month\t2020-05-31T08:00:00Z\tann@example.com\tNo zone\n",
      stderr: """
        3\tkept: no receipt time\t-\tann@example.com\tUnknown zone
        4\tkept: no receipt time\t-\tann@example.com\tSmall letters
        would keep 3 messages and drop 1

        """,
    }
  })
}

test "mail with a placeholder date is kept and reported, and folder data is just kept"
    with scenarios {
  contents = [
    stored("2020-05-01 08:00:00", "Folder data", "X-IMAP: 1 2\n"),
    stored("1970-01-01 00:00:00", "No date"),
    stored("2001-09-17 00:00:00", "Patch one"),
    stored("2001-09-17 00:00:00", "Patch two"),
    stored("1970-01-01 00:00:01", "No date either"),
    stored("2020-05-02 08:00:00", "Lunch"),
    stored("2020-05-03 08:00:00", "Minutes"),
  ]

  with_archive(contents.join(""), () => {
    expect run_command("mail {monthly} -n") == CommandResult {
      stdout: "7\tone per month\t2020-05-03T08:00:00Z\tann@example.com\tMinutes\n",
      stderr: """
        2\tkept: no receipt time\t-\tann@example.com\tNo date
        3\tkept: no receipt time\t-\tann@example.com\tPatch one
        4\tkept: no receipt time\t-\tann@example.com\tPatch two
        5\tkept: no receipt time\t-\tann@example.com\tNo date either
        would keep 6 messages and drop 1

        """,
    }
  })
}

test "a folder's own data is kept, and takes no message's place" with scenarios {
  subject = "DON'T DELETE THIS MESSAGE -- FOLDER INTERNAL DATA"
  folder_data = stored(each("2020-05-01 08:00:00", "2026-11-01 08:00:00"), subject, "X-IMAP: 1 2\n")
  with_archive(folder_data + sample().join(""), () => {
    expect not run_command("mail {tiers}").stderr.contains(subject)
    expect read_file("mail") == folder_data + pruned_sample()
  })
}

test "a second folder's own data, in the middle of the archive, is kept too" with scenarios {
  subject = "DON'T DELETE THIS MESSAGE -- FOLDER INTERNAL DATA"
  contents = stored("2027-01-06 08:00:00", "Recent")
    + stored("2026-11-01 08:00:00", subject, "X-IMAP: 1 2\n")
    + stored("2026-11-03 09:00:00", "First of the month")
  with_archive(contents, () => {
    expect run_command("mail {tiers}")
      == CommandResult { stderr: "kept 3 messages and dropped 0\n" }
    expect read_file("mail") == contents
  })
}
