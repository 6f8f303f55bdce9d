// Flags and deletion marks.
import server/scenarios { CommandResult, run_command }
import ../helpers { stored }
import ../main { with_archive }
import ./samples { century, daily, nothing, weekly }

test "mail that's flagged in Evolution is kept" with scenarios {
  contents = [
    stored("2020-03-02 08:00:00", "First", "X-Evolution: 00000001-0010\n"),
    stored("2020-03-10 09:00:00", "Contract", "X-Evolution: 00000002-0018\n"),
    stored("2020-03-20 09:00:00", "Lunch", "X-Evolution: 00000008-0010\n"),
    stored("2020-03-21 09:00:00", "Lease", "X-Evolution: 00000009-000c; flags=follow-up\n"),
  ]

  with_archive(contents.join(""), () => {
    expect run_command("mail {century} -n") == CommandResult {
      stdout: "3\tone per month\t2020-03-20T09:00:00Z\tann@example.com\tLunch\n",
      stderr: "would keep 3 messages and drop 1\n",
    }
  })
}

test "in mail with CR LF endings, a flag counts below a broken line, but not in the body"
    with scenarios {
  contents = [
    stored("2020-05-01 08:00:00", "Lunch\n\ton Friday"),
    stored("2020-05-02 08:00:00", "=?utf-8?q?a=0Ab=09c=1B[2J?="),
    stored("2020-05-03 08:00:00", "Flag below a broken line", "broken\nX-Status: F\n"),
    stored("2020-05-04 08:00:00", "Flag in the body", body: "X-Status: F\n"),
  ]

  with_archive(contents.join("").replace("\n", "\r\n"), () => {
    expect run_command("mail {nothing} -n") == CommandResult {
      stdout: """
        1\ttoo old\t2020-05-01T08:00:00Z\tann@example.com\tLunch on Friday
        2\ttoo old\t2020-05-02T08:00:00Z\tann@example.com\ta\u{fffd}b c\u{fffd}[2J
        4\ttoo old\t2020-05-04T08:00:00Z\tann@example.com\tFlag in the body

        """,
      stderr: "would keep 1 message and drop 3\n",
    }
  })
}

test "a month whose earliest message is deleted keeps its earliest other one too" with scenarios {
  contents = [
    stored("2020-03-02 08:00:00", "Spam", "X-Mozilla-Status: 0009\n"),
    stored("2020-03-03 08:00:00", "More spam", "X-Mozilla-Status: 0008\n"),
    stored("2020-03-10 09:00:00", "Contract", "X-Mozilla-Status: 0001\n"),
    stored("2020-03-20 09:00:00", "Note"),
    stored("2020-04-06 09:00:00", "Rent"),
    stored("2020-04-07 09:00:00", "Advert", "X-Status: D\n"),
    stored("2020-04-08 09:00:00", "Minutes"),
  ]

  with_archive(contents.join(""), () => {
    expect run_command("mail {century} -n").stdout == """
      2\tone per month\t2020-03-03T08:00:00Z\tann@example.com\tMore spam
      4\tone per month\t2020-03-20T09:00:00Z\tann@example.com\tNote
      6\tone per month\t2020-04-07T09:00:00Z\tann@example.com\tAdvert
      7\tone per month\t2020-04-08T09:00:00Z\tann@example.com\tMinutes

      """
  })
}

test "a week, and a month that begins in it, also keep their earliest undeleted" with scenarios {
  contents = [
    stored("2020-03-30 08:00:00", "Monday", "X-Status: D\n"),
    stored("2020-03-31 08:00:00", "Tuesday"),
    stored("2020-03-31 09:00:00", "Tuesday again"),
    stored("2020-04-01 08:00:00", "Wednesday", "X-Evolution: 00000004-0012\n"),
    stored("2020-04-02 08:00:00", "Thursday"),
    stored("2020-04-03 08:00:00", "Friday"),
  ]

  with_archive(contents.join(""), () => {
    expect run_command("mail {weekly} -n").stdout == """
      3\tone per week\t2020-03-31T09:00:00Z\tann@example.com\tTuesday again
      6\tone per week\t2020-04-03T08:00:00Z\tann@example.com\tFriday

      """
  })
}

test "a day also keeps its earliest undeleted, and the first in the file wins a tie"
    with scenarios {
  contents = [
    stored("2020-03-02 08:00:00", "Flagged and deleted", "X-Status: FD\n"),
    stored("2020-03-02 08:00:00", "First tie"),
    stored("2020-03-02 08:00:00", "Second tie"),
    stored("2020-03-03 10:00:00", "Later", "X-Status: D\n"),
    stored("2020-03-03 09:00:00", "Earlier", "X-Status: A\nX-Status: D\n"),
  ]

  with_archive(contents.join(""), () => {
    expect run_command("mail {daily} -n").stdout == """
      3\tone per day\t2020-03-02T08:00:00Z\tann@example.com\tSecond tie
      4\tone per day\t2020-03-03T10:00:00Z\tann@example.com\tLater

      """
  })
}
