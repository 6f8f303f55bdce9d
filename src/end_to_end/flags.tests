// Flags and deletion marks.
import server/scenarios { CommandResult, run_command }
import ../helpers { stored }
import ../main { with_archive }
import ./samples { century, daily, weekly }

test "mail that's flagged in Evolution is kept" with scenarios {
  contents = [
    stored("2020-03-02 08:00:00", "First", "X-Evolution: 00000001-0010\n"),
    stored("2020-03-10 09:00:00", "Contract", "X-Evolution: 00000002-0018\n"),
    stored("2020-03-20 09:00:00", "Lunch", "X-Evolution: 00000008-0010\n"),
    stored("2020-03-21 09:00:00", "Lease", "X-Evolution: 00000009-000c; flags=follow-up\n"),
  ]

  with_archive(contents.join(""), () => {
    expect run_command("mail {century} -n") == CommandResult {
      stdout: "3\tone per month\t2020-03-20T09:00:00Z\tann@example.com\tLunch\n",
      stderr: "would keep 3 messages and drop 1\n",
    }
  })
}

test "a month whose earliest message is deleted keeps its earliest other one too" with scenarios {
  contents = [
    stored("2020-03-02 08:00:00", "Spam", "X-Mozilla-Status: 0009\n"),
    stored("2020-03-03 08:00:00", "More spam", "X-Mozilla-Status: 0008\n"),
    stored("2020-03-10 09:00:00", "Contract", "X-Mozilla-Status: 0001\n"),
    stored("2020-03-20 09:00:00", "Note"),
    stored("2020-04-06 09:00:00", "Rent"),
    stored("2020-04-07 09:00:00", "Advert", "X-Status: D\n"),
    stored("2020-04-08 09:00:00", "Minutes"),
  ]

  with_archive(contents.join(""), () => {
    expect run_command("mail {century} -n").stdout == """
      2\tone per month\t2020-03-03T08:00:00Z\tann@example.com\tMore spam
      4\tone per month\t2020-03-20T09:00:00Z\tann@example.com\tNote
      6\tone per month\t2020-04-07T09:00:00Z\tann@example.com\tAdvert
      7\tone per month\t2020-04-08T09:00:00Z\tann@example.com\tMinutes

      """
  })
}

test "a week, and a month that begins in it, also keep their earliest undeleted" with scenarios {
  contents = [
    stored("2020-03-30 08:00:00", "Monday", "X-Status: D\n"),
    stored("2020-03-31 08:00:00", "Tuesday"),
    stored("2020-03-31 09:00:00", "Tuesday again"),
    stored("2020-04-01 08:00:00", "Wednesday", "X-Evolution: 00000004-0012\n"),
    stored("2020-04-02 08:00:00", "Thursday"),
    stored("2020-04-03 08:00:00", "Friday"),
  ]

  with_archive(contents.join(""), () => {
    expect run_command("mail {weekly} -n").stdout == """
      3\tone per week\t2020-03-31T09:00:00Z\tann@example.com\tTuesday again
      6\tone per week\t2020-04-03T08:00:00Z\tann@example.com\tFriday

      """
  })
}

test "a day also keeps its earliest undeleted, and the first in the file wins a tie"
    with scenarios {
  contents = [
    stored("2020-03-02 08:00:00", "Flagged and deleted", "X-Status: FD\n"),
    stored("2020-03-02 08:00:00", "First tie"),
    stored("2020-03-02 08:00:00", "Second tie"),
    stored("2020-03-03 10:00:00", "Later", "X-Status: D\n"),
    stored("2020-03-03 09:00:00", "Earlier", "X-Status: A\nX-Status: D\n"),
  ]

  with_archive(contents.join(""), () => {
    expect run_command("mail {daily} -n").stdout == """
      3\tone per day\t2020-03-02T08:00:00Z\tann@example.com\tSecond tie
      4\tone per day\t2020-03-03T10:00:00Z\tann@example.com\tLater

      """
  })
}
