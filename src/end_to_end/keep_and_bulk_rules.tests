// What `keep` and `bulk` rules match, and what they keep.
import server/scenarios { CommandResult, read_file, run_command, write_file }
import ../helpers { stored }
import ../main { with_archive }
import ./samples { BodyLine, body_of, century, daily, nothing, tiers, weekly }

// Thunderbird writes a dash for the From line's sender, so only its fields say who sent a message.
const from_bob = "From: bob@example.org\n"
const from_shop = "From: news@shop.example\nList-Unsubscribe: <mailto:off@shop.example>\n"

test "keep rules look at addresses, and not at names, comments or the body" with scenarios {
  contents = [
    stored(
      "2020-03-02 08:00:00",
      "Statement",
      "From: The Bank <Alerts@Mail.Bank.Example>\nX-Status: D\n",
      sender: "-",
    ),
    stored("2020-03-03 08:00:00", "Lookalike", "From: a@notbank.example\n", sender: "-"),
    stored(
      "2020-03-04 08:00:00",
      "Display name",
      "From: \"a@bank.example\" <Evil@x.example> (b@bank.example)\n",
      sender: "-",
    ),
    stored("2020-03-05 08:00:00", "From line only"),
    stored("2020-03-06 08:00:00", "Longer name", "From: joann@example.com\n", sender: "-"),
    stored(
      "2020-03-07 08:00:00",
      "Copied",
      "To: me@home.example\nCc: bob@example.org,\n\t\"Lee, Kim\" <kim@law.example>\n",
      sender: "-",
    ),
    "From bob@example.org Sun Mar  8 08:00:00 2020\nSubject: Only in the body\n\nTo: kim@law.example\n\n",
  ]

  with_archive(contents.join(""), () => {
    write_file(
      "rules",
      "keep from @bank.example\nkeep from ANN@example.com\nkeep to kim@law.example\n",
    )
    expect run_command("mail {nothing} --rules rules -n") == CommandResult {
      stdout: """
        2\ttoo old\t2020-03-03T08:00:00Z\ta@notbank.example\tLookalike
        3\ttoo old\t2020-03-04T08:00:00Z\tEvil@x.example\tDisplay name
        5\ttoo old\t2020-03-06T08:00:00Z\tjoann@example.com\tLonger name
        7\ttoo old\t2020-03-08T08:00:00Z\tbob@example.org\tOnly in the body

        """,
      stderr: "would keep 3 messages and drop 4\n",
    }
  })
}

test "subjects, labels and tags are matched, and a rule that matches nothing is named"
    with scenarios {
  contents = [
    stored("2020-03-02 08:00:00", "=?UTF-8?Q?Your_INVOICE_f=C3=BCr_March?="),
    stored("2020-03-03 08:00:00", "Lunch", "X-Gmail-Labels: =?UTF-8?Q?Ge=C3=B6ffnet,Markiert?=\n"),
    stored("2020-03-04 08:00:00", "Return", "X-Gmail-Labels: Inbox,Tax papers\n"),
    stored("2020-03-05 08:00:00", "Other label", "X-Gmail-Labels: Old tax papers,Tax\n"),
    stored("2020-03-06 08:00:00", "Tagged", "X-Mozilla-Keys: junk $label1     \n"),
    stored("2020-03-07 08:00:00", "Other tag", "X-Mozilla-Keys: $label10\n"),
  ]

  with_archive(contents.join(""), () => {
    start = "\u{feff}# mine\r\n\r\n  keep\tsubject  invoice für \r\nkeep label markiert\r\n"
    write_file("rules", "{start}keep label Tax papers\r\nkeep label $label1\r\nkeep has List-Id")
    expect run_command("mail {nothing} --rules rules -n") == CommandResult {
      stdout: """
        4\ttoo old\t2020-03-05T08:00:00Z\tann@example.com\tOther label
        6\ttoo old\t2020-03-07T08:00:00Z\tann@example.com\tOther tag

        """,
      stderr: "line 7 matches no message\nwould keep 4 messages and drop 2\n",
    }
  })
}

test "a message that matches a keep rule is kept whole, and reported as a flagged one is" (
  lines: List<BodyLine>,
) with scenarios {
  wanted = stored("2020-05-01 08:00:00", "Wanted", "X-Status: D\n", body_of(lines))
  ancient = stored("2020-05-01 06:00:00", "Ancient")
  with_archive(ancient + wanted + ancient, () => {
    write_file("rules", "keep subject wanted\n")
    write_file("flagged", ancient + wanted.replace("X-Status: D", "X-Status: DF") + ancient)
    expect run_command("mail {tiers} --rules rules") == run_command("flagged {tiers}")
    expect read_file("mail") == wanted
  })
}

test "a month also keeps its earliest message that's neither bulk nor deleted" with scenarios {
  contents = [
    stored("2020-03-01 01:00:00", "Deleted offer", "{from_shop}X-Status: D\n", sender: "-"),
    stored("2020-03-01 02:00:00", "Offer", from_shop, sender: "-"),
    stored("2020-03-01 03:00:00", "Receipt", from_shop, sender: "-"),
    stored("2020-03-01 04:00:00", "Another offer", from_shop, sender: "-"),
    stored("2020-03-01 09:00:00", "Deleted note", "{from_bob}X-Status: D\n", sender: "-"),
    stored("2020-03-02 09:00:00", "Letter", from_bob, sender: "-"),
    stored("2020-03-02 09:00:00", "Same second", from_bob, sender: "-"),
    stored("2020-04-01 01:00:00", "April offer", from_shop, sender: "-"),
    stored("2020-04-02 01:00:00", "Last offer", from_shop, sender: "-"),
    stored("2020-05-01 09:00:00", "Receipt from Bob", from_bob, sender: "-"),
    stored("2020-05-02 09:00:00", "Lunch", from_bob, sender: "-"),
  ]

  with_archive(contents.join(""), () => {
    lines = ["bulk has list-unsubscribe\n", "keep subject receipt\n"]
    write_file("rules", each(lines.join(""), lines.reversed().join("")))
    expect run_command("mail {century} --rules rules -n").stdout == """
      4\tone per month\t2020-03-01T04:00:00Z\tnews@shop.example\tAnother offer
      5\tone per month\t2020-03-01T09:00:00Z\tbob@example.org\tDeleted note
      7\tone per month\t2020-03-02T09:00:00Z\tbob@example.org\tSame second
      9\tone per month\t2020-04-02T01:00:00Z\tnews@shop.example\tLast offer
      11\tone per month\t2020-05-02T09:00:00Z\tbob@example.org\tLunch

      """
  })
}

test "a week, and a month that begins in it, also keep their earliest that isn't bulk"
    with scenarios {
  contents = [
    stored("2020-03-30 01:00:00", "Monday offer", from_shop, sender: "-"),
    stored("2020-03-30 09:00:00", "Monday letter", from_bob, sender: "-"),
    stored("2020-03-31 09:00:00", "Tuesday letter", from_bob, sender: "-"),
    stored("2020-04-01 01:00:00", "Wednesday offer", from_shop, sender: "-"),
    stored("2020-04-02 01:00:00", "Thursday offer", from_shop, sender: "-"),
    stored("2020-04-02 09:00:00", "Thursday letter", from_bob, sender: "-"),
    stored("2020-04-03 09:00:00", "Friday letter", from_bob, sender: "-"),
  ]

  with_archive(contents.join(""), () => {
    write_file("rules", "bulk from @shop.example\n")
    expect run_command("mail {weekly} --rules rules -n").stdout == """
      3\tone per week\t2020-03-31T09:00:00Z\tbob@example.org\tTuesday letter
      5\tone per week\t2020-04-02T01:00:00Z\tnews@shop.example\tThursday offer
      7\tone per week\t2020-04-03T09:00:00Z\tbob@example.org\tFriday letter

      """
  })
}

test "a real run follows keep and bulk rules" with scenarios {
  contents = [
    stored("2020-03-02 01:00:00", "Offer", from_shop, sender: "-"),
    stored("2020-03-02 02:00:00", "Another offer", from_shop, sender: "-"),
    stored("2020-03-02 09:00:00", "Letter", from_bob, sender: "-"),
    stored("2020-03-02 10:00:00", "Lunch", from_bob, sender: "-"),
    stored("2020-03-02 11:00:00", "Statement", "From: a@bank.example\n", sender: "-"),
  ]

  with_archive(contents.join(""), () => {
    write_file("rules", "keep from @bank.example\nbulk has List-Unsubscribe\n")
    expect run_command("mail {daily} --rules rules")
      == CommandResult { stderr: "kept 3 messages and dropped 2\n" }
    expect read_file("mail") == contents[0] + contents[2] + contents[4]

    expect run_command("mail {nothing} -n").stdout == """
      1\ttoo old\t2020-03-02T01:00:00Z\tnews@shop.example\tOffer
      2\ttoo old\t2020-03-02T09:00:00Z\tbob@example.org\tLetter
      3\ttoo old\t2020-03-02T11:00:00Z\ta@bank.example\tStatement

      """
  })
}
