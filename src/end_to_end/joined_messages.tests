// Two messages that may be read as one.
import server/scenarios { CommandResult, read_file, run_command }
import ../helpers { stored }
import ../main { with_archive }
import ./samples { tiers }

test "a message with an unusual From line isn't dropped with the one before it" with scenarios {
  header = each("Subject: Undated", "Subject:u\nX-Status: F")
  contents = stored("2020-05-01 08:00:00", "Ancient") + "From root\n{header}\n\nHello.\n\n"
  with_archive(contents, () => {
    warning = "1\tkept: may hold a second message\t2020-05-01T08:00:00Z\tann@example.com\tAncient\n"
    expect run_command("mail {tiers}")
      == CommandResult { stderr: "{warning}kept 1 message and dropped 0\n" }
    expect read_file("mail") == contents
  })
}

test "mail that was appended to an unfinished message isn't dropped with it" with scenarios {
  ancient = stored("2020-05-01 08:00:00", "Ancient")
  from_line_size = ancient.cut('\n').0.size + 1
  torn = ancient[..each(from_line_size..ancient.size)]
  author = each("", "From: bob@example.com\n")
  arrival = stored("2027-01-06 08:00:00", "New", author)
  with_archive(torn + arrival, () => {
    expect run_command("mail {tiers}").exit_code == 0
    is_told_apart =
      torn.ends_with(if author == "" { "\n\n" } else { "\n" }) and torn.contains("\n\n")
    expect read_file("mail") == if is_told_apart { arrival } else { torn + arrival }
  })
}

test "appended mail with an undated From line, or an old Mac's line endings, is kept"
    with scenarios {
  ancient = stored("2020-05-01 08:00:00", "Ancient")
  contents = each(
    "{ancient.trim_end()}From bob@example.com\nX-Status: F\n\nHello.\n\n",
    ancient + stored("2027-01-06 08:00:00", "New", "X-Status: F\n").replace("\n", "\r"),
  )
  with_archive(contents, () => {
    expect run_command("mail {tiers}").exit_code == 0
    expect read_file("mail") == contents
  })
}

// The subject has no space in it. After one, an undated From line would read as more of the
// subject.
test "appended mail is kept, however it's written and wherever the file was torn" with scenarios {
  ancient = "From ann@example.com Fri May  1 08:00:00 2020\nTo: Bo B\nSubject:Old\n\nHi you\n\n"
  torn = ancient[..each(ancient.cut('\n').0.size + 1..=ancient.size)]
  from_line = each(
    "From bob@example.com Wed Jan  6 08:00:00 2027",
    "From bob@example.com Wed Jan  6 08:00:00 PST 2027",
    "From - Wed Jan  6 08:00:00 2027",
    "From bob@example.com",
    "From -",
    "From ",
  )
  ending = each("\n", "\r\n", "\r")
  arrival = "{from_line}\nX-Status: F\n\nHello.\n\n".replace("\n", ending)
  with_archive(torn + arrival, () => {
    expect run_command("mail {tiers}").exit_code == 0
    is_told_apart = torn.ends_with("\n\n") and ending != "\r"
    expect read_file("mail") == if is_told_apart { arrival } else { torn + arrival }
  })
}

// The reader doesn't take the last three for the start of a message.
table Opening | line: Str {
  old_date    | "From ann@example.com Fri May  1 08:00:00 2020"
  recent_date | "From ann@example.com Wed Jan  6 08:00:00 2027"
  no_date     | "From ann@example.com"
  placeholder | "From ann@example.com Thu Jan  1 00:00:00 1970"
  bare_name   | "From root"
  no_time     | "From ann@example.com Wed Jan  6 2027"
  after_tear  | "unfinishedFrom ann@example.com Wed Jan  6 08:00:00 2027"
}

table HeaderLine | text: Str                         | is_flag: Bool {
  broken         | "broken"                          | false
  quoted_from    | ">From root"                      | false
  tight          | "To:u"                            | false
  answered       | "X-Status: A"                     | false
  read           | "X-Mozilla-Status: 0001"          | false
  inbox          | "X-Gmail-Labels: Inbox"           | false
  flagged        | "X-Status:F"                      | true
  marked         | "x-mozilla-status : 0005"         | true
  starred        | "X-Gmail-Labels: Sent,\n Starred" | true
}

type HeaderLines = List<HeaderLine> where it.size <= 3
data Letter { opening: Opening, header: HeaderLines, has_cr_lf: Bool }

fn Letter.text(self, number: Int) -> Text {
  header = @header.map(line => "{line.text}\n").join("")
  text = "{@opening.line}\n{header}Subject:<{number}>\n\nHello.\n\n"
  if @has_cr_lf { text.replace("\n", "\r\n") } else { text }
}

fn Letter.is_hidden(self) -> Bool { @opening is :bare_name | :no_time | :after_tear }

test "however its neighbors are written, only old unflagged mail is listed and dropped" (
  first: Letter,
  rest: List<Letter>,
) with scenarios {
  // The first has no line before it to be joined to.
  var letters: List<Letter> = [
    if first.opening == :after_tear { Letter { ..first, opening: :old_date } } else { first },
  ]

  letters.extend(rest)

  var contents = "", kept = "", dropped = List<Text>()
  for number, letter in letters {
    hides_next = letters.get(number + 1) is some(next) and next.is_hidden()
    contents.add(letter.text(number))
    if letter.opening != :old_date or letter.header.any(line => line.is_flag) or hides_next {
      kept.add(letter.text(number))
    } else {
      dropped.push("<{number}>")
    }
  }

  with_archive(contents, () => {
    listing = run_command("mail {tiers} --dry-run").stdout
    expect listing.lines().map(line => copy line.cut_last('\t').1 else "") == dropped
    expect run_command("mail {tiers}").exit_code == 0
    expect read_file("mail") == kept
  })
}
