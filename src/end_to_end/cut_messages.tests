// One message that may be read as two.
import zone
import server/scenarios { CommandResult, read_file, run_command, write_file }
import ../helpers { at, stored }
import ../main { with_archive }
import ./samples { BodyLine, body_of, lunch_and_minutes, minutes_listed, monthly, nothing, tiers }

test "a flagged message doesn't lose what follows a From line in its body" with scenarios {
  body = "The log says:\nFrom bob@example.com Sun Nov  1 08:00:00 2026\nand then it stops.\n"
  contents = stored("2020-05-01 08:00:00", "Flagged", "X-Status: F\n", body)
    + stored("2026-11-03 09:00:00", "First of the month")
  with_archive(contents + stored("2026-11-04 09:00:00", "Later"), () => {
    warning = "2\tkept: may be part of the message before it\t-\tbob@example.com\t\n"
    expect run_command("mail {tiers}")
      == CommandResult { stderr: "{warning}kept 3 messages and dropped 1\n" }
    expect read_file("mail") == contents
  })
}

test "a flagged message is kept whole if its body has a From line with no header" with scenarios {
  rest = each("\nand then it stops.\n", "and then it stops.\nPS: call me\n", "")
  body = "The log says:\nFrom bob@example.com Fri May  1 07:00:00 2020\n{rest}"
  contents = stored("2020-05-01 08:00:00", "Flagged", "X-Status: F\n", body)
  with_archive(contents, () => {
    expect run_command("mail {tiers}").exit_code == 0
    expect read_file("mail") == contents
  })
}

test "the end of an old message isn't left behind to take another's place" with scenarios {
  body = "The log says:\nFrom bob@example.com Sun Nov  1 08:00:00 2026\nand then it stops.\n"
  contents = stored("2020-05-01 08:00:00", "Ancient", body: body)
    + stored("2026-11-03 09:00:00", "First of the month")
  with_archive(contents, () => {
    for _ in 0..2 {
      expect run_command("mail {tiers}") == CommandResult {
        stderr: """
          1\tkept: may go on in the next message\t2020-05-01T08:00:00Z\tann@example.com\tAncient
          2\tkept: may be part of the message before it\t-\tbob@example.com\t
          kept 3 messages and dropped 0

          """,
      }
    }

    expect read_file("mail") == contents
  })
}

test "a log, prose or a From line inside a header doesn't cut a letter in two" with scenarios {
  log = "The log says:\nFrom bob@example.com Fri May  1 07:00:00 2020\nStatus: delivered\n"
  trip = "Your train:\nFrom London, 10:00 on 5 May 2020\nTo: Leeds\n\nSee you there.\n"
  letters = [
    stored("2020-06-02 08:00:00", "Contract", "X-Status: F\n", "{log}\nSo we agree on 500.\n"),
    stored("2020-05-03 08:00:00", "Trip", body: trip),
    "From bob@example.com Mon May  4 08:00:00 2020\nX-Mozilla-Status: 0005\n",
    stored("2020-05-04 08:00:00", "Starred", "From: bob@example.com\n"),
  ]

  with_archive(lunch_and_minutes() + letters.join(""), () => {
    expect run_command("mail {monthly} -n") == CommandResult {
      stdout: minutes_listed,
      stderr: """
        4\tkept: may be part of the message before it\t-\tbob@example.com\t
        5\tkept: may go on in the next message\t2020-05-03T08:00:00Z\tann@example.com\tTrip
        6\tkept: may be part of the message before it\t-\tLondon,\t
        8\tkept: may be part of the message before it\t-\tbob@example.com\tStarred
        would keep 7 messages and drop 1

        """,
    }
  })
}

test "messages that have From fields need no empty line between them" with scenarios {
  contents = [
    stored("2020-05-01 08:00:00", "Lunch", "From: ann@example.com\n", "Hello."),
    stored("2020-05-02 08:00:00", "Minutes", "From: ann@example.com\n", "Hello."),
    stored("2020-05-03 08:00:00", "Agenda", "From: bob@example.com\n"),
  ]

  with_archive(contents.join(""), () => {
    expect run_command("mail {monthly} -n") == CommandResult {
      stdout: "{minutes_listed}3\tone per month\t2020-05-03T08:00:00Z\tbob@example.com\tAgenda\n",
      stderr: "would keep 1 message and drop 2\n",
    }
  })
}

test "a message that has to be kept is kept whole, whatever its body holds" (
  lines: List<BodyLine>,
  has_cr_lf: Bool,
) with scenarios {
  (received_at, header) = each(
    ("2020-05-01 08:00:00", "X-Status: F\n"),
    ("2026-11-03 08:00:00", ""),
    ("2027-01-06 08:00:00", ""),
  )
  wanted = stored(received_at, "Wanted", header, body_of(lines))
    .replace("\n", if has_cr_lf { "\r\n" } else { "\n" })
  ancient = stored("2020-05-01 06:00:00", "Ancient")
  with_archive(ancient + wanted + ancient, () => {
    expect run_command("mail {tiers}").exit_code == 0
    expect read_file("mail") == wanted
  })
}

table Arrival | time: Str {
  ancient     | "2020-05-01 08:00:00"
  earlier     | "2026-11-03 08:00:00"
  later       | "2026-11-04 08:00:00"
  recent      | "2027-01-06 08:00:00"
}

data Note { arrival: Arrival, lines: List<BodyLine> }

test "a message stays or goes whole, and a second run drops nothing" (notes: List<Note>)
    with scenarios {
  texts = List.filled_by(notes.size, number => {
    stored(notes[number].arrival.time, "<{number}>", body: body_of(notes[number].lines))
  })

  with_archive(texts.join(""), () => {
    expect run_command("mail {tiers}").exit_code == 0
    pruned = read_file("mail") else panic("the archive is gone")
    expect pruned == texts.filter(text => pruned.contains(text)).join("")
    expect run_command("mail {tiers} --dry-run").stdout == ""
  })
}

// What comes straight below a From line.
table Head | text: Str {
  author   | "Subject: Hi\nfrom : ann@example.com\n"
  log      | "Status: delivered\nX-From: ann@example.com\n"
  prose    | "and so on\n"
  missing  | ""
}

// What comes after that, up to the next From line.
table Tail      | text: Str {
  closed        | "\nHello.\n\n"
  no_body       | "\n"
  open_body     | "\nFrom: ann@example.com\n \n"
  open_header   | ""
  hidden_header | "\nHello.\nFrom root\nX-Status: F\n"
}

data Section { head: Head, tail: Tail, has_cr_lf: Bool }

fn Section.text(self, number: Int, received_at: Moment) -> Text {
  date = zone.format("%a %b %e %T %Y", received_at)
  text = "From {number}@example.com {date}\n{@head.text}{@tail.text}"
  if @has_cr_lf { text.replace("\n", "\r\n") } else { text }
}

// Whether the From line of the section at `index` doesn't surely start a message.
fn is_doubtful_start(sections: [Section], index: Int) -> Bool {
  (some(above), some(below)) = (sections.get(index - 1), sections.get(index)) else return false
  match above.tail {
    :closed | :no_body => below.head is :prose | :missing
    :open_body => below.head != :author
    :open_header | :hidden_header => true
  }
}

test "both sides of a From line are kept just when it may not start a message" (
  sections: List<Section>,
) with scenarios {
  var contents = "", kept = ""
  for index, section in sections {
    text = section.text(index, at("2020-05-01 08:00:00"))
    contents.add(text)
    if is_doubtful_start(sections, index)
        or is_doubtful_start(sections, index + 1)
        or section.tail == :hidden_header {
      kept.add(text)
    }
  }

  with_archive(contents, () => {
    write_file("rules", each("", "drop from @example.com\n"))
    for _ in 0..2 {
      expect run_command("mail {nothing} --rules rules").exit_code == 0
      expect read_file("mail") == kept
    }
  })
}

type DaysLater = Int where 0 <= it <= 9
type Deliveries = List<(DaysLater, Section)> where it.size <= 10

// Dropping a message gives its neighbors new ones, which decide whether they're in doubt.
test "however messages are joined, pruning after each costs nothing that pruning once keeps" (
  deliveries: Deliveries,
) with scenarios {
  options = "--recent 0 --days 2 --weeks 1 --months 1"
  with_archive("", () => {
    var texts = List<Text>()
    for number, (days, section) in deliveries {
      scenarios.move_clock(24h * days)
      text = section.text(number, Clock.now())
      before = read_file("mail") else panic("the archive is gone")
      write_file("mail", "{before}{text}")
      texts.push(text)
      expect run_command("mail {options}").exit_code == 0
    }

    write_file("all", texts.join(""))
    expect run_command("all {options}").exit_code == 0
    (some(nightly), some(once)) = (read_file("mail"), read_file("all")) else panic("one is gone")
    for text in texts { expect nightly.contains(text) or not once.contains(text) }
  })
}
