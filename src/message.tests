import zone
import ./helpers { at }

const separator = "From ann@example.com Mon Jan  4 10:00:00 2027"

fn summary_of(text: Str) -> Summary {
  var reader = mbox.Reader.new(), input: List<u8>? = copy text.bytes
  reader.keeps_quoting = true
  message = reader.next(() => input.take()) else panic("a test has no message")
  expect reader.offset() == text.size
  var matcher = Matcher([])
  summarize(message, :empty_line, edit matcher)
}

fn is_protected(text: Str) -> Bool { summary_of("{separator}\n{text}").mail.is_protected }

test "with no From field, the sender and the time are the From line's, and the subject is decoded" {
  text = "{separator}\nDate: Fri, 1 Jan 2027 00:00:00 +0000\nSubject: =?utf-8?q?Caf=C3=A9?=\n\nHi\n"
  expect summary_of(text) == Summary {
    mail: Mail { received_at: at("2027-01-04 10:00:00") },
    sender: "ann@example.com",
    subject: "Café",
  }
}

test "the subject is the first one, unfolded and decoded" {
  expect subject_in(header.fields("subject: One\r\n two\r\nSubject: Three\r\n\r\n")) == "One two"
  expect subject_in(header.fields("Subject: =?utf-8?q?Ca?=\n =?utf-8?q?f=C3=A9?=\n\n")) == "Café"
  expect subject_in(header.fields("To: ann\n\nSubject: In the body\n")) == ""
}

test "a From line's time zone is taken into account" {
  expect summary_of("From 1@xxx Mon Jan 04 01:00:00 +0200 2027\nTo: ann\n\n").mail.received_at
    == at("2027-01-03 23:00:00")
}

test "a missing or impossible date is no receipt time" {
  line = each("From ann@example.com", "From ann@example.com Tue Feb 30 10:00:00 2027")
  expect summary_of("{line}\nSubject: Hi\n\n").mail.received_at is none
}

test "a flag counts only in the header" {
  expect is_protected("X-Status: F\n\n")
  expect is_protected("x-status: AF\r\n\r\n")
  expect is_protected("X-Status: A\nX-Status: F\n\n")
  expect is_protected("X-Mozilla-Status: 0005\n\n")
  expect not is_protected("Status: RO\nX-Status: A\nX-Mozilla-Status: 0001\n\n")
  expect not is_protected("Subject: Hi\n\nX-Status: F\n")
  expect not is_protected("Subject: Hi\r\n\r\nX-Status: F\r\n")
}

test "a flag below a malformed line still counts" {
  expect is_protected("Subject: Broken\nacross lines\nX-Status: F\n\n")
  expect not is_protected("X-Status: A\nbroken\n FOLDED\n\n")
}

test "Gmail's star is a flag" {
  expect is_protected("X-Gmail-Labels: Inbox,Starred,Opened\n\n")
  expect is_protected("X-Gmail-Labels: Inbox,\r\n Starred\r\n\r\n")
  expect is_protected("X-Gmail-Labels: =?UTF-8?Q?Caf=C3=A9,Starred?=\n\n")
  expect not is_protected("X-Gmail-Labels: Inbox,Not Starred\n\n")
}

test "a flag is found whatever the line above it holds" (noise: List<u8>) {
  line = noise.filter(byte => byte != '\n')
  bytes = concat(["x", line, "\nX-Status: F\n\nHello.\n"])
  var matcher = Matcher([])
  expect summarize(mbox.Message { bytes }, :empty_line, edit matcher).mail.is_protected
}

test "a placeholder date is no receipt time" {
  date = each(
    "Thu Jan  1 00:00:00 1970",
    "Thu Jan  1 01:00:00 1970",
    "Mon Jan  1 00:00:00 1965",
    "Mon Sep 17 00:00:00 2001",
  )
  summary = summary_of("From MAILER-DAEMON {date}\nSubject: Hi\n\n")
  expect summary.mail.received_at is none and summary.doubt == :undated
}

test "a message that may hide another is in doubt" {
  expect summary_of("{separator}\nTo: ann\n\nHi\n\nFrom root\nSubject: Hidden\n\n").doubt
    == :may_hide_another

  body = "Hi\n\n{separator}\nX-Status: F\n\nHidden\n"
  expect summary_of("{separator}\nTo: ann\nContent-Length: {body.size}\n\n{body}\n").doubt
    == :may_hide_another
}

test "prose and quoted From lines raise no doubt" {
  body = each(
    "From here on\nit's easy.",
    "From the site\nhttps://example.com",
    ">{separator}\nSubject: Quoted",
  )
  expect summary_of("{separator}\nTo: ann\n\n{body}\n\n").doubt is none
}

test "folder data is reported only if it may hide a message" {
  text = "{separator}\nX-IMAP: 1 2\n\nThis isn't mail.\n\n"
  expect summary_of(text).doubt is none
  expect summary_of("{text}From root\nSubject: Hidden\n\n").doubt == :may_hide_another
}

test "a message is marked deleted by any of three fields, however often they're repeated" {
  (field, is_mark) = each(
    ("X-Status: D", true),
    ("x-status :AFD", true),
    ("X-Status: AFT", false),
    ("Status: D", false),
    ("X-Mozilla-Status:\r\n 0008\r", true),
    ("X-Mozilla-Status: fff7", false),
    ("X-Mozilla-Status2: 00000008", false),
    ("X-Evolution: 00000004-0012; tags=a-0", true),
    ("X-Evolution: 00000002-fffd; tags=a-2", false),
    ("\nX-Status: D", false),
  )
  others = "X-Status: A\nX-Mozilla-Status: 0001\nbroken\nX-Evolution: 1-0010\n"
  expect summary_of("{separator}\n{others}{field}\n{others}\n").mail.is_deleted == is_mark
}

// Ways to write a date in a header, each with its zone's hours east of UTC.
table Style    | pattern: Str                    | hours: Int {
  usual        | "%a, %d %b %Y %T +0000"         | 0
  western      | "%a, %e %b %Y %T -0700 (PDT)"   | -7
  folded       | "\r\n\t%a, %d %b %Y\n %T +1300" | 13
  named_zone   | "%d %b %Y %T EST"               | -5
  unknown_zone | "%a, %d %b %Y %T XYZ"           | 0
  no_zone      | "%a %b %e %T %Y"                | 0
}

// How long before the From line's time a date is.
table Age   | seconds: Int {
  ahead     | -400 * 86_400
  same      | 0
  at_limit  | 720 * 3600
  too_early | 720 * 3600 + 1
  years     | 3650 * 86_400
}

table Stamp    | prefix: Str {
  received     | "Received: from a (helo; tls)\n\tby b; "
  no_semicolon | "received : "
  date         | "DATE: "
  forwarded    | "X-Received: by b; "
  resent       | "Resent-Date: "
}

// With no age, it has something other than a date.
data Dated { stamp: Stamp, style: Style, age: Age? }

fn Dated.field(self, from_line_time: Moment) -> Text {
  age = @age else return "{@stamp.prefix}yesterday\n"
  local = from_line_time + Duration.from_seconds(3600 * @style.hours - age.seconds)
  "{@stamp.prefix}{zone.format(@style.pattern, local)}\n"
}

test "the From line's time stands unless the header's own date is over 720 hours earlier" (
  dates: List<Dated>,
) {
  from_line_time = at("2027-01-04 10:00:00")
  fields = dates.map(dated => dated.field(from_line_time)).join("")
  summary = summary_of("{separator}\nTo: ann\n{fields}\nDate: 1 Jan 1999 00:00 +0000\n\n")

  witness = dates.find_where(dated => dated.stamp is :received | :no_semicolon)
    else dates.find_where(dated => dated.stamp == :date)
  if witness is some(index)
      and dates[index].stamp != :no_semicolon
      and dates[index].age is some(:too_early | :years) {
    expect summary.mail == Mail { received_at: none, is_protected: true }
    expect summary.doubt == :undated
  } else {
    expect summary.mail == Mail { received_at: from_line_time } and summary.doubt is none
  }
}
