import time
import zone

// Reads a time in UTC, such as "2027-01-07 09:30:00".
pub fn at(text: Str) -> Moment {
  time.parse("{text.replace(" ", "T")}Z") else panic("a test has a malformed time")
}

// Returns a message as it's stored in an mbox. `header` has more fields, each with its line ending,
// and `sender` goes on the From line.
pub fn stored(
  received_at: Str,
  subject: Str,
  header: Str = "",
  body: Str = "Hello.\n",
  sender: Str = "ann@example.com",
) -> Text {
  date = zone.format("%a %b %e %H:%M:%S %Y", at(received_at))
  "From {sender} {date}\nSubject: {subject}\n{header}\n{body}\n"
}
