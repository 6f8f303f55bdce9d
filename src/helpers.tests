import time

// Reads a time in UTC, such as "2027-01-07 09:30:00".
pub fn at(text: Str) -> Moment {
  time.parse("{text.replace(" ", "T")}Z") else panic("a test has a malformed time")
}
