// Options and mail that several files of end-to-end tests use.
import ../helpers { stored }

// On January 7, 2027, these tiers begin on January 5, December 31, December 14 and November 1.
pub const tiers = "--recent 2 --days 5 --weeks 3 --months 2"

// These put the mail of 2020 in the daily, the weekly or the monthly tier.
pub const daily = "--days 20000 --weeks 0 --months 0"
pub const weekly = "--days 7 --weeks 2000 --months 12"
pub const monthly = "--days 0 --weeks 0 --months 1200"

// This puts it in the monthly tier too, behind a daily and a weekly one.
pub const century = "--days 7 --weeks 4 --months 1200"

// With this, all mail is too old once it leaves the recent window.
pub const nothing = "--days 0 --weeks 0 --months 0"

pub const undated = "From bob@example.com\nSubject: Undated\n\nHello.\n\n"

pub fn sample() -> List<Text> {
  [
    stored("2020-05-01 08:00:00", "Ancient"),
    stored("2020-05-01 09:00:00", "Flagged", "X-Status: F\n"),
    stored("2026-11-20 09:00:00", "Later in the month"),
    stored("2026-11-03 09:00:00", "First of the month"),
    undated,
    stored("2026-12-15 09:00:00", "First of the week"),
    stored("2026-12-20 09:00:00", "Later in the week"),
    stored("2027-01-02 09:00:00", "First of the day"),
    stored("2027-01-02 09:00:00", "Tied"),
    stored("2027-01-06 09:00:00", "Recent"),
    stored("2027-01-06 10:00:00", "Also recent"),
  ]
}

pub fn pruned_sample() -> Text {
  [1, 3, 4, 5, 7, 9, 10].map(index => sample()[index]).join("")
}

pub const undated_warning = "5\tkept: no receipt time\t-\tbob@example.com\tUndated\n"

pub fn lunch_and_minutes() -> Text {
  stored("2020-05-01 08:00:00", "Lunch") + stored("2020-05-02 08:00:00", "Minutes")
}

pub const minutes_listed = "2\tone per month\t2020-05-02T08:00:00Z\tann@example.com\tMinutes\n"

pub fn with_dates_in_utc() -> Text {
  dates = [
    ("Fri May  1 08:00:00 2020", "Lunch"),
    ("Sat May  2 08:00:00 GMT 2020", "Two"),
    ("Sun May  3 08:00:00 2020 UTC", "Three"),
    ("Mon May  4 08:30 2020", "Four"),
    ("Tue May  5 08:00:00 PST 2020", "Five"),
  ]

  dates.map(((date, name)) => "From bob@example.com {date}\nSubject: {name}\n\nHello\n\n").join("")
}

pub const pasted_offer = """
  See below.

  From eve@example.com Sun May  3 08:00:00 2020
  From: eve@example.com
  Subject: Offer

  400 a month?

  So we agree on 500.

  """

// What a body may hold, short of another message's header. The reader takes the last four for the
// start of a message.
pub table BodyLine | text: Str {
  prose            | "and so on"
  empty            | ""
  postscript       | "PS: call me"
  clock_time       | "10:30 suits me"
  web_address      | "https://example.com"
  old_from         | "From bob@example.com Fri May  1 07:00:00 2020"
  newer_from       | "From bob@example.com Sun Nov  1 07:00:00 2026"
  undated_from     | "From bob@example.com"
  prose_from       | "From 10:00:00 on 5 May 2020 we meet"
}

pub fn body_of(lines: [BodyLine]) -> Text { lines.map(line => "{line.text}\n").join("") }
