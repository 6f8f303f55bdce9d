// Decides whether a message has a receipt time. One that has none is kept, and takes no other's
// place.
import time
import zone
import extra/mbox
import ./header

// Programs that have no date to write use the start of 1970, in any time zone, or an earlier one.
// Git uses this one.
const git_placeholder = Moment.from_seconds(1_000_684_800)  // 2001-09-17T00:00:00Z

fn is_placeholder(moment: Moment) -> Bool {
  time.date(moment).year <= 1970 or moment == git_placeholder
}

// Returns the date that ends the first Received field, or with no such field, the first Date
// field's. One with no zone, or an unknown one, is taken to be in UTC.
fn own_date(fields: [[u8]]) -> Moment? {
  written = if header.values(fields, "Received").first() is some(received) {
    try received.cut_last(';').1
  } else {
    try header.values(fields, "Date").first()
  }

  parsed = try zone.parse_email_date(header.unfold(written).utf8_lossy())
  local = parsed.local_time()
  parsed.moment() else local.date.at(local.time)
}

// Whether a From line's time is so long after the header's date that a converter may have put it
// there.
fn is_too_late(moment: Moment, fields: [[u8]]) -> Bool {
  own_date(fields) is some(date) and moment - date > 720h
}

// `fields` are the message's own. `is_fragment` says that it may have been cut off the one before.
pub fn time_of(message: mbox.Message, fields: [[u8]], is_fragment: Bool) -> Moment? {
  // The time is the From line's, and nothing that's inside the message.
  claim result is none or result == message.received_at

  // What may not be a real message never takes the place of one.
  claim if is_fragment or message.is_folder_data() { result is none }

  // The time is never over 30 days after the header's own date.
  claim if result is some(moment) and own_date(fields) is some(date) {
    moment.ms() - date.ms() <= 30 * 24 * 60 * 60 * 1000
  }

  if is_fragment { return none }
  moment = try message.received_at
  if is_placeholder(moment) or is_too_late(moment, fields) { return none }

  // A folder's own data isn't mail. It comes first in the file, unless folders were joined.
  if message.is_folder_data() { none } else { moment }
}
