// Finds the fields of a message's header, and the flags among them. The libraries stop at a
// malformed line, and so would miss a flag that a mail reader has added below it.
import zone
import extra/mime
import ./address
import ./lines { line_end, starts_empty_line, starts_with_empty_line }

// A field ends with the message, or at a line break that no indent follows.
spec fn ends_field(bytes: [u8], at: Int) -> Bool {
  at == bytes.size or (bytes.get(at) == '\n' and bytes.get(at + 1) is not some(' ' | '\t'))
}

// Whether `bytes[start..end]` is one whole field, above the first empty line. A malformed line
// counts as a field.
spec fn is_field_at(bytes: [u8], start: Int, end: Int) -> Bool {
  0 <= start < end <= bytes.size
    and (start == 0 or ends_field(bytes, start - 1))
    and ends_field(bytes, end)
    and (every at in start..end { not ends_field(bytes, at) })
    and (every at in 0..=start { not starts_empty_line(bytes, at) })
}

spec fn is_field_of(bytes: [u8], field: [u8]) -> Bool {
  any start in 0..bytes.size {
    any end in 0..=bytes.size {
      is_field_at(bytes, start, end) and field == bytes[start..end]
    }
  }
}

pub spec fn is_named(field: [u8], name: Str) -> Bool {
  field.has(':') and field.cut(':').0.trim_end().equals_no_case_ascii(name)
}

spec fn lists_star(labels: [u8]) -> Bool {
  labels.parts(',').any(label => label.trim() == "Starred")
}

// The number in an X-Evolution field, which comes after the last dash that's before any semicolon.
// It's 0 if there's none.
spec fn evolution_number(value: [u8]) -> Int {
  written = value.cut(';').0.cut_last('-').1 else return 0
  digits = written.trim()
  if digits.all(digit => digit_of(digit) < 16) { value_of_digits(digits, 16) } else { 0 }
}

// Whether a field is one of the four flags. This leaves out a label that has to be decoded.
spec fn shows_flag(field: [u8]) -> Bool {
  value = field.cut(':').1 else return false
  (is_named(field, "X-Status") and value.has('F'))
    or (is_named(field, "X-Mozilla-Status")
      and value.trim().parse_digits(16) is some(bits)
      and bits % 8 >= 4)
    or (is_named(field, "X-Evolution") and evolution_number(value) % 16 >= 8)
    or (is_named(field, "X-Gmail-Labels") and lists_star(value))
}

spec fn may_show_flag(field: [u8]) -> Bool {
  shows_flag(field) or is_named(field, "X-Gmail-Labels")
}

// Whether a message has a flag anywhere in its header.
pub spec fn has_flag(bytes: [u8]) -> Bool {
  any start in 0..bytes.size {
    any end in 0..=bytes.size {
      is_field_at(bytes, start, end) and shows_flag(bytes[start..end])
    }
  }
}

// The same, but any list of Gmail's labels will do.
pub spec fn may_have_flag(bytes: [u8]) -> Bool {
  any start in 0..bytes.size {
    any end in 0..=bytes.size {
      is_field_at(bytes, start, end) and may_show_flag(bytes[start..end])
    }
  }
}

spec fn shows_deletion(field: [u8]) -> Bool {
  value = field.cut(':').1 else return false
  (is_named(field, "X-Status") and value.has('D'))
    or (is_named(field, "X-Mozilla-Status")
      and value.trim().parse_digits(16) is some(bits)
      and bits % 16 >= 8)
    or (is_named(field, "X-Evolution") and evolution_number(value) % 4 >= 2)
}

// Whether any field of a message's header marks it as deleted.
pub spec fn has_deletion_mark(bytes: [u8]) -> Bool {
  any start in 0..bytes.size {
    any end in 0..=bytes.size {
      is_field_at(bytes, start, end) and shows_deletion(bytes[start..end])
    }
  }
}

fn field_end(bytes: [u8], start: Size) -> Size {
  require start <= bytes.size
  claim start <= result <= bytes.size and ends_field(bytes, result)
  claim every at in start..result { not ends_field(bytes, at) }

  var end = line_end(bytes, start)
  while bytes.get(end + 1) is some(' ' | '\t') { end = line_end(bytes, end + 1) }
  end
}

// Returns the header's fields as they're stored, each with any lines that continue it.
pub fn fields(bytes: [u8]) -> List<[u8]> {
  claim every from: Int {
    every to: Int {
      if is_field_at(bytes, from, to) { result.has(bytes[from..to]) }
    }
  }

  claim every field in result { is_field_of(bytes, field) }

  var found = List<[u8]>(), start: Size = 0
  while start < bytes.size and not starts_with_empty_line(bytes[start..]) {
    invariant start == 0 or ends_field(bytes, start - 1)
    invariant every at in 0..start { not starts_empty_line(bytes, at) }
    invariant every from in 0..start {
      every to: Int {
        if is_field_at(bytes, from, to) { found.has(bytes[from..to]) }
      }
    }

    end = field_end(bytes, start)
    found.push(bytes[start..end])
    start = end + 1
  }

  found
}

// Returns a field's name and its value. Old mail may have spaces before the colon.
pub fn split_field(field: [u8]) -> ([u8], [u8])? {
  (written, value) = field.cut(':')
  (written.trim_end(), try value)
}

// Returns a field's value on one line.
pub fn unfold(value: [u8]) -> List<u8> {
  trimmed = value.trim()
  if trimmed.has('\n') { trimmed.replace("\r\n", "").replace("\n", "") } else { copy trimmed }
}

pub fn decode(value: [u8]) -> Text { mime.decode_header_text(unfold(value)) }

// Returns the value of the first field that has this name.
pub fn first_value(fields: [[u8]], wanted: Str) -> [u8]? {
  for field in fields {
    (name, value) = split_field(field) else continue
    if name.equals_no_case_ascii(wanted) { return value }
  }

  none
}

pub fn subject(fields: [[u8]]) -> Text { decode(first_value(fields, "Subject") else return "") }

// Returns the date that ends the first Received field, or with no such field, the first Date
// field's. One with no zone, or an unknown one, is taken to be in UTC.
pub fn own_date(fields: [[u8]]) -> Moment? {
  written = if first_value(fields, "Received") is some(received) {
    try received.cut_last(';').1
  } else {
    try first_value(fields, "Date")
  }

  parsed = try zone.parse_email_date(unfold(written).utf8_lossy())
  local = parsed.local_time()
  parsed.moment() else local.date.at(local.time)
}

// Returns the body's size by the last Content-Length field, which is the one that extra/mbox uses.
pub fn content_length(fields: [[u8]]) -> Size? {
  for field in reverse fields {
    (name, value) = split_field(field) else continue
    if name.equals_no_case_ascii("Content-Length") {
      return Size.of(try value.trim().parse_digits(10))
    }
  }

  none
}

// Returns the first address in the From field, as it's written.
pub fn author(fields: [[u8]]) -> Text? {
  for field in fields {
    (name, value) = split_field(field) else continue
    if name.equals_no_case_ascii("From") and address.first_in(unfold(value)) is some(first) {
      return first
    }
  }

  none
}

fn has_star(labels: [u8]) -> Bool {
  claim result == lists_star(labels)

  labels.split(',').any(label => label.trim() == "Starred")
}

// Returns the low four bits of the number in an X-Evolution value, such as "0000002a-0018; tags=x",
// or 0 if it has none. They're all in the last digit, so the number may be of any length.
fn evolution_bits(value: [u8]) -> Int {
  claim result == evolution_number(value) % 16

  written = value.cut(';').0.cut_last('-').1 else return 0
  digits = written.trim()
  if digits.any(digit => digit.to_digit(16) is none) { return 0 }
  digits.last()?.to_digit(16) else 0
}

const thunderbird_star = 4
const thunderbird_deleted = 8
const evolution_deleted = 2
const evolution_flag = 8

pub fn is_flag(field: [u8]) -> Bool {
  claim if shows_flag(field) { result }
  claim if result { may_show_flag(field) }

  (name, value) = split_field(field) else return false
  if name.equals_no_case_ascii("X-Status") { return value.has('F') }
  if name.equals_no_case_ascii("X-Mozilla-Status") {
    return value.trim().parse_digits(16) is some(bits) and (bits & thunderbird_star) != 0
  }

  if name.equals_no_case_ascii("X-Evolution") {
    return (evolution_bits(value) & evolution_flag) != 0
  }

  // Gmail's export writes a flag as a label, and encodes the list if it isn't all ASCII.
  name.equals_no_case_ascii("X-Gmail-Labels") and (has_star(value) or has_star(decode(value)))
}

pub fn marks_deleted(field: [u8]) -> Bool {
  claim result == shows_deletion(field)

  (name, value) = split_field(field) else return false
  if name.equals_no_case_ascii("X-Status") { return value.has('D') }
  if name.equals_no_case_ascii("X-Mozilla-Status") {
    return value.trim().parse_digits(16) is some(bits) and (bits & thunderbird_deleted) != 0
  }

  name.equals_no_case_ascii("X-Evolution") and (evolution_bits(value) & evolution_deleted) != 0
}
