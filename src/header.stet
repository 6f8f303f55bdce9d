// Finds the fields of a message's header. The libraries stop at a malformed line, and so would miss
// a flag that a mail reader has added below it.
import extra/mime
import ./lines { line_end, starts_empty_line, starts_with_empty_line }

// A field ends with the message, or at a line break that no indent follows.
spec fn ends_field(bytes: [u8], at: Int) -> Bool {
  at == bytes.size or (bytes.get(at) == '\n' and bytes.get(at + 1) is not some(' ' | '\t'))
}

// Whether `bytes[start..end]` is one whole field, above the first empty line. A malformed line
// counts as a field.
pub spec fn is_field_at(bytes: [u8], start: Int, end: Int) -> Bool {
  0 <= start < end <= bytes.size
    and (start == 0 or ends_field(bytes, start - 1))
    and ends_field(bytes, end)
    and (every at in start..end { not ends_field(bytes, at) })
    and (every at in 0..=start { not starts_empty_line(bytes, at) })
}

spec fn is_field_of(bytes: [u8], field: [u8]) -> Bool {
  any start in 0..bytes.size {
    any end in 0..=bytes.size {
      is_field_at(bytes, start, end) and field == bytes[start..end]
    }
  }
}

pub spec fn is_named(field: [u8], name: Str) -> Bool {
  field.has(':') and field.cut(':').0.trim_end().equals_no_case_ascii(name)
}

fn field_end(bytes: [u8], start: Size) -> Size {
  require start <= bytes.size
  claim start <= result <= bytes.size and ends_field(bytes, result)
  claim every at in start..result { not ends_field(bytes, at) }

  var end = line_end(bytes, start)
  while bytes.get(end + 1) is some(' ' | '\t') { end = line_end(bytes, end + 1) }
  end
}

// Returns the header's fields as they're stored, each with any lines that continue it.
pub fn fields(bytes: [u8]) -> List<[u8]> {
  claim every from: Int {
    every to: Int {
      if is_field_at(bytes, from, to) { result.has(bytes[from..to]) }
    }
  }

  claim every field in result { is_field_of(bytes, field) }

  var found = List<[u8]>(), start: Size = 0
  while start < bytes.size and not starts_with_empty_line(bytes[start..]) {
    invariant start == 0 or ends_field(bytes, start - 1)
    invariant every at in 0..start { not starts_empty_line(bytes, at) }
    invariant every from in 0..start {
      every to: Int {
        if is_field_at(bytes, from, to) { found.has(bytes[from..to]) }
      }
    }

    end = field_end(bytes, start)
    found.push(bytes[start..end])
    start = end + 1
  }

  found
}

// Returns a field's name and its value. Old mail may have spaces before the colon.
pub fn split_field(field: [u8]) -> ([u8], [u8])? {
  (written, value) = field.cut(':')
  (written.trim_end(), try value)
}

// Returns a field's value on one line.
pub fn unfold(value: [u8]) -> List<u8> {
  trimmed = value.trim()
  if trimmed.has('\n') { trimmed.replace("\r\n", "").replace("\n", "") } else { copy trimmed }
}

pub fn decode(value: [u8]) -> Text { mime.decode_header_text(unfold(value)) }

// Returns a field's value, if it has this name.
inline fn value_if_named(field: [u8], wanted: Str) -> [u8]? {
  // No letter can follow the name, which rules out most fields without a search for the colon.
  if field.get(wanted.size) is some(after) and after.is_letter() { return none }

  (name, value) = try split_field(field)
  if name.equals_no_case_ascii(wanted) { value } else { none }
}

// The values of the fields that have one name, from the top of the header down.
pub type Values { fields: [[u8]], name: Str }

pub Values is Iterator {
  fn next(edit self) -> [u8]? {
    for index, field in @fields {
      value = value_if_named(field, @name) else continue
      @fields = @fields[index + 1..]
      return value
    }

    none
  }
}

// An iterator's own `last` would pass every field, and Content-Length is usually near the bottom.
pub fn Values.last(self) -> [u8]? {
  value_if_named(try @fields.last_where(field => value_if_named(field, @name) is not none), @name)
}

pub fn values(fields: [[u8]], name: Str) -> Values { Values { fields, name } }
