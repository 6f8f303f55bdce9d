// Reads the flags and deletion marks that mail programs leave in a header. The spec functions say
// what those are, and share no code with the functions below them that they check.
import ./header { decode, is_field_at, is_named, split_field }

spec fn lists_star(labels: [u8]) -> Bool {
  labels.parts(',').any(label => label.trim() == "Starred")
}

// The number in an X-Evolution field, which comes after the last dash that's before any semicolon.
// It's 0 if there's none.
spec fn evolution_number(value: [u8]) -> Int {
  written = value.cut(';').0.cut_last('-').1 else return 0
  digits = written.trim()
  if digits.all(digit => digit_of(digit) < 16) { value_of_digits(digits, 16) } else { 0 }
}

// Whether a field is one of the four flags. This leaves out a label that has to be decoded.
spec fn shows_flag(field: [u8]) -> Bool {
  value = field.cut(':').1 else return false
  (is_named(field, "X-Status") and value.has('F'))
    or (is_named(field, "X-Mozilla-Status")
      and value.trim().parse_digits(16) is some(bits)
      and bits % 8 >= 4)
    or (is_named(field, "X-Evolution") and evolution_number(value) % 16 >= 8)
    or (is_named(field, "X-Gmail-Labels") and lists_star(value))
}

spec fn may_show_flag(field: [u8]) -> Bool {
  shows_flag(field) or is_named(field, "X-Gmail-Labels")
}

// Whether a message has a flag anywhere in its header.
pub spec fn has_flag(bytes: [u8]) -> Bool {
  any start in 0..bytes.size {
    any end in 0..=bytes.size {
      is_field_at(bytes, start, end) and shows_flag(bytes[start..end])
    }
  }
}

// The same, but any list of Gmail's labels will do.
pub spec fn may_have_flag(bytes: [u8]) -> Bool {
  any start in 0..bytes.size {
    any end in 0..=bytes.size {
      is_field_at(bytes, start, end) and may_show_flag(bytes[start..end])
    }
  }
}

spec fn shows_deletion(field: [u8]) -> Bool {
  value = field.cut(':').1 else return false
  (is_named(field, "X-Status") and value.has('D'))
    or (is_named(field, "X-Mozilla-Status")
      and value.trim().parse_digits(16) is some(bits)
      and bits % 16 >= 8)
    or (is_named(field, "X-Evolution") and evolution_number(value) % 4 >= 2)
}

// Whether any field of a message's header marks it as deleted.
pub spec fn has_deletion_mark(bytes: [u8]) -> Bool {
  any start in 0..bytes.size {
    any end in 0..=bytes.size {
      is_field_at(bytes, start, end) and shows_deletion(bytes[start..end])
    }
  }
}

fn has_star(labels: [u8]) -> Bool {
  claim result == lists_star(labels)

  labels.split(',').any(label => label.trim() == "Starred")
}

// Returns the low four bits of the number in an X-Evolution value, such as "0000002a-0018; tags=x",
// or 0 if it has none. They're all in the last digit, so the number may be of any length.
fn evolution_bits(value: [u8]) -> Int {
  claim result == evolution_number(value) % 16

  written = value.cut(';').0.cut_last('-').1 else return 0
  digits = written.trim()
  if digits.any(digit => digit.to_digit(16) is none) { return 0 }
  digits.last()?.to_digit(16) else 0
}

// How each mark is written in X-Status, X-Mozilla-Status and X-Evolution.
table Mark | letter: u8 | thunderbird_bit: Int | evolution_bit: Int {
  flagged  | 'F'        | 4                    | 8
  deleted  | 'D'        | 8                    | 2
}

// Whether the field with this name and value sets the mark.
inline fn Mark.is_set_by(self, name: [u8], value: [u8]) -> Bool {
  if name.equals_no_case_ascii("X-Status") { return value.has(@letter) }
  if name.equals_no_case_ascii("X-Mozilla-Status") {
    return value.trim().parse_digits(16) is some(bits) and (bits & @thunderbird_bit) != 0
  }

  name.equals_no_case_ascii("X-Evolution") and (evolution_bits(value) & @evolution_bit) != 0
}

pub fn is_flag(field: [u8]) -> Bool {
  claim if shows_flag(field) { result }
  claim if result { may_show_flag(field) }

  (name, value) = split_field(field) else return false
  if Mark.flagged.is_set_by(name, value) { return true }

  // Gmail's export writes a flag as a label, and encodes the list if it isn't all ASCII.
  name.equals_no_case_ascii("X-Gmail-Labels") and (has_star(value) or has_star(decode(value)))
}

pub fn marks_deleted(field: [u8]) -> Bool {
  claim result == shows_deletion(field)

  (name, value) = split_field(field) else return false
  Mark.deleted.is_set_by(name, value)
}
