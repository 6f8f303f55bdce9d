import extra/mbox

fn is_flagged(message: [u8]) -> Bool { header.fields(message).any(field => is_flag(field)) }

test "a star counts in any X-Gmail-Labels field" {
  expect is_flagged("X-Gmail-Labels: Inbox\nX-Gmail-Labels: Starred\n\n")
  expect is_flagged("X-Gmail-Labels: Starred\nX-Gmail-Labels: Inbox\n\n")
}

test "a Gmail star is found in a label that's folded in the middle" {
  expect is_flagged("X-Gmail-Labels: =?UTF-8?Q?Caf=C3=A9,Star?=\r\n =?UTF-8?Q?red?=\r\n\r\n")
  expect not is_flagged("X-Gmail-Labels: Not\n Starred\n\n")
}

test "a flag may have spaces before its colon, and none after it" {
  gap = each(":", " :", "\t: ", ":\n ")
  (name, value) =
    each(("X-Status", "F"), ("X-Mozilla-Status", "000c"), ("X-Gmail-Labels", "Starred"))
  expect is_flagged("{name}{gap}{value}\n\n")
  expect not is_flagged("{name}2{gap}{value}\n\n") and not is_flagged("Old-{name}{gap}{value}\n\n")
}

table Name       | text: Str {
  status         | "Status"
  x_status       | "X-Status"
  lower_case     | "x-status"
  mozilla        | "X-Mozilla-Status"
  second_mozilla | "X-Mozilla-Status2"
  subject        | "Subject"
}

data Line { name: Name, number: u16, is_folded: Bool }

test "a well-formed header is flagged just when extra/mbox says so" (
  lines: List<Line>,
  has_cr_lf: Bool,
) {
  text = lines
      .map(line => {
        gap = if line.is_folded { "\n " } else { " " }
        "{line.name.text}:{gap}{Int(line.number).hex(4).upper_ascii()}\n"
      })
      .join("")
    + "\nX-Status: F\n"
  bytes = if has_cr_lf { text.replace("\n", "\r\n") } else { text }

  var message = mbox.Message { bytes: copy bytes.bytes }
  expect is_flagged(bytes) == message.take_flags().standard.has(:flagged)
}

// Writes X-Evolution in each way that it may be, with 8s and dashes on both sides of its number.
fn evolution_field(id: u32, bits: u16) -> Text {
  name = each("X-Evolution: ", "x-evolution :\r\n\t")
  identifier = each("", "8-8-") + Int(id).hex(8)
  digits = Int(bits).hex(4)
  number = each(digits, digits.upper_ascii(), "f".repeat(20) + digits)
  rest = each("", "; flags=follow-up", " ;\n tags=a-8", "; tags=a-2;b-0")
  "{name}{identifier}-{number}{rest}{each("\n", "\r\n")}"
}

test "X-Evolution is a flag just when its number has bit 0x8" (id: u32, bits: u16) {
  set_time_limit(120s)  // Each number is written in 96 ways.
  text = "X-Evolution: 1-0010\n{evolution_field(id, bits)}X-Evolution: 1-0000\n\n"
  expect is_flagged(text) == ((bits & 0x8) != 0)
}

test "an X-Evolution field with no number is no flag" {
  value = each("", "00000008", "8-", "8-x8", "8-0x8", "8; tags=a-8")
  expect not is_flagged("X-Evolution: {value}\n\n")
  expect not is_flagged("X-Evolution-Source: 1-0008\n\n")
}
