// Finds the addresses in a From, To or Cc field.
import extra/mime

// Returns what follows the last `@`, if that can be a domain. A quotation mark there means that the
// `@` is inside a display name.
pub fn domain_of(address: Str) -> Str? {
  domain = try address.cut_last('@').1
  if domain.is_empty() or domain.starts_with(".") or domain.has('"') { none } else { domain }
}

// Takes off the quotation marks, apart from those that a backslash makes part of the name.
pub fn without_quotes(address: Str) -> Text {
  var plain = "", is_escaped = false
  for char in address.chars {
    if char != '"' or is_escaped { plain.push_char(char) }
    is_escaped = char == '\\' and not is_escaped
  }

  plain
}

// Returns the addresses in an unfolded value, leaving out anything that has no domain.
pub fn all_in(value: [u8]) -> List<Text> {
  var addresses = List<Text>()
  for mailbox in take mime.parse_mailboxes_lossy(value) {
    if domain_of(mailbox.address) is not none { addresses.push(take mailbox.address) }
  }

  addresses
}

// Returns the first of them as it's written. The library takes off quotation marks that aren't
// needed, so they're put back.
pub fn first_in(value: [u8]) -> Text? {
  first = try all_in(value).first()
  if not value.contains("\"@") { return first }

  quoted = "\"{first.replace_first("@", "\"@")}"
  if value.contains(quoted) { quoted } else { first }
}
