// Finds where a message's lines start and end. They may end in LF or CR LF.

pub spec fn starts_line(bytes: [u8], at: Int) -> Bool {
  0 <= at < bytes.size and (at == 0 or bytes[at - 1] == '\n')
}

pub spec fn starts_empty_line(bytes: [u8], at: Int) -> Bool {
  starts_line(bytes, at)
    and (bytes[at] == '\n' or (bytes[at] == '\r' and bytes.get(at + 1) == '\n'))
}

pub fn starts_with_empty_line(bytes: [u8]) -> Bool { bytes is ['\n', ..] | ['\r', '\n', ..] }

pub fn line_end(bytes: [u8], start: Size) -> Size {
  require start <= bytes.size
  claim start <= result <= bytes.size and (result == bytes.size or bytes[result] == '\n')
  claim every at in start..result { bytes[at] != '\n' }

  start + bytes[start..].find_or_end('\n')
}
