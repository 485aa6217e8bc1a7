// An address spells a character with up to four escapes, as in %F0%9F%90%B7. So a link that has
// lost its end may stop partway through one, or between two.

pub fn without_cut_character(address: Str) -> Str {
  whole = without_cut_escape(address)
  for count in 1..=3 {
    start = whole.size - 3 * count
    byte = escaped_byte(whole, start) else break
    if size_announced_by(byte) is some(size) {
      return if count < size { whole[..start] } else { whole }
    }
  }

  whole
}

fn without_cut_escape(address: Str) -> Str {
  (before, some(digits)) = address.cut_last('%') else return address
  if digits.size < 2 and digits.bytes.all(digit => digit.to_digit(16) is not none) {
    before
  } else {
    address
  }
}

fn escaped_byte(address: Str, at: Int) -> u8? {
  if at < 0 or address[at] != '%' { return none }
  (try address.bytes[at..at + 3].percent_decode()).first()
}

// How many bytes a character has in UTF-8, or none if this byte only continues one. A byte that
// UTF-8 never has stands alone.
table size_announced_by(byte: u8) -> Int? {
  0x80..=0xBF => none
  0xC2..=0xDF => 2
  0xE0..=0xEF => 3
  0xF0..=0xF4 => 4
  else        => 1
}
