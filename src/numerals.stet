// What a decimal's text means, exactly and with no limit on its digits. Only claims use this.

// An optional sign, and then digits with at most one point among them.
pub spec fn is_decimal(text: [u8]) -> Bool {
  (any byte in text { byte.is_digit() }) and every at, byte in text {
    byte.is_digit() or (byte == '.' and not text[..at].has('.')) or (at == 0 and byte is '-' | '+')
  }
}

// The number that the digits spell when the sign and the point are left out, as 2731 for -27.31.
pub spec fn digits(text: [u8]) -> Int {
  claim result >= 0

  last = text.last() else return 0
  before = digits(text[..text.size - 1])
  if last.is_digit() { before * 10 + Int(last) - '0' } else { before }
}

// What that has to be divided by, as 100 for -27.31.
pub spec fn scale(text: [u8]) -> Int {
  claim result >= 1

  if text.size > 0 and text[..text.size - 1].has('.') {
    10 * scale(text[..text.size - 1])
  } else {
    1
  }
}

// This is positive if the text is more than that many ten-millionths, zero if it's exactly that,
// and negative if it's less.
pub spec fn compare(text: [u8], ticks: Int) -> Int {
  (if text.starts_with("-") { -digits(text) } else { digits(text) }) * 10_000_000
    - ticks * scale(text)
}

// More digits never bring a number nearer to zero.
pub proof fn only_grows(text: [u8], size: Int, ticks: Int) {
  require 0 <= size <= text.size, is_decimal(text), ticks >= 0
  require digits(text[..size]) * 10_000_000 > ticks * scale(text[..size])
  claim digits(text) * 10_000_000 > ticks * scale(text)
  decreases text.size - size

  if size < text.size { only_grows(text, size + 1, ticks) }
}

// A whole number's text, after a minus sign or nothing, means that number.
pub proof fn whole_number(sign: [u8], number: Int) {
  require number >= 0, sign == "" or sign == "-"
  claim digits(sign + decimal(number)) == number
  claim decimal(number).size > 0 and every byte in decimal(number) { byte.is_digit() }
  decreases number

  if number >= 10 { whole_number(sign, number / 10) }
}
