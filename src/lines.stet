// What a line of a dictionary or of words holds.

pub const byte_order_mark: Str = "\u{feff}"

// What's left of a line after all the byte-order marks at its very start.
pub spec fn after_marks(line: Str) -> Str {
  claim result.size <= line.size

  rest = line.strip_prefix(byte_order_mark) else return line
  after_marks(rest)
}
