// Finds the word or the entry on a line.
import unicode

const byte_order_mark: Str = "\u{feff}"

// What's left of a line after all the byte-order marks at its very start.
pub spec fn after_marks(line: Str) -> Str {
  claim result.size <= line.size

  rest = line.strip_prefix(byte_order_mark) else return line
  after_marks(rest)
}

// Drops the leading marks, and then the whitespace at both ends. Any line may have marks, since
// files that each begin with one can be joined.
pub fn content(line: Str) -> Str {
  claim result == unicode.trim(after_marks(line))

  var rest = line
  while rest.strip_prefix(byte_order_mark) is some(shorter) {
    invariant after_marks(rest) == after_marks(line)

    rest = shorter
  }

  unicode.trim(rest)
}
