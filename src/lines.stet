// Finds the word or the entry on a line.
import unicode

const byte_order_mark: Str = "\u{feff}"

// What's left of a line after all the byte-order marks at its very start.
pub spec fn after_marks(line: Str) -> Str {
  claim result.size <= line.size

  rest = line.strip_prefix(byte_order_mark) else return line
  after_marks(rest)
}

// Drops the leading marks, and then the whitespace at both ends. Any line may have marks, since
// files that each begin with one can be joined.
pub fn content(line: Str) -> Str {
  claim result == unicode.trim(after_marks(line))

  var rest = line
  while rest.strip_prefix(byte_order_mark) is some(shorter) { rest = shorter }

  unicode.trim(rest)
}

pub proof fn leading_mark_changes_nothing(line: Str, marked: Str) {
  require marked.bytes == [0xef, 0xbb, 0xbf] + line.bytes
  claim content(marked) == content(line)
}

// An entry of a dictionary, which may be blank. It holds neither separator of the output, where a
// line feed ends each answer and `--entries` puts a tab between entries.
pub type Entry = Text where not it.has('\n') and not it.has('\t')

// Why a line of a dictionary is refused.
pub table Damage | complaint: LogLine {
  not_utf8       | "isn't UTF-8"
  nul            | "has a NUL in its entry"
  tab            | "has a tab in its entry"
  cr             | "has a CR in its entry"
  mark           | "has a byte-order mark in its entry"
}

spec fn is_undamaged(text: Str) -> Bool {
  every letter in text.chars { letter is not '\u{0}' | '\t' | '\r' | '\u{feff}' }
}

// Whether a line of a dictionary may be used, and `entry` is what it lists.
pub spec fn lists_entry(line: [u8], entry: Str) -> Bool {
  if line.size > Size.max_items() { return false }
  text = line.utf8() else return false
  entry == unicode.trim(after_marks(text)) and is_undamaged(entry)
}

// Returns the entry on a line of a dictionary. A NUL suggests UTF-16, a tab
// a second column, a CR old line endings and a mark two files that were joined, and each would
// silently lose entries.
pub fn entry(line: [u8]) -> Entry {
  proved require not line.has('\n')
  claim if succeeds { lists_entry(line, result) }
  claim if fails {
    every other: Text { not lists_entry(line, other) }
  }

  text = content(line.utf8() else fail Damage.not_utf8)
  for letter in text.chars {
    invariant is_undamaged(text) == is_undamaged(_rest)

    match letter {
      '\u{0}' => fail Damage.nul
      '\t' => fail Damage.tab
      '\r' => fail Damage.cr
      '\u{feff}' => fail Damage.mark
      else => {}
    }
  }

  text
}
