// Finds how the dictionary spells an entry, given its letters in any case.
import unicode

pub type Spellings { by_folded: Map<Text, Text> }

// Whitespace around an entry is dropped. Of the entries that differ only in case, the one that
// sorts first is kept, so that the order of the dictionaries never changes an answer.
pub fn Spellings.new(entries: [Text]) -> Spellings {
  var by_folded = Map<Text, Text>()
  for entry in entries.map(entry => unicode.trim(entry)) {
    folded = unicode.fold_simple(entry)
    if by_folded.get(folded) is some(kept) and kept <= entry { continue }
    by_folded[folded] = entry
  }

  Spellings { by_folded }
}

pub fn Spellings.entry_for(self, text: Str) -> Str {
  @by_folded.get(unicode.fold_simple(text)) else panic("a part is always in the dictionary")
}
