// Finds how the dictionary spells an entry, given its letters in any case.
import unicode
import ./lexicon { Lexicon }
import ./lines { Entry }

// An index of one lexicon's entries. It's apart from the lexicon because only `--entries` needs it.
pub type Spellings { pub readonly lexicon: read Lexicon, by_folded: Map<Text, Entry> }
  claim has_spellings_of(@by_folded, @lexicon.dictionary)

// "ª" and "ʰ" don't count, since they stay as they are in a word that's written in capitals.
spec fn has_lowercase_letter(entry: Str) -> Bool {
  if entry.size > Size.max_items() { return false }  // Only a proof's text can be that long.
  any letter in entry.chars { unicode.category(letter) is :lowercase_letter }
}

// Whether `entry` has no lowercase letter, though the dictionary also spells it with one.
pub spec fn hides_ordinary_spelling(entry: Str, dictionary: [Str]) -> Bool {
  not has_lowercase_letter(entry) and any other in dictionary {
    unicode.folded(other) == unicode.folded(entry) and has_lowercase_letter(other)
  }
}

// A spelling with a lowercase letter beats one with none, and otherwise the first by code points.
spec fn is_as_good_as(entry: Str, other: Str) -> Bool {
  if has_lowercase_letter(entry) == has_lowercase_letter(other) { return entry <= other }
  has_lowercase_letter(entry)
}

// Of the entries that are `text` in any case, the one that no other beats.
pub spec fn spelling_of(text: [u8], dictionary: [Str]) -> Str? {
  dictionary.first_where(entry => is_spelling_of(entry, text, dictionary))
}

spec fn is_spelling_of(entry: Str, text: [u8], dictionary: [Str]) -> Bool {
  unicode.folded(entry) == unicode.folded(text) and every other in dictionary {
    if unicode.folded(other) == unicode.folded(text) { is_as_good_as(entry, other) }
  }
}

// Whether `by_folded` has just entries under their folded text, and for each entry, one that's as
// good.
spec fn has_spellings_of(by_folded: Map<Text, Entry>, entries: [Str]) -> Bool {
  (every folded, kept in by_folded { entries.has(kept) and folded.bytes == unicode.folded(kept) })
    and every entry in entries {
      any folded, kept in by_folded {
        folded.bytes == unicode.folded(entry) and is_as_good_as(kept, entry)
      }
    }
}

// The lower of two ranks is the better spelling.
fn rank(entry: Str) -> (Bool, Str) {
  lacks_lowercase = entry.chars.all(letter => unicode.category(letter) is not :lowercase_letter)
  (lacks_lowercase, entry)
}

// Of the entries that differ only in case, the one with the lowest rank is kept, so that the order
// of the dictionaries never changes an answer.
pub fn Spellings.new(lexicon: Lexicon) -> Spellings {
  claim identical(result.lexicon, lexicon)

  var by_folded = Map<Text, Entry>()
  for at, entry in lexicon.dictionary {
    invariant has_spellings_of(by_folded, lexicon.dictionary[..at])

    folded = unicode.fold_simple(entry)
    if by_folded.get(folded) is some(kept) and rank(kept) <= rank(entry) { continue }
    by_folded[folded] = entry
  }

  Spellings { lexicon, by_folded }
}

pub fn Spellings.entry_for(self, text: Str) -> read Entry {
  proved require any entry in @lexicon.dictionary { unicode.folded(entry) == unicode.folded(text) }
  claim spelling_of(text, @lexicon.dictionary) == some(result)
  claim @lexicon.dictionary.has(result) and unicode.folded(result) == unicode.folded(text)
  claim not hides_ordinary_spelling(result, @lexicon.dictionary)

  @by_folded[unicode.fold_simple(text)]
}

// The order of the entries, and any repeats, never change which spelling is shown.
pub proof fn order_changes_no_spelling(text: Str, a: [Str], b: [Str]) {
  require every entry in a { b.has(entry) }
  require every entry in b { a.has(entry) }
  claim spelling_of(text, a) == spelling_of(text, b)
}
