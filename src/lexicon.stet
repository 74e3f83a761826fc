// Finds every dictionary part and every link that occurs in a word, whatever its case.
part proofs/lexicon

import unicode
import ./choice { Piece }
import ./search { Needles }

pub type Lexicon { parts: Needles, links: Needles }

// Whitespace around an entry is dropped, and blank entries are ignored.
pub fn Lexicon.new(parts: [Text], links: [Text]) -> Lexicon {
  Lexicon { parts: needles_for(parts), links: needles_for(links) }
}

// multi_search's own `ignore_case` only knows ASCII, so both entries and words are folded here.
fn needles_for(entries: [Text]) -> Needles {
  var folded = entries.map(entry => unicode.fold_simple(unicode.trim(entry)))
  folded.retain(entry => not entry.is_empty())
  Needles(folded)
}

// Returns every occurrence, including those that overlap. The offsets are those of `word` itself.
pub fn Lexicon.find_in(self, word: Str) -> List<Piece> {
  folded = fold(word)
  var found = List<Piece>()
  folded.find_all(@parts, :part, edit found)
  folded.find_all(@links, :link, edit found)
  found
}

// A word with its case folded. That can change a letter's size in bytes, as from "ẞ" to "ß", so
// `origins` gives the offset in the original word for each offset in `text`, including its end.
data FoldedWord { text: Text, origins: List<Size> }

fn fold(word: Str) -> FoldedWord {
  claim result.is_folding_of(word)

  var text = "", origins = List<Size>(), offset = 0
  for letter in word.chars {
    invariant word.is_boundary(offset) and word.bytes[offset..] == _rest.bytes
    invariant text.bytes == unicode.folded(word.bytes[..offset]) and origins.size == text.size
    invariant maps_back(origins, text, word)

    proof folded_next_letter(word, offset, letter)
    text.push_char(unicode.fold_char(letter))
    origins.grow_to(text.size, offset)
    offset += letter.utf8_size()
  }

  origins.push(word.size)
  FoldedWord { text, origins }
}

// Entries are valid UTF-8, so no match starts or ends inside a letter.
fn FoldedWord.find_all(self, needles: Needles, kind: choice.Kind, edit found: List<Piece>) {
  for span in needles.find_in(@text) {
    found.push(Piece { kind, start: @origins[span.start], end: @origins[span.end] })
  }
}
