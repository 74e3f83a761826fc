// Words the answer for one word: its best split, or else the word with a marker.
part proofs/answers

import ./entry_view
import ./lexicon { Lexicon }
import ./rules {
  Segment, change_count, is_as_good_as, is_change, is_valid, letters_of, part_count, preferences,
}
import ./segment_view
import ./spellings { Spellings }
import ./splitter { split }

// What's printed before a word that can't be split.
pub const marker: Str = "? "

// A lexicon, and how its splits are shown: as all of their segments, or as just their entries.
pub type View = segments(read Lexicon) | entries(Spellings)

pub fn View.lexicon(self) -> read Lexicon {
  // The claims below rely on this function too.
  claim if self is :segments(own) { identical(result, own) }
  claim if self is :entries(spellings) { identical(result, spellings.lexicon) }

  match self {
    :segments(lexicon) => lexicon
    :entries(spellings) => spellings.lexicon
  }
}

// Returns the best split, as in "Stadt + rat + (s) + wahl" or "Stadt\tRat\tWahl", or else the
// marker and the word.
pub fn describe(view: View, word: Str) -> Text {
  claim is_answer_for(result, view, word)

  // The form has no say in which words are marked, or in which split is shown.
  claim match split(view.lexicon(), word) {
    some(chosen) => result.bytes == written(chosen, view)
    none => result == "? {word}"
  }

  // Whatever the lists hold, an answer can't be blank or put the lines after it out of step.
  claim result.size > 0 and if not word.has('\n') { not result.has('\n') }

  segments = split(view.lexicon(), word) else return "{marker}{word}"
  match view {
    :segments(lexicon) => segment_view.write(segments, lexicon)
    :entries(spellings) => entry_view.write(segments, spellings)
  }
}

// Whether `answer` is what a word should get back. With `--entries`, an indexer is never handed
// anything but the dictionary's own entries, or a marked word.
pub spec fn is_answer_for(answer: [u8], view: View, word: Str) -> Bool {
  lexicon = view.lexicon()
  if shows_no_split(answer, lexicon, word) { return true }
  shows_best_split(answer, view, word)
    and if view is :entries(_) { entry_view.shows_only_entries(answer, lexicon.dictionary) }
}

// Whether `answer` shows a valid split that no other beats.
pub spec fn shows_best_split(answer: [u8], view: View, word: Str) -> Bool {
  lexicon = view.lexicon()
  any chosen: List<Segment> {
    is_valid(chosen, lexicon, word)
      and answer == written(chosen, view)
      and every other: List<Segment> {
        if lexicon.search_misses_nothing() and is_valid(other, lexicon, word) {
          is_as_good_as(chosen, other)
        }
      }
  }
}

// Whether `answer` is the word, marked and unchanged, and the word has no valid split.
pub spec fn shows_no_split(answer: [u8], lexicon: Lexicon, word: Str) -> Bool {
  answer == "? {word}".bytes and every other: List<Segment> {
    if lexicon.search_misses_nothing() { not is_valid(other, lexicon, word) }
  }
}

spec fn written(segments: [Segment], view: View) -> [u8] {
  match view {
    :segments(lexicon) => segment_view.written(segments, lexicon)
    :entries(spellings) => entry_view.written(segments, spellings.lexicon)
  }
}
