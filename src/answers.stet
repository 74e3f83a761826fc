// Words the answer for one word: its best split, or else the word with a marker.
part proofs/answers

import ./lexicon { Lexicon, has_no_line_feed }
import ./rules {
  Segment, change_count, is_as_good_as, is_change, is_part, is_valid, letters_of, part_count,
  preferences,
}
import ./spellings { Spellings, hides_ordinary_spelling, spelling_of }
import ./splitter { split }

// What's printed before a word that can't be split.
pub const marker: Str = "? "

// How a split is shown: as all of its segments, or as just the dictionary's entries for its parts.
pub type View = segments | entries(Spellings)

// Whether any entries that the view shows come from the lexicon's own dictionary.
pub spec fn View.suits(self, lexicon: Lexicon) -> Bool {
  if self is :entries(spellings) { spellings.dictionary == lexicon.dictionary } else { true }
}

// Returns the best split, as in "Stadt + rat + (s) + wahl" or "Stadt\tRat\tWahl", or else the
// marker and the word.
pub fn describe(lexicon: Lexicon, word: Str, view: View = :segments) -> Text {
  proved require view.suits(lexicon)
  claim shows_best_split(result, lexicon, word, view) or shows_no_split(result, lexicon, word)

  // The view has no say in which words are marked, or in which split is shown.
  claim match split(lexicon, word) {
    some(chosen) => result.bytes == written(chosen, lexicon, view)
    none => result == "? {word}"
  }

  // An indexer is never handed anything but the dictionary's own entries, or a marked word.
  claim if view is :entries(_) {
    shows_only_entries(result, lexicon.dictionary) or shows_no_split(result, lexicon, word)
  }

  claim if view is :entries(_) and has_no_tab(lexicon.dictionary) {
    cuts_into_entries(result, lexicon.dictionary) or shows_no_split(result, lexicon, word)
  }

  // Whatever the lists hold, an answer can't be blank or put the lines after it out of step.
  claim result.size > 0
  claim if not word.has('\n') and has_no_line_feed(lexicon.dictionary) { not result.has('\n') }

  segments = split(lexicon, word) else return "{marker}{word}"
  match view {
    :segments => join_labels(segments, lexicon)
    :entries(spellings) => join_entries(segments, lexicon, spellings)
  }
}

// Whether `answer` shows a valid split that no other beats.
pub spec fn shows_best_split(answer: [u8], lexicon: Lexicon, word: Str, view: View) -> Bool {
  any chosen: List<Segment> {
    is_valid(chosen, lexicon, word)
      and answer == written(chosen, lexicon, view)
      and every other: List<Segment> {
        if lexicon.search_misses_nothing() and is_valid(other, lexicon, word) {
          is_as_good_as(chosen, other)
        }
      }
  }
}

// Whether `answer` is the word, marked and unchanged, and the word has no valid split.
pub spec fn shows_no_split(answer: [u8], lexicon: Lexicon, word: Str) -> Bool {
  answer == "? {word}".bytes and every other: List<Segment> {
    if lexicon.search_misses_nothing() { not is_valid(other, lexicon, word) }
  }
}

spec fn written(segments: [Segment], lexicon: Lexicon, view: View) -> [u8] {
  match view {
    :segments => written_as_segments(segments, lexicon)
    :entries(_) => written_as_entries(segments, lexicon)
  }
}

spec fn written_as_segments(segments: [Segment], lexicon: Lexicon) -> [u8] {
  segments
    .map(segment => match segment.kind {
      :part => segment.text.bytes
      :shortened => "{segment.text}[{lexicon.first_restorer(segment.text) else ""}]".bytes
      :link => "({segment.text})".bytes
      :ending => "\{{segment.text}}".bytes
    })
    .join(" + ")
}

// A valid split never gets the placeholders in the `else`s.
spec fn entry_of(part: Segment, lexicon: Lexicon) -> Str {
  dropped = if part.kind is :shortened { lexicon.first_restorer(part.text) else "" } else { "" }
  spelling_of(part.text.bytes + dropped.bytes, lexicon.dictionary) else ""
}

spec fn written_as_entries(segments: [Segment], lexicon: Lexicon) -> [u8] {
  segments.filter(segment => is_part(segment)).map(part => entry_of(part, lexicon).bytes).join("\t")
}

// Whether `answer` is one or more entries, letter for letter, with tabs between them, and none is
// in capitals if the dictionary has an ordinary spelling of it.
spec fn shows_only_entries(answer: [u8], dictionary: [Str]) -> Bool {
  any shown: List<Text> {
    shown.size > 0
      and answer == shown.map(entry => entry.bytes).join("\t")
      and every entry in shown {
        entry.size > 0 and dictionary.has(entry) and not hides_ordinary_spelling(entry, dictionary)
      }
  }
}

pub spec fn has_no_tab(entries: [Str]) -> Bool {
  every entry in entries { not entry.has('\t') }
}

// Whether an indexer that cuts `answer` at every tab gets only whole entries.
pub spec fn cuts_into_entries(answer: [u8], dictionary: [Str]) -> Bool {
  every field in answer.parts('\t') {
    field.size > 0 and any entry in dictionary { entry.bytes == field }
  }
}

fn join_labels(segments: [Segment], lexicon: Lexicon) -> Text {
  proved require every segment in segments { lexicon.lists(segment.kind, segment.text) }
  claim result.bytes == written_as_segments(segments, lexicon)
  claim if not letters_of(segments).has('\n') and has_no_line_feed(lexicon.dictionary) {
    not result.has('\n')
  }

  segments.map(segment => label(segment, lexicon)).join(" + ")
}

fn label(segment: Segment, lexicon: Lexicon) -> Text {
  proved require lexicon.lists(segment.kind, segment.text)

  match segment.kind {
    :part => segment.text
    :shortened => "{segment.text}[{lexicon.dropped_from(segment.text)}]"
    :link => "({segment.text})"
    :ending => "\{{segment.text}}"
  }
}

fn join_entries(segments: [Segment], lexicon: Lexicon, spellings: Spellings) -> Text {
  proved require every segment in segments { lexicon.lists(segment.kind, segment.text) }
  proved require any segment in segments { is_part(segment) }
  proved require spellings.dictionary == lexicon.dictionary
  claim result.bytes == written_as_entries(segments, lexicon)
  claim shows_only_entries(result, lexicon.dictionary) and result.size > 0
  claim if has_no_tab(lexicon.dictionary) { cuts_into_entries(result, lexicon.dictionary) }
  claim if has_no_line_feed(lexicon.dictionary) { not result.has('\n') }

  parts = segments.filter(segment => segment.kind.is_part)
  prove parts == segments.filter(segment => is_part(segment))
  entries = parts.map(part => entry_for(part, lexicon, spellings))
  prove entries.map(entry => entry.bytes) == parts.map(part => entry_of(part, lexicon).bytes)

  // No entry has a tab of its own, so cutting the line at its tabs gives the entries back.
  prove if has_no_tab(lexicon.dictionary) {
    entries.map(entry => entry.bytes).join("\t").parts('\t') == entries.map(entry => entry.bytes)
  }

  entries.join("\t")
}

// Returns the dictionary's entry for a whole or shortened part.
fn entry_for(part: Segment, lexicon: Lexicon, spellings: Spellings) -> Text {
  proved require part.kind.is_part and lexicon.lists(part.kind, part.text)
  proved require spellings.dictionary == lexicon.dictionary
  claim result == entry_of(part, lexicon)
  claim result.size > 0 and lexicon.dictionary.has(result)
  claim not hides_ordinary_spelling(result, lexicon.dictionary)

  dropped = if part.kind is :shortened { lexicon.dropped_from(part.text) } else { "" }
  spellings.entry_for("{part.text}{dropped}")
}
