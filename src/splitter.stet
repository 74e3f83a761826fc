// Splits a word into segments of its own text, by choosing among the pieces that are found in it.
part proofs/splitter

import ./choice { Piece }
import ./lexicon { Lexicon }
import ./rules {
  Segment, change_count, is_as_good_as, is_valid, letters_of, part_count, preferences,
}

// Returns the best split, or none if the word has no valid one.
pub fn split(lexicon: Lexicon, word: Str) -> List<Segment>? {
  claim if result is some(chosen) { is_valid(chosen, lexicon, word) }

  // If the word has any valid split then one is chosen, and no other is better.
  claim every other: List<Segment> {
    if lexicon.search_misses_nothing() and is_valid(other, lexicon, word) {
      result is some(chosen) and is_as_good_as(chosen, other)
    }
  }

  found = lexicon.find_in(word)
  best = choice.best_split(word.size, found)
  prove every other: List<Segment> {
    if lexicon.search_misses_nothing() and is_valid(other, lexicon, word) {
      best is some(pieces) and beats(pieces, other)
    }
  } by {
    valid_split_was_found(other, lexicon, word, found)
  }

  pieces = try best
  var segments = List<Segment>()
  for at, piece in pieces {
    invariant segments.size == at and every i in 0..at { is_cut_at(segments[i], pieces[i], word) }
    invariant letters_of(segments) == word.bytes[..if at == 0 { 0 } else { pieces[at - 1].end }]
    invariant part_count(segments) == choice.part_count(pieces[..at])
    invariant change_count(segments) == choice.change_count(pieces[..at])

    segments.push(Segment { kind: piece.kind, text: word[piece.start..piece.end] })
  }

  prove preferences(segments) == choice.preferences(pieces)
  segments
}
