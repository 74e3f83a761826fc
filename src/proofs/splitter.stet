// Why the best split of the pieces that were found is the best split of the word. The segments of
// any valid split, laid end to end, are all pieces that were found, so it was among the choices.
part of splitter

spec fn is_cut_at(segment: Segment, piece: Piece, word: Str) -> Bool {
  segment.kind == piece.kind
    and piece.end <= word.size
    and segment.text.bytes == word.bytes[piece.start..piece.end]
}

// The same as `is_as_good_as`, for the pieces that a split is cut at.
spec fn beats(pieces: [Piece], other: [Segment]) -> Bool {
  pieces.size > 0
    and other.size > 0
    and choice.part_count(pieces) <= part_count(other)
    and if choice.part_count(pieces) == part_count(other) {
      choice.change_count(pieces) <= change_count(other)
        and if choice.change_count(pieces) == change_count(other) {
          pieces[0].end >= other[0].text.size and choice.preferences(pieces) >= preferences(other)
        }
    }
}

// Where the segment at this index starts in the word.
spec fn offset_of(segments: [Segment], index: Int) -> Int {
  if 0 <= index <= segments.size { letters_of(segments[..index]).size } else { 0 }
}

// Where a segment lies in the word. A valid split never gets the placeholder in the `else`.
spec fn piece_of(segments: [Segment], index: Int) -> Piece {
  start = offset_of(segments, index)
  end = offset_of(segments, index + 1)
  if 0 <= index < segments.size and start < end <= Size.max_items() {
    Piece { kind: segments[index].kind, start, end }
  } else {
    Piece { kind: :part, start: 0, end: 1 }
  }
}

spec fn pieces_of(segments: [Segment]) -> [Piece] {
  range_list(0, segments.size).map(index => piece_of(segments, index))
}

proof fn segment_occurs(segments: [Segment], index: Int, lexicon: Lexicon, word: Str) {
  require word.size <= Size.max_items(),
    is_valid(segments, lexicon, word),
    0 <= index < segments.size
  claim piece_of(segments, index).start == offset_of(segments, index)
    and piece_of(segments, index).end == offset_of(segments, index + 1)
    and is_cut_at(segments[index], piece_of(segments, index), word)
    and lexicon.occurs_in(word, piece_of(segments, index))

  spec text = segments[index].text.bytes

  // The segment's text lies in the word, after those before it, so it covers whole letters.
  prove word.bytes == letters_of(segments[..index]) + text + letters_of(segments[index + 1..])
}

proof fn valid_split_was_found(segments: [Segment], lexicon: Lexicon, word: Str, found: [Piece]) {
  require word.size <= Size.max_items(), is_valid(segments, lexicon, word)
  require every piece: Piece {
    if lexicon.occurs_in(word, piece) { found.has(piece) }
  }

  claim choice.is_split(pieces_of(segments), word.size, found)
  claim choice.part_count(pieces_of(segments)) == part_count(segments)
  claim choice.change_count(pieces_of(segments)) == change_count(segments)
  claim choice.preferences(pieces_of(segments)) == preferences(segments)
  claim pieces_of(segments)[0].end == segments[0].text.size

  spec pieces = pieces_of(segments)
  prove every i in 0..segments.size {
    pieces[i].start == offset_of(segments, i)
      and pieces[i].end == offset_of(segments, i + 1)
      and is_cut_at(segments[i], pieces[i], word)
      and found.has(pieces[i])
  } by {
    segment_occurs(segments, i, lexicon, word)
  }
}
