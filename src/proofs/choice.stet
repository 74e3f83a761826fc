// Why the table of endings gives the best split. Each entry is a real ending (`is_sound`), and no
// piece can improve on an entry (`has_tried_all`), so by induction no whole split can either.
part of choice

spec fn Endings.has_size(self, word_size: Int) -> Bool {
  @part_first.size == word_size + 1 and @any_first.size == word_size + 1
}

spec fn Endings.entry_after(self, piece: Piece) -> Ending? {
  entries = if piece.kind is :part { @any_first } else { @part_first }
  if piece.end < entries.size { entries[piece.end] } else { none }
}

spec fn Endings.can_finish(self, piece: Piece, word_size: Int) -> Bool {
  (piece.kind is :part and piece.end == word_size) or @entry_after(piece) is not none
}

spec fn Endings.parts_after(self, piece: Piece) -> Int {
  if @entry_after(piece) is some(rest) { rest.parts } else { 0 }
}

spec fn Endings.parts_from(self, piece: Piece) -> Int {
  @parts_after(piece) + if piece.kind is :part { 1 } else { 0 }
}

// Whether an ending starts with one of `pieces`, and agrees with the entry after that piece.
spec fn Endings.leads_to_end(self, ending: Ending, word_size: Int, pieces: [Piece]) -> Bool {
  pieces.has(ending.first)
    and ending.first.end <= word_size
    and @can_finish(ending.first, word_size)
    and ending.parts == @parts_from(ending.first)
    and ending.parts <= word_size - ending.first.start
}

spec fn Endings.is_sound(self, word_size: Int, pieces: [Piece]) -> Bool {
  @has_size(word_size)
    and (every at, entry in @any_first {
      if entry is some(ending) {
        ending.first.start == at and @leads_to_end(ending, word_size, pieces)
      }
    })
    and every at, entry in @part_first {
      if entry is some(ending) {
        ending.first.start == at
          and ending.first.kind is :part
          and @leads_to_end(ending, word_size, pieces)
      }
    }
}

spec fn Ending.is_as_good_as(self, first: Piece, parts: Int) -> Bool {
  @parts < parts or (@parts == parts and @first.end >= first.end)
}

// Whether the entries where `first` starts are no worse than an ending with it and `parts` parts.
spec fn Endings.covers(self, first: Piece, parts: Int) -> Bool {
  first.start < @any_first.size
    and first.start < @part_first.size
    and (@any_first[first.start] is some(best) and best.parts <= parts)
    and if first.kind is :part {
      @part_first[first.start] is some(best_part) and best_part.is_as_good_as(first, parts)
    }
}

spec fn Endings.has_tried_all(self, word_size: Int, pieces: [Piece]) -> Bool {
  every piece in pieces {
    if @can_finish(piece, word_size) { @covers(piece, @parts_from(piece)) }
  }
}

proof fn no_ending_is_missed(endings: Endings, word_size: Int, found: [Piece], other: [Piece]) {
  require endings.is_sound(word_size, found), endings.has_tried_all(word_size, found)
  require is_ending(other, word_size, found)
  claim endings.covers(other[0], part_count(other))
  decreases other.size

  if other.size > 1 { no_ending_is_missed(endings, word_size, found, other[1..]) }
}
