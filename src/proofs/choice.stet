// Why the table of tails gives the best split. Each entry is a real tail (`is_sound`), and no
// piece can improve on an entry (`has_tried_all`), so by induction no whole split can either.
part of choice

spec fn Tails.has_size(self, word_size: Int) -> Bool {
  @part_first.size == word_size + 1 and @any_first.size == word_size + 1
}

spec fn Tails.entry_after(self, piece: Piece) -> Tail? {
  if piece.kind is :ending { return none }
  entries = if piece.kind.is_part { @any_first } else { @part_first }
  if piece.end < entries.size { entries[piece.end] } else { none }
}

spec fn Tails.can_finish(self, piece: Piece, word_size: Int) -> Bool {
  (piece.kind.may_be_last and piece.end == word_size) or @entry_after(piece) is not none
}

spec fn Tails.parts_after(self, piece: Piece) -> Int {
  if @entry_after(piece) is some(rest) { rest.parts } else { 0 }
}

spec fn Tails.parts_from(self, piece: Piece) -> Int {
  @parts_after(piece) + Int(piece.kind.is_part)
}

spec fn Tails.changes_after(self, piece: Piece) -> Int {
  if @entry_after(piece) is some(rest) { rest.changes } else { 0 }
}

spec fn Tails.changes_from(self, piece: Piece) -> Int {
  @changes_after(piece) + Int(piece.kind.is_change)
}

// Whether a tail starts with one of `pieces`, and agrees with the entry after that piece.
spec fn Tails.leads_to_end(self, tail: Tail, word_size: Int, pieces: [Piece]) -> Bool {
  pieces.has(tail.first)
    and tail.first.end <= word_size
    and @can_finish(tail.first, word_size)
    and tail.parts == @parts_from(tail.first)
    and tail.parts <= word_size - tail.first.start
    and tail.changes == @changes_from(tail.first)
    and tail.changes <= word_size - tail.first.start
}

spec fn Tails.is_sound(self, word_size: Int, pieces: [Piece]) -> Bool {
  @has_size(word_size)
    and (every at, entry in @any_first {
      if entry is some(tail) {
        tail.first.start == at and @leads_to_end(tail, word_size, pieces)
      }
    })
    and every at, entry in @part_first {
      if entry is some(tail) {
        tail.first.start == at
          and tail.first.kind.is_part
          and @leads_to_end(tail, word_size, pieces)
      }
    }
}

spec fn Tail.costs_at_most(self, parts: Int, changes: Int) -> Bool {
  @parts < parts or (@parts == parts and @changes <= changes)
}

spec fn Tail.is_as_good_as(self, first: Piece, parts: Int, changes: Int) -> Bool {
  @costs_at_most(parts, changes)
    and if @parts == parts and @changes == changes { @first.end >= first.end }
}

// Whether the entries where `first` starts are no worse than a tail with it and these counts.
spec fn Tails.covers(self, first: Piece, parts: Int, changes: Int) -> Bool {
  first.start < @any_first.size
    and first.start < @part_first.size
    and (@any_first[first.start] is some(best) and best.costs_at_most(parts, changes))
    and if first.kind.is_part {
      @part_first[first.start] is some(best_part) and best_part.is_as_good_as(first, parts, changes)
    }
}

spec fn Tails.has_tried_all(self, word_size: Int, pieces: [Piece]) -> Bool {
  every piece in pieces {
    if @can_finish(piece, word_size) { @covers(piece, @parts_from(piece), @changes_from(piece)) }
  }
}

proof fn no_tail_is_missed(tails: Tails, word_size: Int, found: [Piece], other: [Piece]) {
  require tails.is_sound(word_size, found), tails.has_tried_all(word_size, found)
  require is_tail(other, word_size, found)
  claim tails.covers(other[0], part_count(other), change_count(other))
  decreases other.size

  if other.size > 1 { no_tail_is_missed(tails, word_size, found, other[1..]) }
}
