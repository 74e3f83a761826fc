// Why the table of tails gives the best split. Each entry is a real tail (`is_sound`), and no
// piece can improve on an entry (`has_tried_all`), so by induction no whole split can either.
part of choice

spec fn Tails.has_size(self, word_size: Int) -> Bool {
  @part_first.size == word_size + 1 and @any_first.size == word_size + 1
}

spec fn Tails.entry_after(self, piece: Piece) -> Tail? {
  if piece.kind is :ending { return none }
  entries = if piece.kind.is_part { @any_first } else { @part_first }
  if piece.end < entries.size { entries[piece.end] } else { none }
}

spec fn Tails.can_finish(self, piece: Piece, word_size: Int) -> Bool {
  (piece.kind.may_be_last and piece.end == word_size) or @entry_after(piece) is not none
}

spec fn Tails.parts_after(self, piece: Piece) -> Int {
  if @entry_after(piece) is some(rest) { rest.parts } else { 0 }
}

spec fn Tails.parts_from(self, piece: Piece) -> Int {
  @parts_after(piece) + Int(piece.kind.is_part)
}

spec fn Tails.changes_after(self, piece: Piece) -> Int {
  if @entry_after(piece) is some(rest) { rest.changes } else { 0 }
}

spec fn Tails.changes_from(self, piece: Piece) -> Int {
  @changes_after(piece) + Int(piece.kind.is_change)
}

// Whether a tail starts with one of `pieces`, and agrees with the entry after that piece.
spec fn Tails.leads_to_end(self, tail: Tail, word_size: Int, pieces: [Piece]) -> Bool {
  pieces.has(tail.first)
    and tail.first.end <= word_size
    and @can_finish(tail.first, word_size)
    and tail.parts == @parts_from(tail.first)
    and tail.parts <= word_size - tail.first.start
    and tail.changes == @changes_from(tail.first)
    and tail.changes <= word_size - tail.first.start
}

spec fn Tails.is_sound(self, word_size: Int, pieces: [Piece]) -> Bool {
  @has_size(word_size)
    and (every at, entry in @any_first {
      if entry is some(tail) {
        tail.first.start == at and @leads_to_end(tail, word_size, pieces)
      }
    })
    and every at, entry in @part_first {
      if entry is some(tail) {
        tail.first.start == at
          and tail.first.kind.is_part
          and @leads_to_end(tail, word_size, pieces)
      }
    }
}

spec fn Tail.costs_at_most(self, parts: Int, changes: Int) -> Bool {
  @parts < parts or (@parts == parts and @changes <= changes)
}

spec fn Tail.is_as_good_as(self, first: Piece, parts: Int, changes: Int) -> Bool {
  @costs_at_most(parts, changes)
    and if @parts == parts and @changes == changes { preference(@first) >= preference(first) }
}

// Whether the entries where `first` starts are no worse than a tail with it and these counts.
spec fn Tails.covers(self, first: Piece, parts: Int, changes: Int) -> Bool {
  first.start < @any_first.size
    and first.start < @part_first.size
    and (@any_first[first.start] is some(best) and best.is_as_good_as(first, parts, changes))
    and if first.kind.is_part {
      @part_first[first.start] is some(best_part) and best_part.is_as_good_as(first, parts, changes)
    }
}

spec fn Tails.has_tried_all(self, word_size: Int, pieces: [Piece]) -> Bool {
  every piece in pieces {
    if @can_finish(piece, word_size) { @covers(piece, @parts_from(piece), @changes_from(piece)) }
  }
}

proof fn no_tail_is_missed(tails: Tails, word_size: Int, found: [Piece], other: [Piece]) {
  require tails.is_sound(word_size, found), tails.has_tried_all(word_size, found)
  require is_tail(other, word_size, found)
  claim tails.covers(other[0], part_count(other), change_count(other))
  decreases other.size

  if other.size > 1 { no_tail_is_missed(tails, word_size, found, other[1..]) }
}

// Whether each piece but the first is the one that the table gives after the piece before it.
spec fn Tails.is_followed_by(self, pieces: [Piece]) -> Bool {
  every i in 1..pieces.size {
    @entry_after(pieces[i - 1]) is some(rest) and rest.first == pieces[i]
  }
}

spec fn has_same_counts(a: [Piece], b: [Piece]) -> Bool {
  part_count(a) == part_count(b) and change_count(a) == change_count(b)
}

// Whether the table gives `first` at a place where `rival` could stand as well.
spec fn Tails.picks_over(self, first: Piece, rival: Piece) -> Bool {
  if rival.start >= @any_first.size or rival.start >= @part_first.size { return false }
  (@any_first[rival.start] is some(best) and best.first == first)
    or (rival.kind.is_part
      and @part_first[rival.start] is some(best_part)
      and best_part.first == first)
}

proof fn counts_match_table(tails: Tails, word_size: Int, found: [Piece], pieces: [Piece]) {
  require tails.is_sound(word_size, found),
    is_tail(pieces, word_size, found),
    tails.is_followed_by(pieces)
  claim part_count(pieces) == tails.parts_from(pieces[0])
  claim change_count(pieces) == tails.changes_from(pieces[0])
  decreases pieces.size

  if pieces.size > 1 { counts_match_table(tails, word_size, found, pieces[1..]) }
}

// Where two tails tie and start alike, the rest of them tie too, so the table decides between
// those.
proof fn no_tie_is_lost(
  tails: Tails,
  word_size: Int,
  found: [Piece],
  chosen: [Piece],
  other: [Piece],
) {
  require tails.is_sound(word_size, found), tails.has_tried_all(word_size, found)
  require is_tail(chosen, word_size, found), is_tail(other, word_size, found)
  require tails.is_followed_by(chosen), tails.picks_over(chosen[0], other[0])
  require has_same_counts(chosen, other)
  claim preferences(chosen) >= preferences(other)
  decreases chosen.size

  counts_match_table(tails, word_size, found, chosen)
  no_tail_is_missed(tails, word_size, found, other)
  if preference(chosen[0]) == preference(other[0]) {
    prove chosen[0].end == other[0].end and chosen[0].kind.is_part == other[0].kind.is_part
    if other.size > 1 {
      no_tail_is_missed(tails, word_size, found, other[1..])
      prove chosen.size > 1
      prove tails.covers(other[0], tails.parts_from(other[0]), tails.changes_from(other[0]))
      no_tie_is_lost(tails, word_size, found, chosen[1..], other[1..])
      prove preferences(chosen) == [preference(chosen[0])] + preferences(chosen[1..])
      prove preferences(other) == [preference(other[0])] + preferences(other[1..])
    }
  }
}
