// Chooses the best split of a word, from the parts, links and endings that were found in it. This
// module sees only their positions, and never the letters.
part proofs/choice

pub table Kind | is_part: Bool | is_change: Bool | may_be_last: Bool {
  part         | true          | false           | true
  shortened    | true          | true            | false
  link         | false         | false           | false
  ending       | false         | true            | true
}

// A part, a link or an ending, which covers the word's bytes from `start` up to `end`.
pub data Piece { kind: Kind, start: Size, end: Size } where start < end

// A way to finish the word: the piece that comes first, and the parts and changes in all.
data Tail { first: Piece, parts: Int, changes: Int }

// The best tails that are known so far, for each offset from 0 to the word's size.
data Tails {
  part_first: List<Tail?>,  // for the start of the word, or after a link
  any_first: List<Tail?>,   // for after a part
}

// Whether `pieces` is a valid split of a word, made of pieces that were `found` in it.
pub spec fn is_split(pieces: [Piece], word_size: Int, found: [Piece]) -> Bool {
  is_tail(pieces, word_size, found) and pieces[0].kind.is_part and pieces[0].start == 0
}

// Whether `pieces` is a chain whose last piece is a whole part or an ending, and ends the word.
pub spec fn is_tail(pieces: [Piece], word_size: Int, found: [Piece]) -> Bool {
  is_chain(pieces, found)
    and pieces[pieces.size - 1].kind.may_be_last
    and pieces[pieces.size - 1].end == word_size
}

// Whether `pieces` were all found, and follow each other with no gap or overlap. Of any two in a
// row one is a part, and nothing follows an ending.
pub spec fn is_chain(pieces: [Piece], found: [Piece]) -> Bool {
  pieces.size > 0 and (every piece in pieces { found.has(piece) }) and every i in 1..pieces.size {
    pieces[i - 1].end == pieces[i].start
      and pieces[i - 1].kind is not :ending
      and (pieces[i - 1].kind.is_part or pieces[i].kind.is_part)
  }
}

pub spec fn part_count(pieces: [Piece]) -> Int { pieces.count(piece => piece.kind.is_part) }
pub spec fn change_count(pieces: [Piece]) -> Int { pieces.count(piece => piece.kind.is_change) }

// Ties go to the split whose list of these is greatest: from the left, long parts and short links.
pub spec fn preferences(pieces: [Piece]) -> [Int] { pieces.map(piece => preference(piece)) }

pub spec fn preference(piece: Piece) -> Int {
  if piece.kind.is_part { piece.end - piece.start } else { piece.start - piece.end }
}

// Returns the split with the fewest parts, then the fewest changes and then the longest first part,
// or none if the word has no split. `found` may be in any order, and may have repeats.
pub fn best_split(word_size: Size, found: [Piece]) -> List<Piece>? {
  require every piece in found { piece.end <= word_size }
  claim if result is some(chosen) { is_split(chosen, word_size, found) }

  // If the word has any valid split then one is chosen, and no other is better.
  claim every other: List<Piece> {
    if is_split(other, word_size, found) {
      result is some(chosen)
        and part_count(chosen) <= part_count(other)
        and if part_count(chosen) == part_count(other) {
          change_count(chosen) <= change_count(other)
            and if change_count(chosen) == change_count(other) {
              chosen[0].end >= other[0].end and preferences(chosen) >= preferences(other)
            }
        }
    }
  }

  by_start = found.sorted_by(piece => piece.start)
  tails = best_tails(word_size, by_start)
  prove every other: List<Piece> {
    if is_split(other, word_size, found) {
      tails.part_first[0] is some(best)
        and best.is_as_good_as(other[0], part_count(other), change_count(other))
    }
  } by {
    no_tail_is_missed(tails, word_size, found, other)
  }

  tail = try tails.part_first[0]
  pieces = tails.follow(tail, proof_only(word_size), proof_only(found))
  prove every other: List<Piece> {
    if is_split(other, word_size, found) and has_same_counts(pieces, other) {
      preferences(pieces) >= preferences(other)
    }
  } by {
    no_tie_is_lost(tails, word_size, found, pieces, other)
  }

  pieces
}

// Works from the end of the word to its start, so that the tails after a piece are final by the
// time that the piece is tried.
fn best_tails(word_size: Size, by_start: [Piece]) -> Tails {
  proved require every piece in by_start { piece.end <= word_size }
  proved require every i in 0..by_start.size {
    every j in i..by_start.size { by_start[i].start <= by_start[j].start }
  }

  claim result.is_sound(word_size, by_start) and result.has_tried_all(word_size, by_start)

  var tails = Tails {
    part_first: List.filled(word_size + 1, none),
    any_first: List.filled(word_size + 1, none),
  }

  for at, piece in reverse by_start {
    // Each entry is a real tail, and none of the pieces tried so far can improve on it.
    invariant tails.is_sound(word_size, by_start[at..])
      and tails.has_tried_all(word_size, by_start[at..])

    tail = tails.starting_with(piece, word_size) else continue
    keep_better(edit tails.any_first[piece.start], tail)
    if piece.kind.is_part { keep_better(edit tails.part_first[piece.start], tail) }
  }

  tails
}

// Returns the best tail that may come after `piece`.
fn Tails.after(self, piece: Piece) -> Tail? {
  proved require piece.end < @any_first.size and piece.end < @part_first.size

  match piece.kind {
    :part | :shortened => @any_first[piece.end]
    :link => @part_first[piece.end]
    :ending => none
  }
}

// Returns the best tail whose first piece is `first`, or none if that piece leads nowhere.
fn Tails.starting_with(self, first: Piece, word_size: Size) -> Tail? {
  proved require @has_size(word_size)
    and first.end <= word_size
    and @parts_after(first) <= word_size
    and @changes_after(first) <= word_size

  (parts, changes) = (Int(first.kind.is_part), Int(first.kind.is_change))
  if first.kind.may_be_last and first.end == word_size { return Tail { first, parts, changes } }
  rest = try @after(first)
  Tail { first, parts: parts + rest.parts, changes: changes + rest.changes }
}

fn keep_better(edit best: Tail?, other: Tail) {
  if best is some(kept) and not other.is_better_than(kept) { return }
  best = other
}

// Compares two tails that start at the same offset. Fewer parts win, then fewer changes, then no
// link or a shorter one, and then a longer first part.
fn Tail.is_better_than(self, other: Tail) -> Bool {
  if @parts != other.parts { return @parts < other.parts }
  if @changes != other.changes { return @changes < other.changes }
  match (@first.kind.is_part, other.first.kind.is_part) {
    (true, true) => @first.end > other.first.end
    (true, false) => true
    (false, true) => false
    (false, false) => @first.end < other.first.end
  }
}

// Returns all the pieces of a tail.
fn Tails.follow(
  self,
  tail: Tail,
  word_size: ProofOnly<Size>,
  found: ProofOnly<[Piece]>,
) -> List<Piece> {
  proved require @is_sound(word_size, found) and @leads_to_end(tail, word_size, found)
  claim is_tail(result, word_size, found)
  claim result[0] == tail.first and part_count(result) == tail.parts
  claim change_count(result) == tail.changes and @is_followed_by(result)

  var pieces: List<Piece> = [tail.first], last = tail.first
  while @after(last) is some(rest) {
    invariant is_chain(pieces, found)
      and pieces[0] == tail.first
      and pieces[pieces.size - 1] == last
    invariant @is_followed_by(pieces)
    invariant last.end <= word_size and @can_finish(last, word_size)
    invariant part_count(pieces) + @parts_after(last) == tail.parts
    invariant change_count(pieces) + @changes_after(last) == tail.changes

    last = rest.first
    pieces.push(last)
  }

  pieces
}
