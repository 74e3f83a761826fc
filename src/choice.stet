// Chooses the best split of a word, from the parts and links that were found in it. This module
// sees only their positions, and never the letters.

pub type Kind = part | link

// A dictionary part or a link, which covers the word's bytes from `start` up to `end`.
pub data Piece { kind: Kind, start: Size, end: Size } where start < end

// A way to finish the word: the piece that comes first, and how many parts it takes in all.
data Ending { first: Piece, parts: Int }

// The best endings that are known so far, for each offset from 0 to the word's size.
data Endings {
  part_first: List<Ending?>,  // for the start of the word, or after a link
  any_first: List<Ending?>,   // for after a part
}

// Returns the split with the fewest parts, and of those the one with the longest first part, or
// none if the word has no split. `found` may be in any order, and may have repeats.
pub fn best_split(word_size: Size, found: [Piece]) -> List<Piece>? {
  require every piece in found { piece.end <= word_size }

  endings = best_endings(word_size, found.sorted_by(piece => piece.start))
  endings.follow(try endings.part_first[0])
}

// Works from the end of the word to its start, so that the endings after a piece are final by the
// time that the piece is tried.
fn best_endings(word_size: Size, by_start: [Piece]) -> Endings {
  var endings = Endings {
    part_first: List.filled(word_size + 1, none),
    any_first: List.filled(word_size + 1, none),
  }

  for piece in reverse by_start {
    ending = endings.starting_with(piece, word_size) else continue
    keep_better(edit endings.any_first[piece.start], ending)
    if piece.kind is :part { keep_better(edit endings.part_first[piece.start], ending) }
  }

  endings
}

// Returns the best ending that may come after `piece`.
fn Endings.after(self, piece: Piece) -> Ending? {
  match piece.kind {
    :part => @any_first[piece.end]
    :link => @part_first[piece.end]
  }
}

// Returns the best ending whose first piece is `first`, or none if that piece leads nowhere.
fn Endings.starting_with(self, first: Piece, word_size: Size) -> Ending? {
  if first.kind is :part and first.end == word_size { return Ending { first, parts: 1 } }
  rest = try @after(first)
  Ending { first, parts: if first.kind is :part { rest.parts + 1 } else { rest.parts } }
}

fn keep_better(edit best: Ending?, other: Ending) {
  if best is some(kept) and not other.is_better_than(kept) { return }
  best = other
}

// Compares two endings that start at the same offset. Fewer parts win, then no link or a shorter
// one, and then a longer first part.
fn Ending.is_better_than(self, other: Ending) -> Bool {
  if @parts != other.parts { return @parts < other.parts }
  match (@first.kind, other.first.kind) {
    (:part, :part) => @first.end > other.first.end
    (:part, :link) => true
    (:link, :part) => false
    (:link, :link) => @first.end < other.first.end
  }
}

// Returns all the pieces of an ending.
fn Endings.follow(self, ending: Ending) -> List<Piece> {
  var pieces: List<Piece> = [ending.first], last = ending.first
  while @after(last) is some(rest) {
    last = rest.first
    pieces.push(last)
  }

  pieces
}
