fn part_at(start: Size, end: Size) -> Piece { Piece { kind: :part, start, end } }
fn shortened_at(start: Size, end: Size) -> Piece { Piece { kind: :shortened, start, end } }
fn link_at(start: Size, end: Size) -> Piece { Piece { kind: :link, start, end } }
fn ending_at(start: Size, end: Size) -> Piece { Piece { kind: :ending, start, end } }

// Checks the choice with the pieces found in both orders.
fn expect_choice(word_size: Size, chosen: [Piece], others: [Piece]) {
  found = chosen + others
  expect best_split(word_size, found) == some(copy chosen)
  expect best_split(word_size, found.reversed()) == some(copy chosen)
}

test "the parts have to cover the whole word" {
  expect_choice(5, [part_at(0, 2), part_at(2, 5)], others: [part_at(1, 5), part_at(0, 4)])
  expect best_split(5, [part_at(0, 2), part_at(3, 5)]) is none
  expect best_split(5, [part_at(0, 3), part_at(2, 5)]) is none
  expect best_split(5, []) is none
  expect best_split(0, []) is none
}

test "a link only stands between two parts" {
  expect_choice(3, [part_at(0, 1), link_at(1, 2), part_at(2, 3)], others: [])
  expect best_split(1, [link_at(0, 1)]) is none
  expect best_split(2, [link_at(0, 1), part_at(1, 2)]) is none
  expect best_split(2, [part_at(0, 1), link_at(1, 2)]) is none
  expect best_split(4, [part_at(0, 1), link_at(1, 2), link_at(2, 3), part_at(3, 4)]) is none
}

test "fewer parts beat a longer first part" {
  expect_choice(5, [part_at(0, 1), part_at(1, 5)], others: [
    part_at(0, 3),
    part_at(3, 4),
    part_at(4, 5),
  ])
}

test "a link doesn't count as a part" {
  expect_choice(3, [part_at(0, 1), link_at(1, 2), part_at(2, 3)], others: [part_at(1, 2)])
}

test "a tie goes to the longest first part, even if it needs a link" {
  expect_choice(4, [part_at(0, 2), link_at(2, 3), part_at(3, 4)], others: [
    part_at(0, 1),
    part_at(1, 4),
  ])
}

test "a further tie goes to the fewest linking letters, and then the longest next part" {
  expect_choice(3, [part_at(0, 1), part_at(1, 3)], others: [link_at(1, 2), part_at(2, 3)])
  expect_choice(4, [part_at(0, 1), link_at(1, 2), part_at(2, 4)], others: [
    link_at(1, 3),
    part_at(3, 4),
  ])
  expect_choice(4, [part_at(0, 1), part_at(1, 3), part_at(3, 4)], others: [
    part_at(1, 2),
    part_at(2, 4),
  ])
}

test "an ending comes straight after the last part, and ends the word" {
  expect_choice(2, [part_at(0, 1), ending_at(1, 2)], others: [])
  expect best_split(1, [ending_at(0, 1)]) is none
  expect best_split(3, [part_at(0, 1), ending_at(1, 2)]) is none
  expect best_split(3, [part_at(0, 1), ending_at(1, 2), part_at(2, 3)]) is none
  expect best_split(3, [part_at(0, 1), ending_at(1, 2), ending_at(2, 3)]) is none
  expect best_split(3, [part_at(0, 1), link_at(1, 2), ending_at(2, 3)]) is none
}

test "an ending doesn't count as a part" {
  expect_choice(2, [part_at(0, 1), ending_at(1, 2)], others: [part_at(1, 2)])
}

test "having no ending beats a longer first part" {
  expect_choice(4, [part_at(0, 1), part_at(1, 4)], others: [
    part_at(0, 2),
    part_at(2, 3),
    ending_at(3, 4),
  ])
}

test "a shortened part is followed by a part, a link or an ending" {
  expect_choice(3, [shortened_at(0, 1), shortened_at(1, 2), part_at(2, 3)], others: [])
  expect_choice(3, [shortened_at(0, 1), link_at(1, 2), part_at(2, 3)], others: [])
  expect_choice(2, [shortened_at(0, 1), ending_at(1, 2)], others: [])
  expect best_split(1, [shortened_at(0, 1)]) is none
  expect best_split(2, [part_at(0, 1), shortened_at(1, 2)]) is none
  expect best_split(2, [shortened_at(0, 1), link_at(1, 2)]) is none
}

test "fewer parts beat fewer changes" {
  expect_choice(3, [shortened_at(0, 2), ending_at(2, 3)], others: [part_at(0, 1), part_at(1, 3)])
}

test "fewer changes beat a longer part or a shorter link, anywhere in the word" {
  expect_choice(3, [part_at(0, 1), link_at(1, 2), part_at(2, 3)], others: [shortened_at(0, 2)])
  expect_choice(4, [part_at(0, 1), link_at(1, 2), part_at(2, 3), part_at(3, 4)], others: [
    shortened_at(1, 3),
  ])
}

test "of splits with as many changes, the longest first part wins, whole or shortened" {
  expect_choice(4, [shortened_at(0, 2), part_at(2, 4)], others: [
    part_at(0, 1),
    part_at(1, 3),
    ending_at(3, 4),
  ])
}
