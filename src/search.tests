// The proofs take `Needles.misses_nothing` as given, so these tests are all that stands behind it.
import random

// Compares the search with trying each needle at each offset. Each match has to be reported once.
fn expect_every_match(texts: [Text], text: Str) {
  var expected = Set<Span>()
  for needle in texts {
    for start in 0..text.size {
      if text.bytes[start..].starts_with(needle) {
        expected.add(Span { start, end: start + needle.size })
      }
    }
  }

  found = Needles(texts).find_in(text)
  expect Set.of(found) == expected
  expect found.size == expected.size
}

// Returns a text of "a" and "b", with a letter for each bit of `number` after its leading 1.
fn binary_text(number: Int) -> Text { number.to_radix(2)[1..].replace("0", "a").replace("1", "b") }

test "misses nothing for any three short needles, even repeated ones" {
  // Every run of four letters is in this, and the other texts start or end with a match.
  for text in ["aaaabaabbababbbbaaa", "", "a", "ab", "bab"] {
    for first in 2..16 {
      for second in first..16 {
        for third in second..16 {
          expect_every_match([binary_text(second), binary_text(first), binary_text(third)], text)
        }
      }
    }
  }
}

test "misses nothing for any needles" (texts: List<Text>, between: Text) {
  needles = texts.filter(text => not text.is_empty())
  expect_every_match(needles, needles.join(between))
}

fn random_text(edit rng: random.Rng, alphabet: [Char], letter_count: Int) -> Text {
  var text = ""
  for _ in 0..letter_count { text.push_char(alphabet[rng.below(alphabet.size)]) }
  text
}

// Generated lists are short, and multi_search builds other tables for more than 64 needles.
test "misses nothing for many needles in a long text" {
  alphabet = each("ab", "aäßẞ𐐀\u{0}", "abcdefghijklmnopqrstuvwxyz").char_list()
  needle_count = each(1, 8, 64, 65, 500)
  shortest = each(1, 4)
  var rng = random.new(1), texts = List<Text>(), text = ""
  for _ in 0..needle_count {
    letter_count = shortest + rng.below(8)
    texts.push(random_text(edit rng, alphabet, letter_count))
  }

  for gap in 0..40 {
    text.add(texts[rng.below(texts.size)])
    text.add(random_text(edit rng, alphabet, gap))
  }

  expect_every_match(texts, text)
}

test "misses none of hundreds of needles that end at the same place" {
  expect_every_match(List.filled_by(300, at => "a".repeat(at + 1)), "a".repeat(310))
}
