fn german(word: Str) -> Text {
  parts: List<Text> = ["Stadt", "Rat", "Wahl", "wach", "Wachs", "Stube", "Tube", "Sonne", "Öl"]
  describe(Lexicon(parts, ["s", "n", "en"]), word)
}

test "a split keeps the word's own spelling, and has its links in parentheses" {
  expect german("Stadtratswahl") == "Stadt + rat + (s) + wahl"
  expect german("SONNENÖL") == "SONNE + (N) + ÖL"
  expect german("Wachstube") == "Wachs + tube"
}

test "a word that's in the dictionary is one part" { expect german("Wahl") == "Wahl" }

test "a word with no split is marked, and otherwise unchanged" {
  word = each("StadtPark", "Stadtrats", "sWahl", "Ratsnwahl", "s")
  expect german(word) == "? {word}"
}

// The model tries every way to split a word, and then picks one by the spec's rules.

// Few letters, so that most words have several splits. Folding makes "ẞ" a byte shorter.
table Letter | small: Str | capital: Str {
  a          | "a"        | "A"
  sharp_s    | "ß"        | "ẞ"
}

type Entry = List<Letter> where 1 <= it.size <= 3
type Entries = List<Entry> where it.size <= 8
type Word = List<(Letter, Bool)> where it.size <= 9  // Each Bool says whether it's a capital.

// A split, as the number of letters in each part and link in turn: a part, a link, a part and so
// on. The last part is followed by its ending. A link or an ending of 0 letters is none.
type Sizes = List<Int>

data Lists { parts: Entries, links: Entries, endings: Entries = [] }

fn every_split(letters: [Letter], lists: Lists) -> List<Sizes> {
  var splits = List<Sizes>()
  for size in 1..=letters.size {
    if not lists.parts.any(entry => entry == letters[..size]) { continue }
    if size == letters.size or lists.endings.any(entry => entry == letters[size..]) {
      splits.push([size, letters.size - size])
    }

    for next in size..letters.size {
      if next > size and not lists.links.any(entry => entry == letters[size..next]) { continue }
      for rest in every_split(letters[next..], lists) { splits.push([size, next - size] + rest) }
    }
  }

  splits
}

// The fewest parts come first, then the fewest changes, and then, from the left, long parts and
// short links.
fn rank(sizes: Sizes) -> List<Int> {
  var key: List<Int> = [sizes.size, Int(sizes.last() != some(0))]
  for at, size in sizes {
    key.push(if at % 2 == 0 { -size } else { size })
  }

  key
}

fn written(word: [(Letter, Bool)]) -> Text {
  word
    .map(((letter, is_capital)) => if is_capital { letter.capital } else { letter.small })
    .join("")
}

fn modeled(word: [(Letter, Bool)], lists: Lists) -> Text {
  splits = every_split(word.map(((letter, _)) => letter), lists)
  best = splits.min_by(sizes => rank(sizes)) else return "? {written(word)}"
  var labels = List<Text>(), from = 0
  for at, size in best {
    text = written(word[from..from + size])
    if at % 2 == 0 {
      labels.push(text)
    } else if size > 0 {
      labels.push(if at == best.size - 1 { "\{{text}}" } else { "({text})" })
    }

    from += size
  }

  labels.join(" + ")
}

fn in_small(entry: [Letter]) -> Text { entry.map(letter => letter.small).join("") }
fn in_capitals(entry: [Letter]) -> Text { entry.map(letter => letter.capital).join("") }

fn lexicon_of(lists: Lists) -> Lexicon {
  Lexicon(
    lists.parts.map(entry => in_small(entry)),
    lists.links.map(entry => in_capitals(entry)),
    endings: lists.endings.map(entry => in_capitals(entry)),
  )
}

test "matches a model that tries every split" (word: Word, lists: Lists) {
  for used in [lists, Lists { parts: lists.parts, links: lists.links }] {
    expect describe(lexicon_of(used), written(word)) == modeled(word, used)
  }
}

// Returns the items whose bits are set in `mask`.
fn picked(entries: [Entry], mask: Int) -> List<Entry> {
  var chosen = List<Entry>()
  for at, entry in entries {
    if (mask >> at) % 2 == 1 { chosen.push(entry) }
  }

  chosen
}

test "matches the model on every word of six letters, for many small dictionaries" {
  entries: List<Entry> = [[:a], [:a, :a], [:a, :sharp_s], [:sharp_s, :a], [:a, :sharp_s, :a]]
  joiners: List<Entry> = [[:a], [:sharp_s], [:sharp_s, :a]]
  parts = picked(entries, each(0..32))
  links = picked(joiners, each(0..8))
  lists = Lists { parts, links, endings: picked(joiners, each(0, 2, 7)) }
  lexicon = lexicon_of(lists)
  for bits in 0..64 {
    word = List.filled_by(6, at => (Letter.all[(bits >> at) % 2], at % 3 == 0))
    expect describe(lexicon, written(word)) == modeled(word, lists)
  }
}
