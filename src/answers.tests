import random
import ./lexicon { lexicon_from }

fn german(word: Str) -> Text {
  parts: List<Text> = ["Stadt", "Rat", "Wahl", "wach", "Wachs", "Stube", "Tube", "Sonne", "Öl"]
  describe(:segments(lexicon_from(parts, ["s", "n", "en"])), word)
}

test "a split keeps the word's own spelling, and has its links in parentheses" {
  expect german("Stadtratswahl") == "Stadt + rat + (s) + wahl"
  expect german("SONNENÖL") == "SONNE + (N) + ÖL"
  expect german("Wachstube") == "Wachs + tube"
}

test "a word that's in the dictionary is one part" { expect german("Wahl") == "Wahl" }

test "a word with no split is marked, and otherwise unchanged" {
  word = each("StadtPark", "Stadtrats", "sWahl", "Ratsnwahl", "s")
  expect german(word) == "? {word}"
}

// The model tries every way to split a word, and then picks one by the spec's rules.

// Few letters, so that most words have several splits. Folding makes "ẞ" a byte shorter.
table Letter | small: Str | capital: Str {
  a          | "a"        | "A"
  sharp_s    | "ß"        | "ẞ"
}

type Entry = List<Letter> where 1 <= it.size <= 3
type Entries = List<Entry> where it.size <= 8
type Word = List<(Letter, Bool)> where it.size <= 9  // Each Bool says whether it's a capital.

// Only those of four or more can be shortened.
type LongEntry = List<Letter> where 1 <= it.size <= 6
type LongEntries = List<LongEntry> where it.size <= 8

data Lists {
  parts: List<List<Letter>>,
  links: List<List<Letter>>,
  drops: List<List<Letter>> = [],
  endings: List<List<Letter>> = [],
}

// One part of a split: how many letters it has in the word, which item of `drops` it has lost, and
// how many letters the link after it has, or the ending if it's the last part.
data Step { size: Int, dropped: Int?, gap: Int }

// Returns each way that `letters` are a part: whole, or without an item of `drops`.
fn every_reading(letters: [Letter], lists: Lists) -> List<Int?> {
  var readings = List<Int?>()
  if lists.parts.any(entry => entry == letters) { readings.push(none) }
  for at, item in lists.drops {
    if letters.size >= 3 and lists.parts.any(entry => entry == letters + item) { readings.push(at) }
  }

  readings
}

fn every_split(letters: [Letter], lists: Lists) -> List<List<Step>> {
  var splits = List<List<Step>>()
  for size in 1..=letters.size {
    for dropped in every_reading(letters[..size], lists) {
      if (size == letters.size and dropped is none)
          or lists.endings.any(entry => entry == letters[size..]) {
        splits.push([Step { size, dropped, gap: letters.size - size }])
      }

      for next in size..letters.size {
        if next > size and not lists.links.any(entry => entry == letters[size..next]) { continue }
        for rest in every_split(letters[next..], lists) {
          splits.push([Step { size, dropped, gap: next - size }] + rest)
        }
      }
    }
  }

  splits
}

// The fewest parts come first, then the fewest changes, and then, from the left, long parts, short
// links and the dropped letters that were listed first.
fn rank(steps: [Step]) -> List<Int> {
  changes = steps.count(step => step.dropped is not none) + Int(steps[steps.size - 1].gap > 0)
  var key: List<Int> = [steps.size, changes]
  for step in steps { key.extend([-step.size, step.gap, step.dropped else -1]) }
  key
}

fn written(word: [(Letter, Bool)]) -> Text {
  word
    .map(((letter, is_capital)) => if is_capital { letter.capital } else { letter.small })
    .join("")
}

fn modeled_split(word: [(Letter, Bool)], lists: Lists) -> List<Step>? {
  splits = every_split(word.map(((letter, _)) => letter), lists)
  splits.min_by(steps => rank(steps))
}

fn modeled(word: [(Letter, Bool)], lists: Lists) -> Text {
  best = modeled_split(word, lists) else return "? {written(word)}"
  var labels = List<Text>(), from = 0
  for at, step in best {
    part_text = written(word[from..from + step.size])
    labels.push(match step.dropped {
      some(item) => "{part_text}[{in_capitals(lists.drops[item])}]"
      none => part_text
    })

    from += step.size
    gap = written(word[from..from + step.gap])
    if step.gap > 0 {
      labels.push(if at == best.size - 1 { "\{{gap}}" } else { "({gap})" })
    }

    from += step.gap
  }

  labels.join(" + ")
}

fn in_small(entry: [Letter]) -> Text { entry.map(letter => letter.small).join("") }
fn in_capitals(entry: [Letter]) -> Text { entry.map(letter => letter.capital).join("") }

fn lexicon_of(lists: Lists) -> Lexicon {
  lexicon_with(lists.parts.map(entry => in_small(entry)), lists)
}

// `dictionary` is the parts of `lists`, in any case and order.
fn lexicon_with(dictionary: [Text], lists: Lists) -> Lexicon {
  lexicon_from(
    dictionary,
    lists.links.map(entry => in_capitals(entry)),
    lists.drops.map(entry => in_capitals(entry)),
    lists.endings.map(entry => in_capitals(entry)),
  )
}

fn unbounded(entries: [Entry]) -> List<List<Letter>> { entries.map(entry => copy entry[..]) }

test "matches a model that tries every split" (word: Word, parts: Entries, links: Entries) {
  lists = Lists { parts: unbounded(parts), links: unbounded(links) }
  expect describe(:segments(lexicon_of(lists)), written(word)) == modeled(word, lists)
}

test "matches the model with dropped letters and endings" (
  word: Word,
  parts: LongEntries,
  links: Entries,
  drops: Entries,
  endings: Entries,
) {
  lists = Lists {
    parts: parts.map(entry => copy entry[..]),
    links: unbounded(links),
    drops: unbounded(drops),
    endings: unbounded(endings),
  }

  expect describe(:segments(lexicon_of(lists)), written(word)) == modeled(word, lists)
}

// Returns the items whose bits are set in `mask`.
fn picked(entries: [Entry], mask: Int) -> List<List<Letter>> {
  var chosen = List<List<Letter>>()
  for at, entry in entries {
    if (mask >> at) % 2 == 1 { chosen.push(entry) }
  }

  chosen
}

test "matches the model on every word of six letters, for many small dictionaries" {
  entries: List<Entry> = [[:a], [:a, :a], [:a, :sharp_s], [:sharp_s, :a], [:a, :sharp_s, :a]]
  joiners: List<Entry> = [[:a], [:sharp_s], [:sharp_s, :a]]
  parts = picked(entries, each(0..32))
  links = picked(joiners, each(0..8))
  lists = Lists { parts, links, endings: picked(joiners, each(0, 2, 7)) }
  lexicon = lexicon_of(lists)
  for bits in 0..64 {
    word = List.filled_by(6, at => (Letter.all[(bits >> at) % 2], at % 3 == 0))
    expect describe(:segments(lexicon), written(word)) == modeled(word, lists)
  }
}

fn random_entries(
  edit rng: random.Rng,
  count: Int,
  shortest: Int,
  longest: Int,
) -> List<List<Letter>> {
  List.filled_by(
    count,
    _ => List.filled_by(
      shortest + rng.below(longest - shortest + 1),
      _ => Letter.all[rng.below(2)],
    ),
  )
}

fn count_of_parts(answer: Str) -> Int {
  answer.count(" + ") + 1 - answer.count("(") - answer.count("\{")
}

// Drawn words are too short to have several shortened parts, and few of them split at all.
test "matches the model on long words, and the new lists only change an answer to save parts" {
  var rng = random.new(1), answers = List<Text>()
  for _ in 0..200 {
    parts = random_entries(edit rng, 8, 2, 6)
    links = random_entries(edit rng, 1, 1, 2)
    drops = random_entries(edit rng, 3, 1, 2)
    lists = Lists { parts, links, drops, endings: random_entries(edit rng, 2, 1, 2) }
    (lexicon, plain) = (lexicon_of(lists), lexicon_of(Lists { parts, links }))
    for letters in random_entries(edit rng, 25, 4, 14) {
      word = letters.map(letter => (letter, rng.below(2) == 0))
      (answer, before) =
        (describe(:segments(lexicon), written(word)), describe(:segments(plain), written(word)))
      expect answer == modeled(word, lists)
      expect answer == before
        or before.starts_with(marker)
        or count_of_parts(answer) < count_of_parts(before)
      answers.push(answer)
    }
  }

  // The words reach each way that changes combine.
  expect answers.count(answer => answer.count("[") >= 2) >= 50
  expect answers.count(answer => answer.contains("] + (")) >= 50
  expect answers.count(answer => answer.contains("] + \{")) >= 50
}

// An entry in the case that the dictionary gives it, beside its letters.
data Spelled { letters: List<Letter>, text: Text }

fn modeled_entries(word: [(Letter, Bool)], lists: Lists, dictionary: [Spelled]) -> Text {
  best = modeled_split(word, lists) else return "? {written(word)}"
  var shown = List<Text>(), from = 0
  for step in best {
    var letters = word[from..from + step.size].map(((letter, _)) => letter)
    if step.dropped is some(item) { letters.extend(lists.drops[item]) }
    candidates = dictionary.filter(entry => entry.letters == letters).map(entry => entry.text)
    ordinary = candidates.filter(text => text != in_capitals(letters))
    preferred = if ordinary.is_empty() { candidates } else { ordinary }
    shown.push(preferred.sorted_by(text => text.char_list())[0])
    from += step.size + step.gap
  }

  shown.join("\t")
}

fn in_random_case(edit rng: random.Rng, letters: [Letter]) -> List<(Letter, Bool)> {
  letters.map(letter => (letter, rng.below(2) == 0))
}

test "shows the entries of the model's parts, however the dictionary is spelled and ordered" {
  var rng = random.new(2), splits = List<Text>()
  for _ in 0..200 {
    parts = random_entries(edit rng, 8, 2, 6)
    links = random_entries(edit rng, 1, 1, 2)
    drops = random_entries(edit rng, 3, 1, 2)
    lists = Lists { parts, links, drops, endings: random_entries(edit rng, 2, 1, 2) }

    // Half of the parts are listed twice, mostly in different cases.
    dictionary = (parts + parts[..4]).map(letters => Spelled {
      letters,
      text: written(in_random_case(edit rng, letters)),
    })

    var entries = dictionary.map(entry => entry.text)
    rng.shuffle(edit entries)
    lexicon = lexicon_with(entries, lists)
    view = View.entries(Spellings(lexicon))
    for letters in random_entries(edit rng, 25, 4, 14) {
      word = in_random_case(edit rng, letters)
      expect describe(view, written(word)) == modeled_entries(word, lists, dictionary)
      splits.push(describe(:segments(lexicon), written(word)))
    }
  }

  // The words reach each kind of segment, and some are marked.
  for sign in ["[", "(", "\{", marker] { expect splits.count(split => split.contains(sign)) >= 50 }
}
