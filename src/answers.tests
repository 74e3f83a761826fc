import random
import ./lexicon { lexicon_from }
import ./model {
  Item, Items, Letter, Lists, Spelled, in_capitals, in_small, modeled, modeled_entries, text_of,
}

fn german(word: Str) -> Text {
  parts: List<Text> = ["Stadt", "Rat", "Wahl", "wach", "Wachs", "Stube", "Tube", "Sonne", "Öl"]
  describe(:segments(lexicon_from(parts, ["s", "n", "en"])), word)
}

test "a split keeps the word's own spelling, and has its links in parentheses" {
  expect german("Stadtratswahl") == "Stadt + rat + (s) + wahl"
  expect german("SONNENÖL") == "SONNE + (N) + ÖL"
  expect german("Wachstube") == "Wachs + tube"
}

test "a word that's in the dictionary is one part" { expect german("Wahl") == "Wahl" }

test "a word with no split is marked, and otherwise unchanged" {
  word = each("StadtPark", "Stadtrats", "sWahl", "Ratsnwahl", "s")
  expect german(word) == "? {word}"
}

// The rest compare whole answers with those of model.tests.

fn lexicon_of(lists: Lists) -> Lexicon {
  lexicon_with(lists.parts.map(entry => in_small(entry)), lists)
}

// `dictionary` is the parts of `lists`, in any case and order.
fn lexicon_with(dictionary: [Text], lists: Lists) -> Lexicon {
  lexicon_from(
    dictionary,
    lists.links.map(item => in_capitals(item)),
    lists.drops.map(item => in_capitals(item)),
    lists.endings.map(item => in_capitals(item)),
  )
}

type Word = List<(Letter, Bool)> where it.size <= 9

// Items of one to three letters occur in many more words.
fn halved(items: Items) -> Items { items.map(item => copy item[..item.size.ceil_div(2)]) }

test "matches the model, with and without dropped letters and endings" (
  word: Word,
  parts: Items,
  links: Items,
  drops: Items,
  endings: Items,
) {
  for lists in [
    Lists { parts: halved(parts), links: halved(links) },
    Lists { parts, links: halved(links), drops: halved(drops), endings: halved(endings) },
  ] {
    expect describe(:segments(lexicon_of(lists)), text_of(word)) == modeled(word, lists)
  }
}

// Returns the items whose bits are set in `mask`.
fn picked(items: [Item], mask: Int) -> Items {
  var chosen = List<Item>()
  for at, item in items {
    if (mask >> at) % 2 == 1 { chosen.push(item) }
  }

  chosen
}

test "matches the model on every word of six letters, for many small dictionaries" {
  entries: Items = [[:a], [:a, :a], [:a, :sharp_s], [:sharp_s, :a], [:a, :sharp_s, :a]]
  joiners: Items = [[:a], [:sharp_s], [:sharp_s, :a]]
  parts = picked(entries, each(0..32))
  links = picked(joiners, each(0..8))
  lists = Lists { parts, links, endings: picked(joiners, each(0, 2, 7)) }
  lexicon = lexicon_of(lists)
  for bits in 0..64 {
    word = List.filled_by(6, at => (Letter.all[(bits >> at) % 2], at % 3 == 0))
    expect describe(:segments(lexicon), text_of(word)) == modeled(word, lists)
  }
}

// Drawn words are too short to have several shortened parts, and few of them split at all. So the
// last two tests make longer ones from a seed.

fn random_letters(edit rng: random.Rng, shortest: Int, longest: Int) -> List<Letter> {
  List.filled_by(shortest + rng.below(longest - shortest + 1), _ => Letter.all[rng.below(2)])
}

fn random_lists(edit rng: random.Rng) -> Lists {
  Lists {
    parts: List.filled_by(8, _ => random_letters(edit rng, 2, 6)),
    links: List.filled_by(1, _ => random_letters(edit rng, 1, 2)),
    drops: List.filled_by(3, _ => random_letters(edit rng, 1, 2)),
    endings: List.filled_by(2, _ => random_letters(edit rng, 1, 2)),
  }
}

fn in_random_case(edit rng: random.Rng, letters: [Letter]) -> List<(Letter, Bool)> {
  letters.map(letter => (letter, rng.below(2) == 0))
}

fn random_words(edit rng: random.Rng) -> List<List<(Letter, Bool)>> {
  words = List.filled_by(25, _ => random_letters(edit rng, 4, 14))
  words.map(letters => in_random_case(edit rng, letters))
}

fn count_of_parts(answer: Str) -> Int {
  answer.count(" + ") + 1 - answer.count("(") - answer.count("\{")
}

test "matches the model on long words, where drops and endings change an answer only to save parts" {
  var rng = random.new(1), answers = List<Text>()
  for _ in 0..200 {
    lists = random_lists(edit rng)
    (full, plain) = (lexicon_of(lists), lexicon_of(Lists { ..lists, drops: [], endings: [] }))
    for word in random_words(edit rng) {
      answer = describe(:segments(full), text_of(word))
      before = describe(:segments(plain), text_of(word))
      expect answer == modeled(word, lists)
      expect answer == before
        or before.starts_with(marker)
        or count_of_parts(answer) < count_of_parts(before)
      answers.push(answer)
    }
  }

  // The words reach each way that changes combine.
  expect answers.count(answer => answer.count("[") >= 2) >= 50
  expect answers.count(answer => answer.contains("] + (")) >= 50
  expect answers.count(answer => answer.contains("] + \{")) >= 50
}

test "shows the entries of the model's parts, however the dictionary is spelled and ordered" {
  var rng = random.new(2), splits = List<Text>()
  for _ in 0..200 {
    lists = random_lists(edit rng)

    // Half of the parts are listed twice, mostly in different cases.
    dictionary = (lists.parts + lists.parts[..4]).map(letters => Spelled {
      letters,
      text: text_of(in_random_case(edit rng, letters)),
    })

    var entries = dictionary.map(entry => entry.text)
    rng.shuffle(edit entries)
    lexicon = lexicon_with(entries, lists)
    view = View.entries(Spellings(lexicon))
    for word in random_words(edit rng) {
      expect describe(view, text_of(word)) == modeled_entries(word, lists, dictionary)
      splits.push(describe(:segments(lexicon), text_of(word)))
    }
  }

  // The words reach each kind of segment, and some are marked.
  for sign in ["[", "(", "\{", marker] { expect splits.count(split => split.contains(sign)) >= 50 }
}
