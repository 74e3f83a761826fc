// Returns the lexicon for a dictionary with these lines.
pub fn lexicon_from(
  dictionary: [Text],
  links: [Text] = [],
  drops: [Text] = [],
  endings: [Text] = [],
) -> Lexicon {
  Lexicon(dictionary.map(line => lines.entry(line)), links, drops, endings)
}

// Returns the text of each piece of one kind, in order of position.
fn found_texts(lexicon: Lexicon, word: Str, kind: choice.Kind) -> List<Text> {
  var pieces = lexicon.find_in(word).filter(piece => piece.kind == kind)
  pieces.sort_by(piece => (piece.start, piece.end))
  pieces.map(piece => copy word[piece.start..piece.end])
}

test "parts that overlap or nest are all found" {
  lexicon = lexicon_from(["wach", "wachs", "stube", "tube", "ach", "haus"], ["s"])
  expect found_texts(lexicon, "wachstube", :part) == ["wach", "wachs", "ach", "stube", "tube"]
  expect found_texts(lexicon, "wachstube", :link) == ["s"]
}

test "an entry may be both a part and a link" {
  lexicon = lexicon_from(["er"], ["er"])
  expect found_texts(lexicon, "eier", :part) == ["er"]
  expect found_texts(lexicon, "eier", :link) == ["er"]
}

test "an entry that's repeated, in any case, is found once" {
  lexicon = lexicon_from(["rat", "Rat", "wahl", " RAT", "rat"], ["s", "S", "s"])
  expect lexicon.find_in("rats")
    == [Piece { kind: :part, start: 0, end: 3 }, Piece { kind: :link, start: 3, end: 4 }]
}

test "case is ignored in any alphabet" {
  lexicon = lexicon_from(["ÖL", "ПАР", "οδος"], ["О"])
  expect found_texts(lexicon, "Heizöl", :part) == ["öl"]
  expect found_texts(lexicon, "паровоз", :part) == ["пар"]
  expect found_texts(lexicon, "паровоз", :link) == ["о", "о"]
  expect found_texts(lexicon, "ΟΔΟΣ", :part) == ["ΟΔΟΣ"]
}

test "offsets stay right when folding makes a letter shorter or longer" {
  lexicon = lexicon_from(["fuß", "ball", "ⱥ"])
  expect found_texts(lexicon, "FUẞBALL", :part) == ["FUẞ", "BALL"]
  expect found_texts(lexicon, "ȺballȺ", :part) == ["Ⱥ", "ball", "Ⱥ"]
}

test "different letters don't match" {
  lexicon = lexicon_from(["maße", "bär"])
  expect lexicon.find_in("MASSE").is_empty()
  expect lexicon.find_in("bar").is_empty()
}

test "no language has its own rules, so a Turkish i doesn't match an English one" {
  (entry, word) =
    each(("i", "İ"), ("İ", "i"), ("I", "İ"), ("i\u{307}", "İ"), ("ı", "I"), ("I", "ı"))
  expect lexicon_from([entry], [entry]).find_in(word).is_empty()
  expect found_texts(lexicon_from([word]), word, :part) == [word]
}

test "text isn't normalized" {
  (composed, decomposed) = ("t\u{fc}r", "tu\u{308}r")
  (entry, word) = each((composed, decomposed), (decomposed, composed), ("fi", "\u{fb01}"))
  expect lexicon_from([entry], [entry]).find_in(word).is_empty()
  expect found_texts(lexicon_from([word]), word, :part) == [word]
}

test "blank entries, and whitespace around an entry, are ignored" {
  lexicon = lexicon_from(["", " rat\t", "\u{a0}"], [" "])
  expect lexicon.find_in("a rat") == [Piece { kind: :part, start: 2, end: 5 }]
  expect lexicon_from([]).find_in("rat").is_empty()
}

test "a shortened part keeps three characters, whatever their size" {
  lexicon = lexicon_from(["öle", "füße", "𐐨e", "ou\u{308}e", "a be"], drops: ["e"])
  expect found_texts(lexicon, "Öl FÜẞ 𐐀 ou\u{308} a b", :shortened) == ["FÜẞ", "ou\u{308}", "a b"]
}

test "dropped letters are the first item that restores an entry, in its first spelling" {
  entries: List<Text> = ["Miete", "mieten", "Maß", "Gruß", "Gruße"]
  expect lexicon_from(entries, drops: ["n", " En ", "e", "en"]).dropped_from("MIET") == "En"
  expect lexicon_from(entries, drops: ["", "E", "en", "e"]).dropped_from("Miet") == "E"
  expect lexicon_from(entries, drops: ["ẞ", "ße"]).dropped_from("Gru") == "ẞ"
}

// A few letters, so that entries often overlap. Those of one `family` differ only in case.
table Letter | text: Str  | family: Int {
  small_k    | "k"        | 0
  capital_k  | "K"        | 0
  kelvin     | "\u{212a}" | 0
  small_a    | "ⱥ"        | 1
  capital_a  | "Ⱥ"        | 1
}

type ShortText = List<Letter> where 1 <= it.size <= 3

fn spelled(letters: [Letter]) -> Text { letters.map(letter => letter.text).join("") }
fn families(letters: [Letter]) -> List<Int> { letters.map(letter => letter.family) }

test "finds just what trying every stretch of the word finds, once each" (
  parts: List<ShortText>,
  links: List<ShortText>,
  word: List<Letter>,
) {
  var expected = Set<Piece>()
  for from in 0..word.size {
    for upto in from + 1..=min(from + 3, word.size) {
      stretch = families(word[from..upto])
      (start, end) = (spelled(word[..from]).size, spelled(word[..upto]).size)
      if parts.any(entry => families(entry) == stretch) {
        expected.add(Piece { kind: :part, start, end })
      }

      if links.any(entry => families(entry) == stretch) {
        expected.add(Piece { kind: :link, start, end })
      }
    }
  }

  lexicon = lexicon_from(parts.map(entry => spelled(entry)), links.map(entry => spelled(entry)))
  found = lexicon.find_in(spelled(word))
  expect Set.of(found) == expected
  expect found.size == expected.size
}

test "a link of any letters is found in itself, and so is any entry" (text: Text) {
  word = unicode.trim(text)
  if word.is_empty() { return }
  expect lexicon_from([], [text]).find_in(word) == [Piece { kind: :link, start: 0, end: word.size }]
  if Entry.of(word) is some(entry) {
    expect Lexicon([entry], [], [], []).find_in(word)
      == [Piece { kind: :part, start: 0, end: word.size }]
  }
}
