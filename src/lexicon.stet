// Finds every part, whole or shortened, and every link and ending that occurs in a word, whatever
// its case.
part proofs/lexicon

import unicode
import unicode/forms
import ./choice { Kind, Piece }
import ./lines { Entry }
import ./search { Needles, Span }

// The fewest characters that a shortened part may keep.
const min_stem_letters = 3

pub type Lexicon {
  // The entries of all the dictionaries. Nothing else keeps a list of them.
  pub readonly dictionary: List<Entry>,

  // The items that the user gave, without the whitespace around them, for claims to refer to.
  pub readonly link_list: ProofOnly<List<Str>>,
  pub readonly drop_list: ProofOnly<List<Str>>,
  pub readonly ending_list: ProofOnly<List<Str>>,
  parts: Needles,
  links: Needles,
  endings: Needles,

  // A stem is the folded text of a shortened part. Each has the letters to show after it.
  stems: Needles,
  dropped: Map<Text, Text>,
}
  claim are_needles_for(@parts.texts, @dictionary) and are_needles_for(@links.texts, @link_list)
  claim are_needles_for(@endings.texts, @ending_list)
  claim has_stems_of(@dropped, @parts.texts, @drop_list)
  claim every stem: Text { @stems.texts.has(stem) == @dropped.has(stem) }

  // Dropped letters are the end of an entry, whatever the list holds, so they're safe to show.
  claim every _, item in @dropped { not item.has('\n') }

// Whether `text` is a whole or shortened part, or a link or an ending on its list, whatever its
// case.
pub spec fn Lexicon.lists(self, kind: Kind, text: [u8]) -> Bool {
  match kind {
    :part => is_listed(text, @dictionary)
    :shortened => @first_restorer(text) is not none
    :link => is_listed(text, @link_list)
    :ending => is_listed(text, @ending_list)
  }
}

spec fn is_listed(text: [u8], entries: [Str]) -> Bool {
  text.size > 0 and any entry in entries { unicode.folded(entry) == unicode.folded(text) }
}

// Whether `text` has at least three letters, and is a dictionary entry without `item` at its end.
spec fn Lexicon.restores(self, text: [u8], item: Str) -> Bool {
  text.char_count() >= 3 and item.size > 0 and is_listed(text + item.bytes, @dictionary)
}

pub spec fn Lexicon.first_restorer(self, text: [u8]) -> Str? {
  @drop_list.first_where(item => @restores(text, item))
}

// Whether `piece` covers whole letters of the word, and those are listed as its kind.
pub spec fn Lexicon.occurs_in(self, word: Str, piece: Piece) -> Bool {
  word.is_boundary(piece.start)
    and word.is_boundary(piece.end)
    and @lists(piece.kind, word.bytes[piece.start..piece.end])
}

// Whether `plain` has the same dictionary and links, but no letters to drop and no endings.
pub spec fn Lexicon.is_extension_of(self, plain: Lexicon) -> Bool {
  @dictionary == plain.dictionary
    and @link_list == plain.link_list
    and plain.drop_list.size == 0
    and plain.ending_list.size == 0
}

// Whether the byte-for-byte search reports every match. This is only tested, in search.tests.
pub spec fn Lexicon.search_misses_nothing(self) -> Bool {
  @parts.misses_nothing()
    and @links.misses_nothing()
    and @endings.misses_nothing()
    and @stems.misses_nothing()
}

// Whitespace around a list's item is dropped. Blank or repeated entries and items are ignored.
pub fn Lexicon.new(
  take dictionary: List<Entry>,
  links: [Text],
  drops: [Text],
  endings: [Text],
) -> Lexicon {
  claim if succeeds { result.dictionary == old dictionary }
  claim if succeeds { result.link_list == links.map(link => unicode.trim(link)) }
  claim if succeeds { result.drop_list == drops.map(item => unicode.trim(item)) }
  claim if succeeds {
    result.ending_list == endings.map(ending => unicode.trim(ending))
  }

  link_list = links.map(link => unicode.trim(link))
  drop_list = drops.map(item => unicode.trim(item))
  ending_list = endings.map(ending => unicode.trim(ending))
  parts = needles_for(dictionary)
  dropped = shorten(parts.texts, drop_list)
  Lexicon {
    dictionary,
    link_list: proof_only(link_list),
    drop_list: proof_only(drop_list),
    ending_list: proof_only(ending_list),
    parts,
    links: needles_for(link_list),
    endings: needles_for(ending_list),
    stems: Needles(dropped.keys()),
    dropped,
  }
}

// multi_search's own `ignore_case` only knows ASCII, so both entries and words are folded here.
fn needles_for(entries: [Str]) -> Needles {
  claim if succeeds { are_needles_for(result.texts, entries) }
  claim if succeeds and (every entry in entries { not entry.has('\n') }) {
    every text in result.texts { not text.has('\n') }
  }

  var folded = entries.map(entry => unicode.fold_simple(entry))
  folded.retain(entry => not entry.is_empty())
  Needles(folded)
}

// Returns the stems of the folded `entries`, each with the first of `drops` that restores it.
fn shorten(entries: [Text], drops: [Str]) -> Map<Text, Text> {
  proved require every entry in entries { not entry.has('\n') }
  claim has_stems_of(result, entries, drops)
  claim every _, item in result { not item.has('\n') }

  var dropped = Map<Text, Text>()
  for at, item in drops {
    invariant has_stems_of(dropped, entries, drops[..at])

    if item.is_empty() { continue }
    suffix = unicode.fold_simple(item)
    spec before = dropped
    for done, entry in entries {
      invariant has_added_stems(dropped, before, item, entries[..done])

      stem = entry.strip_suffix(suffix) else continue
      if stem.char_count() >= min_stem_letters and not dropped.has(stem) { dropped[stem] = item }
    }
  }

  dropped
}

// Returns the letters that a shortened part has dropped, as the user first listed them.
pub fn Lexicon.dropped_from(self, text: Str) -> Str {
  proved require @lists(:shortened, text)
  claim @first_restorer(text) == some(result)
  claim not result.has('\n')

  proof shortened_is_stem(self, text)
  @dropped[unicode.fold_simple(text)]
}

// Returns every occurrence once, including those that overlap. The offsets are those of `word`
// itself.
pub fn Lexicon.find_in(self, word: Str) -> List<Piece> {
  claim every piece in result { @occurs_in(word, piece) }
  claim if @search_misses_nothing() {
    every piece: Piece {
      if @occurs_in(word, piece) { result.has(piece) }
    }
  }

  folded = fold(word)
  var found = List<Piece>()
  folded.add_matches(edit found, @parts, :part, proof_only(word))
  folded.add_matches(edit found, @stems, :shortened, proof_only(word))
  folded.add_matches(edit found, @links, :link, proof_only(word))
  folded.add_matches(edit found, @endings, :ending, proof_only(word))

  prove every piece: Piece { @occurs_in(word, piece) == @has_needle_for(word, piece) } by {
    occurs_as_needle(self, word, piece)
  }

  found
}

// A word with its case folded. That can change a letter's size in bytes, as from "ẞ" to "ß", so
// `origins` gives the offset in the original word for each offset in `text`, including its end.
data FoldedWord { text: Text, origins: List<Size> }

fn fold(word: Str) -> FoldedWord {
  claim result.is_folding_of(word)

  var text = "", origins = List<Size>(), offset = 0
  text.reserve(word.size)
  origins.reserve(word.size + 1)
  for letter in word.chars {
    invariant word.is_boundary(offset) and word.bytes[offset..] == _rest.bytes
    invariant text.bytes == unicode.folded(word.bytes[..offset]) and origins.size == text.size
    invariant maps_back(origins, text, word)

    proof folded_next_letter(word, offset, letter)
    text.push_char(unicode.fold_char(letter))
    origins.grow_to(text.size, offset)
    offset += letter.utf8_size()
  }

  origins.push(word.size)
  FoldedWord { text, origins }
}

// Entries are valid UTF-8, so no match starts or ends inside a letter.
fn FoldedWord.add_matches(
  self,
  edit found: List<Piece>,
  needles: Needles,
  kind: Kind,
  word: ProofOnly<Str>,
) {
  proved require @is_folding_of(word)
  claim every piece in old found { found.has(piece) }
  claim every piece in found {
    (old found).has(piece) or (piece.kind == kind and folds_to_needle(word, piece, needles))
  }

  claim every piece: Piece {
    if needles.misses_nothing() and piece.kind == kind and folds_to_needle(word, piece, needles) {
      found.has(piece)
    }
  } by {
    stretch_is_a_match(self, word, needles, piece)
  }

  // A list that isn't used shouldn't cost each word a search.
  if needles.texts.is_empty() { return }

  spans = needles.find_in(@text)
  prove every span in spans { @is_match_in(word, span, needles, kind) } by {
    match_is_in_word(self, word, span, needles, kind)
  }

  for span in spans {
    found.push(Piece { kind, start: @origins[span.start], end: @origins[span.end] })
  }
}
