// Why searching the folded word finds the right stretches of the word itself. Folding works letter
// by letter, so the places between the letters of the two texts pair up, in the same order.
part of lexicon

// Where an offset of the word lands in the folded word.
spec fn folded_offset(word: [u8], offset: Int) -> Int {
  if 0 <= offset <= word.size { unicode.folded(word[..offset]).size } else { 0 }
}

// Whether the origin of each place between the letters of `text` is the place that lands there.
spec fn maps_back(origins: [Size], text: [u8], word: Str) -> Bool {
  every at, origin in origins {
    if not is_continuation_byte(text, at) {
      word.is_boundary(origin) and folded_offset(word, origin) == at
    }
  }
}

spec fn FoldedWord.is_folding_of(self, word: Str) -> Bool {
  @text.bytes == unicode.folded(word)
    and @origins.size == @text.size + 1
    and maps_back(@origins, @text, word)
}

proof fn folded_join(a: [u8], b: [u8]) {
  require is_utf8(a), is_utf8(b)
  claim unicode.folded(a + b) == unicode.folded(a) + unicode.folded(b)

  utf8_chars_join(a, b)
}

proof fn folded_letter(letter: Char) {
  claim unicode.folded("{letter}") == "{unicode.fold_char(letter)}".bytes
}

proof fn folded_next_letter(word: Str, offset: Int, letter: Char) {
  require word.is_boundary(offset), appears_at(word, "{letter}", offset)
  claim unicode.folded(word.bytes[..offset + letter.utf8_size()])
    == unicode.folded(word.bytes[..offset]) + "{unicode.fold_char(letter)}".bytes

  folded_letter(letter)
  folded_join(word.bytes[..offset], "{letter}")
}

// Whether `texts` are the folded entries, leaving out only the blank ones.
spec fn are_needles_for(texts: [Text], entries: [Str]) -> Bool {
  (every text in texts {
    text.size > 0 and any entry in entries { text.bytes == unicode.folded(entry) }
  })
    and every entry in entries {
      unicode.folded(entry).size == 0 or any text in texts { text.bytes == unicode.folded(entry) }
    }
}

// The same as `Lexicon.restores`, for a text and entries that have been folded.
spec fn is_stem_of(stem: [u8], item: Str, entries: [Text]) -> Bool {
  stem.char_count() >= 3
    and item.size > 0
    and any entry in entries { entry.bytes == stem + unicode.folded(item) }
}

// Whether `dropped` has just the stems of `entries`, each with the first item that restores it.
spec fn has_stems_of(dropped: Map<Text, Text>, entries: [Text], drops: [Str]) -> Bool {
  every stem: Text {
    match drops.first_where(item => is_stem_of(stem, item, entries)) {
      some(item) => dropped.get(stem) is some(shown) and shown == item
      none => not dropped.has(stem)
    }
  }
}

// Whether `dropped` keeps all that it had `before`, and has just gained the stems for one more
// item.
spec fn has_added_stems(
  dropped: Map<Text, Text>,
  before: Map<Text, Text>,
  item: Str,
  entries: [Text],
) -> Bool {
  every stem: Text {
    if not before.has(stem) and is_stem_of(stem, item, entries) {
      dropped.get(stem) is some(shown) and shown == item
    } else {
      dropped.get(stem) == before.get(stem)
    }
  }
}

// Whether `piece` covers whole letters of the word, and those fold to one of the needles.
spec fn folds_to_needle(word: Str, piece: Piece, needles: Needles) -> Bool {
  word.is_boundary(piece.start) and word.is_boundary(piece.end) and any needle in needles.texts {
    needle.bytes == unicode.folded(word.bytes[piece.start..piece.end])
  }
}

spec fn FoldedWord.leads_back(self, span: Span, piece: Piece) -> Bool {
  span.end < @origins.size
    and @origins[span.start] == piece.start
    and @origins[span.end] == piece.end
}

pub proof fn folded_is_text(text: [u8]) {
  require is_utf8(text)
  claim is_utf8(unicode.folded(text))
  claim (unicode.folded(text).size == 0) == (text.size == 0)

  forms.mapping_matches_utf8(:fold, text)
}

// A stretch of the word folds to the stretch of the folded word between where its ends land.
proof fn folded_stretch(word: Str, start: Int, end: Int) {
  require word.is_boundary(start), word.is_boundary(end), start < end
  claim folded_offset(word, start) < folded_offset(word, end) <= unicode.folded(word).size
  claim unicode.folded(word)[folded_offset(word, start)..folded_offset(word, end)]
    == unicode.folded(word.bytes[start..end])

  spec bytes = word.bytes
  folded_join(bytes[..start], bytes[start..end])
  folded_join(bytes[..end], bytes[end..])
  folded_is_text(bytes[start..end])
}

// Whether `span` leads back to a piece of the word that folds to one of the needles.
spec fn FoldedWord.is_match_in(self, word: Str, span: Span, needles: Needles, kind: Kind) -> Bool {
  if span.end >= @origins.size { return false }
  (start, end) = (@origins[span.start], @origins[span.end])
  start < end and folds_to_needle(word, Piece { kind, start, end }, needles)
}

proof fn match_is_in_word(folded: FoldedWord, word: Str, span: Span, needles: Needles, kind: Kind) {
  require folded.is_folding_of(word), needles.has_match_at(folded.text, span)
  claim folded.is_match_in(word, span, needles, kind)

  // A needle is valid UTF-8, so its match can't start or end inside a letter.
  prove every needle in needles.texts {
    if needle.bytes == folded.text.bytes[span.start..span.end] {
      folded.text.is_boundary(span.start) and folded.text.is_boundary(span.end)
    }
  }

  spec start = folded.origins[span.start]
  spec end = folded.origins[span.end]
  if end < start { folded_stretch(word, end, start) }
  folded_stretch(word, start, end)
}

// No two places in the word land on the same one, so `origins` leads back to each of them.
proof fn origin_is_restored(folded: FoldedWord, word: Str, offset: Int) {
  require folded.is_folding_of(word), word.is_boundary(offset)
  claim folded.origins.get(folded_offset(word, offset)) == some(offset)

  spec bytes = word.bytes
  spec at = folded_offset(word, offset)
  folded_join(bytes[..offset], bytes[offset..])
  folded_is_text(bytes[offset..])
  spec origin = folded.origins[at]
  if origin < offset { folded_stretch(word, origin, offset) }
  if offset < origin { folded_stretch(word, offset, origin) }
}

proof fn stretch_is_a_match(folded: FoldedWord, word: Str, needles: Needles, piece: Piece) {
  require folded.is_folding_of(word), folds_to_needle(word, piece, needles)
  claim any span: Span {
    needles.has_match_at(folded.text, span) and folded.leads_back(span, piece)
  }

  folded_stretch(word, piece.start, piece.end)
  origin_is_restored(folded, word, piece.start)
  origin_is_restored(folded, word, piece.end)
  spec span = Span { start: folded_offset(word, piece.start), end: folded_offset(word, piece.end) }
  prove needles.has_match_at(folded.text, span) and folded.leads_back(span, piece)
}

proof fn each_folds_to_one(chars: [Int]) {
  claim forms.apply_mapping(:fold, chars).size == chars.size
  decreases chars.size

  if chars.size > 0 { each_folds_to_one(chars[1..]) }
}

proof fn folding_keeps_count(text: [u8]) {
  require is_utf8(text)
  claim unicode.folded(text).char_count() == text.char_count()

  forms.mapping_matches_utf8(:fold, text)
  each_folds_to_one(utf8_chars(text))
}

proof fn restores_when_folded(lexicon: Lexicon, text: [u8], item: Str) {
  require is_utf8(text)
  claim lexicon.restores(text, item) == is_stem_of(unicode.folded(text), item, lexicon.parts.texts)

  folded_join(text, item)
  folding_keeps_count(text)
}

// A text is a shortened part just if it folds to a stem, and both give the same dropped letters.
proof fn shortened_is_stem(lexicon: Lexicon, text: [u8]) {
  require is_utf8(text)
  claim every stem: Text {
    if stem.bytes == unicode.folded(text) {
      match lexicon.first_restorer(text) {
        some(item) => lexicon.dropped.get(stem) is some(shown) and shown == item
        none => not lexicon.dropped.has(stem)
      }
    }
  }

  prove every item in lexicon.drop_list {
    lexicon.restores(text, item) == is_stem_of(unicode.folded(text), item, lexicon.parts.texts)
  } by {
    restores_when_folded(lexicon, text, item)
  }
}

spec fn Lexicon.has_needle_for(self, word: Str, piece: Piece) -> Bool {
  match piece.kind {
    :part => folds_to_needle(word, piece, @parts)
    :shortened => folds_to_needle(word, piece, @stems)
    :link => folds_to_needle(word, piece, @links)
    :ending => folds_to_needle(word, piece, @endings)
  }
}

// Only blank entries have no needle, and a piece never folds to a blank text.
proof fn occurs_as_needle(lexicon: Lexicon, word: Str, piece: Piece) {
  claim lexicon.occurs_in(word, piece) == lexicon.has_needle_for(word, piece)

  if word.is_boundary(piece.start) and word.is_boundary(piece.end) {
    spec text = word.bytes[piece.start..piece.end]
    folded_is_text(text)
    shortened_is_stem(lexicon, text)
    prove if piece.kind is :shortened {
      lexicon.occurs_in(word, piece) == lexicon.has_needle_for(word, piece)
    } by {
      if lexicon.first_restorer(text) is some(item) {
        restores_when_folded(lexicon, text, item)
        if unicode.folded(text).utf8() is some(stem) { prove lexicon.dropped.has(stem) }
      }
    }
  }
}
