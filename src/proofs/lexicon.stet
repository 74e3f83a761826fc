// Why searching the folded word finds the right stretches of the word itself. Folding works letter
// by letter, so the places between the letters of the two texts pair up, in the same order.
part of lexicon

// Where an offset of the word lands in the folded word.
spec fn folded_offset(word: [u8], offset: Int) -> Int {
  if 0 <= offset <= word.size { unicode.folded(word[..offset]).size } else { 0 }
}

// Whether the origin of each place between the letters of `text` is the place that lands there.
spec fn maps_back(origins: [Size], text: [u8], word: Str) -> Bool {
  every at, origin in origins {
    if not is_continuation_byte(text, at) {
      word.is_boundary(origin) and folded_offset(word, origin) == at
    }
  }
}

spec fn FoldedWord.is_folding_of(self, word: Str) -> Bool {
  @text.bytes == unicode.folded(word)
    and @origins.size == @text.size + 1
    and maps_back(@origins, @text, word)
}

proof fn folded_join(a: [u8], b: [u8]) {
  require is_utf8(a), is_utf8(b)
  claim unicode.folded(a + b) == unicode.folded(a) + unicode.folded(b)

  utf8_chars_join(a, b)
}

proof fn folded_letter(letter: Char) {
  claim unicode.folded("{letter}") == "{unicode.fold_char(letter)}".bytes

  utf8_one(Int(letter))
}

proof fn folded_next_letter(word: Str, offset: Int, letter: Char) {
  require word.is_boundary(offset), appears_at(word, "{letter}", offset)
  claim unicode.folded(word.bytes[..offset + letter.utf8_size()])
    == unicode.folded(word.bytes[..offset]) + "{unicode.fold_char(letter)}".bytes

  utf8_chars_cut(word, offset)
  folded_letter(letter)
  folded_join(word.bytes[..offset], "{letter}")
  prove word.bytes[..offset + letter.utf8_size()] == word.bytes[..offset] + "{letter}".bytes
}
