// Shows a split as just the dictionary's entries for its parts, with tabs between them.
import unicode
import ./lexicon { Lexicon, folded_is_text }
import ./lines { Entry }
import ./rules { Segment, is_part }
import ./spellings { Spellings, hides_ordinary_spelling, spelling_of }

pub fn write(segments: [Segment], spellings: Spellings) -> Text {
  proved require every segment in segments { spellings.lexicon.lists(segment.kind, segment.text) }
  proved require any segment in segments { is_part(segment) }
  claim result.bytes == written(segments, spellings.lexicon)
  claim shows_only_entries(result, spellings.lexicon.dictionary)
  claim result.size > 0 and not result.has('\n')

  parts = segments.filter(segment => segment.kind.is_part)
  prove parts == segments.filter(segment => is_part(segment))
  entries = parts.map(part => entry_for(part, spellings))
  prove entries.map(entry => entry.bytes)
    == parts.map(part => entry_of(part, spellings.lexicon).bytes)

  // No entry has a tab of its own, so cutting the line at its tabs gives the entries back.
  prove entries.map(entry => entry.bytes).join("\t").parts('\t')
    == entries.map(entry => entry.bytes)

  entries.join("\t")
}

// Returns the dictionary's entry for a whole or shortened part.
fn entry_for(part: Segment, spellings: Spellings) -> Entry {
  proved require part.kind.is_part and spellings.lexicon.lists(part.kind, part.text)
  claim result == entry_of(part, spellings.lexicon)
  claim result.size > 0 and spellings.lexicon.dictionary.has(result)
  claim not hides_ordinary_spelling(result, spellings.lexicon.dictionary)

  dropped = if part.kind is :shortened { spellings.lexicon.dropped_from(part.text) } else { "" }
  restored = "{part.text}{dropped}"

  // The lexicon lists the part, so with its letters put back it's an entry, and isn't blank.
  prove restored.size > 0 and any entry in spellings.lexicon.dictionary {
    unicode.folded(entry) == unicode.folded(restored)
  }

  found = spellings.entry_for(restored)

  // Only a blank text folds to a blank one.
  prove found.size > 0 by {
    folded_is_text(restored)
    folded_is_text(found)
  }

  found
}

// What `write` has to give.
pub spec fn written(segments: [Segment], lexicon: Lexicon) -> [u8] {
  segments.filter(segment => is_part(segment)).map(part => entry_of(part, lexicon).bytes).join("\t")
}

// A valid split never gets the placeholders in the `else`s.
spec fn entry_of(part: Segment, lexicon: Lexicon) -> Str {
  dropped = if part.kind is :shortened { lexicon.first_restorer(part.text) else "" } else { "" }
  spelling_of(part.text.bytes + dropped.bytes, lexicon.dictionary) else ""
}

// Whether an indexer that cuts `answer` at every tab gets only whole entries, letter for letter,
// and none in capitals if the dictionary has an ordinary spelling of it.
pub spec fn shows_only_entries(answer: [u8], dictionary: [Str]) -> Bool {
  every field in answer.parts('\t') {
    field.size > 0 and any entry in dictionary {
      entry.bytes == field and not hides_ordinary_spelling(entry, dictionary)
    }
  }
}
