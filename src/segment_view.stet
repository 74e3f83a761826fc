// Shows a split as all of its segments, as in "Hilf[e] + (s) + mittel + {n}".
import ./lexicon { Lexicon }
import ./rules { Segment, letters_of }

pub fn write(segments: [Segment], lexicon: Lexicon) -> Text {
  proved require every segment in segments { lexicon.lists(segment.kind, segment.text) }
  claim result.bytes == written(segments, lexicon)
  claim if not letters_of(segments).has('\n') { not result.has('\n') }

  segments.map(segment => label(segment, lexicon)).join(" + ")
}

fn label(segment: Segment, lexicon: Lexicon) -> Text {
  proved require lexicon.lists(segment.kind, segment.text)

  match segment.kind {
    :part => segment.text
    :shortened => "{segment.text}[{lexicon.dropped_from(segment.text)}]"
    :link => "({segment.text})"
    :ending => "\{{segment.text}}"
  }
}

// What `write` has to give. A valid split never gets the placeholder in the `else`.
pub spec fn written(segments: [Segment], lexicon: Lexicon) -> [u8] {
  segments
    .map(segment => match segment.kind {
      :part => segment.text.bytes
      :shortened => "{segment.text}[{lexicon.first_restorer(segment.text) else ""}]".bytes
      :link => "({segment.text})".bytes
      :ending => "\{{segment.text}}".bytes
    })
    .join(" + ")
}
