// Splits a word into pieces of its own text, and words the answer.
import ./choice
import ./lexicon { Lexicon }

// What's printed before a word that can't be split.
pub const marker: Str = "? "

// A part or a link, spelled as it is in the word.
data Segment { kind: choice.Kind, text: Str }

spec fn spelling(segments: [Segment]) -> [u8] { segments.flat_map(segment => segment.text.bytes) }

// Returns the best split, as in "Stadt + rat + (s) + wahl", or else the marker and the word.
pub fn describe(lexicon: Lexicon, word: Str) -> Text {
  segments = split(lexicon, word) else return "{marker}{word}"
  segments.map(segment => segment.label()).join(" + ")
}

fn split(lexicon: Lexicon, word: Str) -> List<Segment>? {
  // Nothing of the word is lost, repeated or changed.
  claim if result is some(segments) { spelling(segments) == word.bytes }

  // A link has a part on each side.
  claim if result is some(segments) {
    every at, segment in segments {
      if segment.kind is :link {
        0 < at < segments.size - 1
          and segments[at - 1].kind is :part
          and segments[at + 1].kind is :part
      }
    }
  }

  pieces = try choice.best_split(word.size, lexicon.find_in(word))
  var segments = List<Segment>()
  for at, piece in pieces {
    invariant segments.size == at and every i in 0..at { segments[i].kind == pieces[i].kind }
    invariant spelling(segments) == word.bytes[..if at == 0 { 0 } else { pieces[at - 1].end }]

    segments.push(Segment { kind: piece.kind, text: word[piece.start..piece.end] })
  }

  segments
}

fn Segment.label(self) -> Text {
  match @kind {
    :part => @text
    :link => "({@text})"
  }
}
