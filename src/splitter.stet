// Splits a word into pieces of its own text, and words the answer.
import ./choice
import ./lexicon { Lexicon }

// What's printed before a word that can't be split.
pub const marker: Str = "? "

// A part or a link, spelled as it is in the word.
data Segment { kind: choice.Kind, text: Str }

// Returns the best split, as in "Stadt + rat + (s) + wahl", or else the marker and the word.
pub fn describe(lexicon: Lexicon, word: Str) -> Text {
  segments = split(lexicon, word) else return "{marker}{word}"
  segments.map(segment => segment.label()).join(" + ")
}

fn split(lexicon: Lexicon, word: Str) -> List<Segment>? {
  pieces = try choice.best_split(word.size, lexicon.find_in(word))
  pieces.map(piece => Segment { kind: piece.kind, text: word[piece.start..piece.end] })
}

fn Segment.label(self) -> Text {
  match @kind {
    :part => @text
    :link => "({@text})"
  }
}
