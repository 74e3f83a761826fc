// What makes a split valid, and which of two splits is better. These rules never run. The code that
// splits a word, and the code that shows the split, are proved against them.
import ./choice
import ./lexicon { Lexicon }

// A part, a link or an ending, spelled as it is in the word.
pub data Segment { kind: choice.Kind, text: Str }

pub spec fn letters_of(segments: [Segment]) -> [u8] {
  segments.flat_map(segment => segment.text.bytes)
}

pub spec fn is_part(segment: Segment) -> Bool { segment.kind is :part | :shortened }
pub spec fn is_change(segment: Segment) -> Bool { segment.kind is :shortened | :ending }

// Whether the segment at this index may stand where it does.
spec fn is_in_place(segments: [Segment], at: Int) -> Bool {
  last = segments.size - 1
  0 <= at <= last and match segments[at].kind {
    :part => true
    :shortened => at < last
    :link => 0 < at < last and is_part(segments[at - 1]) and is_part(segments[at + 1])
    :ending => 0 < at and at == last and is_part(segments[at - 1])
  }
}

// The spec's rules for a split: it spells the word, and each segment is listed and in its place.
pub spec fn is_valid(segments: [Segment], lexicon: Lexicon, word: Str) -> Bool {
  segments.size > 0 and letters_of(segments) == word.bytes and every at, segment in segments {
    lexicon.lists(segment.kind, segment.text) and is_in_place(segments, at)
  }
}

pub spec fn part_count(segments: [Segment]) -> Int { segments.count(segment => is_part(segment)) }

pub spec fn change_count(segments: [Segment]) -> Int {
  segments.count(segment => is_change(segment))
}

// Ties go to the split whose list of these is greatest: from the left, long parts and short links.
pub spec fn preferences(segments: [Segment]) -> [Int] {
  segments.map(segment => if is_part(segment) { segment.text.size } else { -segment.text.size })
}

// Whether `chosen` has fewer parts than `other`, or as few and fewer changes, or as few of both and
// a first part that's no shorter, and loses no further tie.
pub spec fn is_as_good_as(chosen: [Segment], other: [Segment]) -> Bool {
  if chosen.size == 0 or other.size == 0 { return false }
  if part_count(chosen) != part_count(other) { return part_count(chosen) < part_count(other) }
  if change_count(chosen) != change_count(other) {
    return change_count(chosen) < change_count(other)
  }

  chosen[0].text.size >= other[0].text.size and preferences(chosen) >= preferences(other)
}
