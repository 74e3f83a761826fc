// Why `--drop` and `--endings` change a word's answer only if it was marked without them, or now
// has fewer parts. The splits without them are just those with no changes, and one of those is
// best.
part of answers

// A word that's split without dropped letters or endings keeps its answer, unless they save parts.
pub proof fn changes_only_save_parts(
  plain: View,
  full: View,
  word: Str,
  before: [u8],
  after: [u8],
) {
  require adds_only_changes(full, plain)
  require plain.lexicon().search_misses_nothing(), full.lexicon().search_misses_nothing()
  require shows_best_split(before, plain, word)
  require shows_best_split(after, full, word) or shows_no_split(after, full.lexicon(), word)
  claim after == before or shows_fewer_parts(after, full, plain.lexicon(), word)

  prove every segments: List<Segment> {
    is_valid(segments, plain.lexicon(), word)
      == (is_valid(segments, full.lexicon(), word) and change_count(segments) == 0)
  } by {
    plain_splits_have_no_changes(segments, plain.lexicon(), full.lexicon(), word)
  }

  prove every a: List<Segment> {
    every b: List<Segment> {
      if is_valid(a, plain.lexicon(), word)
          and is_valid(b, plain.lexicon(), word)
          and is_as_good_as(a, b)
          and is_as_good_as(b, a) {
        written(a, plain) == written(b, full)
      }
    }
  } by {
    best_split_is_unique(a, b, plain, full, word)
  }
}

// Whether the views differ only in that `plain` has no letters to drop and no endings.
spec fn adds_only_changes(full: View, plain: View) -> Bool {
  full.lexicon().is_extension_of(plain.lexicon())
    and (full is :entries(_)) == (plain is :entries(_))
}

// Whether `answer` shows a split with fewer parts than any that `plain` allows.
spec fn shows_fewer_parts(answer: [u8], full: View, plain: Lexicon, word: Str) -> Bool {
  any chosen: List<Segment> {
    is_valid(chosen, full.lexicon(), word)
      and answer == written(chosen, full)
      and every other: List<Segment> {
        if is_valid(other, plain, word) { part_count(chosen) < part_count(other) }
      }
  }
}

proof fn plain_splits_have_no_changes(
  segments: [Segment],
  plain: Lexicon,
  full: Lexicon,
  word: Str,
) {
  require full.is_extension_of(plain)
  claim is_valid(segments, plain, word)
    == (is_valid(segments, full, word) and change_count(segments) == 0)
}

// Without changes, a segment's preference gives both its kind and its size.
proof fn preferences_fix_segments(a: [Segment], b: [Segment]) {
  require letters_of(a) == letters_of(b), preferences(a) == preferences(b)
  require every segment in a { segment.text.size > 0 and not is_change(segment) }
  require every segment in b { segment.text.size > 0 and not is_change(segment) }
  claim a == b
  decreases a.size

  if a.size > 0 { preferences_fix_segments(a[1..], b[1..]) }
}

proof fn best_split_is_unique(a: [Segment], b: [Segment], plain: View, full: View, word: Str) {
  require adds_only_changes(full, plain)
  require is_valid(a, plain.lexicon(), word), is_valid(b, plain.lexicon(), word)
  require is_as_good_as(a, b), is_as_good_as(b, a)
  claim written(a, plain) == written(b, full)

  preferences_fix_segments(a, b)
}
