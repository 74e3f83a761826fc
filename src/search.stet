// Finds where any of a set of texts occurs in another, byte for byte.
//
// multi_search's overlapping search has no proofs, so this is the only module that calls it. Each
// match that it reports is checked here. That it reports them all is `misses_nothing`, which is
// only tested, and is a condition of each claim that relies on it.
import extra/multi_search { Searcher }

pub type Needles { pub readonly texts: List<Text>, searcher: Searcher }
  claim every text in @texts { text.size > 0 }

  // multi_search would report a match again for each copy of its needle.
  claim @texts.all_distinct(text => text)

// The search tables would be larger than multi_search allows.
pub data TooLarge {}

// The bytes of a text from `start` up to `end`.
pub data Span { start: Size, end: Size } where start < end

pub spec fn Needles.has_match_at(self, text: [u8], span: Span) -> Bool {
  span.end <= text.size and any needle in @texts { needle.bytes == text[span.start..span.end] }
}

pub spec fn Needles.misses_nothing(self) -> Bool {
  every text: Text {
    if @find_in(text) returns found {
      every span: Span {
        if @has_match_at(text, span) { found.has(span) }
      }
    }
  }
}

pub fn Needles.new(take texts: List<Text>) -> Needles {
  require every text in texts { not text.is_empty() }
  claim if succeeds {
    every text: Text { result.texts.has(text) == (old texts).has(text) }
  }

  texts.sort()
  texts.dedup()
  searcher = multi_search.compile(texts.map(text => text.bytes), :overlapping, ignore_case: false)
    else fail TooLarge {}
  Needles { texts, searcher }
}

// Returns every occurrence once, including those that overlap.
pub fn Needles.find_in(self, text: Str) -> List<Span> {
  claim every span in result { @has_match_at(text, span) }

  var found = List<Span>()
  @searcher.each_end(text, (end, index) => {
    invariant every span in found { @has_match_at(text, span) }

    needle = @texts.get(index) else panic("multi_search reported a needle that it wasn't given")
    before = text.bytes.slice(0, end) else panic("multi_search reported a match outside the text")
    if not before.ends_with(needle) { panic("multi_search reported a false match") }
    found.push(Span { start: end - needle.size, end })
  })

  found
}
