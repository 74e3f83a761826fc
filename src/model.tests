// A slow model, which tries every way to split a word, and then picks one by the spec's rules. It
// shares nothing with the real code. answers.tests compares the two.

// Few letters, so that most words have several splits. Folding makes "ẞ" a byte shorter.
pub table Letter | small: Str | capital: Str {
  a              | "a"        | "A"
  sharp_s        | "ß"        | "ẞ"
}

// An entry of the dictionary, or an item of a list. Only entries of four or more can be shortened.
pub type Item = List<Letter> where 1 <= it.size <= 6
pub type Items = List<Item> where it.size <= 8
pub data Lists { parts: Items, links: Items, drops: Items = [], endings: Items = [] }

// Each Bool of a word says whether its letter is a capital.
pub fn text_of(word: [(Letter, Bool)]) -> Text {
  word
    .map(((letter, is_capital)) => if is_capital { letter.capital } else { letter.small })
    .join("")
}

pub fn in_small(entry: [Letter]) -> Text { entry.map(letter => letter.small).join("") }
pub fn in_capitals(entry: [Letter]) -> Text { entry.map(letter => letter.capital).join("") }

// One part of a split: how many letters it has in the word, which item of `drops` it has lost, and
// how many letters the link after it has, or the ending if it's the last part.
data Step { size: Int, dropped: Int?, gap: Int }

// Returns each way that `letters` are a part: whole, or without an item of `drops`.
fn every_reading(letters: [Letter], lists: Lists) -> List<Int?> {
  var readings = List<Int?>()
  if lists.parts.any(entry => entry == letters) { readings.push(none) }
  for at, item in lists.drops {
    if letters.size >= 3 and lists.parts.any(entry => entry == letters + item) { readings.push(at) }
  }

  readings
}

fn every_split(letters: [Letter], lists: Lists) -> List<List<Step>> {
  var splits = List<List<Step>>()
  for size in 1..=letters.size {
    for dropped in every_reading(letters[..size], lists) {
      if (size == letters.size and dropped is none)
          or lists.endings.any(entry => entry == letters[size..]) {
        splits.push([Step { size, dropped, gap: letters.size - size }])
      }

      for next in size..letters.size {
        if next > size and not lists.links.any(entry => entry == letters[size..next]) { continue }
        for rest in every_split(letters[next..], lists) {
          splits.push([Step { size, dropped, gap: next - size }] + rest)
        }
      }
    }
  }

  splits
}

// The fewest parts come first, then the fewest changes, and then, from the left, long parts, short
// links and the dropped letters that were listed first.
fn rank(steps: [Step]) -> List<Int> {
  changes = steps.count(step => step.dropped is not none) + Int(steps[steps.size - 1].gap > 0)
  var key: List<Int> = [steps.size, changes]
  for step in steps { key.extend([-step.size, step.gap, step.dropped else -1]) }
  key
}

fn modeled_split(word: [(Letter, Bool)], lists: Lists) -> List<Step>? {
  splits = every_split(word.map(((letter, _)) => letter), lists)
  splits.min_by(steps => rank(steps))
}

// The answer without `--entries`.
pub fn modeled(word: [(Letter, Bool)], lists: Lists) -> Text {
  best = modeled_split(word, lists) else return "? {text_of(word)}"
  var labels = List<Text>(), from = 0
  for at, step in best {
    part_text = text_of(word[from..from + step.size])
    labels.push(match step.dropped {
      some(item) => "{part_text}[{in_capitals(lists.drops[item])}]"
      none => part_text
    })

    from += step.size
    gap = text_of(word[from..from + step.gap])
    if step.gap > 0 {
      labels.push(if at == best.size - 1 { "\{{gap}}" } else { "({gap})" })
    }

    from += step.gap
  }

  labels.join(" + ")
}

// An entry in the case that the dictionary gives it, beside its letters.
pub data Spelled { letters: List<Letter>, text: Text }

// The answer with `--entries`.
pub fn modeled_entries(word: [(Letter, Bool)], lists: Lists, dictionary: [Spelled]) -> Text {
  best = modeled_split(word, lists) else return "? {text_of(word)}"
  var shown = List<Text>(), from = 0
  for step in best {
    var letters = word[from..from + step.size].map(((letter, _)) => letter)
    if step.dropped is some(item) { letters.extend(lists.drops[item]) }
    candidates = dictionary.filter(entry => entry.letters == letters).map(entry => entry.text)
    ordinary = candidates.filter(text => text != in_capitals(letters))
    preferred = if ordinary.is_empty() { candidates } else { ordinary }
    shown.push(preferred.sorted_by(text => text.char_list())[0])
    from += step.size + step.gap
  }

  shown.join("\t")
}
