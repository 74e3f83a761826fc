import ./lexicon { lexicon_from }

test "an entry is spelled as the dictionary spells it, whatever case it's asked for in" {
  lexicon = lexicon_from(["Tür", "iPhone", "Straße", "ΟΔΟΣ", "\u{a0}New York\t"])
  spellings = Spellings(lexicon)
  expect spellings.entry_for(each("Tür", "tür", "TÜR")) == "Tür"
  expect spellings.entry_for("IPHONE") == "iPhone"
  expect spellings.entry_for("STRAẞE") == "Straße"
  expect spellings.entry_for(each("οδος", "οδοσ")) == "ΟΔΟΣ"
  expect spellings.entry_for("new york") == "New York"
}

fn expect_to_beat(winner: Str, loser: Str) {
  for text in [winner, loser] {
    expect Spellings(lexicon_from([winner, loser])).entry_for(text) == winner
    expect Spellings(lexicon_from([loser, winner])).entry_for(text) == winner
  }
}

test "a spelling with a lowercase letter, in any alphabet, beats one with none" {
  expect_to_beat("Haus", "HAUS")
  expect_to_beat("mit", "MIT")
  expect_to_beat("ΟΔΟς", "ΟΔΟΣ")
  expect_to_beat("𐐨", "𐐀")
  expect_to_beat("ǆ", "ǅ")
  expect_to_beat("MªJosé", "MªJOSÉ")
  expect_to_beat("k", "\u{212a}")
}

test "otherwise the first by code points is kept, in either order" {
  expect_to_beat("Essen", "essen")
  expect_to_beat("Maß", "Maẞ")
  expect_to_beat("STRAßE", "Straße")
  expect_to_beat("K", "\u{212a}")
  expect_to_beat("Ⅷ", "ⅷ")
}

test "entries that differ in more than case stay apart" {
  entries: List<Text> = ["Maße", "Masse", "I", "ı", "t\u{fc}r", "tu\u{308}r"]
  lexicon = lexicon_from(entries)
  spellings = Spellings(lexicon)
  for entry in entries { expect spellings.entry_for(entry) == entry }
}
