test "an entry is spelled as the dictionary spells it, whatever case it's asked for in" {
  spellings = Spellings(["Tür", "iPhone", "Straße", "ΟΔΟΣ", "\u{a0}New York\t"])
  expect spellings.entry_for(each("Tür", "tür", "TÜR")) == "Tür"
  expect spellings.entry_for("IPHONE") == "iPhone"
  expect spellings.entry_for("STRAẞE") == "Straße"
  expect spellings.entry_for(each("οδος", "οδοσ")) == "ΟΔΟΣ"
  expect spellings.entry_for("new york") == "New York"
}

test "of entries that differ only in case, the first by code points is kept, in either order" {
  (first, second) = each(("Essen", "essen"), ("HAUS", "Haus"), ("Maß", "Maẞ"), ("k", "\u{212a}"))
  expect Spellings([first, second]).entry_for(each(first, second)) == first
  expect Spellings([second, first]).entry_for(each(first, second)) == first
}

test "entries that differ in more than case stay apart" {
  entries: List<Text> = ["Maße", "Masse", "I", "ı", "t\u{fc}r", "tu\u{308}r"]
  spellings = Spellings(entries)
  for entry in entries { expect spellings.entry_for(entry) == entry }
}
