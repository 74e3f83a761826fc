# Notes

## Open questions about the spec
None.

## Rules that must always hold
1. A split's parts, links and ending, in order and without the dropped letters, spell exactly my word.
2. Every part, with any dropped letters put back, is in my dictionary. Those letters, every link and any ending are on my lists, whatever their case.
3. A link only ever stands between two parts: never first, last or beside another link.
4. A shortened part keeps at least three letters, and never ends the word.
5. A word has one ending at most. It comes straight after the last part, and ends the word.
6. Of the valid splits, I get one with the fewest parts, then the fewest changes, and then the longest first part, counting only its letters in the word. Each shortened part is one change, and so is an ending. So `--drop` and `--endings` change a word's answer only if it was marked without them, or now has fewer parts.
7. A word is marked only if it has no valid split, and then it's left unchanged.
8. Each line that I pass gets one line back, in the same order.
9. Either every entry of every dictionary that I name is used, as if they were one file and whatever their order, or I'm told and no word is split.
10. Byte-order marks at the start of a line of UTF-8 never change an answer.
11. `--entries` marks the same words, and shows the entries of the same parts in the same order, as I'd get without it.
12. If I cut a split word's `--entries` line at its tabs, I get only whole entries of my dictionary, letter for letter and in the same case. One has no lowercase letter only if my dictionaries have no spelling of it that has one.

## Other rules
- The items of `--links`, `--drop` and `--endings` are all read in one way, and none can contain a comma. Only a list of links is refused for beginning with "=". A list that isn't UTF-8 is refused before any word is split. If several aren't, the message names the first of those three options.
- Whitespace around a word, an entry or a list's item is dropped. Whitespace inside one counts as a letter.
- Blank or repeated entries and items are ignored, and a blank line of words gets a blank line back.
- Byte-order marks at the very start of a line are dropped before the whitespace is, so a line with nothing else on it is blank. Elsewhere in a word, and anywhere in a list's item, a mark counts as a letter.
- Only a dictionary is refused for a NUL, a tab, a CR or a mark. Words and the items of the lists may hold them.
- A line of words that isn't UTF-8 comes back with its whitespace and its marks, except for one mark at the very start of the input.
- Lines may end with LF or CR LF. A file's last line needs no line ending. Output lines end with LF.
- If several things are wrong with the dictionaries, only the first is reported: the first file in the order given, its first bad line, and the first NUL, tab, CR or mark in that entry. A line that isn't UTF-8 is reported as that, whatever else it holds.
- A dictionary that's too large is refused before any word is split, and the message names all of its files. Only whole entries count toward the 4 GB, and not shortened ones.
- A lowercase letter is one in Unicode's category Ll, so "ª" and "ⅷ" don't count. "ß" does, so `--entries` shows "STRAßE" if it's listed beside "Straße".
- The order of the links and the endings never matters, and that of `--drop` only decides which dropped letters are shown, and so which entry `--entries` shows.
- An entry may be both a part and a link. Where it stands between two parts it's a link, since that makes fewer parts. Likewise, an entry that's also an ending is an ending after the last part.
- Case is compared by Unicode's simple folding.
- A shortened part lacks just one item of `--drop`. The three letters that it must keep are code points, so a combining mark or a space inside it counts as one.
- If `--help` can't be written, the exit code is 101.
- With `-d /dev/stdin`, the words have to come from a file. Otherwise the dictionary uses up a pipe, and no words are left.
