# Notes

## Open questions about the spec
None.

## Rules that must always hold
1. The parts, the links and any ending, in order and without the dropped letters, spell exactly my word. With `--entries` that's still true of the split, but its line needn't spell the word.
2. Every part, with any dropped letters put back, is in my dictionary. Those letters, every link and any ending are on my lists, whatever their case.
3. A link only ever stands between two parts: never first, last or beside another link.
4. No valid split has fewer parts than the one I get, and none with as few has fewer changes. Each shortened part is one change, and so is an ending.
5. Among the splits with the fewest parts and changes, I get one with the longest first part, counting only its letters in the word.
6. A word is marked only if it has no valid split, with or without changes, and then it's left unchanged.
7. Each line that I pass gets one line back, in the same order.
8. Several dictionaries give the same answers as one that has all of their entries, whatever their order.
9. Byte-order marks at the start of a line of UTF-8 never change an answer.
10. Either every entry of every dictionary that I name is used, or I'm told and no word is split.
11. A shortened part keeps at least three letters, and never ends the word.
12. A word has one ending at most. It comes straight after the last part, and ends the word.
13. `--drop` and `--endings` change a word's answer only if it was marked without them, or now has fewer parts.
14. Everything that `--entries` shows for a split word is an entry of my dictionary, letter for letter and in the same case.
15. With and without `--entries`, the same words are marked, and the entries are those of the same parts, in the same order.
16. `--entries` shows an entry with no lowercase letter only if my dictionaries have no spelling of it that has one.
17. With `--entries`, each tab in a split word's line stands between two whole entries.

## Other rules
- The items of `--drop` and `--endings` are read as links are, so what's said here of a link's whitespace, marks, commas and encoding goes for them too. But those two lists may begin with "=". Blank or repeated ones are ignored.
- Whitespace around a word, a part or a link is dropped. Whitespace inside one counts as a letter, except that a part can't hold a tab or a CR.
- Blank or repeated parts and links are ignored, and a blank line of words gets a blank line back.
- Byte-order marks at the very start of a line are dropped before the whitespace is, in dictionaries and in words. A line with nothing else on it is blank. Elsewhere in a word, and anywhere in a link, a mark counts as a letter.
- A line of words that isn't UTF-8 comes back with its whitespace and its marks, except for one mark at the very start of the input.
- Lines may end with LF or CR LF. A file's last line needs no line ending. Output lines end with LF.
- If several things are wrong with the dictionaries, only the first is reported: the first file in the order given, its first bad line, and the first NUL, tab, CR or mark in that entry. A line that isn't UTF-8 is reported as that, whatever else it holds.
- A dictionary that's too large is refused before any word is split, and the message names all of its files. The tables for shortened parts don't count toward the 4 GB, so `--drop` gets no dictionary refused.
- Case is compared by Unicode's simple folding, so "Maße" and "Masse" stay apart.
- A lowercase letter is one in Unicode's category Ll, so "ª" and "ⅷ" don't count. "ß" does, so `--entries` shows "STRAßE" if it's listed beside "Straße".
- If splits also tie on the first part, the one with the fewest linking letters after that part wins, and the rest of the word is chosen by the same rules. The order of the entries, the links and the endings never matters, and that of `--drop` only decides which dropped letters are shown.
- An entry may be both a part and a link. Where it stands between two parts it's a link, since that makes fewer parts. Likewise, an entry that's also an ending is an ending after the last part.
- The three letters that a shortened part must keep are Unicode code points, so a combining mark or a space inside it counts as one.
- A link can't contain a comma. One that isn't UTF-8 is refused before any word is split. If several lists aren't, the message names the first of `--links`, `--drop` and `--endings`.
- If `--help` can't be written, the exit code is 101.
- With `-d /dev/stdin`, the words have to come from a file. Otherwise the dictionary uses up a pipe, and no words are left.
