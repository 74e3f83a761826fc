# decompound

Splits compound words into the parts in your dictionary, allowing linking letters between them. If you list them, parts may also drop letters, and the word may have an ending. It picks the split with the fewest parts, then the fewest such changes, and then the longest first part.

Build it with `stet release -o out/decompound`. Then:

    $ printf 'Stadt\nRat\nWahl\nwach\nWachs\nStube\nTube\n' > parts.txt
    $ printf 'Stadtratswahl\nWachstube\nStadtpark\n' | out/decompound -d parts.txt -l s,en
    Stadt + rat + (s) + wahl
    Wachs + tube
    ? Stadtpark

A dictionary of base forms needs `--drop` and `--endings` too:

    $ printf 'Schule\nHof\nHilfe\nMittel\nHaus\nTür\nBau\nFirma\n' > nouns.txt
    $ printf 'Schulhof\nHilfsmittel\nHaustüren\nBaufirmen\nHäuser\n' |
        out/decompound -d nouns.txt -l s --drop e,a --endings en,er
    Schul[e] + hof
    Hilf[e] + (s) + mittel
    Haus + tür + {en}
    Bau + firm[a] + {en}
    ? Häuser

For an indexer, `--entries` shows just the dictionary's entries, with a tab between them:

    $ printf 'Schulhof\nHilfsmittel\nHAUSTÜREN\nHäuser\n' |
        out/decompound -d nouns.txt -l s --drop e,a --endings en,er --entries
    Schule	Hof
    Hilfe	Mittel
    Haus	Tür
    ? Häuser

## Using it

    decompound --dictionary FILE [--dictionary FILE]... [--links LIST] [--drop LIST] [--endings LIST] [--entries] [WORDS]

- `-d`, `--dictionary`: a UTF-8 file with one part on each line. Give it at least once. The entries of all the files make one dictionary, whatever their order.
- `-l`, `--links`: the letter sequences that may join two parts, with commas between them. It can be repeated. There are none by default. A list that begins with `=` is refused, so write `-l s,en`, `-ls,en` or `--links=s,en`, and not `-l=s,en`. `=` can still be a link after a comma, as in `-l s,=` or `-l ,=`.
- `--drop`: the letters that an entry may lose at its end, listed in the same way. Such a shortened part lacks just one item of the list, keeps at least three letters, and never ends the word. If several items would restore an entry, the first that you listed is shown, as you spelled it.
- `--endings`: the letters that may follow the last part, listed in the same way. A word has one ending at most, and never after a link.
- `--entries`: show each part as its dictionary entry, and nothing else of the split. It takes no value.
- `WORDS`: a UTF-8 file with one word on each line. Without it, or with `-`, words are read from standard input and answered as they arrive.

Each line gets one line back. Without `--entries`, parts keep the word's own spelling, dropped letters follow their part in square brackets, links are in parentheses, an ending is in braces, and a word that can't be split is printed after `? `. Case is ignored in any alphabet, letter for letter and with no rules for a particular language, so "SS" doesn't match "ß", and Turkish "I" doesn't match "ı". If you need both "Fußball" and "FUSSBALL" split, add "Fuss" beside "Fuß" in the dictionary. A word that's in the dictionary itself comes back whole, as one part.

Text isn't normalized. If the dictionary writes "Tür" with "u" and a combining mark, a "Haustür" with an ordinary "ü" is marked, though the two look the same, and so it is the other way around. So bring the dictionaries, the three lists and the words to one normal form first, such as NFC.

Each shortened part is one change, and so is an ending. Changes only count between splits with equally few parts, so "Tagebuch" stays `Tag + (e) + buch` and doesn't become `Tage[n] + buch`. A part's length is that of its letters in the word. The two lists change a word's answer only if it was marked without them, or now has fewer parts.

Letters that change inside a part, as from "Haus" to "Häuser", aren't handled. Nor does the tool know which entry really takes which ending, or drops which letters, so above it would also split "Hofen" as `Hof + {en}`.

The lines of output aren't escaped, so without `--entries` they can be ambiguous if an entry, a link or an ending has a `+`, a parenthesis, a square bracket or a brace in it, or an entry begins with `?`. Then "A + B" may be one part or two, "(s)" a part or a link, "Schul[e]" a whole part or a shortened one, "{en}" a part or an ending, and "? A" a part or a marked word. Without such entries, links and endings, each line can be read in just one way.

With `--entries`, the split is the same, but its line has one entry for each part, in the word's order, with a single tab between them. Each is spelled as the dictionary spells it, whatever the case of the word, and without its leading byte-order marks or the whitespace around it. A shortened part is shown as the entry that its dropped letters restore, and links and the ending are left out, so the line needn't spell the word. Marked words, blank lines, messages and exit codes are the same as without the option. Each tab in a split word's line stands between two whole entries. Nothing is escaped here either, so an entry that begins with `?` can make a line look like a marked word.

Of entries that differ only in case, one that has a lowercase letter, in any alphabet, beats one that has none. Otherwise the one that sorts first by Unicode code points is shown. So "Essen" beats both "ESSEN" and "essen", and "mit" beats "MIT". An entry that's only listed in capitals, like "EU", is shown that way. The word's own case has no say, and the tool can't know which entry was meant: with both listed, the verb "essen" is shown as "Essen", and the name "MIT" as "mit".

Byte-order marks at the very start of a line are dropped, in dictionaries and in words, so lists that each begin with one can be joined. A dictionary is refused if a line isn't UTF-8, or if an entry, without its leading marks and the whitespace around it, still holds a NUL, a tab, a CR or a byte-order mark. No word is split then, and the message names the file, its first such line and what was found:

    decompound: "old-mac.txt": line 1 of the dictionary has a CR in its entry

That catches a column after a tab, lines that end in CR alone, and most UTF-16. Other encodings aren't guessed at, so a file in one that happens to pass this rule is read as UTF-8, and its entries won't match. Words and the items of the three lists aren't refused for a NUL, a tab, a CR or a mark.

Other columns aren't guessed at either, since "km/h" and "New York" are good entries. A line like "Stadt/N" or "Stadt 12" is taken whole, and doesn't match "Stadt", so cut such columns off first.

The exit code is 0 even if some words can't be split. It's 1 if a word isn't UTF-8: that line is reported and marked, and the rest are still split. It's 2 for a wrong option, a file that can't be read, a dictionary that's refused, or answers that can't be written. If the reader of a pipe goes away, as with `| head`, the tool ends quietly with 141.

A dictionary of 400,000 parts has taken from 350 MB to 2.7 GB of memory. It takes more the longer its entries are in bytes, and the more alphabets they use. These were measured at about that size, and the random entries had 4 to 12 letters:

| Entries | Memory | Loading | Loading and a million words |
|-|-:|-:|-:|
| Real words in Latin letters | 450 MB | 1 s | 12 s |
| Real words, half of them in other scripts | 1.7 GB | 3 s | 17 s |
| Real words, nearly all in many other scripts | 2.2 GB | 4 s | 22 s |
| Random German letters | 450 MB | 1 s | 6 s |
| Random Cyrillic letters | 750 MB | 2 s | 9 s |
| Random Thai letters | 1.4 GB | 3 s | 16 s |
| Random Korean syllables | 2.7 GB | 5 s | 21 s |

A dictionary is refused if searching it would take over 4 GB, counting all of its files together. That limit is on the search tables alone, so the whole tool can take more: 800,000 Korean and Thai entries were accepted, and took 4.5 GB.

A handful of items in `--drop` and `--endings` about doubles those times, and up to doubles the memory, depending on how many entries can be shortened. `--entries` adds up to three seconds and about 50 MB. A word's time grows with the total length of all the parts found in it, so entries that overlap themselves, like a run of 400,000 "a"s, can make one huge word take seconds.

## What's proved
These hold for every word and dictionary, and all lists of links, letters to drop and endings:
- An answer is either a split, or `? ` and the unchanged word. A word with no valid split is always marked.
- A split's parts, links and ending, in order and without the dropped letters, spell exactly the word, and are written as shown above.
- Each link has a part on both sides. An ending comes straight after a part, and ends the word. A shortened part keeps at least three characters, and never ends the word.
- Every part, with any dropped letters put back, is in the dictionary, and those letters, every link and any ending are on their lists, ignoring case. This is checked on every word: if the search reports a match that isn't there, the tool stops.
- The dropped letters that are shown are the first item of the list that restores an entry, spelled as it's listed.
- With `--entries`, a split word's line has only entries of the dictionary, letter for letter and in the same case, with tabs between them. No tab stands anywhere else in that line.
- With and without `--entries`, the same words are marked, and the entries are those of the same parts, in the same order. A shortened part's entry is the one that its dropped letters restore.
- `--entries` shows an entry with no lowercase letter only if the dictionary has no spelling of it that has one. Of the spellings that this leaves, it shows the one that sorts first, whatever their order.
- Each line that's read gets one answer before the next is read, until the input ends or reading or writing fails. The answer is the one for that line, and has no line feed in it.
- No word is split until every dictionary that's named has been read to its end. The splitting code is given every entry that was read, and no others.
- A dictionary's line is refused if it isn't UTF-8, or if its entry holds a NUL, a tab, a CR or a byte-order mark, and for no other reason. No word is split then.
- Byte-order marks at the start of a line of UTF-8 never change the word or the entry that's taken from it.
- No index, offset or count in this program's own code goes out of range, unless the count of lines passes 2^63.

The next four are proved only on the assumption that the search finds every part, link and ending that occurs in a word. The search is src/search.stet and the library multi_search, and that assumption is only tested.
- A word is marked only if it has no valid split.
- No valid split has fewer parts than the chosen one. None with as few has fewer changes, and none with as few of both has a longer first part.
- If splits still tie, the first place where they differ decides: no link beats a link, a shorter link beats a longer one, and a longer part beats a shorter one.
- `--drop` and `--endings` change a word's answer only if it was marked without them, or now has fewer parts.

In all of these rules, the lists are the ones that the splitting code is given. That they're the ones you typed after `--links`, `--drop` and `--endings`, with or without `--entries`, is only tested. So are cutting the files into lines and printing the answers. "Case", "lowercase letter" and "whitespace" mean what Stet's unicode library says. Nothing is proved about time or memory.

## What's only tested
- That the search misses no match. It's compared with trying each entry at each offset, for small and large sets of entries.
- That each match is found only once, however often its entry is repeated.
- Which letters differ only in case, which are lowercase, and that text isn't normalized.
- That a dictionary with no bad line is accepted, unless it's too large.
- That several dictionaries give the very same answers as one with all their entries, in any order, even where splits tie.
- That a refusal names the right file, the first bad line and what was found there.
- Reading the options, refusing a list of links that begins with `=`, and getting each list and the file of words to the splitting code.
- Cutting the dictionaries and the words into lines, and printing each answer with its line feed and nothing else.
- Exit codes, including those for answers that can't be written and for a dictionary that's too large, and large inputs.

Whole answers, with and without `--entries`, are also compared with a model that tries every split.
