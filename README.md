# decompound

Languages like German glue words together, so a search for "Wahl" misses "Stadtratswahl". decompound splits such compounds into the parts in your dictionary, for a search indexer or a spelling tool to use.

## Splitting words

Build the tool, and give it a dictionary with one part on each line. `-l` lists the linking letters that may stand between two parts.

    $ stet release -o out/decompound
    $ printf 'Stadt\nRat\nWahl\nwach\nWachs\nStube\nTube\n' > parts.txt
    $ printf 'Stadtratswahl\nWachstube\nStadtpark\n' | out/decompound -d parts.txt -l s,en
    Stadt + rat + (s) + wahl
    Wachs + tube
    ? Stadtpark

Each line gets one line back. Case is ignored, and the parts keep the word's own spelling. Links are in parentheses, and a word that can't be split is marked with `? `.

The split with the fewest parts wins, so a word that's in the dictionary comes back whole. A tie goes to the longest first part.

### If your dictionary has only base forms

`--drop` lists the letters that a part may lose at its end, which are shown in square brackets. `--endings` lists those that may follow the last part, which are shown in braces.

    $ printf 'Schule\nHof\nHilfe\nMittel\nHaus\nTür\nBau\nFirma\n' > nouns.txt
    $ printf 'Schulhof\nHilfsmittel\nHaustüren\nBaufirmen\n' |
        out/decompound -d nouns.txt -l s --drop e,a --endings en,er
    Schul[e] + hof
    Hilf[e] + (s) + mittel
    Haus + tür + {en}
    Bau + firm[a] + {en}

Each shortened part is one change, and so is an ending. Of the splits with the fewest parts, one with the fewest changes wins, and only then does the first part's length count.

### If you're feeding an indexer

`--entries` shows just the dictionary's entry for each part, with tabs between them.

    $ printf 'Schulhof\nHilfsmittel\nHAUSTÜREN\nHäuser\n' |
        out/decompound -d nouns.txt -l s --drop e,a --endings en,er --entries
    Schule	Hof
    Hilfe	Mittel
    Haus	Tür
    ? Häuser

## Options and exit codes

    decompound --dictionary FILE [--dictionary FILE]... [--links LIST] [--drop LIST] [--endings LIST] [--entries] [WORDS]

- `-d` or `--dictionary` names a UTF-8 file of parts. If you repeat it, the files make one dictionary.
- `-l` or `--links`, `--drop` and `--endings` each take a list with commas between its items, and may be repeated. The lists are empty by default.
- `WORDS` is a UTF-8 file with one word on each line. Without it, or with `-`, words are read from standard input and answered as they arrive.

The exit code is 0 even if some words can't be split. It's 1 if a word isn't UTF-8, in which case that line is reported and marked, and the rest are still split. It's 2 for a wrong option, a file that can't be read, a refused dictionary, or answers that can't be written. If the reader of a pipe goes away, as with `| head`, the tool ends quietly with 141.

## Limits

### The command line
- Each dictionary needs its own `-d`, so `-d *.txt` takes a second file for the words.
- A list of links can't begin with `=`, so write `-l s,en` or `--links=s,en`, and not `-l=s,en`. To list `=` as a link, put it after a comma.

### Dictionaries
- A dictionary is refused if a line isn't UTF-8, or has a NUL, a tab, a CR or a byte-order mark inside its entry. The message names the file and the line, and no word is split. That catches a column after a tab, lines that end in CR alone, and most UTF-16.
- Other encodings aren't guessed at. A file in one that passes that rule is read as UTF-8, and its entries won't match.
- Other columns aren't guessed at either, since "km/h" and "New York" are good entries. A line like "Stadt/N" or "Stadt 12" doesn't match "Stadt", so cut such columns off first.

### Letters
- Case is ignored letter for letter, with no rules for a particular language. "SS" doesn't match "ß", so list "Fuss" beside "Fuß" if you need "FUSSBALL" split. Greek capitals without their accents don't match an entry that has accents. Turkish "I" doesn't match "ı", and "i" doesn't match "İ".
- Text isn't normalized, so "ü" doesn't match "u" with a combining mark. Bring the dictionaries, the lists and the words to one normal form first, such as NFC.
- A soft hyphen or a zero-width space counts as a letter, so it can get an ordinary-looking word marked.
- Letters that change inside a part, as from "Haus" to "Häuser", aren't handled.
- The tool doesn't know which entry really takes which ending or drops which letters, so above it would also split "Hofen" as `Hof + {en}`.

### Output
- Nothing is escaped. A line can be ambiguous if an entry, a link or an ending has a `+`, a parenthesis, a square bracket or a brace in it, or if an entry begins with `?`. Only the last of those matters with `--entries`.
- If entries differ only in case, `--entries` can't know which was meant. It always shows the same one, so with both listed, the verb "essen" is shown as "Essen", and the name "MIT" as "mit".

### Memory and time
A dictionary of 400,000 parts has taken from 350 MB to 2.7 GB. It takes more the longer its entries are in bytes, and the more alphabets they use. These were measured at about that size, and the random entries had 4 to 12 letters:

| Entries | Memory | Loading | Loading and a million words |
|-|-:|-:|-:|
| Real words in Latin letters | 450 MB | 1 s | 12 s |
| Real words, half of them in other scripts | 1.7 GB | 3 s | 17 s |
| Real words, nearly all in many other scripts | 2.2 GB | 4 s | 22 s |
| Random German letters | 450 MB | 1 s | 6 s |
| Random Cyrillic letters | 750 MB | 2 s | 9 s |
| Random Thai letters | 1.4 GB | 3 s | 16 s |
| Random Korean syllables | 2.7 GB | 5 s | 21 s |

- A dictionary is refused if its search tables would take over 4 GB, counting all of its files. The whole tool can take more: 800,000 Korean and Thai entries were accepted, and took 4.5 GB.
- A handful of items in `--drop` and `--endings` about doubles those times, and up to doubles the memory. `--entries` adds up to three seconds and about 50 MB.
- One very long line can take about 150 times its size in memory.
- A word's time grows with the total length of the parts found in it. So entries that overlap themselves, like a run of 400,000 "a"s, can make one huge word take seconds.

NOTES.md has the rules for rarer cases.

## What's proved
These hold for every word, dictionary and list:
- An answer is either a split, written as shown above, or the unchanged word with its marker. A word with no valid split is always marked.
- A split's parts, links and ending, without the dropped letters, spell exactly the word.
- Each link has a part on both sides. An ending follows a part and ends the word. A shortened part keeps at least three characters, and never ends the word.
- The dropped letters that are shown are the first item of `--drop` that restores an entry, spelled as it's listed.
- Every part, with any dropped letters put back, is in the dictionary, and every link and ending is on its list, ignoring case. This is checked on every word: if the search reports a match that isn't there, the tool stops.
- `--entries` marks the same words, and shows the entries of the same parts in the same order. Cutting a split word's line at its tabs gives only whole entries, spelled as the dictionary spells them.
- Of entries that differ only in case, `--entries` shows one with a lowercase letter if there is one, and of those left, the first by code points.
- Each line that's read gets its own answer, with no line feed in it, before the next is read, until the input ends or reading or writing fails.
- No word is split until every dictionary has been read to its end, and then it's by just their entries. A line of one is refused just if it isn't UTF-8, or its entry holds a NUL, a tab, a CR or a byte-order mark.
- Byte-order marks at the start of a line of UTF-8 never change its word or its entry.
- No index, offset or count in this program's own code goes out of range, unless a file has 2^63 lines.

The next four assume that the search finds every part, link and ending in a word, which is only tested:
- A word is marked only if it has no valid split.
- No valid split has fewer parts than the chosen one. None with as few has fewer changes, and none with as few of both has a longer first part.
- If splits still tie, the first place where they differ decides: no link beats a link, a shorter link beats a longer one, and a longer part beats a shorter one.
- `--drop` and `--endings` change a word's answer only if it was marked without them, or now has fewer parts.

"Case", "lowercase letter" and "whitespace" mean what Stet's unicode library says. Nothing is proved about time or memory.

## What's only tested
- The search finds every match, and finds it once. It's compared with trying each entry at each offset.
- The options are read rightly, and the splitting code gets the lists and the words that you gave.
- Files are cut into lines rightly, and each answer is printed with its line feed and nothing else.
- Letters match, and count as lowercase, as this page says.
- A dictionary with no bad line is accepted unless it's too large, and a refusal names the right file, line and cause.
- Several dictionaries give the very same answers as one with all their entries, in any order.
- The exit codes are those above, and large inputs get the right answers.

Whole answers, with and without `--entries`, are also compared with a model that tries every split. `stet prove --thorough` and `stet test --thorough --scripts` run all of these checks.
