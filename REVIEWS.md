# Reviews

## 2027-01-07, of 5a83bb0
**No bug found.**

### What was tried, on the built program
- The 23 given cases, which all pass.
- 75,000 drawn words on 1,500 dictionaries, with and without `--entries`, against a new model that tries every split. They had many ties, all three lists, two files, and letters whose size changes with their case. No answer differed.
- 2,890 pairs of letters that differ in case. Only "ı" and "I" stay apart, as README.md says.
- Marks, CRs and UTF-16 in both kinds of file, a file cut inside a letter, lines across buffer boundaries, 100,000 lines that aren't UTF-8, and a word of 100 MB.
- Odd options and file names, symbolic links, named pipes, 5,000 dictionaries, a dictionary emptied while in use, closed streams, piping the tool into itself, and appending its answers to the file that it's reading.
- 400,000 made-up entries and a million words, in five scripts: 4 to 14 s. The German-like set took 11 s with `--drop`, `--endings` and `--entries`.

### For the owner to decide
None of these breaks a rule, but each could hurt a user. All but the last give exit code 0 and no message.
1. **One entry in capitals changes what's indexed for every word that has it.** With "Haus" and "HAUS" in the dictionaries, `--entries` gives `HAUS` even for the word "Haus". With "mit", "MIT" and "Arbeit", "mitarbeit" gives `MIT` and `Arbeit`. This is the open question in NOTES.md.
2. **Text isn't normalized, and README.md only says so in its list of tests.** If the dictionary writes "Tür" as "u" and a combining mark, an ordinary "Haustür" is marked. That mark also counts toward a shortened part's three letters: with "üben", "Platz" and `--drop en`, "Übplatz" is marked, but it gives `Üb[en] + platz` if the word and the entry both use the combining mark. Should text be normalized?
3. **`-l=s,en` lists the links "=s" and "en".** With Stadt, Rat and Wahl, "Stadtratswahl" is then marked. That's usual for a one-letter option, but `--links=s,en` works, and `-d=FILE` is refused with a hint. Should `-l=` be refused too?
4. **A dictionary with a second column matches nothing.** With the lines "Stadt/N" and "Rat/S", or with a tab and a count after each entry, "Stadtrat" is marked. Should README.md warn of that?
5. **Memory can be well above README.md's "350 to 850 MB" for 400,000 parts.** German-like entries took 346 MB, but Cyrillic took 1.1 GB, Korean with the Latin letters and digits 1.4 GB, Thai 1.7 GB, and a mix of the four 1.9 GB. The German-like, Cyrillic and Thai lists together, 1.2 million entries, are refused for the 4 GB limit, which only NOTES.md gives. These entries were random, so real ones, which share more beginnings, should need less.

The owner has already accepted these, and they behave as described: ambiguous lines, "SS" and "ß", `-d /dev/stdin` using up the words, and lists of words in UTF-16 or with CR alone coming back marked.

## 2027-01-07, second review, of 14828c6
**No bug found.** This one looked where the review above didn't.

### What was tried, on the built program
- Real words from the translated messages of 110 locales: 165,000 words and compounds of them, with all three lists, with and without `--entries`, against a new model. No answer differed.
- The largest dictionary of mostly real words that's accepted, 901,282 entries, with 200 items in `--drop` and `--entries`. All 12,500 answers matched the model, and one more entry is refused. A refusal of 110 files names them all.
- Live use: a terminal and Ctrl-D, sockets, non-blocking pipes, a mark, a letter or a CR LF that arrives in pieces, signals, and pauses of 400 s in the dictionary, the words and the reader of the answers.
- Standard error full or closed, limits on file size and open files, a deleted working folder, several bad dictionaries at once, and list items that begin with a dash.
- Speed: dictionaries that are sorted, reversed, doubled or all one word in different cases, and 20 million words in one stream. With 5,000 items in each list, 400,000 entries and a million words took 41 s.

### For the owner to decide
None of these breaks a rule, but each could hurt a user. All end with exit code 0 and no warning.
1. **`-d *.txt` with two files takes the second for the words.** With Stadt and Rat in general.txt, and Wahl and Park in trade.txt, piping words into `decompound -d *.txt` prints `? Wahl` and `? Park`, and never reads the pipe. That follows the usage line. Should README.md say that each file needs its own `-d`?
2. **Greek in capitals, and the Turkish dotted "İ", are marked.** Greek capitals normally lose their accents, so with "λόγος" listed, "ΛΟΓΟΣ" is marked and only "ΛΌΓΟΣ" matches. With "İstanbul" and "Spor", "istanbulspor" is marked. Both follow from simple folding, but README.md says "in any alphabet", and names only "ß" and "ı". Should it name these too?
3. **An invisible character gets a word marked.** Text from web pages often has soft hyphens (U+00AD) just where the parts meet. "Stadtrat" with one, or with a zero-width space after it, is marked, and its line looks like an ordinary word's. Listing the soft hyphen as a link works for that word. Should such characters be ignored?
4. **A hyphen as the first link leads to point 3 of the review above.** `-l -,s` is refused with "a value that starts with a dash has to be joined to it". If the user then writes `-l=-,s`, the link is "=-", and "Stadt-rat" is marked. `--links=-,s` and `-l-,s` work.
5. **Real entries can need as much memory as random ones,** against what point 5 above expected. 400,000 real words from many scripts took 2.2 GB, where README.md says 350 to 850 MB. Real words in one alphabet were small: 259,000 in Latin letters took under 150 MB.
6. **One long line takes about 150 times its size in memory.** A million words with CR alone between them (26 MB) come back as one marked line, as the owner has accepted, but that took 4.1 GB, against 374 MB with LF. A list a few times larger could use up a machine's memory.
