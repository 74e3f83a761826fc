# Reviews

## 2027-01-07, of 5a83bb0
**No bug found.**

### What was tried, on the built program
- The 23 given cases, which all pass.
- 75,000 drawn words on 1,500 dictionaries, with and without `--entries`, against a new model that tries every split. They had many ties, all three lists, two files, and letters whose size changes with their case. No answer differed.
- 2,890 pairs of letters that differ in case. Only "ı" and "I" stay apart, as README.md says.
- Marks, CRs and UTF-16 in both kinds of file, a file cut inside a letter, lines across buffer boundaries, 100,000 lines that aren't UTF-8, and a word of 100 MB.
- Odd options and file names, symbolic links, named pipes, 5,000 dictionaries, a dictionary emptied while in use, closed streams, piping the tool into itself, and appending its answers to the file that it's reading.
- 400,000 made-up entries and a million words, in five scripts: 4 to 14 s. The German-like set took 11 s with `--drop`, `--endings` and `--entries`.

### For the owner to decide
None of these breaks a rule, but each could hurt a user. All but the last give exit code 0 and no message.
1. **One entry in capitals changes what's indexed for every word that has it.** With "Haus" and "HAUS" in the dictionaries, `--entries` gives `HAUS` even for the word "Haus". With "mit", "MIT" and "Arbeit", "mitarbeit" gives `MIT` and `Arbeit`. This is the open question in NOTES.md.
2. **Text isn't normalized, and README.md only says so in its list of tests.** If the dictionary writes "Tür" as "u" and a combining mark, an ordinary "Haustür" is marked. That mark also counts toward a shortened part's three letters: with "üben", "Platz" and `--drop en`, "Übplatz" is marked, but it gives `Üb[en] + platz` if the word and the entry both use the combining mark. Should text be normalized?
3. **`-l=s,en` lists the links "=s" and "en".** With Stadt, Rat and Wahl, "Stadtratswahl" is then marked. That's usual for a one-letter option, but `--links=s,en` works, and `-d=FILE` is refused with a hint. Should `-l=` be refused too?
4. **A dictionary with a second column matches nothing.** With the lines "Stadt/N" and "Rat/S", or with a tab and a count after each entry, "Stadtrat" is marked. Should README.md warn of that?
5. **Memory can be well above README.md's "350 to 850 MB" for 400,000 parts.** German-like entries took 346 MB, but Cyrillic took 1.1 GB, Korean with the Latin letters and digits 1.4 GB, Thai 1.7 GB, and a mix of the four 1.9 GB. The German-like, Cyrillic and Thai lists together, 1.2 million entries, are refused for the 4 GB limit, which only NOTES.md gives. These entries were random, so real ones, which share more beginnings, should need less.

The owner has already accepted these, and they behave as described: ambiguous lines, "SS" and "ß", `-d /dev/stdin` using up the words, and lists of words in UTF-16 or with CR alone coming back marked.
