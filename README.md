# decompound

Splits compound words into the parts in your dictionary, allowing linking letters between them. It picks the split with the fewest parts, and of those the one with the longest first part.

Build it with `stet release -o out/decompound`. Then:

    $ printf 'Stadt\nRat\nWahl\nwach\nWachs\nStube\nTube\n' > parts.txt
    $ printf 'Stadtratswahl\nWachstube\nStadtpark\n' | out/decompound -d parts.txt -l s,en
    Stadt + rat + (s) + wahl
    Wachs + tube
    ? Stadtpark

## Using it

    decompound --dictionary FILE [--links LIST] [WORDS]

- `-d`, `--dictionary`: a UTF-8 file with one part on each line.
- `-l`, `--links`: the letter sequences that may join two parts, with commas between them. It can be repeated. There are none by default.
- `WORDS`: a UTF-8 file with one word on each line. Without it, or with `-`, words are read from standard input and answered as they arrive.

Each line gets one line back. Parts keep the word's own spelling, links are in parentheses, and a word that can't be split is printed after `? `. Case is ignored in any alphabet, letter for letter, so "SS" doesn't match "ß". A word that's in the dictionary itself is one part.

The exit code is 0 even if some words can't be split. It's 1 if a word isn't UTF-8: that line is reported and marked, and the rest are still split. It's 2 for a wrong option, a file or dictionary that can't be read, or output that can't be written.

A dictionary of 400,000 parts takes about a second to load and 350 MB of memory, and a million words then take about six seconds.

## What's proved
Given the places where parts and links were found in a word, and whenever an answer is returned:
- The pieces of a split, in order, spell exactly the word.
- Each piece is one that was found, and each link has a part on both sides.
- No valid split of those pieces has fewer parts, and none with as few has a longer first part.
- A split is chosen whenever those pieces allow one.

## What's only tested
- Finding the parts and links: that every occurrence is found, whatever its case, and nothing else is. It's compared with trying every stretch of the word.
- Further ties, and the printed line. They're compared with a model that tries every split.
- Options, reading files, exit codes and large inputs.

Indexes and offsets that aren't proved to be in range are checked at run time.
