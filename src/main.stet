// decompound --dictionary FILE [--links LIST] [WORDS]
//
// Reads a dictionary, and then answers each line of words as it arrives.
must be proved

import cli
import io
import unicode
import ./lexicon { Lexicon }
import ./search
import ./splitter

// Splits compound words into the fewest dictionary parts.
data Options {
  dictionary: cli.File,    // the parts, one on each line
  links: List<Text>,       // letters that may join two parts, with commas between, as in s,en
  words: cli.FileOrDash?,  // the words, one on each line (default: standard input)
}

Options is cli.Cli {
  dictionary as "-d --dictionary FILE", links as "-l --links LIST", words as "WORDS"
}

data NotUtf8 { line_number: Int }

fn read_dictionary(path: Path) -> List<Text> {
  var entries = List<Text>()
  io.reader(path).each_line(line => {
    entries.push(line.utf8() else fail NotUtf8 { line_number: entries.size + 1 })
  })

  entries
}

// Prints one line for each line of the input, and returns whether all of them were UTF-8.
fn split_lines(lexicon: Lexicon, take input: io.Reader) -> Bool {
  var line_number = 0, is_all_text = true
  io.with_stdout(print => {
    while input.read_line() is some(line) {
      line_number += 1
      if line.utf8() is some(text) {
        word = unicode.trim(text)
        if not word.is_empty() { print(splitter.describe(lexicon, word)) }
      } else {
        // One damaged line shouldn't cost an indexer the rest of its list.
        Log.line("decompound: line {line_number} of the words isn't UTF-8")
        is_all_text = false
        print(concat([splitter.marker, line]))
      }

      print("\n")
    }
  })

  is_all_text
}

fn run(options: Options) -> u8 {
  input = io.reader_or_stdin(options.words?.path())
  links = options.links.flat_map(list => list.split(',').map(link => copy link))
  lexicon = Lexicon(read_dictionary(options.dictionary.path()), links)
  if split_lines(lexicon, input) { 0 } else { 1 }
}

fn main() -> u8 {
  options = cli.read<Options>("decompound") catch e { return cli.report(e) }
  run(options) catch e {
    match e {
      io.Error(reason) => io.report(2, "decompound: {reason}")
      NotUtf8(bad) =>
        io.report(2, "decompound: line {bad.line_number} of the dictionary isn't UTF-8")
      search.TooLarge(_) =>
        io.report(2, "decompound: the dictionary is too large: searching it would take over 4 GB")
    }
  }
}
