// decompound --dictionary FILE [--dictionary FILE]... [--links LIST] [--drop LIST]
//   [--endings LIST] [--entries] [WORDS]
//
// Reads the dictionaries, and then answers each line of words as it arrives.
must be proved
must only panic explicitly

import cli
import io
import system
import unicode
import ./answers { View }
import ./lexicon { Lexicon }
import ./lines { Entry }
import ./search
import ./spellings { Spellings }

// `-l=s,en` has the value "=s,en", which would silently lose the link "s".
type LinkList = Text
  where not it.starts_with("="),
    "the list can't begin with =. Write --links=s,en or -l s,en. To list = as a link, put it after a comma, as in -l ,="

// Splits compound words into the fewest dictionary parts.
data Options {
  dictionaries: List<cli.File>,  // the parts, one on each line (required)
  links: List<LinkList>,         // letters that may join two parts, with commas between, as in s,en
  drops: List<Text>,             // letters that a part may lose at its end, as in e,en
  endings: List<Text>,           // letters that may follow the last part, as in n,en,er
  shows_entries: Bool,           // show just each part's dictionary entry, with tabs between
  words: cli.FileOrDash?,        // the words, one on each line (default: standard input)
} where dictionaries.size > 0, "--dictionary is needed"

Options is cli.Cli {
  dictionaries as "-d --dictionary FILE",
  links as "-l --links LIST",
  drops as "--drop LIST",
  endings as "--endings LIST",
  shows_entries as "--entries",
  words as "WORDS"
}

type DamagedDictionary { file: Text, line_number: Int, damage: lines.Damage }
type ListNotUtf8 { option: Text }

fn read_dictionary(path: Path) -> List<Entry> {
  // Unless it fails, the file is read to its end, and no line's entry is left out.
  claim before io.Reader.read_line(reader, _) { reader.name == path.display() }
  claim if succeeds { last io.Reader.read_line returned none }
  claim if succeeds {
    every io.Reader.read_line returned outcome {
      if outcome is some(line) {
        any entry in result { lines.lists_entry(line, entry) }
      }
    }
  }

  // It adds no entry of its own.
  claim if succeeds {
    every entry in result {
      any io.Reader.read_line returned some(line) { lines.lists_entry(line, entry) }
    }
  }

  // It gives up just on a failed read or a damaged line, and has no other way to use up the file.
  claim fails == (io.reader failed _ or io.Reader.read_line failed _ or lines.entry failed _)
  claim before lines.entry(judged) {
    last io.Reader.read_line returned some(line) and judged == line
  }

  claim never uses files except [io.reader, io.Reader.read_line]
  claim never uses Stdin except [io.Reader.read_line]

  var input = io.reader(path), entries = List<Entry>(), line_number = 0
  while input.read_line() is some(line) {
    line_number += 1
    entry = lines.entry(line) catch damage {
      fail DamagedDictionary { file: path.display(), line_number, damage }
    }

    entries.push(entry)
  }

  entries
}

fn read_dictionaries(files: [cli.File]) -> List<Entry> {
  // Unless it fails, each file is read in turn, and the result has just the entries of them all.
  claim before read_dictionary(path) {
    files.get(read_dictionary.calls.size) is some(file) and identical(path, file.path())
  }

  claim fails == (read_dictionary failed _)
  claim if succeeds { read_dictionary.calls.size == files.size }
  claim if succeeds {
    every entry: Entry {
      result.has(entry) == any read_dictionary returned listed { listed.has(entry) }
    }
  }

  var entries = List<Entry>()
  for file in files { entries.append(read_dictionary(file.path())) }
  entries
}

// Returns the items of a list whose option may have been repeated.
fn parse_list(option: Str, arguments: [Text]) -> List<Text> {
  arguments.flat_map(argument => {
    // An argument is always text, because any bytes that aren't UTF-8 have been escaped.
    list = system.raw_name_bytes(argument).into_text() else fail ListNotUtf8 { option }
    list.split(',').map(item => copy item)
  })
}

// Whether `answer` is what a line of words should get back. No real line is too long for `utf8`,
// but a proof's lists have no limit.
spec fn is_answer_to(line: [u8], answer: [u8], view: View) -> Bool {
  if line.size > Size.max_items() { return false }
  text = line.utf8() else return answer == "? ".bytes + line
  word = unicode.trim(lines.after_marks(text))
  if word.is_empty() { return answer.size == 0 }
  answers.is_answer_for(answer, view, word)
}

// Claims can't name a callback's calls, so all output has to go through here.
fn print_line(answer: [u8], print: fn([u8]) fails io.Error) {
  print(answer)
  print("\n")
}

// Prints one line for each line of the input, and returns whether all of them were UTF-8.
fn split_lines(view: View, edit input: io.Reader, print: fn([u8]) fails io.Error) -> Bool {
  claim before print_line(answer, _) {
    last io.Reader.read_line returned some(line) and is_answer_to(line, answer, view)
  }

  claim before print_line(answer, _) { not answer.has('\n') }

  // Each line is answered once, before the next is read, until the input ends.
  claim before io.Reader.read_line(_, _) { print_line.calls.size == io.Reader.read_line.calls.size }
  claim before print_line(_, _) { print_line.calls.size + 1 == io.Reader.read_line.calls.size }
  claim if succeeds { last io.Reader.read_line returned none }

  // It gives up just when a read or a write fails, and has no other way to use up the input.
  claim fails == (io.Reader.read_line failed _ or print_line failed _)
  claim never uses files except [io.Reader.read_line]
  claim never uses Stdin except [io.Reader.read_line]

  var line_number = 0, is_all_text = true
  while input.read_line() is some(line) {
    line_number += 1
    if line.utf8() is some(text) {
      word = lines.content(text)
      prove not word.has('\n')
      print_line(if word.is_empty() { "" } else { answers.describe(view, word) }, print)
    } else {
      // One damaged line shouldn't cost an indexer the rest of its list.
      Log.line("decompound: line {line_number} of the words isn't UTF-8")
      is_all_text = false
      print_line(concat([answers.marker, line]), print)
    }
  }

  is_all_text
}

fn run(options: Options) -> u8 {
  // No word is split until the dictionaries have been read, and then it's by just their entries.
  claim before split_lines(shown, _, _) {
    last read_dictionaries(files) returned listed
      and identical(files, options.dictionaries)
      and shown.lexicon().dictionary == listed
  }

  // Entries are shown just if the user asked for them.
  claim before split_lines(shown, _, _) { (shown is :entries(_)) == options.shows_entries }

  var input = io.reader_or_stdin(options.words?.path())
  links = parse_list("--links", options.links)
  drops = parse_list("--drop", options.drops)
  endings = parse_list("--endings", options.endings)
  dictionary = read_dictionaries(options.dictionaries)
  lexicon = Lexicon(dictionary, links, drops, endings)
  view: View = if options.shows_entries { :entries(Spellings(lexicon)) } else { :segments(lexicon) }
  var is_all_text = true
  io.with_stdout(print => { is_all_text = split_lines(view, edit input, print) })
  if is_all_text { 0 } else { 1 }
}

// Names the files in quotes, as an io.Error does.
fn report_refusal(files: [Text], reason: LogLine) -> u8 {
  names = files.map(file => "{quoted_line(file)}").join(", ")
  io.report(2, "decompound: {system.unquoted_line(names)}: {reason}")
}

fn main() -> u8 {
  options = cli.read<Options>("decompound") catch e { return cli.report(e) }
  run(options) catch e {
    match e {
      io.Error(reason) => io.report(2, "decompound: {reason}")
      DamagedDictionary { file, line_number, damage } =>
        report_refusal([file], "line {line_number} of the dictionary {damage.complaint}")
      ListNotUtf8 { option } => io.report(2, "decompound: {option} isn't UTF-8")
      search.TooLarge(_) => {
        files = options.dictionaries.map(file => file.path().display())
        report_refusal(files, "the dictionary is too large: searching it would take over 4 GB")
      }
    }
  }
}
