// Which dictionaries are refused for a damaged line, and what the message says.
import server/scenarios { run_command, write_file }
import ../main { expect_answers, not_utf8, printing, refusing, with_tool }

// Expects a dictionary to be refused at this line, wherever it stands among good ones.
fn expect_refusal(dictionary: [u8], line: Int, complaint: Str) {
  write_file("bad", dictionary)
  refusal = refusing("\"bad\": line {line} of the dictionary {complaint}")
  for files in ["-d bad", "-d bad -d parts", "-d parts -d bad", "-d parts -d bad -d parts"] {
    expect run_command(files, input: "Stadtrat\nStadtpark\n") == refusal
    expect run_command("{files} words") == refusal
  }
}

test "a dictionary is refused at its first damaged line" with scenarios {
  with_tool(() => {
    latin1 = concat(["Rat\n\n", not_utf8])
    expect_refusal(latin1, line: 3, complaint: "isn't UTF-8")

    old_mac = "Wahl\rPark\r"
    expect_refusal(old_mac, line: 1, complaint: "has a CR in its entry")

    utf16_without_mark = "Stadt\nRat\n".bytes.flat_map(byte => [byte, 0])
    expect_refusal(utf16_without_mark, line: 1, complaint: "has a NUL in its entry")

    joined_inside_lines = "\u{feff}Bad\r\n\r\nPark\u{feff}Wahl\r\nHaus\u{feff}Tor\r\n"
    expect_refusal(joined_inside_lines, line: 3, complaint: "has a byte-order mark in its entry")

    with_counts = "Bad\t\nPark\t12\nHaus\t5\n"
    expect_refusal(with_counts, line: 2, complaint: "has a tab in its entry")
  })
}

test "tabs around an entry are dropped, and no other column is guessed at" with scenarios {
  with_tool(() => {
    write_file("d.txt", "\tStadt\t\r\nRat \t\n\t\nNew York\nkm/h\nGrenze\nWahl/N\n")
    expect_answers("-d d.txt -l -", [
      ("Stadtrat", "Stadt + rat"),
      ("Stadt\trat", "? Stadt\trat"),
      ("New York-Stadt", "New York + (-) + Stadt"),
      ("km/h-Grenze", "km/h + (-) + Grenze"),
      ("Stadtwahl", "? Stadtwahl"),
    ])
  })
}

// What a dictionary's lines are made of, and what a refusal says if one is inside an entry.
table DictionarySymbol | bytes: [u8] | complaint: Str? {
  letter               | "a"         | none
  space                | " "         | none
  tab                  | "\t"        | "has a tab in its entry"
  cr                   | "\r"        | "has a CR in its entry"
  mark                 | "\u{feff}"  | "has a byte-order mark in its entry"
  nul                  | [0]         | "has a NUL in its entry"
  latin1               | [0xe4]      | "isn't UTF-8"
}

type DrawnLine = List<DictionarySymbol> where it.size <= 5
type DrawnDictionary = List<DrawnLine> where it.size <= 3

fn bytes_of(symbols: [DictionarySymbol]) -> List<u8> { symbols.flat_map(symbol => symbol.bytes) }

fn modeled_entry(line: [DictionarySymbol]) -> List<DictionarySymbol> {
  var entry = copy line
  while entry.first() is some(:mark) { entry.remove(0) }
  while entry.first() is some(:space | :tab | :cr) { entry.remove(0) }
  while entry.last() is some(:space | :tab | :cr) { _ = entry.pop() }
  entry
}

fn modeled_complaint(line: [DictionarySymbol]) -> Str? {
  if line.has(:latin1) { return DictionarySymbol.latin1.complaint }
  for symbol in modeled_entry(line) {
    if symbol.complaint is some(complaint) { return complaint }
  }

  none
}

test "every entry is used, or else the first damaged line is named and no word is split" (
  dictionary: DrawnDictionary,
) with scenarios {
  // Each entry is asked for as a word, and has to come back as one part.
  words = dictionary.flat_map(line => concat([bytes_of(modeled_entry(line)), "\n"]))
  var expected = printing(words.utf8_lossy())
  for at, line in dictionary {
    if modeled_complaint(line) is some(complaint) {
      expected = refusing("\"drawn\": line {at + 1} of the dictionary {complaint}")
      break
    }
  }

  with_tool(() => {
    write_file("drawn", dictionary.flat_map(line => concat([bytes_of(line), "\n"])))
    expect run_command(each("-d parts -d drawn", "-d drawn -d parts"), input: words) == expected
  })
}
