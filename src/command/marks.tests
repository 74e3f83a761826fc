// Where byte-order marks are dropped. refusals.tests has those inside an entry.
import server/scenarios { run_command, write_file }
import ../main { expect_answers, printing, with_tool }

test "files may have a byte-order mark, CR LF and blank lines" with scenarios {
  with_tool(() => {
    write_file("parts", "\u{feff}Stadt\r\n\r\nRat")
    write_file("words", "\u{feff}Stadtrat\r\nRat\r\n")
    expect run_command("-d parts words") == printing("Stadt + rat\nRat\n")
  })
}

test "a dictionary that's joined from files with byte-order marks loses no entry" with scenarios {
  with_tool(() => {
    joined = "\u{feff}Stadt\r\nRat\r\n\u{feff}Wahl\r\n\u{feff}\u{feff} Park\r\n\u{feff}\r\n"
    write_file("joined.txt", joined)
    expect_answers("-d joined.txt -l s", [
      ("Stadtratswahl", "Stadt + rat + (s) + wahl"),
      ("Stadtpark", "Stadt + park"),
    ])
  })
}

test "byte-order marks are dropped from the very start of a word's line, and only there"
    with scenarios {
  with_tool(() => {
    expect_answers("-d parts", [
      ("\u{feff}Stadtrat\r", "Stadt + rat"),  // The reader itself drops the input's first mark.
      ("\u{feff}Stadtrat\r", "Stadt + rat"),
      ("\u{feff}\r", ""),
      ("\u{feff}\u{feff} Stadtbad", "? Stadtbad"),
      ("Stadt\u{feff}rat", "? Stadt\u{feff}rat"),
      ("Stadt\rrat", "? Stadt\rrat"),
    ])
    expect_answers("-d parts", [
      (" \u{feff}Rat", "? \u{feff}Rat"),
      ("\u{feff} \u{feff}Rat", "? \u{feff}Rat"),
      ("Rat\u{feff}", "? Rat\u{feff}"),
    ])
    expect run_command("-d parts", input: each("\u{feff}", "\u{feff}\u{feff}")) == printing("\n")
  })
}

// What follows the marks on a drawn line, of a dictionary or of words.
table AfterMarks | text: Str {
  empty          | ""
  blank          | " "
  city           | "Stadt"
  council        | " Rat\r"
  compound       | "Stadtrat"
}

type MarkCount = Int where 0 <= it <= 3
type MarkedLines = List<(MarkCount, AfterMarks)> where it.size <= 5

fn without_marks(marked: MarkedLines) -> Text {
  marked.map(((_, line)) => "{line.text}\n").join("")
}

fn with_marks(marked: MarkedLines) -> Text {
  marked.map(((count, line)) => "\u{feff}".repeat(count) + "{line.text}\n").join("")
}

test "byte-order marks at the start of a line never change an answer" (
  entries: MarkedLines,
  words: MarkedLines,
) with scenarios {
  with_tool(() => {
    write_file("plain", without_marks(entries))
    write_file("marked", with_marks(entries))
    each_entry = "Stadt\nRat\nStadtrat\n"
    expect run_command("-d marked", input: with_marks(words) + each_entry)
      == printing(run_command("-d plain", input: without_marks(words) + each_entry).stdout)
  })
}
