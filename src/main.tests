// These tests run the real main on a simulated machine.
import server/scenarios { CommandResult, becomes_true, run_command, start_command, write_file }

// The Latin-1 spelling of "Räte".
pub const not_utf8: [u8; 4] = ['R', 0xe4, 't', 'e']

// Runs the scene beside a small dictionary, "parts", and a file of two words, "words".
pub fn with_tool(scene: fn()) {
  parts = "Stadt\nRat\nWahl\nStudent\n"
  words = "Stadtrat\nStadtpark\n"
  scenarios.run(main, autostart: false, files: [("parts", parts), ("words", words)], scene)
}

pub fn printing(stdout: Str) -> CommandResult { CommandResult { stdout } }

pub fn refusing(message: Str) -> CommandResult {
  CommandResult { exit_code: 2, stderr: "decompound: {message}\n" }
}

// Passes all the words in one run, and expects each one's answer.
pub fn expect_answers(command: Str, answers: [(Str, Str)]) {
  input = answers.map(((word, _)) => "{word}\n").join("")
  expect run_command(command, input)
    == printing(answers.map(((_, answer)) => "{answer}\n").join(""))
}

test "words come from a file or from standard input" with scenarios {
  with_tool(() => {
    expect run_command("-d parts words") == printing("Stadt + rat\n? Stadtpark\n")
    expect run_command("--dictionary parts", input: "Wahlrat\n") == printing("Wahl + rat\n")
    expect run_command("-d parts -", input: "Wahlrat") == printing("Wahl + rat\n")
    expect run_command("-d parts", input: "") == printing("")
  })
}

test "a dictionary has to be named, except to ask for help" with scenarios {
  with_tool(() => {
    expect run_command("words") == refusing("--dictionary is needed (see --help)")
    expect run_command("--help").stdout.contains("usage")
  })
}

test "each line gets one line back, even a blank one" with scenarios {
  with_tool(() => {
    expect run_command("-d parts", input: "\n Stadtrat\t\n  \nStadt Rat\nRat\nRat\n")
      == printing("\nStadt + rat\n\n? Stadt Rat\nRat\nRat\n")
  })
}

test "whitespace inside a part or a link counts as a letter" with scenarios {
  with_tool(() => {
    write_file("parts", "New York\nRat\n")
    command = "-d parts -l 's s'"
    expect run_command(command, input: "New Yorks srat") == printing("New York + (s s) + rat\n")

    // The whitespace has to be the same, and neither side of it is an entry by itself.
    for word in ["NewYork", "New  York", "New\tYork", "York", "Ratssrat", "Ratsrat", "Rat Rat"] {
      expect run_command(command, input: word) == printing("? {word}\n")
    }
  })
}

test "whitespace of any script is dropped from around a word, a part and a link" with scenarios {
  with_tool(() => {
    write_file("parts", "\u{3000}Rat\u{a0}\n")
    expect run_command("-d parts -l '\u{a0}s\u{3000}'", input: "\u{a0}Ratsrat\u{3000}\n\u{a0}\n")
      == printing("Rat + (s) + rat\n\n")
  })
}

test "a letter with a combining mark matches only one that's written the same way" with scenarios {
  with_tool(() => {
    write_file("d.txt", "Haus\nTu\u{308}r\n")
    expect_answers("-d d.txt --entries", [
      ("Haust\u{fc}r", "? Haust\u{fc}r"),
      ("Haustu\u{308}r", "Haus\tTu\u{308}r"),
    ])

    write_file("d.txt", "Haus\nT\u{fc}r\n")
    expect_answers("-d d.txt", [("Haustu\u{308}r", "? Haustu\u{308}r")])
  })
}

test "each word is answered before the next is read" with scenarios {
  with_tool(() => {
    process = start_command("-d parts")
    process.type_text("Stadtrat\nWahl")
    expect becomes_true(1s, () => process.stdout() == "Stadt + rat\n")
    process.type_text("rat\n")
    expect becomes_true(1s, () => process.stdout() == "Stadt + rat\nWahl + rat\n")
    process.close_input()
    expect process.wait_for_exit(1s) == 0
  })
}

test "files may have a byte-order mark, CR LF and blank lines" with scenarios {
  with_tool(() => {
    write_file("parts", "\u{feff}Stadt\r\n\r\nRat")
    write_file("words", "\u{feff}Stadtrat\r\nRat\r\n")
    expect run_command("-d parts words") == printing("Stadt + rat\nRat\n")
  })
}

test "a dictionary that's joined from files with byte-order marks loses no entry" with scenarios {
  with_tool(() => {
    joined = "\u{feff}Stadt\r\nRat\r\n\u{feff}Wahl\r\n\u{feff}\u{feff} Park\r\n\u{feff}\r\n"
    write_file("joined.txt", joined)
    expect run_command("-d joined.txt -l s", input: "Stadtratswahl\nStadtpark\n")
      == printing("Stadt + rat + (s) + wahl\nStadt + park\n")
  })
}

test "byte-order marks are dropped from the very start of a word's line, and only there"
    with scenarios {
  with_tool(() => {
    input = "\u{feff}Stadtrat\r\n\u{feff}Stadtrat\r\n\u{feff}\r\n\u{feff}\u{feff} Stadtbad\n"
      + "Stadt\u{feff}rat\nStadt\rrat\n"
    expect run_command("-d parts", input)
      == printing("Stadt + rat\nStadt + rat\n\n? Stadtbad\n? Stadt\u{feff}rat\n? Stadt\rrat\n")
    expect run_command("-d parts", input: " \u{feff}Rat\n\u{feff} \u{feff}Rat\nRat\u{feff}\n")
      == printing("? \u{feff}Rat\n? \u{feff}Rat\n? Rat\u{feff}\n")
    expect run_command("-d parts", input: each("\u{feff}", "\u{feff}\u{feff}")) == printing("\n")
  })
}

type MarkCount = Int where 0 <= it <= 3
type MarkedLines = List<(MarkCount, Line)> where it.size <= 5

table Line | text: Str {
  empty    | ""
  blank    | " "
  city     | "Stadt"
  council  | " Rat\r"
  compound | "Stadtrat"
}

fn without_marks(marked: MarkedLines) -> Text {
  marked.map(((_, line)) => "{line.text}\n").join("")
}

fn with_marks(marked: MarkedLines) -> Text {
  marked.map(((count, line)) => "\u{feff}".repeat(count) + "{line.text}\n").join("")
}

test "byte-order marks at the start of a line never change an answer" (
  entries: MarkedLines,
  words: MarkedLines,
) with scenarios {
  with_tool(() => {
    write_file("plain", without_marks(entries))
    write_file("marked", with_marks(entries))
    each_entry = "Stadt\nRat\nStadtrat\n"
    expect run_command("-d marked", input: with_marks(words) + each_entry)
      == printing(run_command("-d plain", input: without_marks(words) + each_entry).stdout)
  })
}

test "a word that isn't UTF-8 is reported, and the rest are still split" with scenarios {
  with_tool(() => {
    outcome = run_command("-d parts", input: concat(["Rat\n", not_utf8, "\nStadtrat\n"]))
    expect outcome.exit_code == 1
    expect outcome.stderr == "decompound: line 2 of the words isn't UTF-8\n"
    expect outcome.stdout == "Rat\n? R\u{fffd}te\nStadt + rat\n"  // test/run.sh checks the bytes.
  })
}

test "a reader that goes away ends the tool with 141" with scenarios {
  with_tool(() => {
    process = start_command("-d parts words")
    process.close_output()
    expect process.wait_for_exit(1m) == 141
  })
}
