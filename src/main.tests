// These tests run the real main on a simulated machine. This file has the helpers, and then the
// tests of taking words and giving answers. Each other topic has a file in command/.
import server/scenarios { CommandResult, becomes_true, run_command, start_command, write_file }

// The Latin-1 spelling of "Räte".
pub const not_utf8: [u8; 4] = ['R', 0xe4, 't', 'e']

// Runs the scene beside a small dictionary, "parts", and a file of two words, "words".
pub fn with_tool(scene: fn()) {
  parts = "Stadt\nRat\nWahl\nStudent\n"
  words = "Stadtrat\nStadtpark\n"
  scenarios.run(main, autostart: false, files: [("parts", parts), ("words", words)], scene)
}

pub fn printing(stdout: Str) -> CommandResult { CommandResult { stdout } }

pub fn refusing(message: Str) -> CommandResult {
  CommandResult { exit_code: 2, stderr: "decompound: {message}\n" }
}

// Passes all the words in one run, and expects each one's answer.
pub fn expect_answers(command: Str, answers: [(Str, Str)]) {
  input = answers.map(((word, _)) => "{word}\n").join("")
  expect run_command(command, input)
    == printing(answers.map(((_, answer)) => "{answer}\n").join(""))
}

test "words come from a file or from standard input" with scenarios {
  with_tool(() => {
    expect run_command("-d parts words") == printing("Stadt + rat\n? Stadtpark\n")
    expect run_command("--dictionary parts", input: "Wahlrat\n") == printing("Wahl + rat\n")
    expect run_command("-d parts -", input: "Wahlrat") == printing("Wahl + rat\n")
    expect run_command("-d parts", input: "") == printing("")
  })
}

test "each line gets one line back, even a blank one" with scenarios {
  with_tool(() => {
    expect_answers("-d parts", [
      ("", ""),
      (" Stadtrat\t", "Stadt + rat"),
      ("  ", ""),
      ("Stadt Rat", "? Stadt Rat"),
      ("Rat", "Rat"),
      ("Rat", "Rat"),
    ])
  })
}

test "each word is answered before the next is read" with scenarios {
  with_tool(() => {
    process = start_command("-d parts")
    process.type_text("Stadtrat\nWahl")
    expect becomes_true(1s, () => process.stdout() == "Stadt + rat\n")
    process.type_text("rat\n")
    expect becomes_true(1s, () => process.stdout() == "Stadt + rat\nWahl + rat\n")
    process.close_input()
    expect process.wait_for_exit(1s) == 0
  })
}

test "a word that isn't UTF-8 is reported, and the rest are still split" with scenarios {
  with_tool(() => {
    outcome = run_command("-d parts", input: concat(["Rat\n", not_utf8, "\nStadtrat\n"]))
    expect outcome.exit_code == 1
    expect outcome.stderr == "decompound: line 2 of the words isn't UTF-8\n"
    expect outcome.stdout == "Rat\n? R\u{fffd}te\nStadt + rat\n"  // test/run.sh checks the bytes.
  })
}

test "a dictionary has to be named, except to ask for help" with scenarios {
  with_tool(() => {
    for command in ["words", "-l s words"] {
      expect run_command(command) == refusing("--dictionary is needed (see --help)")
    }

    expect run_command("--help").stdout.contains("usage")
  })
}

test "a reader that goes away ends the tool with 141" with scenarios {
  with_tool(() => {
    process = start_command("-d parts words")
    process.close_output()
    expect process.wait_for_exit(1m) == 141
  })
}
