// What counts as a letter, and which letters match.
import server/scenarios { write_file }
import ../main { expect_answers, with_tool }

test "whitespace inside a part or a link counts as a letter" with scenarios {
  with_tool(() => {
    write_file("parts", "New York\nRat\n")
    command = "-d parts -l 's s'"
    expect_answers(command, [("New Yorks srat", "New York + (s s) + rat")])

    // The whitespace has to be the same, and neither side of it is an entry by itself.
    for word in ["NewYork", "New  York", "New\tYork", "York", "Ratssrat", "Ratsrat", "Rat Rat"] {
      expect_answers(command, [(word, "? {word}")])
    }
  })
}

test "whitespace of any script is dropped from around a word, a part and a link" with scenarios {
  with_tool(() => {
    write_file("parts", "\u{3000}Rat\u{a0}\n")
    expect_answers("-d parts -l '\u{a0}s\u{3000}'", [
      ("\u{a0}Ratsrat\u{3000}", "Rat + (s) + rat"),
      ("\u{a0}", ""),
    ])
  })
}

test "a letter with a combining mark matches only one that's written the same way" with scenarios {
  with_tool(() => {
    write_file("d.txt", "Haus\nTu\u{308}r\n")
    expect_answers("-d d.txt --entries", [
      ("Haust\u{fc}r", "? Haust\u{fc}r"),
      ("Haustu\u{308}r", "Haus\tTu\u{308}r"),
    ])

    write_file("d.txt", "Haus\nT\u{fc}r\n")
    expect_answers("-d d.txt", [("Haustu\u{308}r", "? Haustu\u{308}r")])
  })
}

test "a soft hyphen or a zero-width space counts as a letter" with scenarios {
  with_tool(() => {
    write_file("d.txt", "Stadt\nRat\n")
    expect_answers("-d d.txt -l '\u{ad}'", [
      ("Stadt\u{ad}rat", "Stadt + (\u{ad}) + rat"),
      ("Sta\u{ad}dtrat", "? Sta\u{ad}dtrat"),
      ("Stadtrat\u{200b}", "? Stadtrat\u{200b}"),
      ("\u{a0}Stadtrat\u{3000}", "Stadt + rat"),
    ])
  })
}

test "case is ignored letter for letter, with no rules for a language" with scenarios {
  with_tool(() => {
    write_file("d.txt", "Fuß\nBall\nλόγος\nİstanbul\nSpor\n")
    expect_answers("-d d.txt", [
      ("FUẞBALL", "FUẞ + BALL"),
      ("FUSSBALL", "? FUSSBALL"),
      ("ΛΌΓΟΣ", "ΛΌΓΟΣ"),
      ("ΛΟΓΟΣ", "? ΛΟΓΟΣ"),
      ("İSTANBULSPOR", "İSTANBUL + SPOR"),
      ("istanbulspor", "? istanbulspor"),
    ])
  })
}
