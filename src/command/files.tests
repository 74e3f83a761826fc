// How several dictionaries make one, and what happens if a file is empty or missing.
import server/scenarios { run_command, write_file }
import ../main { expect_answers, printing, refusing, with_tool }

test "several dictionaries make one, and a file's last line ends its entry" with scenarios {
  with_tool(() => {
    write_file("general.txt", "Stadt\nRat")
    write_file("trade.txt", "Wahl\nPark\n")
    expect_answers("-d general.txt -d trade.txt -l s", [
      ("Stadtratswahl", "Stadt + rat + (s) + wahl"),
      ("Stadtrat", "Stadt + rat"),
      ("Wahlpark", "Wahl + park"),
      ("Ratwahl", "Rat + wahl"),
      ("Stadtbad", "? Stadtbad"),
    ])
  })
}

test "dictionaries may be empty, overlap or be named twice" with scenarios {
  with_tool(() => {
    write_file("a.txt", "Wachs\nStadtrat\nWAHL\n")
    write_file("empty.txt", "")
    write_file("b.txt", "wach\nStube\nTube\nStadt\nRat\nWahl\n")
    expect_answers("-d a.txt --dictionary empty.txt -d b.txt -d b.txt -l s", [
      ("Wachstube", "Wachs + tube"),
      ("Stadtratswahl", "Stadtrat + (s) + wahl"),
      ("Stadtrat", "Stadtrat"),
    ])
  })
}

test "a second file after one -d is taken for the words" with scenarios {
  with_tool(() => {
    write_file("general.txt", "Stadt\nRat\n")
    write_file("trade.txt", "Wahl\nRat\n")
    expect run_command("-d general.txt trade.txt", input: "Stadtrat\n") == printing("? Wahl\nRat\n")
  })
}

test "an empty dictionary splits nothing" with scenarios {
  with_tool(() => {
    write_file("parts", "")
    expect run_command("-d parts -l s words") == printing("? Stadtrat\n? Stadtpark\n")
  })
}

test "a missing file is refused, even if a good dictionary follows it" with scenarios {
  with_tool(() => {
    for command in ["-d missing words", "-d missing -d parts", "-d parts missing"] {
      expect run_command(command, input: "Stadtrat\n")
        == refusing("\"missing\": no such file or folder")
    }
  })
}

// Few parts, so that dictionaries often share some. "Wachstube" has two splits.
type Part = wach | wachs | stube | tube
type DictionaryFile = missing | listing(parts: List<Part>, ends_with_line_feed: Bool)
type DictionaryFiles = List<DictionaryFile> where 1 <= it.size <= 4

test "dictionaries answer as one with all their entries, or a missing one is named" (
  files: DictionaryFiles,
) with scenarios {
  with_tool(() => {
    var command = "", all_parts = Set<Part>()
    for at, file in files {
      command.add(" -d file{at}")
      if file is :listing(parts, ends_with_line_feed) {
        lines = parts.map(part => part.name).join("\n")
        write_file("file{at}", if ends_with_line_feed { "{lines}\n" } else { lines })
        all_parts.extend(parts)
      }
    }

    // The one dictionary always has the same order, whatever order the files have.
    write_file(
      "all",
      Part.all.filter(part => all_parts.has(part)).map(part => part.name).join("\n"),
    )
    input = "Wach\nWachs\nStube\nTube\nWachstube\nTubewach\n"
    expected = match files.find(:missing) {
      some(at) => refusing("\"file{at}\": no such file or folder")
      none => printing(run_command("-d all", input).stdout)
    }

    expect run_command(command, input) == expected
  })
}
