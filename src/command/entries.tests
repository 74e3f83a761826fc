// What `--entries` shows.
import server/scenarios { run_command, write_file }
import ../main { expect_answers, not_utf8, printing, refusing, with_tool }

test "--entries shows each part as the dictionary spells it, with tabs between" with scenarios {
  with_tool(() => {
    write_file("d.txt", "Stadt\nRat\nWahl\nHaus\nTür\n")
    expect_answers("-d d.txt -l s,en --entries", [
      ("Stadtratswahl", "Stadt\tRat\tWahl"),
      ("HAUSTÜR", "Haus\tTür"),
      ("haustür", "Haus\tTür"),
      ("stadt", "Stadt"),
    ])
  })
}

test "--entries shows a shortened part whole, and leaves out links and endings" with scenarios {
  with_tool(() => {
    write_file("d.txt", "Schule\nHof\nHilfe\nMittel\nHaus\nTür\nBau\nFirma\n")
    expect_answers("--entries -d d.txt -l s --drop e,a --endings en", [
      ("Schulhof", "Schule\tHof"),
      ("Hilfsmittel", "Hilfe\tMittel"),
      ("Haustüren", "Haus\tTür"),
      ("BAUFIRMEN", "Bau\tFirma"),
      ("Türen", "Tür"),
    ])

    write_file("d.txt", "Hilfe\nMittel\n")
    command = "-d d.txt -l s --drop e --endings n"
    expect_answers(command, [("HILFSMITTELN", "HILF[e] + (S) + MITTEL + \{N}")])
    expect_answers("{command} --entries", [("HILFSMITTELN", "Hilfe\tMittel")])
  })
}

test "--entries shows the entry that the first fitting item of --drop restores" with scenarios {
  with_tool(() => {
    write_file("d.txt", "Miete\nmieten\nVertrag\n")
    expect_answers("-d d.txt --drop EN,e --entries", [("Mietvertrag", "mieten\tVertrag")])
    expect_answers("-d d.txt --drop e,EN --entries", [("Mietvertrag", "Miete\tVertrag")])
  })
}

test "--entries repeats an entry, and keeps the split, marked words and blank lines"
    with scenarios {
  with_tool(() => {
    write_file("d.txt", "Kind\nwach\nWachs\nStube\nTube\n")
    expect_answers("-d d.txt -l es --entries", [
      ("Kindeskind", "Kind\tKind"),
      ("", ""),
      ("  Stadtpark ", "? Stadtpark"),
      ("Wachstube", "Wachs\tTube"),
      ("Kindes", "? Kindes"),
    ])
  })
}

test "--entries shows no marks or whitespace from around an entry, and takes no value"
    with scenarios {
  with_tool(() => {
    write_file("a.txt", "\u{feff}  Straße \r\nBahn\r\n")
    write_file("b.txt", "\u{feff}New York\niPhone\nHülle\nReise")
    write_file("words.txt", "STRAẞENBAHN\nnew york-reise\nIPHONE-HÜLLE\n")
    expect run_command("-d a.txt -d b.txt -l n,- --entries words.txt")
      == printing("Straße\tBahn\nNew York\tReise\niPhone\tHülle\n")
  })
}

test "--entries escapes nothing" with scenarios {
  with_tool(() => {
    write_file("parts", "A\\B\n? C\n(D)\n")
    expect_answers("-d parts --entries", [("a\\b(d)", "A\\B\t(D)"), ("? c", "? C"), ("C", "? C")])
  })
}

test "--entries changes no message and no exit code" with scenarios {
  with_tool(() => {
    write_file("d.txt", "Haus\nTür\rHof\n")
    expect run_command("-d d.txt --entries", input: "Haus\n")
      == refusing("\"d.txt\": line 2 of the dictionary has a CR in its entry")

    command = each("-d parts", "-d missing", "-d parts missing", "words")
    input = concat(["Rat\n", not_utf8, "\nPark\n"])
    expect run_command("{command} --entries", input) == run_command(command, input)
  })
}

// Entries that differ only in case.

test "--entries picks among entries that differ only in case, whatever their order or the word's"
    with scenarios {
  with_tool(() => {
    write_file("nouns", "Essen\nZeit\n")
    write_file("verbs", "essen\n")
    files = each("-d nouns -d verbs", "-d verbs -d nouns")
    expect_answers("{files} -l s --drop en --entries", [
      ("essen", "Essen"),
      ("Essenszeit", "Essen\tZeit"),
      ("ESSZEIT", "Essen\tZeit"),
    ])
  })
}

test "an entry in capitals doesn't take over the ordinary one, whichever file comes first"
    with scenarios {
  with_tool(() => {
    write_file("general.txt", "Haus\nTür\nBund\nLand\nmit\nArbeit\nSchule\n")
    write_file("names.txt", "HAUS\nBUND\nMIT\nSCHULE\nEU\n")
    files = each("-d general.txt -d names.txt", "-d names.txt -d general.txt")
    expect_answers("{files} -l es,- --drop e --entries", [
      ("Haus", "Haus"),
      ("HAUSTÜR", "Haus\tTür"),
      ("Bundesland", "Bund\tLand"),
      ("mitarbeit", "mit\tArbeit"),
      ("Schulhaus", "Schule\tHaus"),
      ("eu-land", "EU\tLand"),
    ])
  })
}

test "--entries prefers a lowercase letter in any alphabet, and then the first by code points"
    with scenarios {
  with_tool(() => {
    write_file("d.txt", "essen\nESSEN\nEssen\nAbend\nIPHONE\niphone\niPhone\nÖL\nöl\nМИР\nмир\n")
    expect_answers("-d d.txt --entries", [
      ("abendessen", "Abend\tEssen"),
      ("IPHONE", "iPhone"),
      ("Öl", "öl"),
      ("Мир", "мир"),
    ])
  })
}
