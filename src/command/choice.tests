// Which split is chosen, when there are only parts and links.
import server/scenarios { write_file }
import ../main { expect_answers, with_tool }

test "the fewest parts win, and then the longest first part" with scenarios {
  with_tool(() => {
    write_file("d.txt", "Haupt\nHauptbahn\nBahnhofsplatz\nHof\nPlatz\nStau\nStaub\nBecken\nEcken\n")
    expect_answers("-d d.txt -l s", [
      ("Hauptbahnhofsplatz", "Haupt + bahnhofsplatz"),
      ("Hauptbahnhof", "Hauptbahn + hof"),
      ("Staubecken", "Staub + ecken"),
    ])
  })
}

test "a further tie goes to no link or a shorter one, and then a longer part" with scenarios {
  with_tool(() => {
    write_file("d.txt", "Arbeit\nKind\nAmt\nSamt\nHaus\nwach\nWachs\nStube\nTube\n")
    expect_answers("-d d.txt -l es,s,e", [
      ("Arbeitsamt", "Arbeit + samt"),
      ("Kindesamt", "Kind + (e) + samt"),
      ("Hauswachstube", "Haus + wachs + tube"),
    ])
  })
}

test "a link only stands between two parts, and may be an entry too" with scenarios {
  with_tool(() => {
    write_file("d.txt", "Stadt\nRat\nEi\ner\nKuchen\n")
    expect_answers("-d d.txt -l s,er", [
      ("sRat", "? sRat"),
      ("Rats", "? Rats"),
      ("s", "? s"),
      ("Stadtssrat", "? Stadtssrat"),
      ("Eierkuchen", "Ei + (er) + kuchen"),
      ("Eier", "Ei + er"),
      ("Stadtserrat", "Stadt + (s) + er + rat"),
    ])
  })
}
