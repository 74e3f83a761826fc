// What `--drop` and `--endings` do to a split.
import server/scenarios { write_file }
import ../main { expect_answers, with_tool }

test "an ending may follow the last part, and is printed in braces" with scenarios {
  with_tool(() => {
    write_file("parts", "Haus\nTür\nReis\nFeld\ner\nEi\n")
    expect_answers("-d parts -l s --endings en,er --endings ' S ,'", [
      ("Haustüren", "Haus + tür + \{en}"),
      ("TÜREN", "TÜR + \{EN}"),
      ("Eier", "Ei + \{er}"),
      ("Reisfelder", "Reis + feld + \{er}"),
      ("Reisfelds", "Reis + feld + \{s}"),
      ("er", "er"),
      ("en", "? en"),
      ("", ""),
      ("Haustürens", "? Haustürens"),
      ("Haustürsen", "? Haustürsen"),
      ("Türenhaus", "? Türenhaus"),
    ])
  })
}

test "a part may drop letters, which are printed in brackets, unless it ends the word"
    with scenarios {
  with_tool(() => {
    write_file("parts.txt", "Schule\nHof\nHilfe\nMittel\nschreiben\nTisch\nGrund\nSprache\nKind\n")
    expect_answers("-d parts.txt -l s --drop e,en", [
      ("Schulhof", "Schul[e] + hof"),
      ("Hilfsmittel", "Hilf[e] + (s) + mittel"),
      ("Schreibtisch", "Schreib[en] + tisch"),
      ("Sprachschulkind", "Sprach[e] + schul[e] + kind"),
      ("SCHULHOF", "SCHUL[e] + HOF"),
      ("Sprachschule", "Sprach[e] + schule"),
      ("Schul", "? Schul"),
      ("Grundschul", "? Grundschul"),
      ("Hilfs", "? Hilfs"),
    ])
  })
}

test "a shortened part may have an ending" with scenarios {
  with_tool(() => {
    write_file("parts.txt", "Bau\nFirma\nKunst\nMuseum\nSchule\nKind\nskola\nhus\n")
    expect_answers("-d parts.txt --drop e,a,um --endings n,en,er,or", [
      ("Baufirmen", "Bau + firm[a] + \{en}"),
      ("Kunstmuseen", "Kunst + muse[um] + \{en}"),
      ("Schulkinder", "Schul[e] + kind + \{er}"),
      ("Schulen", "Schule + \{n}"),
      ("skolor", "skol[a] + \{or}"),
      ("skolhus", "skol[a] + hus"),
      ("Baufirm", "? Baufirm"),
    ])
  })
}

test "a shortened part keeps three characters, and drops just one item" with scenarios {
  with_tool(() => {
    write_file("parts.txt", "Ehe\nRing\nErde\nBeere\nüben\nPlatz\nλόγος\nτεχνία\ngehenen\n")
    expect_answers("-d parts.txt -l ο --drop e,en,n,ος", [
      ("Erdbeere", "Erd[e] + beere"),
      ("Ehring", "? Ehring"),
      ("Übplatz", "? Übplatz"),
      ("Übeplatz", "Übe[n] + platz"),
      ("Gehring", "? Gehring"),
      ("ΛΌΓΟΤΕΧΝΊΑ", "ΛΌΓ[ος] + (Ο) + ΤΕΧΝΊΑ"),
    ])
  })
}

test "dropped letters are shown as they were first listed" with scenarios {
  with_tool(() => {
    write_file("nouns.txt", "Miete\nVertrag\nSCHULE\nStube\nTube\n")
    write_file("verbs.txt", "mieten\nwachen\nwachsen\n")
    expect_answers("-d nouns.txt -d verbs.txt --drop ' EN,,e' --drop en", [
      ("Mietvertrag", "Miet[EN] + vertrag"),
      ("Schulvertrag", "Schul[e] + vertrag"),
      ("Wachstube", "Wachs[EN] + tube"),
    ])
  })
}

test "the fewest parts win, and then the fewest changes" with scenarios {
  with_tool(() => {
    write_file(
      "parts.txt",
      "Tag\ntagen\nBuch\nReis\nReise\nFeld\nLand\nlanden\nHaupt\nStadt\nGrund\nschul\nGrundschule\nKind\n",
    )
    expect_answers("-d parts.txt -l e,es,s --drop e,n", [
      ("Tagebuch", "Tag + (e) + buch"),
      ("Reisfeld", "Reis + feld"),
      ("Landeshauptstadt", "Land + (es) + haupt + stadt"),
      ("Grundschulkind", "Grundschul[e] + kind"),
      ("Schulkind", "Schul + kind"),
    ])
  })
}

test "changes are counted over the whole word, before the first part's length" with scenarios {
  with_tool(() => {
    write_file("parts.txt", "abc\nabcd\ndxyz\nxyze\nuvw\nHaus\nTür\nTüre\n")
    expect_answers("-d parts.txt -l s --drop e --endings n,en", [
      ("abcdxyzuvw", "abc + dxyz + uvw"),
      ("abcdxyzn", "abc + dxyz + \{n}"),
      ("Haustüren", "Haus + türe + \{n}"),
      ("abcsxyzuvw", "abc + (s) + xyz[e] + uvw"),
    ])
  })
}
