// How the lists of `--links`, `--drop` and `--endings` are read.
import shlex
import system
import server/scenarios { CommandResult, run_command, write_file }
import ../main { expect_answers, printing, refusing, with_tool }

test "links are listed with commas, or by repeating the option" with scenarios {
  with_tool(() => {
    word = "Studentenratswahl"
    for links in ["--links s,en", "-l s -l EN", "-l 's, en,'"] {
      expect_answers("-d parts {links}", [(word, "Student + (en) + rat + (s) + wahl")])
    }

    expect_answers("-d parts -l s", [(word, "? {word}")])
    expect_answers("-d parts", [(word, "? {word}")])
    expect_answers("-d parts -l s,-", [("Stadt-Rat", "Stadt + (-) + Rat")])
  })
}

test "blank lists change nothing" with scenarios {
  with_tool(() => {
    write_file("parts.txt", "Schule\nHof\nHaus\nTür\nStadt\nRat\nWahl\n")
    expect_answers("-d parts.txt -l s --drop , --endings ' '", [
      ("Schulhof", "? Schulhof"),
      ("Haustüren", "? Haustüren"),
      ("Stadtratswahl", "Stadt + rat + (s) + wahl"),
    ])
  })
}

// Lists that have "=" in them.

fn refusing_equals_sign() -> CommandResult {
  refusing(
    "--links: the list can't begin with =. Write --links=s,en or -l s,en. "
      + "To list = as a link, put it after a comma, as in -l ,= (see --help)"
  )
}

test "a list of links that begins with = is refused" with scenarios {
  with_tool(() => {
    expect run_command("-d parts -l=s,en", input: "Stadtratswahl\n") == refusing_equals_sign()
    expect run_command("-d parts -l en -l=-,s", input: "Stadt-rat\n") == refusing_equals_sign()
  })
}

test "a list of links may be joined to its option, and have = after a comma" with scenarios {
  with_tool(() => {
    expect_answers("-d parts --links=-,s -l ,= -len", [
      ("Stadt-ratswahl", "Stadt + (-) + rat + (s) + wahl"),
      ("Stadt=Rat", "Stadt + (=) + Rat"),
      ("Wahlenrat", "Wahl + (en) + rat"),
    ])
  })
}

// What a drawn list of links is typed with.
table LinkSymbol | text: Str {
  letter         | "s"
  equals_sign    | "="
  comma          | ","
  space          | " "
}

type LinkSymbols = List<LinkSymbol> where 1 <= it.size <= 4

test "however a list of links is attached, each link joins parts, or else no word is split" (
  typed: LinkSymbols,
) with scenarios {
  list = typed.map(symbol => symbol.text).join("")
  links = list.split(',').map(item => item.trim()).filter(link => not link.is_empty())
  input = links.map(link => "Stadt{link}rat\n").join("")
  joined = printing(links.map(link => "Stadt + ({link}) + rat\n").join(""))
  with_tool(() => {
    for option in ["-l ", "-l", "-l=", "--links ", "--links="] {
      is_refused = option == "-l=" or typed[0] is :equals_sign
      expect run_command("-d parts {option}'{list}'", input)
        == if is_refused { refusing_equals_sign() } else { joined }
    }
  })
}

test "--drop and --endings may begin with =" with scenarios {
  with_tool(() => {
    write_file("parts", "Bau=e\nRat\nC++\n")
    expect run_command("-d parts --drop==e --endings =n -", input: "Baurat=n\nc++rat")
      == printing("Bau[=e] + rat + \{=n}\nc++ + rat\n")
  })
}

// Items that have control characters, or bytes that aren't UTF-8.

test "the three lists aren't refused for a tab, and --entries shows none of theirs" with scenarios {
  with_tool(() => {
    command = "-d parts -l 's\ts' --drop 'e\te' --endings 'n\tn'"
    expect_answers(command, [("Stadts\tsratn\tn", "Stadt + (s\ts) + rat + \{n\tn}")])
    expect_answers("{command} --entries", [("Stadts\tsratn\tn", "Stadt\tRat")])
  })
}

test "words and links aren't refused for a NUL, a CR or a byte-order mark" with scenarios {
  with_tool(() => {
    expect_answers("-d parts", [("Stadt\u{0}rat", "? Stadt\u{0}rat")])
    link = each("s\rs", "\u{feff}s")  // An argument can't hold a NUL.
    expect_answers("-d parts -l '{link}'", [("Stadt{link}rat", "Stadt + ({link}) + rat")])
  })
}

test "a line feed in a list never reaches an answer" with scenarios {
  with_tool(() => {
    write_file("parts", "Schule\nHof\n")
    expect_answers("-d parts --drop 'e\nHof,\nE\n' --endings 'e\nHof'", [
      ("Schulhof", "Schul[E] + hof"),
      ("Hofe", "? Hofe"),
      ("Hof", "Hof"),
    ])
  })
}

// What a drawn item is made of. `escape` is how an argument stands for `latin1`.
table ItemFragment | bytes: [u8] {
  ascii            | "s"
  umlaut           | "ä"
  escape           | "\u{10fee4}"
  latin1           | [0xe4]
  first_half       | [0xc3]
  second_half      | [0xa4]
}

type ItemFragments = List<ItemFragment> where 1 <= it.size <= 3

test "an item of any list is read as it was typed, or is refused if it isn't UTF-8" (
  fragments: ItemFragments,
) with scenarios {
  typed = fragments.flat_map(fragment => fragment.bytes)
  item = typed.utf8_lossy()
  with_tool(() => {
    write_file("more", concat(["Bau", typed]))
    for (option, word, answer) in [
      ("--links", "Stadt{item}rat", "Stadt + ({item}) + rat"),
      ("--drop", "Baurat", "Bau[{item}] + rat"),
      ("--endings", "Rat{item}", "Rat + \{{item}}"),
    ] {
      command = shlex.join(["-d", "parts", "-d", "more", option, system.decode_file_name(typed)])
      expect run_command(command, input: word)
        == if typed.utf8() is none {
          refusing("{option} isn't UTF-8")
        } else {
          printing("{answer}\n")
        }
    }
  })
}
