#!/bin/sh
# Runs the built program, $PROGRAM, on large inputs whose answers are known.
. "$(dirname "$0")/helpers.sh"

# Prints 400,000 different parts of six letters each. None has an "s", or a letter after "u".
print_parts() {
  awk 'BEGIN {
    for (n = 0; n < 400000; n++) {
      number = n * 7919 % 64000000
      part = ""
      for (i = 0; i < 6; i++) {
        part = part substr("abcdefghijklmnopqrtu", number % 20 + 1, 1)
        number = int(number / 20)
      }
      print part
    }
  }'
}

# 200,000 compounds of three parts. No part has the link "s", so each has just one split.
many_parts_and_words() {
  print_parts > parts
  awk '
  { part[NR - 1] = $0 }
  END {
    for (n = 0; n < 200000; n++) {
      a = toupper(part[n]); b = part[399999 - n]; c = part[2 * n]
      print a b "s" c > "words"
      print a " + " b " + (s) + " c > "splits"
    }
  }' parts
  expect_exit 0 "$PROGRAM" -d parts -l s words
  cmp splits out
}
check many_parts_and_words

# Three in four of the parts are given letters to drop, and each word has an ending. No part had
# those letters before, so each word has just one split.
a_million_words_with_dropped_letters_and_endings() {
  print_parts | awk '
  BEGIN { split("x,xy,z,", drops, ","); split("v,vw,w", endings, ",") }
  { stem[NR] = $0; drop[NR] = drops[NR % 4 + 1]; print stem[NR] drop[NR] > "parts" }
  END {
    for (n = 0; n < 1000000; n++) {
      a = n % NR + 1; b = n * 7 % (NR - 1) + 1; ending = endings[n % 3 + 1]
      print stem[a] "s" stem[b] drop[b] ending > "words"
      shown = drop[a] == "" ? "" : "[" drop[a] "]"
      print stem[a] shown " + (s) + " stem[b] drop[b] " + {" ending "}" > "splits"
      print toupper(stem[a] drop[a] "\t" stem[b] drop[b]) > "entries"
    }
  }'
  lists='-l s --drop x,xy,z,zz,yx --endings v,vw,w,ww,wv'
  expect_exit 0 timeout 60 "$PROGRAM" -d parts $lists words
  cmp splits out

  # The same words as entries, which this dictionary spells in capitals.
  tr a-z A-Z < parts > capitals
  expect_exit 0 timeout 60 "$PROGRAM" -d capitals $lists --entries words
  cmp entries out
}
check a_million_words_with_dropped_letters_and_endings

# These have more splits than could ever be tried one by one.
words_of_a_million_letters() {
  printf 'a\naa\naaa\naaaa\n' > parts
  word=$(awk 'BEGIN { for (n = 0; n < 1000000; n++) printf "a" }')
  split=$(awk 'BEGIN { for (n = 1; n < 250000; n++) printf "aaaa + "; print "aaaa" }')
  printf '%s\n' "$word" "${word}b" > words

  # The second word only turns out to have no split at its last letter.
  expect_exit 0 "$PROGRAM" -d parts words
  expect_output '%s\n' "$split" "? ${word}b"

  # Here every stretch could also be a shortened part, and the second word has an ending.
  expect_exit 0 "$PROGRAM" -d parts --drop a --endings a,b words
  expect_output '%s\n' "$split" "$split + {b}"

  # Each of the words has 250,000 entries.
  entries=$(echo "$split" | tr -d ' ' | tr + '\t')
  expect_exit 0 "$PROGRAM" -d parts --drop a --endings a,b --entries words
  expect_output '%s\n' "$entries" "$entries"
}
check words_of_a_million_letters

# A dictionary that's cut from running text has its common words many times over. This takes well
# under a second.
repeated_entries_slow_down_no_word() {
  awk 'BEGIN {
    for (n = 0; n < 100000; n++) {
      print "Stadt\nRat" > "parts"
      print "Stadtrat" > "words"
      print "Stadt + rat" > "splits"
    }
  }'
  expect_exit 0 timeout 30 "$PROGRAM" -d parts words
  cmp splits out
}
check repeated_entries_slow_down_no_word

# The search tables take 4 bytes for each byte value in use, for each prefix of an entry. Here
# that's over 100 values and 12 million prefixes.
a_dictionary_that_is_too_large_is_refused() {
  LC_ALL=C awk 'BEGIN {
    for (n = 33; n < 127; n++) printf "%c\n", n
    for (n = 128; n < 192; n++) printf "%c%c%c\n", 228, 184, n
    for (n = 0; n < 1200000; n++) printf "aaaaaaaaaa"
  }' > parts
  echo Rat > more
  echo a | expect_exit 2 "$PROGRAM" -d parts -d more
  reason='the dictionary is too large: searching it would take over 4 GB'
  printf 'decompound: "parts", "more": %s\n' "$reason" | cmp - err
  expect_output ''
}
check a_dictionary_that_is_too_large_is_refused
