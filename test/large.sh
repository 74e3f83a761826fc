#!/bin/sh
# Runs the built program, $PROGRAM, on large inputs whose answers are known.
set -eu

# 400,000 parts of six letters each, and 200,000 compounds of three. No part has the link "s", so
# each compound has just one split.
awk '
function part(n,    text, i) {
  n = n * 7919 % 64000000
  for (i = 0; i < 6; i++) {
    text = text substr("abcdefghijklmnopqrtu", n % 20 + 1, 1)
    n = int(n / 20)
  }
  return text
}
BEGIN {
  for (n = 0; n < 400000; n++) print part(n) > "parts"
  for (n = 0; n < 200000; n++) {
    a = toupper(part(n)); b = part(399999 - n); c = part(2 * n)
    print a b "s" c > "words"
    print a " + " b " + (s) + " c > "expected"
  }
}'
"$PROGRAM" -d parts -l s words > out
cmp expected out

# The same parts, of which three in four now have letters to drop, and a million words with endings.
# No part had those letters either, so each word still has just one split.
awk '
BEGIN { split("x,xy,z,", drops, ","); split("v,vw,w", endings, ",") }
{ stem[NR] = $0; drop[NR] = drops[NR % 4 + 1]; print stem[NR] drop[NR] > "longer" }
END {
  for (n = 0; n < 1000000; n++) {
    a = n % NR + 1; b = n * 7 % (NR - 1) + 1; ending = endings[n % 3 + 1]
    print stem[a] "s" stem[b] drop[b] ending > "words"
    shown = drop[a] == "" ? "" : "[" drop[a] "]"
    print stem[a] shown " + (s) + " stem[b] drop[b] " + {" ending "}" > "expected"
    print toupper(stem[a] drop[a] "\t" stem[b] drop[b]) > "entries"
  }
}' parts
timeout 60 "$PROGRAM" -d longer -l s --drop x,xy,z,zz,yx --endings v,vw,w,ww,wv words > out \
  || { echo "dropped letters and endings: exit code $?"; exit 1; }
cmp expected out

# The same words as entries, which this dictionary spells in capitals.
tr a-z A-Z < longer > capitals
timeout 60 "$PROGRAM" -d capitals -l s --drop x,xy,z,zz,yx --endings v,vw,w,ww,wv --entries words \
  > out || { echo "entries: exit code $?"; exit 1; }
cmp entries out

# Words of a million letters, with more splits than could ever be tried one by one. The second
# only turns out to have none at its last letter.
printf 'a\naa\naaa\naaaa\n' > parts
awk 'BEGIN {
  for (n = 0; n < 1000000; n++) printf "a" > "word"
  for (n = 1; n < 250000; n++) printf "aaaa + " > "split"
}'
{ cat word; echo; cat word; echo b; } > words
{ cat split; printf 'aaaa\n? '; cat word; echo b; } > expected
"$PROGRAM" -d parts words > out
cmp expected out

# Here every stretch could also be a shortened part, and the second word has an ending.
{ cat split; echo aaaa; cat split; echo 'aaaa + {b}'; } > expected
"$PROGRAM" -d parts --drop a --endings a,b words > out
cmp expected out

# Each of those words has 250,000 entries.
{ cat split; echo aaaa; cat split; echo aaaa; } | tr -d ' ' | tr + '\t' > expected
"$PROGRAM" -d parts --drop a --endings a,b --entries words > out
cmp expected out

# A dictionary that's cut from running text has its common words many times over, which mustn't slow
# down each word. This takes well under a second.
awk 'BEGIN {
  for (n = 0; n < 100000; n++) {
    print "Stadt\nRat" > "parts"
    print "Stadtrat" > "words"
    print "Stadt + rat" > "expected"
  }
}'
timeout 30 "$PROGRAM" -d parts words > out || { echo "repeated parts: exit code $?"; exit 1; }
cmp expected out

# The search tables take 4 bytes for each byte value in use, for each prefix of an entry. Here
# that's over 100 values and 12 million prefixes, so the dictionary is refused before any word is
# split.
LC_ALL=C awk 'BEGIN {
  for (n = 33; n < 127; n++) printf "%c\n", n
  for (n = 128; n < 192; n++) printf "%c%c%c\n", 228, 184, n
  for (n = 0; n < 1200000; n++) printf "aaaaaaaaaa"
}' > parts
echo Rat > more
code=0
echo a | "$PROGRAM" -d parts -d more > out 2> err || code=$?
reason='the dictionary is too large: searching it would take over 4 GB'
printf 'decompound: "parts", "more": %s\n' "$reason" | cmp - err
[ "$code" = 2 ] || { echo "expected exit code 2, but got $code"; exit 1; }
cmp /dev/null out
