#!/bin/sh
# Tests the output and exit codes of the built program, $PROGRAM. It runs in an empty folder.
set -eu

# Runs a command, saves what it prints in the files out and err, and checks its exit code.
expect_exit() {
  expected_code=$1
  shift
  code=0
  "$@" > out 2> err || code=$?
  if [ "$code" != "$expected_code" ]; then
    echo "$*: expected exit code $expected_code, but got $code: $(cat err)"
    exit 1
  fi
}

expect_text() {
  grep -qF -- "$2" "$1" || { echo "expected '$2' in $1, but got: $(cat "$1")"; exit 1; }
}

printf 'Stadt\nRat\nWahl\n' > parts
printf 'Stadtratswahl\nStadtpark\n' > words
printf 'Stadt + rat + (s) + wahl\n? Stadtpark\n' > expected
expect_exit 0 "$PROGRAM" -d parts -l s,en words
diff expected out

# A dictionary may come from a pipe.
cat parts | expect_exit 0 "$PROGRAM" -d /dev/stdin -l s words
diff expected out

# The limits let it read every dictionary, however the option is spelled.
for part in Stadt Rat Wahl; do echo "$part" > "$part"; done
expect_exit 0 "$PROGRAM" -d Stadt --dictionary=Rat -dWahl -l s words
diff expected out

# --entries takes no value, so the limits let it read the words that are named after it.
expect_exit 0 "$PROGRAM" -d parts -l s --entries words
printf 'Stadt\tRat\tWahl\n? Stadtpark\n' | cmp - out
expect_exit 2 "$PROGRAM" -d parts --entries=words
cmp /dev/null out

# A word that isn't UTF-8 comes back byte for byte.
printf 'R\344te\nRat\n' > damaged
printf '? R\344te\nRat\n' > expected
expect_exit 1 "$PROGRAM" -d parts damaged
cmp expected out
expect_exit 1 "$PROGRAM" -d parts --entries damaged
cmp expected out

# It keeps its byte-order marks too, except for one at the very start of the input.
printf '\357\273\277R\344te\n\357\273\277R\344te\n' > marked
printf '? R\344te\n? \357\273\277R\344te\n' > expected
expect_exit 1 "$PROGRAM" -d parts marked
cmp expected out

# A link that isn't UTF-8, here a Latin-1 "ä", is refused before any word is split.
expect_exit 2 "$PROGRAM" -d parts -l "$(printf 's,\344')" words
expect_text err "decompound: --links isn't UTF-8"
cmp /dev/null out

# So is a list of links that begins with "=".
expect_exit 2 "$PROGRAM" -d parts -l=s,en words
expect_text err '--links=s,en'
cmp /dev/null out

# Stet stands for that byte by U+10FEE4, which is still a letter like any other.
letter=$(printf '\364\217\273\244')
echo "Stadt${letter}rat" | expect_exit 0 "$PROGRAM" -d parts -l "$letter"
echo "Stadt + ($letter) + rat" | cmp - out

expect_exit 2 "$PROGRAM" -d missing words
expect_text err 'no such file or folder'

# Answers that can't be written give exit code 2. That goes for a few, which are only written at the
# end, and for endless ones, and it comes before the 1 for a damaged word.
expect_exit 2 sh -c '"$PROGRAM" -d parts words > /dev/full'
expect_text err 'decompound: "standard output": the disk is full'
expect_exit 2 sh -c 'yes Stadtrat | timeout 30 "$PROGRAM" -d parts > /dev/full'
expect_exit 2 sh -c '"$PROGRAM" -d parts damaged > /dev/full'
expect_exit 2 sh -c '"$PROGRAM" -d parts words >&-'
expect_text err 'decompound: "standard output"'

# Words that can be opened but not read aren't taken for an empty list.
expect_exit 2 sh -c '"$PROGRAM" -d parts < .'
expect_text err 'decompound: "standard input"'

# Another program can ask for one word at a time, and get each answer before it sends the next.
mkfifo questions answers
timeout 30 "$PROGRAM" -d parts < questions > answers &
exec 3> questions 4< answers
for pair in 'Stadtrat=Stadt + rat' 'Park=? Park'; do
  echo "${pair%=*}" >&3
  read -r answer <&4
  [ "$answer" = "${pair#*=}" ] || { echo "expected '${pair#*=}', but got '$answer'"; exit 1; }
done
exec 3>&-
wait $!
