#!/bin/sh
# Tests the output and exit codes of the built program, $PROGRAM. It runs in an empty folder.
. "$(dirname "$0")/helpers.sh"

# Writes a dictionary, words that get these answers with the link "s", and a word in Latin-1.
answers='Stadt + rat + (s) + wahl\n? Stadtpark\n'
write_samples() {
  printf 'Stadt\nRat\nWahl\n' > parts
  printf 'Stadtratswahl\nStadtpark\n' > words
  printf 'R\344te\nRat\n' > latin1
}

words_are_split() {
  write_samples
  expect_exit 0 "$PROGRAM" -d parts -l s,en words
  expect_output "$answers"
}
check words_are_split

a_dictionary_may_come_from_a_pipe() {
  write_samples
  cat parts | expect_exit 0 "$PROGRAM" -d /dev/stdin -l s words
  expect_output "$answers"
}
check a_dictionary_may_come_from_a_pipe

# The limits in package.stet have to allow each file, however its option is spelled.
every_dictionary_may_be_read() {
  write_samples
  for part in Stadt Rat Wahl; do echo "$part" > "$part"; done
  expect_exit 0 "$PROGRAM" -d Stadt --dictionary=Rat -dWahl -l s words
  expect_output "$answers"
}
check every_dictionary_may_be_read

# So the limits have to allow the file of words that's named after it.
entries_takes_no_value() {
  write_samples
  expect_exit 0 "$PROGRAM" -d parts -l s --entries words
  expect_output 'Stadt\tRat\tWahl\n? Stadtpark\n'
  expect_exit 2 "$PROGRAM" -d parts --entries=words
  expect_output ''
}
check entries_takes_no_value

a_word_that_is_not_utf8_comes_back_byte_for_byte() {
  write_samples
  expect_exit 1 "$PROGRAM" -d parts latin1
  expect_output '? R\344te\nRat\n'
  expect_exit 1 "$PROGRAM" -d parts --entries latin1
  expect_output '? R\344te\nRat\n'

  # It keeps its byte-order marks too, except for one at the very start of the input.
  printf '\357\273\277R\344te\n\357\273\277R\344te\n' > marked
  expect_exit 1 "$PROGRAM" -d parts marked
  expect_output '? R\344te\n? \357\273\277R\344te\n'
}
check a_word_that_is_not_utf8_comes_back_byte_for_byte

a_link_has_to_be_utf8() {
  write_samples

  # The byte 0xe4 is a Latin-1 "ä".
  expect_exit 2 "$PROGRAM" -d parts -l "$(printf 's,\344')" words
  expect_message "decompound: --links isn't UTF-8"
  expect_output ''

  # Stet stands for that byte by U+10FEE4, which is still a letter like any other.
  letter=$(printf '\364\217\273\244')
  echo "Stadt${letter}rat" | expect_exit 0 "$PROGRAM" -d parts -l "$letter"
  expect_output 'Stadt + (%s) + rat\n' "$letter"
}
check a_link_has_to_be_utf8

links_that_begin_with_an_equals_sign_are_refused() {
  write_samples
  expect_exit 2 "$PROGRAM" -d parts -l=s,en words
  expect_message '--links=s,en'
  expect_output ''
}
check links_that_begin_with_an_equals_sign_are_refused

a_missing_dictionary_is_refused() {
  write_samples
  expect_exit 2 "$PROGRAM" -d missing words
  expect_message 'no such file or folder'
}
check a_missing_dictionary_is_refused

# That goes for a few answers, which are only written at the end, and for endless ones. It comes
# before the 1 for a word that isn't UTF-8.
lost_answers_give_exit_code_2() {
  write_samples
  expect_exit 2 sh -c '"$PROGRAM" -d parts words > /dev/full'
  expect_message 'decompound: "standard output": the disk is full'
  expect_exit 2 sh -c 'yes Stadtrat | timeout 30 "$PROGRAM" -d parts > /dev/full'
  expect_exit 2 sh -c '"$PROGRAM" -d parts latin1 > /dev/full'
  expect_exit 2 sh -c '"$PROGRAM" -d parts words >&-'
  expect_message 'decompound: "standard output"'
}
check lost_answers_give_exit_code_2

# A folder can be opened, but not read.
unreadable_words_are_not_taken_for_an_empty_list() {
  write_samples
  expect_exit 2 sh -c '"$PROGRAM" -d parts < .'
  expect_message 'decompound: "standard input"'
}
check unreadable_words_are_not_taken_for_an_empty_list

another_program_gets_each_answer_before_it_sends_the_next_word() {
  write_samples
  mkfifo questions answers
  timeout 30 "$PROGRAM" -d parts < questions > answers &
  exec 3> questions 4< answers
  for pair in 'Stadtrat=Stadt + rat' 'Park=? Park'; do
    echo "${pair%=*}" >&3
    read -r answer <&4
    [ "$answer" = "${pair#*=}" ] || { echo "expected '${pair#*=}', but got '$answer'"; exit 1; }
  done
  exec 3>&-
  wait $!
}
check another_program_gets_each_answer_before_it_sends_the_next_word
