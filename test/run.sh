#!/bin/sh
# Plays the built program, $PROGRAM. It runs in an empty folder.
set -eu

expect_text() {
  grep -qF -- "$2" "$1" || { echo "expected '$2' in $1, but got: $(tail -n 40 "$1")"; exit 1; }
}

# A whole term, on an island of its own choosing.
yes '' | head -n 200 | "$PROGRAM" > term
expect_text term 'Year 15 of 15'
expect_text term 'What was really happening'
expect_text term 'After 15 years'

# Bytes that aren't text are just another unknown command.
printf '\377\376\n' | "$PROGRAM" --seed 7 > garbage
expect_text garbage "I don't know that command"

# Input that can't be read is an error, and not a resignation.
status=0
"$PROGRAM" --seed 7 < . > unread 2>&1 || status=$?
[ "$status" = 2 ] || { echo "expected exit code 2 for a folder as input, but got $status"; exit 1; }
expect_text unread 'mayor: '

# Each prompt reaches a pipe before the program waits for its answer.
mkfifo typed shown
timeout 60 "$PROGRAM" --seed 7 < typed > shown &
exec 3> typed 4< shown
read_to_prompt() {
  while IFS= read -r line <&4; do
    case $line in '> '*) return 0 ;; esac
  done
  echo "the output ended before a prompt"
  exit 1
}
read_to_prompt
echo next >&3
read_to_prompt
echo resign >&3
cat <&4 > ending
wait $!
expect_text ending 'You resigned in year 1'

# Neither a flood of lines nor one huge line upsets it.
yes 'spend 1 2 3' | head -n 20000 | "$PROGRAM" --seed 7 | tail -n 1 > flood
expect_text flood '--seed 7'
{ printf '\nevacuate '; yes a | head -n 1000000 | tr '\n' ' '; echo; } | "$PROGRAM" --seed 7 > huge
expect_text huge 'Ashgrove: evacuate.'
{ printf '\npledge '; yes a | head -n 1000000 | tr '\n' ' '; echo; } | "$PROGRAM" --seed 7 > huge
expect_text huge 'Relief is pledged to Ashgrove.'
{ printf 'spend '; yes 1, | head -n 1000000 | tr -d '\n'; echo 000; } | "$PROGRAM" --seed 7 > huge
expect_text huge 'Write shares without commas'
