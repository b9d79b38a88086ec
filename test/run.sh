#!/bin/sh
# Plays the built program, $PROGRAM. It runs in an empty folder.
set -eu

expect_text() {
  grep -qF -- "$2" "$1" || { echo "expected '$2' in $1, but got: $(tail -n 40 "$1")"; exit 1; }
}

# A whole term, on an island of its own choosing.
yes '' | head -n 200 | "$PROGRAM" > term
expect_text term 'Year 15 of 15'

# Bytes that aren't text are just another unknown command.
printf '\377\376\n' | "$PROGRAM" --seed 7 > garbage
expect_text garbage "I don't know that command"
