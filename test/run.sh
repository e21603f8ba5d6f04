#!/bin/sh
# Tests the output and exit codes of the built program, $PROGRAM. It runs in an empty folder.
set -eu

# Runs a command, saves what it prints in the files out and err, and checks its exit code.
expect_exit() {
  expected_code=$1
  shift
  code=0
  "$@" > out 2> err || code=$?
  if [ "$code" != "$expected_code" ]; then
    echo "$*: expected exit code $expected_code, but got $code: $(cat err)"
    exit 1
  fi
}

expect_text() {
  grep -qF -- "$2" "$1" || { echo "expected '$2' in $1, but got: $(cat "$1")"; exit 1; }
}

echo 'deck bays 01-03 rows 01-04 tiers 82-86' > ship
echo '020182' > positions
expect_exit 0 "$PROGRAM" describe ship positions
expect_text out '020182: long box in bays 01 and 03, 1st row to starboard, 1st tier on deck'

expect_exit 2 "$PROGRAM" describe ship missing
expect_text err 'no such file or folder'

# A list that couldn't be written mustn't pass for an empty one.
if [ -w /dev/full ]; then
  echo '020182 020184' > positions
  expect_exit 3 sh -c '"$PROGRAM" lift ship positions 020182 > /dev/full'
  expect_text err 'the output is incomplete'

  # That outranks a warning, as here of a box with no place.
  echo '010182:NLRTM 030182 020184' > positions
  for command in discharge sail; do
    expect_exit 3 sh -c '"$PROGRAM" $1 ship positions NLRTM > /dev/full' sh "$command"
    expect_text err 'the output is incomplete'
  done
fi

expect_exit 0 "$PROGRAM" --help
expect_text out usage

# Help is output too, however it's asked for.
if [ -w /dev/full ]; then
  for request in '--help' '-h' 'help' 'help lift' 'lift --help'; do
    expect_exit 3 sh -c '"$PROGRAM" $1 > /dev/full' sh "$request"
    expect_text err 'the output is incomplete'
  done
fi
