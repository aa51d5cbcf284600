#!/bin/sh
# Tests the output and exit codes of the built program, $PROGRAM. It runs in an empty folder.
set -eu

# Runs a command, saves what it prints in the files out and err, and checks its exit code.
expect_exit() {
  expected_code=$1
  shift
  code=0
  "$@" > out 2> err || code=$?
  if [ "$code" != "$expected_code" ]; then
    echo "$*: expected exit code $expected_code, but got $code: $(cat err)"
    exit 1
  fi
}

expect_text() {
  grep -qF -- "$2" "$1" || { echo "expected '$2' in $1, but got: $(cat "$1")"; exit 1; }
}

samples=$(dirname "$0")/../samples
cp "$samples/news.cap" .

expect_exit 1 "$PROGRAM" news.cap
diff "$samples/news.txt" out
expect_text err 'damaged bytes marked: 1'

head -c 400 news.cap | expect_exit 0 "$PROGRAM"
expect_text out 'closed by bad weather.'

# This is the example in README.md.
expect_exit 0 "$PROGRAM" -H --find 'harbor bridge' --find 'ferries have stopped' news.cap
printf 'news.cap\t%s\t%s\t%s\t%s\t%s\n' \
  00:00:02 66-81 S1 exact 'Good evening. The harbor bridge' \
  00:00:08 244-259 S2 possible 'knots, and fe�ries have stopped.' | diff - out

expect_exit 0 "$PROGRAM" --find 'ferries have stopped' news.cap
expect_text out possible
expect_exit 1 "$PROGRAM" --find 'ferries have started' news.cap
expect_exit 2 "$PROGRAM" --find "$(printf 'a\377')" news.cap
expect_text err phrase

if [ -w /dev/full ]; then
  expect_exit 3 sh -c '"$PROGRAM" --find bridge news.cap > /dev/full'
  expect_exit 3 sh -c '"$PROGRAM" news.cap > /dev/full'
  expect_text err 'the transcript is incomplete'
fi

expect_exit 2 "$PROGRAM" missing
expect_text err 'no such file or folder'

expect_exit 0 "$PROGRAM" --help
expect_text out usage
