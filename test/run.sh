#!/bin/sh
# Tests the output and exit codes of the built program, $PROGRAM. It runs in an empty folder.
set -eu

# Runs a command, saves what it prints in the files out and err, and checks its exit code.
expect_exit() {
  expected_code=$1
  shift
  code=0
  "$@" > out 2> err || code=$?
  if [ "$code" != "$expected_code" ]; then
    echo "$*: expected exit code $expected_code, but got $code: $(cat err)"
    exit 1
  fi
}

expect_text() {
  grep -qF -- "$2" "$1" || { echo "expected '$2' in $1, but got: $(cat "$1")"; exit 1; }
}

echo 'row { pane a max-width=100 pane b }' > in
expect_exit 0 "$PROGRAM" table in
expect_text out 'width 200 and up'

printf 'pane \377' > damaged
expect_exit 1 "$PROGRAM" table damaged
expect_text err "damaged: the file isn't UTF-8"

expect_exit 2 "$PROGRAM" table missing
expect_text err 'no such file or folder'

# A table or a drawing that couldn't be written mustn't look like a success.
to_full_disk() { "$@" > /dev/full; }
if [ -c /dev/full ]; then
  expect_exit 3 to_full_disk "$PROGRAM" table in
  expect_text err 'the output is incomplete'
  expect_exit 3 to_full_disk "$PROGRAM" draw in 800x600
  for command in table draw place; do
    expect_exit 3 to_full_disk "$PROGRAM" $command in main=800x600+0+0
  done
fi

# A warning that can't be written changes neither the output nor the exit code.
errors_to_full_disk() { "$@" 2> /dev/full; }
echo 'row width=1 { pane a pane b }' > overruled
expect_exit 0 "$PROGRAM" table overruled
expect_text err 'panes: warning: the row on line 1 needs a width of 2, over its maximum of 1'
mv out table
if [ -c /dev/full ]; then
  expect_exit 0 errors_to_full_disk "$PROGRAM" table overruled
  cmp out table
fi

expect_exit 0 "$PROGRAM" --help
expect_text out usage
