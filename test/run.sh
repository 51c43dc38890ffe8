#!/bin/sh
# Tests the output and exit codes of the built program, $PROGRAM. It runs in an empty folder.
set -eu

# Runs a command, saves what it prints in the files out and err, and checks its exit code.
expect_exit() {
  expected_code=$1
  shift
  code=0
  "$@" > out 2> err || code=$?
  if [ "$code" != "$expected_code" ]; then
    echo "$*: expected exit code $expected_code, but got $code: $(cat err)"
    exit 1
  fi
}

expect_text() {
  grep -qF -- "$2" "$1" || { echo "expected '$2' in $1, but got: $(cat "$1")"; exit 1; }
}

printf '0 4000 400\n' > in
expect_exit 0 "$PROGRAM" compare in
expect_text out 'requests finished'

expect_exit 2 "$PROGRAM" compare missing
expect_text err 'no such file or folder'

expect_exit 0 "$PROGRAM" --help
expect_text out usage

expect_lost_output() {
  expect_exit 3 sh -c '"$0" "$@" < in > /dev/full' "$PROGRAM" "$@"
  expect_text err 'the output is incomplete'
}

# No output that's cut short may pass for whole. The commands come from the help.
if [ -w /dev/full ]; then
  commands=$("$PROGRAM" --help | sed -n 's/^  \([a-z][a-z]*\) .*/\1/p')
  test -n "$commands"
  for command in $commands ''; do
    if [ -n "$command" ]; then expect_lost_output $command; fi
    expect_lost_output $command --help
    expect_lost_output $command -h
    expect_lost_output help $command
  done
fi
