#!/bin/sh
# Tests the output and exit codes of the built program, $PROGRAM.
set -eu

example=$(cd "$(dirname "$0")/../examples" && pwd)/mill-creek.json
scratch=$(mktemp -d)
trap 'rm -rf "$scratch"' EXIT
cd "$scratch"

# Runs a command, saves what it prints in the files out and err, and checks its exit code.
expect_exit() {
  expected_code=$1
  shift
  code=0
  "$@" > out 2> err || code=$?
  if [ "$code" != "$expected_code" ]; then
    echo "$*: expected exit code $expected_code, but got $code: $(cat err)"
    exit 1
  fi
}

expect_text() {
  grep -qF -- "$2" "$1" || { echo "expected '$2' in $1, but got: $(cat "$1")"; exit 1; }
}

expect_exit 0 "$PROGRAM" "$example"
expect_text out '   6  Cedar      45'

echo '{' > broken
expect_exit 1 "$PROGRAM" broken

expect_exit 2 "$PROGRAM" missing
expect_text err 'no such file or folder'

expect_exit 2 "$PROGRAM" --jason "$example"
expect_text err --jason

# A plan that was cut short mustn't pass for a whole one.
expect_exit 3 sh -c '"$0" "$1" > /dev/full' "$PROGRAM" "$example"
expect_text err 'the output is incomplete'

expect_exit 0 "$PROGRAM" --help
expect_text out usage
