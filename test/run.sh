#!/bin/sh
# Tests the output and exit codes of the built program, $PROGRAM.
set -eu

project=$PWD
example=$project/examples/coffee.json
scratch=$(mktemp -d)
trap 'rm -rf "$scratch"' EXIT
cd "$scratch"

# Runs a command, saves what it prints in the files out and err, and checks its exit code.
expect_exit() {
  expected_code=$1
  shift
  code=0
  "$@" > out 2> err || code=$?
  if [ "$code" != "$expected_code" ]; then
    echo "$*: expected exit code $expected_code, but got $code: $(cat err)"
    exit 1
  fi
}

expect_text() {
  grep -qF -- "$2" "$1" || { echo "expected '$2' in $1, but got: $(cat "$1")"; exit 1; }
}

expect_exit 0 "$PROGRAM" "$example"
expect_text out '"refund_cents":391,"already_refunded_cents":150,'

# README.md shows its first example's input and output just as they are.
readme_block() {
  sed -n '/^```'"$1"'$/,/^```$/p' "$project/README.md" | grep -v '^```'
}

readme_block json | diff - "$project/examples/tea.json"
expect_exit 0 "$PROGRAM" --pretty "$project/examples/tea.json"
readme_block text | diff - out

echo '{' > broken.json
expect_exit 1 "$PROGRAM" < broken.json

if [ -w /dev/full ]; then
  expect_exit 3 sh -c '"$PROGRAM" "$0" > /dev/full' "$example"
fi

expect_exit 2 "$PROGRAM" missing
expect_text err 'no such file or folder'

expect_exit 0 "$PROGRAM" --help
expect_text out usage
