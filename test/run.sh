#!/bin/sh
# Tests the output and exit codes of the built program, $PROGRAM.
set -eu
examples=$(cd "$(dirname "$0")/../examples" && pwd)
work=$(mktemp -d)
trap 'rm -rf "$work"' EXIT
cd "$work"

# Runs a command, saves what it prints in the files out and err, and checks its exit code.
expect_exit() {
  expected_code=$1
  shift
  code=0
  "$@" > out 2> err || code=$?
  if [ "$code" != "$expected_code" ]; then
    echo "$*: expected exit code $expected_code, but got $code: $(cat err)"
    exit 1
  fi
}

expect_text() {
  grep -qF -- "$2" "$1" || { echo "expected '$2' in $1, but got: $(cat "$1")"; exit 1; }
}

expect_exit 1 "$PROGRAM" "$examples/contract.json" "$examples/disputed.json"
expect_text out 'NO FINAL INVOICE'

expect_exit 0 "$PROGRAM" "$examples/contract.json" "$examples/settled.json"
diff "$examples/invoice.txt" out

expect_exit 0 "$PROGRAM" --provisional "$examples/contract.json" "$examples/loading.json"
diff "$examples/provisional.txt" out

expect_exit 2 "$PROGRAM" "$examples/contract.json" missing
expect_text err 'no such file or folder'

expect_exit 0 "$PROGRAM" --help
expect_text out usage
