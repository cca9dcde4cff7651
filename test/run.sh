#!/bin/sh
# Tests the output and exit codes of the built program, $PROGRAM.
set -eu
examples=$(cd "$(dirname "$0")/../examples" && pwd)
work=$(mktemp -d)
trap 'rm -rf "$work"' EXIT
cd "$work"

# Runs a command, saves what it prints in the files out and err, and checks its exit code.
expect_exit() {
  expected_code=$1
  shift
  code=0
  "$@" > out 2> err || code=$?
  if [ "$code" != "$expected_code" ]; then
    echo "$*: expected exit code $expected_code, but got $code: $(cat err)"
    exit 1
  fi
}

expect_text() {
  grep -qF -- "$2" "$1" || { echo "expected '$2' in $1, but got: $(cat "$1")"; exit 1; }
}

# Compares what a filter keeps of the file out with standard input.
expect_part() {
  "$@" < out > part
  diff - part
}

expect_exit 1 "$PROGRAM" "$examples/contract.json" "$examples/disputed.json"
expect_text out 'NO FINAL INVOICE'

expect_exit 0 "$PROGRAM" "$examples/contract.json" "$examples/settled.json"
diff "$examples/invoice.txt" out

expect_exit 0 "$PROGRAM" --provisional "$examples/contract.json" "$examples/loading.json"
diff "$examples/provisional.txt" out

expect_exit 1 "$PROGRAM" "$examples/contract.json" "$examples/arrived.json"
expect_part cat <<'TEXT'
NO FINAL INVOICE: these results need an umpire
Lot  Result  Seller %  Buyer %     Gap  Tolerance
B    nickel    1.9400   1.8100  0.1300     0.0500
TEXT

expect_exit 0 "$PROGRAM" --provisional "$examples/contract.json" "$examples/arrived.json"
expect_part tail -n 6 <<'TEXT'
  Total                                                         280,543.31
  Advance           90% share                                   252,488.98
  Payment TT-1      from the buyer                              200,000.00
  Payment TT-2      from the buyer                               71,372.88
  Paid so far       the buyer's less the seller's               271,372.88
  Due now                                                             0.00
TEXT

expect_exit 0 "$PROGRAM" "$examples/contract.json" "$examples/umpired.json"
expect_part tail -n 5 <<'TEXT'
  Total                                                         289,859.07
  Payment TT-1      from the buyer                              200,000.00
  Payment TT-2      from the buyer                               71,372.88
  Paid so far       the buyer's less the seller's               271,372.88
  Balance           owed by the buyer                            18,486.19
TEXT

expect_exit 0 "$PROGRAM" "$examples/contract-with-limit.json" "$examples/poor.json"
expect_part grep -E 'Lot|Rejected|Cargo|Left|Total' <<'TEXT'
Lot A: 4,120.350 t wet = 2,750.334 t dry + 1,370.016 t water
Lot B: 3,385.720 t wet = 2,187.175 t dry + 1,198.545 t water
  Rejected: nickel is below 1.5%
Cargo: 4,120.350 t wet = 2,750.334 t dry + 1,370.016 t water
Left out: 3,385.720 t wet
  Total             owed by the buyer                           159,353.67
TEXT

expect_exit 2 "$PROGRAM" "$examples/contract.json" missing
expect_text err 'no such file or folder'

expect_exit 0 "$PROGRAM" --help
expect_text out usage
