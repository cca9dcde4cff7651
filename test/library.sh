#!/bin/sh
# Adds the library to another project, and calls it from there as a user would.
set -eu
library=$(cd "$(dirname "$0")/.." && pwd)
work=$(mktemp -d)
trap 'rm -rf "$work"' EXIT

cd "$work"
stet new caller tool empty > /dev/null
cd caller
stet add "$library" mine/nickel_invoice
