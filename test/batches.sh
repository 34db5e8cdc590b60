#!/bin/sh
# Applies batches to 5 million offers, on real threads. The last two digests cover every hit, count
# and cursor from the changed index, and from one that's built afresh with its prices.
set -e

stet build src/load/main.stet -o tmp/batches
for count in 35 1000; do
  digests=$(tmp/batches --batches $count)
  line() { echo "$digests" | sed -n "$1p"; }
  test -n "$(line 3)"
  test "$(line 2)" = "$(line 3)"
  test "$(line 2)" != "$(line 1)"
done
