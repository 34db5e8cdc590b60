#!/bin/sh
# Checks what test/second_dates.sh does of costs, for each number of dates, kind of group and way of
# adding the second dates. Run it from the project's top. It takes a few minutes.
set -e

stet build src/costs/main.stet -o tmp/all_second_dates
for dates in 365 3000 10950; do
  for kind in "" --widening; do
    for way in "" --on-hotels --batched "--on-hotels --batched"; do
      echo --dates $dates $kind $way
      tmp/all_second_dates dates --dates $dates $kind $way > /dev/null
    done
  done
done
