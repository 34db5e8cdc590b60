#!/bin/sh
# On 5 million offers, a few second dates may at most double the peak memory and a page's time. The
# program exits with 1 if they cost more. slow/second_dates.sh tries every size and kind.
set -e

stet build src/costs/main.stet -o tmp/second_dates
has() { echo "$pages" | grep -qx "$1" || { echo "no line is \"$1\" in: $pages"; exit 1; }; }

pages=$(tmp/second_dates dates)
has 'without, in range: 35597; 10 at 2000, 109 at 2000; \[1101, 1229, 1076\] of 3454953'
has 'with, in range: 35597; 10 at 2000, 109 at 2000; \[1101, 1229, 1078\] of 3458225'
has 'without, date 1: [0-9]*; 0 at 1001, .*'
has 'with, date 1: [0-9]*; 0 at 1000, .*'

pages=$(tmp/second_dates dates --on-hotels)
has 'with, any price: .*; \[1585, 1742, 1541\] of 4921693'
has 'with, in range: .* of 3455297'

tmp/second_dates dates --dates 365 --widening --batched > /dev/null
