#!/bin/sh
# With thousands of filters on hotels, repricing a tenth of the hotels has to beat building afresh,
# and an ordinary batch has to take under a tenth of that time. Otherwise the program exits with 1.
set -e

stet build src/costs/main.stet -o tmp/landmarks
pages=$(tmp/landmarks landmarks)
test "$pages" = "new: 5000; 0 at 500, 10 at 500; [20, 24, 3] of 249406
old: 0; ; [0, 0, 0] of 0"

# slow/landmarks.sh tries more shapes.
tmp/landmarks landmarks --on-offers --widening > /dev/null
