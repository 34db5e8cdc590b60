#!/bin/sh
# Checks what test/landmarks.sh does of costs, however a shard keeps its hotels' filters: as patches,
# as whole sets, or handed down to the offers' flags or codes. Run it from the project's top.
set -e

stet build src/costs/main.stet -o tmp/all_landmarks
status=0
for landmarks in 40 3000 20000 100000; do
  for per_hotel in 6 50; do
    for way in "" --on-offers "--on-offers --widening"; do
      echo --landmarks $landmarks --per-hotel $per_hotel $way
      tmp/all_landmarks landmarks --landmarks $landmarks --per-hotel $per_hotel $way > /dev/null \
        || status=1
    done
  done
done

exit $status
