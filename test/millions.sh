#!/bin/sh
# The tests take a search's threads in turn. This runs them side by side, on millions of offers.
set -e

stet build src/bench/main.stet -o tmp/millions
tmp/millions --check

# Here most hotels are split among shards.
tmp/millions --check --hotels 100 --offers 16000
