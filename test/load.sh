#!/bin/sh
# Runs a travel site's whole job. Each digest covers every hit, count and cursor, and was taken
# before the package was tuned, so this also shows that the cursors of that version still hold.
set -e

stet build src/load/main.stet -o tmp/load
test "$(tmp/load)" = "2446 pages, digest e14752492f2c0eda"
test "$(tmp/load --shuffled)" = "2450 pages, digest 6d329acc2f819cfe"
test "$(tmp/load --hotels 20)" = "2000 pages, digest 27214095f82be826"
