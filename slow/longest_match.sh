#!/bin/sh
# Runs test/full_tables.stet with matches of 12 games, which takes about a minute. Run it from the
# project's top. PORT may name a free port.
set -e
stet build
PROGRAM="$PWD/tmp/main" PORT="${PORT:-16666}" GAMES=12 stet run test/full_tables.stet
