#!/bin/sh
# Runs test/run.stet with matches of 12 games, which takes about a minute. Run it from the project's
# top. PORT may name a free port.
set -e
stet build
PROGRAM="$PWD/tmp/main" PORT="${PORT:-16666}" GAMES=12 stet run test/run.stet
