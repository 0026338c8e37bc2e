#!/bin/sh
# Runs test/large.sh with a printed slip for each of its 100,000 workers, which can take a minute.
# Start it in an empty folder, with the built tool's path in PROGRAM.
exec "$(dirname "$0")/../test/large.sh" printed
