#!/bin/sh
# Tries the ways in which a real program could pass off an old file as new.
set -eu
. "$(dirname "$0")/lib/factory.sh"

# Each attempt begins just after a right output and a backup of it were written.
attempt() {
  rm -rf .addup out/slips.csv backup.csv
  sh -c "$all_slips | tee backup.csv > out/slips.csv"
  expect "$1" "$2" sh -c "$3"
}

attempt 1 "wasn't written by this run" true
attempt 1 'is empty' 'touch out/slips.csv'
attempt 1 'left from before' 'mv backup.csv out/slips.csv'
attempt 1 'left from before' 'cp -p backup.csv out/slips.csv'
attempt 1 'left from before' 'mv .addup/earlier-1/out/slips.csv out; touch out/slips.csv'
attempt 1 "isn't a regular file" 'ln -s ../backup.csv out/slips.csv'
attempt 1 "isn't a regular file" 'mkfifo out/slips.csv'
expect 2 "is in an output's place" true

# Only the time of its creation gives these away, and not every disk records that.
if [ "$(stat -c %W contract)" != 0 ]; then
  attempt 1 'left from before' 'mv backup.csv out/slips.csv; touch -d tomorrow out/slips.csv'
  attempt 1 'left from before' 'ln backup.csv out/slips.csv; touch out/slips.csv'

  # Once an earlier output is deleted, a disk such as ext4 gives its inode to the next new file.
  for _ in $(seq 5); do
    attempt 0 ACCEPTED "rm .addup/earlier-1/out/slips.csv; $all_slips > out/slips.csv"
  done
fi

# The same bytes are fresh when they're written again, however soon that is.
for _ in $(seq 30); do attempt 0 ACCEPTED "$all_slips > out/slips.csv"; done
