#!/bin/sh
# Releases into a folder that has a default access list, which all that's made in it inherits.
set -eu
mkdir factory pub
access() { python3 "$(dirname "$0")/lib/access.py" "$@"; }
if ! access default pub u::7,u:1234:5,g::5,m::5,o::5 2> /dev/null; then
  echo "skipped: this disk has no access lists"
  exit 0
fi

cd factory
. "$(dirname "$0")/lib/factory.sh"
chmod 755 .. . out ../pub

release_with_mode() {
  rm -rf ../pub/jan
  "$PROGRAM" --contract contract --release ../pub/jan --settle 1ms \
    sh -c "$all_slips > out/slips.csv; chmod $1 out/slips.csv" > report 2>&1 || die "$1: not released"
}

release_with_mode 640
! access read ../pub/jan/outputs/out/slips.csv 1234 || die "user 1234 was let in"
