#!/bin/sh
# Checks a release's permissions, and one outside the working folder.
set -eu
mkdir factory
cd factory
. "$(dirname "$0")/lib/factory.sh"

umask 022
expect 0 ACCEPTED sh -c "$all_slips > out/slips.csv"
[ "$(stat -c %a released/outputs/out/slips.csv)" = 644 ] || die "readable slips became private"
expect 0 ACCEPTED sh -c "umask 077; $all_slips > out/slips.csv"
[ "$(stat -c %a released/outputs/out/slips.csv)" = 600 ] || die "private slips became readable"

# Slips may rely on their folder for their privacy.
chmod 700 out
expect 0 ACCEPTED sh -c "$all_slips > out/slips.csv"
[ "$(stat -c %a released/outputs/out/slips.csv)" = 600 ] || die "slips left their private folder"
chmod 755 out

# Slips that are for one group aren't given to another. This needs a user who can choose a group.
other_group=$({ id -G | tr ' ' '\n'; echo 50; } | grep -vx "$(id -g)" | head -1)
if chgrp "$other_group" . out 2> /dev/null; then
  chmod g+s out
  expect 0 ACCEPTED sh -c "umask 027; $all_slips > out/slips.csv"
  [ "$(stat -c %a released/outputs/out/slips.csv)" = 600 ] || die "another group got the slips"
  chmod g+s .
  expect 0 ACCEPTED sh -c "umask 027; $all_slips > out/slips.csv"
  [ "$(stat -c %a:%g released/outputs/out/slips.csv)" = "640:$other_group" ] ||
    die "the slips' own group lost them"
fi

release_to() {
  "$PROGRAM" --contract ../contract --release "$1" --settle 20ms \
    sh -c "touch ran; $all_slips > out/slips.csv" > report 2>&1
}

mv contract ..
release_to ../missing/jan && die "a release went to a folder that doesn't exist"
[ $? = 2 ] && [ ! -e ran ] || die "the program ran although nothing could be released"
release_to ../jan || die "a release outside the working folder failed"

# The release is a copy, which the next run can't disturb.
echo spoiled > out/slips.csv
sh -c "$all_slips" | cmp - ../jan/outputs/out/slips.csv
grep '  out/' ../jan/RECEIPT.txt | (cd ../jan/outputs && sha256sum -c --quiet)
