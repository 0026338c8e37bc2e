#!/bin/sh
# Checks a release's permissions, and one outside the working folder.
set -eu
mkdir factory
cd factory
. "$(dirname "$0")/lib/factory.sh"

umask 022
expect 0 ACCEPTED sh -c "$all_slips > out/slips.csv"
[ "$(stat -c %a released/outputs/out/slips.csv)" = 644 ] || die "readable slips became private"
expect 0 ACCEPTED sh -c "umask 077; $all_slips > out/slips.csv"
[ "$(stat -c %a released/outputs/out/slips.csv)" = 600 ] || die "private slips became readable"
(umask 002; expect 0 ACCEPTED sh -c "$all_slips > out/slips.csv")
[ "$(stat -c %a released/outputs/out/slips.csv)" = 664 ] || die "the group can't write the slips"

# Slips may rely on their folder for their privacy.
chmod 700 out
expect 0 ACCEPTED sh -c "$all_slips > out/slips.csv"
[ "$(stat -c %a released/outputs/out/slips.csv)" = 600 ] || die "slips left their private folder"
chmod 755 out

# An access list can shut a user out and leave the mode as it was, as `setfacl -m u:1234:-` does.
shut_out=u::7,u:1234:0,g::5,m::5,o::5
touch probe
if access access probe $shut_out 2> /dev/null; then
  for path in out/slips.csv out; do
    expect 0 ACCEPTED sh -c "$all_slips > out/slips.csv; python3 \"\$0\" access $path $shut_out" \
      "$access_script"
    [ "$(stat -c %a released/outputs/out/slips.csv)" = 600 ] || die "$path: its list was ignored"
  done
  rm -r out
  mkdir out
fi

# Slips that are for one group aren't given to another. This needs a user who can choose a group.
other_group=$({ id -G | tr ' ' '\n'; echo 50; } | grep -vx "$(id -g)" | head -1)
if chgrp "$other_group" . out 2> /dev/null; then
  chmod g+s out
  expect 0 ACCEPTED sh -c "umask 027; $all_slips > out/slips.csv"
  [ "$(stat -c %a released/outputs/out/slips.csv)" = 600 ] || die "another group got the slips"
  chmod g+s .
  expect 0 ACCEPTED sh -c "umask 027; $all_slips > out/slips.csv"
  [ "$(stat -c %a:%g released/outputs/out/slips.csv)" = "640:$other_group" ] ||
    die "the slips' own group lost them"
fi

release_to() {
  "$PROGRAM" --contract ../contract --release "$1" --settle 20ms \
    sh -c "touch ran; $all_slips > out/slips.csv" > report 2>&1
}

mv contract ..
release_to ../missing/jan && die "a release went to a folder that doesn't exist"
[ $? = 2 ] && [ ! -e ran ] || die "the program ran although nothing could be released"
release_to ../jan || die "a release outside the working folder failed"

# The release is a copy, which the next run can't disturb.
echo spoiled > out/slips.csv
sh -c "$all_slips" | cmp - ../jan/outputs/out/slips.csv
grep '  out/' ../jan/RECEIPT.txt | (cd ../jan/outputs && sha256sum -c --quiet)

# A link in the working folder can't lead out of it to the contract, or to the release.
ln -s .. up
ln -s ../contract contract
expect 2 'contract: access is denied' true
for path in up/contract ../factory/contract "$PWD/out/../contract"; do
  "$PROGRAM" --contract "$path" --release feb true > report 2>&1 || true
  grep -qF "$path: access is denied" report || die "$path: the link was followed"
done
release_to up/feb && die "a release went through a link that leaves the working folder"
[ $? = 2 ] && [ ! -e ../feb ] || die "the link to the release wasn't refused beforehand"
