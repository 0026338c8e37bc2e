#!/bin/sh
# Wraps one addup in another, and checks that the inner one's release is never taken apart.
set -eu
. "$(dirname "$0")/lib/factory.sh"

mkdir inner
mv contract sheets out inner
printf 'input sheets inner/sheets/*.csv\noutput slips inner/jan/outputs/out/slips.csv\n' > contract
echo "$all_slips > out/slips.csv" > inner/pay

wrap() {
  "$PROGRAM" --contract contract --release "$1" --settle 20ms sh -c \
    'cd inner && "$PROGRAM" --contract contract --release jan --settle 20ms sh pay' > report 2>&1
}

wrap first || die "a release that doesn't exist yet couldn't be wrapped"
cp -r inner/jan kept
wrap second && die "the second run was accepted"
[ $? = 2 ] && grep -q 'inner/jan/outputs/out/slips.csv is in' report || die "it wasn't refused"
diff -r kept inner/jan

# The working folder may itself be in the release, and be reached by a link.
top=$PWD
ln -s inner/jan/outputs/out alias
for place in inner/jan:outputs/out/slips.csv inner/jan/outputs:out/slips.csv alias:slips.csv; do
  printf 'input sheets sheet.csv\noutput slips %s\n' "${place#*:}" > contract
  cp inner/sheets/1.csv "${place%:*}/sheet.csv"
  code=0
  (cd "${place%:*}" && "$PROGRAM" --contract "$top/contract" --release "$top/third" true) \
    > report 2>&1 || code=$?
  [ $code = 2 ] && grep -q 'part of an earlier release' report || die "$place: it wasn't refused"
  rm "${place%:*}/sheet.csv"
  diff -r kept inner/jan
done

# With no receipt beside it, outputs/ is a folder like any other.
mkdir -p work/outputs
cd work/outputs
. "$(dirname "$0")/lib/factory.sh"
for _ in 1 2; do expect 0 ACCEPTED sh -c "$all_slips > out/slips.csv"; done
