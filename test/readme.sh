#!/bin/sh
# Runs the commands that README.md shows, and checks that they print what it says.
set -eu
top=$(dirname "$0")/..
mkdir out example
ln -s "$PROGRAM" out/addup
cp -r "$top/example/contract.txt" "$top/example/payroll.sh" "$top/example/sheets" example

# A transcript begins at an indented `$`, and ends at the next line of prose.
awk '/^    \$ / { is_shown = 1 } /^[^ ]/ { is_shown = 0 } is_shown && NF { print substr($0, 5) }' \
  "$top/README.md" > shown
sed -n 's/^\$ //p' shown | while read -r command; do
  echo "\$ $command"
  eval "$command" < /dev/null 2>&1 || true
done | grep . > seen

diff shown seen
[ -s example/january/RECEIPT.txt ]
