#!/bin/sh
# Checks that the pay program is never moved aside as an earlier output.
set -eu
mkdir factory
cd factory
. "$(dirname "$0")/lib/factory.sh"

echo 'document *.sh' >> contract
printf '#!/bin/sh\n%s > out/slips.csv\necho new > notes.sh\n' "$all_slips" > payroll.sh
chmod +x payroll.sh
echo earlier > out/slips.csv

expect_refused() {
  expect 2 'the contract names the pay program, payroll.sh, as an output' "$1"
  [ -x payroll.sh ] && [ "$(cat out/slips.csv)" = earlier ] || die "$1: something was moved"
}

# It's the same program however it's reached: by any path, through any link, or by PATH.
mkdir ../bin
ln -s payroll.sh near
ln -s "$PWD/payroll.sh" ../bin/far
ln -s factory ../alias
for program in ./payroll.sh "$PWD/payroll.sh" out/../payroll.sh ../alias/payroll.sh ./near ../bin/far
do
  expect_refused "$program"
done
for folder in . '' "$PWD" ../alias; do (PATH=$PATH:$folder; expect_refused payroll.sh); done
(PATH=$PWD/../bin:$PATH; expect_refused far)

# Another program runs as usual, even if it has that name or is given that file as an argument.
cp payroll.sh ../bin
ln -s ../bin/payroll.sh outside
expect_run() {
  cp ../bin/payroll.sh .
  expect 0 ACCEPTED "$@"
  [ ! -e payroll.sh ] || die "$1: an earlier output stayed"
  [ "$(sed '/^ACCEPTED/,$d' report | grep -vc '^addup: moving')" = 0 ] || die "$1: it complained"
}

(PATH=../bin:.:$PATH; expect_run payroll.sh)
expect_run ./outside
expect_run sh ../bin/payroll.sh ./payroll.sh
