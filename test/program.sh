#!/bin/sh
# Checks that the pay program is never moved aside as an earlier output.
set -eu
mkdir factory
cd factory
. "$(dirname "$0")/lib/factory.sh"

echo 'document *.sh' >> contract
printf '#!/bin/sh\n%s > out/slips.csv\necho new > notes.sh\n' "$all_slips" > payroll.sh
chmod +x payroll.sh
echo earlier > out/slips.csv

expect_refused() {
  expect 2 'the contract names the pay program, payroll.sh, as an output' "$1"
  [ -x payroll.sh ] && [ "$(cat out/slips.csv)" = earlier ] || die "$1: something was moved"
}

expect_refused ./payroll.sh
