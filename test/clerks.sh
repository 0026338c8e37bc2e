#!/bin/sh
# Clerks share a working folder. This needs root, to give files away, and runs addup with none of
# root's privileges, so that it's just a user in the group 0.
set -eu
mkdir factory
chmod 755 .
cd factory
. "$(dirname "$0")/lib/factory.sh"
if ! { chown 1234 contract && setpriv --bounding-set=-all true; } 2> /dev/null; then
  echo "skipped: only root can stand in for several users"
  exit 0
fi

cat > ../clerk <<END
#!/bin/sh
exec setpriv --bounding-set=-all "$PROGRAM" "\$@"
END
chmod 755 ../clerk
PROGRAM=$PWD/../clerk
pay="$all_slips > out/slips.csv"

# Makes the runs so far another clerk's.
hand_over() { chown -R 1234 .addup out; }

chown 1234:0 . out
chmod 2775 . out
for mask in 022 077; do
  rm -rf .addup
  umask $mask
  expect 0 ACCEPTED sh -c "$pay"
  hand_over
  expect 0 ACCEPTED sh -c "$pay"
done
