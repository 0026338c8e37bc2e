#!/bin/sh
# Clerks share a working folder. This needs root, to give files away, and runs addup with none of
# root's privileges, so that it's just a user in the group 0.
set -eu
mkdir factory
chmod 755 .
cd factory
. "$(dirname "$0")/lib/factory.sh"
if ! { chown 1234 contract && setpriv --bounding-set=-all true; } 2> /dev/null; then
  echo "skipped: only root can stand in for several users"
  exit 0
fi

cat > ../clerk <<END
#!/bin/sh
exec setpriv --bounding-set=-all "$PROGRAM" "\$@"
END
chmod 755 ../clerk
PROGRAM=$PWD/../clerk
pay="$all_slips > out/slips.csv"

# Makes the runs so far another clerk's.
hand_over() { chown -R 1234 .addup out; }

chown 1234:0 . out
chmod 2775 . out
for mask in 022 077; do
  rm -rf .addup
  umask $mask
  expect 0 ACCEPTED sh -c "$pay"
  hand_over
  expect 0 ACCEPTED sh -c "$pay"
done

# Another clerk's unfinished run counts too, and this one can give the all-clear.
echo 'document out/summary.txt' >> contract
expect 1 REJECTED sh -c "$pay"
hand_over
pay="$pay; echo paid > out/summary.txt"
expect 2 --all-clear sh -c "$pay"
expect 0 ACCEPTED --all-clear sh -c "$pay"
expect 0 ACCEPTED sh -c "$pay"

# However the folder is shared, just those who can write in it can write in .addup, and nobody else
# can read the earlier outputs. That goes for an .addup that was there already, too.
writers() { access writers "$1" 1234 1235:50 1236:0 1237 1238:0:50; }
has_lists=true
access access contract u::6,u:1237:4,g::4,m::4,o::4 2> /dev/null || has_lists=false
chmod 644 contract sheets/*
chmod 777 out
for sharing in 0:0:755 0:0:2775 0:50:2770 0:0:770 0:0:3775 0:0:1777 1234:0:2770 0:50:775 1234:50:777 \
  0:0:u::7,u:1237:7,g::5,g:50:7,m::7,o::0 0:50:u::7,u:1237:7,g::7,m::5,o::5 \
  1234:50:u::7,u:0:7,u:1237:5,g::7,m::7,o::0 1234:50:u::7,g::5,g:0:7,g:50:7,m::7,o::5
do
  IFS=: read -r owner group rights <<END
$sharing
END
  case $sharing in *u::* | 1234:* | 0:50:775) $has_lists || continue ;; esac
  chown "$owner:$group" .
  case $rights in
    u::*) chmod 00700 . && access access . "$rights" ;;
    *) chmod "0$rights" . ;;
  esac

  clerks=$(writers ../factory)
  for start in 022:none 077:none 000:none 027:old; do
    rm -rf .addup
    umask "${start%:*}"
    [ "${start#*:}" = none ] || mkdir .addup
    expect 0 ACCEPTED sh -c "$pay"
    admitted=$(writers ../factory/.addup)
    [ "$admitted" = "$clerks" ] || die "$sharing, $start: .addup admits ($admitted), not ($clerks)"
    [ ! -k .addup ] || die "$sharing, $start: a clerk can't remove another's mark"
    [ "$(stat -c %A .addup/earlier-1 | tr S -)" = drwx------ ] || die "$sharing: earlier-1 is open"
  done
done
