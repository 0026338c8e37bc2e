#!/bin/sh
# Releases into a folder that has a default access list, which all that's made in it inherits.
set -eu
mkdir factory pub
cd factory
. "$(dirname "$0")/lib/factory.sh"
if ! access default ../pub u::7,u:1234:5,g::5,m::5,o::5 2> /dev/null; then
  echo "skipped: this disk has no access lists"
  exit 0
fi

chmod 755 .. . out ../pub

release_with_mode() {
  rm -rf ../pub/jan
  "$PROGRAM" --contract contract --release ../pub/jan --settle 1ms \
    sh -c "$all_slips > out/slips.csv; chmod $1 out/slips.csv" > report 2>&1 || die "$1: not released"
}

release_with_mode 640
! access read ../pub/jan/outputs/out/slips.csv 1234 || die "user 1234 was let in"
release_with_mode 644
access read ../pub/jan/outputs/out/slips.csv 1234 || die "user 1234 lost slips that anyone can read"

# Whatever the list and the modes are, nobody can read the release who couldn't read the slips.
# Slips that everyone can read keep their mode.
for list in u::7,u:1234:7,g::0,m::7,o::0 u::7,g::5,g:50:5,m::5,o::5 u::7,g::7,o::7; do
  access default ../pub $list
  for modes in 600:755:755 640:755:755 660:755:755 604:755:755 644:750:755 644:755:750 644:755:700 \
    644:755:755 664:711:711
  do
    IFS=: read -r file folder working <<END
$modes
END
    chmod "$folder" out
    chmod "$working" .
    release_with_mode "$file"
    for user in 1234 "1235 50" "1236 $(id -g)"; do
      access read ../factory/out/slips.csv $user && continue
      for path in RECEIPT.txt outputs/out/slips.csv outputs; do
        ! access read ../pub/jan/$path $user || die "$list, $modes: user $user can read $path"
      done
    done

    case $modes in 644:755:755 | 664:711:711)
      python3 -c "import os; os.open('../pub/jan/plain', os.O_CREAT, 0o$file)"
      [ "$(stat -c %a ../pub/jan/outputs/out/slips.csv)" = "$(stat -c %a ../pub/jan/plain)" ] ||
        die "$list, $modes: slips that everyone can read became private"
    esac
  done
done

# A clerk may be allowed to put a release in a folder, and not to look at its list.
unprivileged=
[ "$(id -u)" != 0 ] || unprivileged="setpriv --bounding-set=-all"
if $unprivileged true 2> /dev/null; then
  chmod 755 . out
  access default ../pub u::7,u:1234:5,g::5,m::5,o::5
  chmod 333 ../pub
  for modes in 640:600 644:644; do
    $unprivileged "$PROGRAM" --contract contract --release ../pub/$modes --settle 1ms \
      sh -c "$all_slips > out/slips.csv; chmod ${modes%:*} out/slips.csv" > report 2>&1 ||
      die "$modes: not released to a folder that can't be read"
    [ "$(stat -c %a ../pub/$modes/RECEIPT.txt)" = "${modes#*:}" ] || die "$modes: a hidden list"
  done
  chmod 755 ../pub
fi

# The working folder's own list doesn't open the earlier outputs either.
access default . u::7,u:1234:7,g::5,m::7,o::5
rm -r .addup
release_with_mode 644
! access read .addup/earlier-1/out/slips.csv 1234 || die "user 1234 can read an earlier output"
