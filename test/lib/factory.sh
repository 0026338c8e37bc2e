# Sourced by the test scripts: sets up a small factory in the current folder, and checks runs.
mkdir sheets out
printf 'worker,name,pay\n1,Rina,10.00\n2,Lal,20.00\n' > sheets/1.csv
printf 'worker,name,pay\n3,Mou,30.00\n' > sheets/2.csv
cat > contract <<'END'
input sheets sheets/*.csv
output slips out/slips.csv
show sheets.name
each slips.pay = sheets.pay
END

# Shell lines for the pay programs to use.
line_1='printf "worker,pay\n1,10.00\n2,20.00\n"'
line_2='printf "3,30.00\n"'
all_slips="{ $line_1; $line_2; }"

die() {
  echo "$*"
  cat report
  exit 1
}

# eventually COMMAND... waits until the command succeeds, for up to 30 seconds.
eventually() {
  for _ in $(seq 300); do
    if "$@"; then return; fi
    sleep 0.1
  done
  return 1
}

# Sets an access list, or asks what a user may do. access.py has the arguments.
access_script=$(dirname "$0")/lib/access.py
access() { python3 "$access_script" "$@"; }

# expect CODE TEXT ARGUMENT... runs addup, and checks its exit code, that it printed TEXT, and that
# it released the slips only if it accepted them.
expect() {
  expected_code=$1 text=$2
  shift 2
  code=0
  rm -rf released
  "$PROGRAM" --contract contract --release released --settle 20ms "$@" > report 2>&1 || code=$?
  [ "$code" = "$expected_code" ] || die "$*: expected exit code $expected_code, but got $code"
  grep -qF -- "$text" report || die "$*: expected '$text'"
  if [ "$code" = 0 ]; then
    cmp out/slips.csv released/outputs/out/slips.csv
  elif [ -e released ]; then
    die "$*: something was released"
  fi
}
