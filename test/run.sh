#!/bin/sh
# Tests the output and exit codes of the built program, $PROGRAM. It runs in an empty folder.
set -eu

# Runs a command, saves what it prints in the files out and err, and checks its exit code.
expect_exit() {
  expected_code=$1
  shift
  code=0
  "$@" > out 2> err || code=$?
  if [ "$code" != "$expected_code" ]; then
    echo "$*: expected exit code $expected_code, but got $code: $(cat err)"
    exit 1
  fi
}

expect_text() {
  grep -qF -- "$2" "$1" || { echo "expected '$2' in $1, but got: $(cat "$1")"; exit 1; }
}

cat > timetable <<'END'
season summer, 2027-10-18 to 2027-10-24
  out mon sun, 07:00 to 09:00
season winter, 2027-10-25 to 2027-10-31
  back tue, 13:00 to 15:00
END
cat > expected <<'END'
Mon 2027-10-18  07:00-09:00  Ferry out
Sun 2027-10-24  07:00-09:00  Ferry out
Tue 2027-10-26  13:00-15:00  Ferry back
END
expect_exit 0 "$PROGRAM" sailings timetable
diff expected out

expect_exit 2 "$PROGRAM" sailings missing
expect_text err 'no such file or folder'

expect_exit 3 sh -c '"$PROGRAM" sailings timetable > /dev/full'
expect_text err 'the output is incomplete'

expect_exit 0 "$PROGRAM" --help
expect_text out usage
