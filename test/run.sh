#!/bin/sh
# Tests the output and exit codes of the built program, $PROGRAM. It runs in an empty folder.
set -eu

# Runs a command, saves its errors in the file err, and checks its exit code.
expect_exit() {
  expected_code=$1
  shift
  code=0
  "$@" 2> err || code=$?
  if [ "$code" != "$expected_code" ]; then
    echo "$*: expected exit code $expected_code, but got $code: $(cat err)" >&2
    exit 1
  fi
}

expect_text() {
  grep -qF -- "$2" "$1" || { echo "expected '$2' in $1, but got: $(cat "$1")"; exit 1; }
}

cat > in <<'END'
{"start": "2027-01-11T00:00:00Z", "deadline": "2027-02-01T00:00:00Z", "gap": "1h",
 "waves": [{"name": "kernel", "duration": "90m"}], "blackouts": {"pay": ["2027-01-16"]},
 "hosts": [{"name": "db", "team": "pay", "offset": "+01:00", "windows": ["Sat 22:00-04:00"]}]}
END
printf 'placed\tdb\tkernel\t2027-01-17T00:00:00+01:00\t2027-01-17T01:30:00+01:00\n' > expected
expect_exit 0 "$PROGRAM" in > out
diff expected out

sed 's/90m/7h/' in | expect_exit 1 "$PROGRAM" > out
expect_text out 'no window'

expect_exit 2 "$PROGRAM" missing
expect_text err 'no such file or folder'

expect_exit 3 "$PROGRAM" in > /dev/full
expect_text err 'the plan is incomplete'
