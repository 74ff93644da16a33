#!/bin/sh
# Tests the output and exit codes of the built program, $PROGRAM. It runs in an empty folder.
set -eu
. "$(dirname "$0")/helpers.sh"

cat > in <<'END'
{"start": "2027-01-11T00:00:00Z", "deadline": "2027-02-01T00:00:00Z", "gap": "1h",
 "waves": [{"name": "kernel", "duration": "90m"}], "blackouts": {"pay": ["2027-01-16"]},
 "hosts": [{"name": "db", "team": "pay", "offset": "+01:00", "windows": ["Sat 22:00-04:00"]}]}
END
printf 'placed\tdb\tkernel\t2027-01-17T00:00:00+01:00\t2027-01-17T01:30:00+01:00\n' > expected
expect_exit 0 "$PROGRAM" in > out
diff expected out

sed 's/90m/7h/' in | expect_exit 1 "$PROGRAM" > out
expect_text out 'no window'

expect_failure 2 'no such file or folder' "$PROGRAM" missing
expect_failure 3 'the plan is incomplete' "$PROGRAM" in > /dev/full
