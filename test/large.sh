#!/bin/sh
# Runs $PROGRAM on a large fleet. Each run takes well under a second. With the far deadline, a search
# that tried every minute, or even every week, would run into the time limit.
set -eu
. "$(dirname "$0")/helpers.sh"

# Prints a rollout of 12 monthly waves for 20,000 hosts, with the deadline $1. Each of 50 teams has
# 24 blackouts. Every tenth host has windows that are too short for any wave.
fleet() {
  awk -v deadline="$1" 'BEGIN {
    printf "{\"start\": \"2027-01-11T00:00:00Z\", \"deadline\": \"%s\", \"gap\": \"21d\",\n", deadline
    printf "\"waves\": ["
    for (wave = 0; wave < 12; wave++)
      printf "%s{\"name\": \"w%d\", \"duration\": \"%dm\"}", wave ? "," : "", wave, 61 + 10 * wave
    printf "],\n\"blackouts\": {"
    for (team = 0; team < 50; team++) {
      printf "%s\"t%d\": [", team ? "," : "", team
      for (n = 0; n < 24; n++) {
        month = sprintf("%d-%02d", 2027 + int(n / 12), 1 + n % 12)
        printf "%s\"%s-%02d..%s-%02d\"", n ? "," : "", month, 1 + team % 20, month, 6 + team % 20
      }
      printf "]\n"
    }
    printf "},\n\"hosts\": ["
    for (host = 0; host < 20000; host++) {
      windows = host % 10 ? "\"Tue 01:00-04:00\", \"Sat 22:00-04:00\"" : "\"Mon-Sun 02:00-03:00\""
      printf "%s{\"name\": \"h%d\", \"team\": \"t%d\", \"offset\": \"%+03d:00\", \"windows\": [%s]}\n",
        host ? "," : "", host, host % 50, host % 25 - 12, windows
    }
    print "]}"
  }'
}

for deadline in 2028-07-01T00:00:00Z 9999-12-31T23:59:00Z; do
  fleet "$deadline" > fleet.json
  expect_failure 1 "2,000 of 20,000 hosts" timeout 30 "$PROGRAM" fleet.json > "$deadline.out"
  [ "$(grep -c '^placed' "$deadline.out")" = $((18000 * 12)) ]
  [ "$(grep -c '^unplaced.*no window' "$deadline.out")" = 2000 ]
done

# Waves go as early as they can, so a later deadline moves none of them.
cmp ./*.out

# An escape in the list's name sends the whole input to the plain path.
sed 's/"hosts"/"h\\u006fsts"/' fleet.json > plain.json
expect_failure 1 "2,000 of" "$PROGRAM" plain.json > plain
for cores in 1 2 8; do
  expect_failure 1 "2,000 of" env STET_CORES=$cores "$PROGRAM" fleet.json > quick
  cmp plain quick
done

expect_failure 1 "2,000 of" "$PROGRAM" < fleet.json > quick
cmp plain quick
cat fleet.json | expect_failure 1 "2,000 of" "$PROGRAM" > quick
cmp plain quick

# A host with an escape is read and placed by the plain code, and keeps its place among the others.
sed '/7", "team"/s/"h/"\\u0068/' fleet.json > mixed.json
expect_failure 1 "2,000 of" "$PROGRAM" mixed.json > quick
grep -q u0068 mixed.json
cmp plain quick

# A mistake in the last host still means that nothing is printed.
sed 's/"h19999"/"h3"/' fleet.json > twice.json
expect_failure 2 "hosts[19999].name is used twice" "$PROGRAM" twice.json > quick
[ ! -s quick ]

# Every core stops if the output fails, or its reader goes away.
expect_failure 3 "the disk is full" timeout 30 "$PROGRAM" fleet.json > /dev/full
{ timeout 30 "$PROGRAM" fleet.json || echo $? > code; } | head -n 1 > /dev/null
[ "$(cat code)" = 141 ]

# The file is read twice. Once the first row is out, the pipe holds the tool up while the last host is
# given another's name, which mustn't reach the plan unchecked.
sed 's/"h19999"/"h19998"/' fleet.json > changed.json
{ expect_failure 3 "the plan is incomplete" timeout 30 "$PROGRAM" fleet.json; touch refused; } \
  | { read -r _; cat changed.json 1<> fleet.json; cat > quick; }
[ -e refused ]
[ "$(grep -c h19998 quick)" -le 12 ]

# Input that's too large is refused without being read to its end, since it may not have one. A pipe
# is read as far as the limit, whether it's standard input or has a name.
too_large="the input is too large: the limit is 1073741823 bytes"
for name in "" /dev/stdin; do
  unread=$(head -c 1100M /dev/zero | { expect_failure 2 "$too_large" "$PROGRAM" $name; wc -c; })
  [ "$unread" -gt 0 ] || { echo "all of the input was read before it was refused"; exit 1; }
done

truncate -s 1G huge.json
expect_failure 2 "$too_large" "$PROGRAM" huge.json
