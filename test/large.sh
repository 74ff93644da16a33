#!/bin/sh
# Runs $PROGRAM on a large fleet. Each run takes well under a second. With the far deadline, a search
# that tried every minute, or even every week, would run into the time limit.
set -eu

# Prints a rollout of 12 monthly waves for 20,000 hosts, with the deadline $1. Each of 50 teams has
# 24 blackouts. Every tenth host has windows that are too short for any wave.
fleet() {
  awk -v deadline="$1" 'BEGIN {
    printf "{\"start\": \"2027-01-11T00:00:00Z\", \"deadline\": \"%s\", \"gap\": \"21d\",\n", deadline
    printf "\"waves\": ["
    for (wave = 0; wave < 12; wave++)
      printf "%s{\"name\": \"w%d\", \"duration\": \"%dm\"}", wave ? "," : "", wave, 61 + 10 * wave
    printf "],\n\"blackouts\": {"
    for (team = 0; team < 50; team++) {
      printf "%s\"t%d\": [", team ? "," : "", team
      for (n = 0; n < 24; n++) {
        month = sprintf("%d-%02d", 2027 + int(n / 12), 1 + n % 12)
        printf "%s\"%s-%02d..%s-%02d\"", n ? "," : "", month, 1 + team % 20, month, 6 + team % 20
      }
      printf "]\n"
    }
    printf "},\n\"hosts\": ["
    for (host = 0; host < 20000; host++) {
      windows = host % 10 ? "\"Tue 01:00-04:00\", \"Sat 22:00-04:00\"" : "\"Mon-Sun 02:00-03:00\""
      printf "%s{\"name\": \"h%d\", \"team\": \"t%d\", \"offset\": \"%+03d:00\", \"windows\": [%s]}\n",
        host ? "," : "", host, host % 50, host % 25 - 12, windows
    }
    print "]}"
  }'
}

for deadline in 2028-07-01T00:00:00Z 9999-12-31T23:59:00Z; do
  fleet "$deadline" > fleet.json
  code=0
  timeout 30 "$PROGRAM" fleet.json > "$deadline.out" 2> err || code=$?
  [ "$code" = 1 ] || { echo "expected exit code 1, but got $code: $(cat err)"; exit 1; }
  [ "$(grep -c '^placed' "$deadline.out")" = $((18000 * 12)) ]
  [ "$(grep -c '^unplaced.*no window' "$deadline.out")" = 2000 ]
  grep -qF "2,000 of 20,000 hosts" err
done

# Waves go as early as they can, so a later deadline moves none of them.
cmp ./*.out
