#!/bin/sh
# Runs $PROGRAM on 12 waves for 100,000 hosts, each in a service of ten and a site of 10,000, where
# the sites' windows fill up. Each run takes a second or two, and far longer than the time limit if
# every host tries every window. The checksums are of the plans that such a search gives.
set -eu
export LC_ALL=C

# Prints a rollout. Its arguments are awk's, and set `limit`, `gap`, `year` and `windows`.
fleet() {
  awk "$@" 'BEGIN {
    printf "{\"start\": \"2027-01-11T00:00:00Z\", \"deadline\": \"%d-01-11T00:00:00Z\",\n", year
    printf "\"gap\": \"%s\", \"blackouts\": {\"t\": []}, \"waves\": [", gap
    for (wave = 0; wave < 12; wave++)
      printf "%s{\"name\": \"w%d\", \"duration\": \"30m\"}", wave ? "," : "", wave
    printf "],\n\"limits\": {"
    for (service = 0; service < 10000; service++) printf "\"service-%d\": 1,\n", service
    for (site = 0; site < 10; site++) printf "%s\"site-%d\": %d", site ? "," : "", site, limit
    printf "},\n\"hosts\": ["
    for (host = 0; host < 100000; host++) {
      printf "%s{\"name\": \"%d\", \"team\": \"t\", \"offset\": \"Z\", \"windows\": [%s], ", host ? "," : "", host, windows
      printf "\"groups\": [\"service-%d\", \"site-%d\"]}\n", host / 10, host / 10000
    }
    print "]}"
  }'
}

# Plans the rollout that the other arguments describe, and expects the exit code and checksum $1.
check() {
  expected=$1
  shift
  fleet "$@" > fleet.json
  code=0
  timeout 20 "$PROGRAM" fleet.json > plan 2> err || code=$?
  actual="$code $(cksum < plan)"
  [ "$actual" = "$expected" ] || { echo "$*: expected $expected, but got $actual: $(cat err)"; exit 1; }
}

# Prints a window for every hour of the day, from the minute $1 until $2.
hourly() {
  awk -v from="$1" -v until="$2" 'BEGIN {
    for (hour = 0; hour < 24; hour++)
      printf "%s\"Mon-Sun %02d:%02d-%02d:%02d\"", hour ? "," : "", hour, from, hour, until
  }'
}

half_hours=$(hourly 0 30)
nightly='"Mon-Sun 02:00-03:00"'

check "1 3551629755 19257488" -v limit=2 -v gap=7d -v year=2028 -v windows="$half_hours"
check "0 3391430027 69666680" -v limit=15 -v gap=1d -v year=2028 -v windows="$half_hours"
check "1 203619766 36907700" -v limit=1 -v gap=7d -v year=2099 -v windows="$nightly"
