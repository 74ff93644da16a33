#!/bin/sh
# Runs $PROGRAM on 12 waves for 100,000 hosts, each in a service of ten and a site of 10,000, where
# the sites' windows fill up. Each run takes a second or two, and far longer than the time limit if
# every host tries every window. The checksums are of the plans that such a search gives.
set -eu
. "$(dirname "$0")/helpers.sh"
export LC_ALL=C

# Prints a rollout. Its arguments are awk's, and set `limit`, `gap`, `year` and any of these:
#   windows    lists of windows, with | between them
#   offsets    with spaces between them
#   teams      how many there are, each with two blackouts if there's more than one
#   holidays   how many more every one of those has in each month until the deadline
#   minutes    the waves' durations, with spaces between them, which repeat
#   is_sorted  whether a site lists its hosts by their offsets and windows, or else mixes them
#   roles      how many other groups there are, across the sites and with their limit
fleet() {
  awk -v offsets=Z -v teams=1 -v minutes=30 "$@" '
  function below(count) { return int((seed = seed * 16807 % 2147483647) / 7) % count }
  BEGIN {
    seed = 2027
    lists = split(windows, list, "|")
    zones = split(offsets, zone, " ")
    durations = split(minutes, duration, " ")
    printf "{\"start\": \"2027-01-11T00:00:00Z\", \"deadline\": \"%d-01-11T00:00:00Z\",\n", year
    printf "\"gap\": \"%s\", \"blackouts\": {", gap
    for (team = 0; team < teams; team++) {
      printf "%s\"t%d\": [", team ? "," : "", team
      if (teams > 1) printf "\"2027-03-%02d\", \"2028-%02d-%02d\"", 1 + team % 31, 1 + team % 12, 1 + team % 25
      for (n = 0; n < 12 * (year - 2027) * holidays; n++)
        printf ",\"%d-%02d-%02d\"", 2027 + n / holidays / 12, 1 + n / holidays % 12, 1 + n % holidays * 7
      printf "]\n"
    }
    printf "}, \"waves\": ["
    for (wave = 0; wave < 12; wave++)
      printf "%s{\"name\": \"w%d\", \"duration\": \"%dm\"}", wave ? "," : "", wave, duration[1 + wave % durations]
    printf "],\n\"limits\": {"
    for (service = 0; service < 10000; service++) printf "\"service-%d\": 1,\n", service
    for (role = 0; role < roles; role++) printf "\"role-%d\": %d,\n", role, limit
    for (site = 0; site < 10; site++) printf "%s\"site-%d\": %d", site ? "," : "", site, limit
    printf "},\n\"hosts\": ["
    for (host = 0; host < 100000; host++) {
      kind = is_sorted ? int(host % 10000 * zones * lists / 10000) : below(zones * lists)
      printf "%s{\"name\": \"%d\", \"team\": \"t%d\", ", host ? "," : "", host, below(teams)
      printf "\"offset\": \"%s\", \"windows\": [%s], ", zone[1 + int(kind / lists)], list[1 + kind % lists]
      printf "\"groups\": [\"service-%d\", \"site-%d\"", host / 10, host / 10000
      printf "%s]}\n", roles ? sprintf(", \"role-%d\"", below(roles)) : ""
    }
    print "]}"
  }'
}

# Plans the rollout that the arguments after $2 describe, and expects the exit code $1 and the
# checksum $2.
check() {
  exit_code=$1
  expected=$2
  shift 2
  fleet "$@" > fleet.json
  expect_exit "$exit_code" timeout 20 "$PROGRAM" fleet.json > plan
  actual=$(cksum < plan)
  [ "$actual" = "$expected" ] || { echo "$*: expected $expected, but got $actual"; exit 1; }
}

# Prints a window for every hour of the day, from the minute $1 until $2.
hourly() {
  awk -v from="$1" -v until="$2" 'BEGIN {
    for (hour = 0; hour < 24; hour++)
      printf "%s\"Mon-Sun %02d:%02d-%02d:%02d\"", hour ? "," : "", hour, from, hour, until
  }'
}

half_hours=$(hourly 0 30)
nightly='"Mon-Sun 02:00-03:00"'

check 1 "3551629755 19257488" -v limit=2 -v gap=7d -v year=2028 -v windows="$half_hours"
check 0 "3391430027 69666680" -v limit=15 -v gap=1d -v year=2028 -v windows="$half_hours"
check 1 "203619766 36907700" -v limit=1 -v gap=7d -v year=2099 -v windows="$nightly"

# Sites that mix offsets, teams and lists of windows, with waves of one length or several.
zones="Z +01:00 -05:00 +05:30 +08:00"
nights="$nightly"'|"Mon-Fri 01:00-02:30"|"Tue 02:00-04:00","Sat 22:00-23:15"'
check 1 "576302923 21898171" -v limit=2 -v gap=7d -v year=2028 \
  -v windows="$half_hours|$(hourly 10 40)|$nightly" -v offsets="Z +01:00 -05:00" -v teams=200
check 0 "3554972033 79289600" -v limit=1 -v gap=1d -v year=2099 -v windows="$nights" \
  -v offsets="$zones" -v teams=5 -v minutes="20 45 30 60"

# The only room that's left is in blackouts.
check 1 "284177752 33650880" -v limit=1 -v gap=7d -v year=2099 -v windows="$nightly" \
  -v teams=3 -v holidays=4

# Two large groups are full in turn.
check 1 "2073304772 36907700" -v limit=1 -v gap=7d -v year=2099 -v windows="$nightly" -v roles=10

# Each wave leaves a scrap of time beside it, and later hosts fit in among the earlier ones.
check 0 "4275373456 79266680" -v limit=1 -v gap=7d -v year=2099 -v windows="$nightly" \
  -v offsets="$zones" -v minutes=40 -v is_sorted=1
