#!/bin/sh
# Runs $PROGRAM on a year's 12 waves for 100,000 hosts, each in a service of ten and a site of 10,000.
# Each run takes a second or two.
set -eu
. "$(dirname "$0")/helpers.sh"
export LC_ALL=C

# Prints the rollout, with the limit $1 for each site. Host n is in service n / 10 and site n % 10.
fleet() {
  awk -v site_limit="$1" 'BEGIN {
    printf "{\"start\": \"2027-01-02T00:00:00Z\", \"deadline\": \"2027-12-31T00:00:00Z\", \"gap\": \"14d\",\n"
    printf "\"blackouts\": {\"ops\": [\"2027-03-01..2027-03-09\"]}, \"waves\": ["
    for (wave = 0; wave < 12; wave++)
      printf "%s{\"name\": \"w%d\", \"duration\": \"%dm\"}", wave ? "," : "", wave, 61 + 10 * wave
    printf "],\n\"hosts\": ["
    for (host = 0; host < 100000; host++) {
      printf "%s{\"name\": \"%d\", \"team\": \"ops\", \"offset\": \"%+03d:00\", ", host ? "," : "", host, host % 3 - 1
      printf "\"windows\": [\"Mon-Sun 01:%02d-05:00\"], ", host % 7
      printf "\"groups\": [\"service-%d\", \"site-%d\"]}\n", host / 10, host % 10
    }
    printf "],\n\"limits\": {"
    for (service = 0; service < 10000; service++) printf "\"service-%d\": 1,\n", service
    for (site = 0; site < 10; site++) printf "%s\"site-%d\": %s", site ? "," : "", site, site_limit
    print "}}"
  }'
}

# Follows the plan, and prints the most hosts of a service, and of a site, that are ever down at once.
most_down() {
  awk -F '\t' '
    function minute(time) {
      day = 31 * substr(time, 6, 2) + substr(time, 9, 2) + days_skipped[substr(time, 6, 2) + 0]
      return (24 * day + substr(time, 12, 2) - substr(time, 20, 3)) * 60 + substr(time, 15, 2)
    }
    BEGIN { split("0 0 -3 -3 -4 -4 -5 -5 -5 -6 -6 -7", days_skipped, " ") }
    $1 == "placed" { printf "%07d up %d\n%07d went-down %d\n", minute($5), $2, minute($4), $2 }
  ' plan | sort | awk '
    {
      change = $2 == "up" ? -1 : 1
      if ((service[int($3 / 10)] += change) > most_of_service) most_of_service++
      if ((site[$3 % 10] += change) > most_of_site) most_of_site++
    }
    END { print most_of_service, most_of_site }
  '
}

# Plans with the limit $1 for each site, which comes to $2 hosts, and expects the exit code $3.
check() {
  fleet "$1" > fleet.json
  expect_exit "$3" timeout 30 "$PROGRAM" fleet.json > plan

  # Every host is in the answer, and a limit is all that keeps any from being placed.
  limited=$(grep -c '^unplaced.*limit.too many hosts of site-' plan || true)
  [ "$(wc -l < plan)" = $((12 * (100000 - limited) + limited)) ]

  # Each limit is reached, and never passed.
  most=$(most_down)
  [ "$most" = "1 $2" ] || { echo "$1: at most 1 and $2 should be down, but got $most"; exit 1; }
}

check '"5%"' 500 0
check 20 20 1
