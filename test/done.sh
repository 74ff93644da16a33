#!/bin/sh
# Plans 12 waves for 100,000 hosts, follows that plan until June, and has $PROGRAM plan again from
# there. Nothing else has changed, so the waves that are left have to stay where they were. Each run
# takes about a second.
set -eu
export LC_ALL=C

halfway=2027-06-02

# Prints the rollout from the start $1, with what each host has had by the `done` rows in the file $2.
# With a limit $3, each host is in a service of ten that has it.
fleet() {
  awk -F '\t' -v start="$1" -v limit="$3" '
    $1 == "done" { had[$2] = sprintf(", \"done\": {\"wave\": \"%s\", \"ended\": \"%s\"}", $3, $5) }
    END {
      printf "{\"start\": \"%s\", \"deadline\": \"2030-01-01T00:00:00Z\", \"gap\": \"10d\",\n", start
      printf "\"blackouts\": {\"ops\": [\"2027-03-01..2027-03-09\"], \"frozen\": [\"2027-01-01..2027-06-20\"]},\n"
      printf "\"waves\": ["
      for (wave = 0; wave < 12; wave++)
        printf "%s{\"name\": \"w%d\", \"duration\": \"%dm\"}", wave ? "," : "", wave, 61 + 10 * wave
      printf "],\n\"hosts\": ["
      split("Mon-Sun Tue Sat Wed-Thu Fri-Mon Sun Mon", days, " ")
      for (host = 0; host < 100000; host++) {
        printf "%s{\"name\": \"%d\", \"team\": \"%s\", ", host ? "," : "", host, host % 101 ? "ops" : "frozen"
        printf "\"offset\": \"%+03d:00\", \"windows\": [\"%s 01:00-05:00\"]", host % 3 - 1, days[host % 7 + 1]
        printf "%s%s}\n", limit ? sprintf(", \"groups\": [\"s%d\"]", host / 10) : "", had[host]
      }
      printf "]"
      if (limit) {
        printf ",\n\"limits\": {"
        for (service = 0; service < 10000; service++) printf "%s\"s%d\": %s\n", service ? "," : "", service, limit
        printf "}"
      }
      print "}"
    }
  ' "$2"
}

# Turns each host's waves that begin before the hour $1 of that day, in UTC, into one `done` row.
follow() {
  awk -F '\t' -v halfway="$halfway" -v hour="$1" '
    { is_left = $4 >= sprintf("%sT%02d", halfway, hour + substr($4, 20, 3)) }
    had && ($2 != host || is_left) { print had; had = "" }
    { host = $2 }
    is_left { print; next }
    { had = "done\t" $2 "\t" $3 "\t-\t" $5 }
    END { if (had) print had }
  ' plan
}

for limit in "" '"10%"'; do
  fleet 2027-01-02T00:00:00Z /dev/null "$limit" > first.json
  timeout 30 "$PROGRAM" first.json > plan

  # No window is open at noon, so no wave is under way. At 02:00, many are.
  for hour in 12 02; do
    follow $hour > expected
    [ "$(grep -c '^done' expected)" = 99009 ]
    grep -q '^done.*w11' expected
    grep -q "^done.*${halfway}T0[34]:..:00Z" expected

    fleet "${halfway}T$hour:00:00Z" expected "$limit" > again.json
    timeout 30 "$PROGRAM" again.json > again
    cmp expected again
  done
done
