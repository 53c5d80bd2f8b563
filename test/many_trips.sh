#!/bin/sh
# A rotation that's written out trip by trip is planned about as quickly as one that repeats.
set -eu

charity=$(dirname "$0")/../examples/charity.json

# Ten years of two weeks away a month, from this day and from a fortnight later.
trips() {
  for year in $(seq 2027 2036); do
    for month in $(seq -w 1 12); do
      for day in "$1" $(($1 + 14)); do
        printf '{"from": "%s-%s-%02d", "to": "%s-%s-%02d"},' \
          "$year" "$month" "$day" "$year" "$month" $((day + 6))
      done
    done
  done | sed 's/,$//'
}

sed -e "s/{\"from\": \"2027-01-18\"[^}]*}/$(trips 8)/" \
  -e "s/{\"from\": \"2027-01-11\"[^}]*}/$(trips 1)/" "$charity" > listed.json
grep -q 2036-12-28 listed.json

seconds_to_plan() {
  began=$(date +%s)
  "$PROGRAM" "$1" > out || exit
  echo $(($(date +%s) - began))
}

repeating=$(seconds_to_plan "$charity")
listed=$(seconds_to_plan listed.json)
if [ "$listed" -gt $((4 * repeating + 4)) ]; then
  echo "480 listed trips took $listed s, and two that repeat took $repeating s"
  exit 1
fi
