#!/bin/sh
# Runs the longest plan, with every number at the end of its range.
set -e

site() {
  cat <<END
{"start": "9989-12-31", "link_mbps": 1000000, "restore_mbps": 0.001,
 "restore_minutes_per_backup": 1000000,
 "window_minutes":
   {"mon": 1440, "tue": 1440, "wed": 1440, "thu": 1440, "fri": 1440, "sat": 1440, "sun": 1440},
 "disks": [{"name": "vault", "capacity_mb": 1000000000, "fetch_minutes": 1000000,
   "off_site": [{"from": "0000-01-01", "to": "0000-01-02", "every_days": 1000000}]}],
 "systems": [{"name": "all", "size_mb": $1, "growth_mb_per_year": $1, "change_mb_per_day": $1,
   "keep_days": 1000000, "restore_goal_minutes": 1000000}]}
END
}

# The goal is always missed, so the exit code is 1.
plan() {
  site "$1" > site.json
  code=0
  "$PROGRAM" site.json --years 10 --nights 3650 > out || code=$?
  test "$code" = 1
}

plan 1000000000
grep -q 'Storage runs out on Mon 9990-01-01' out

plan 1000
test "$(grep -c ' of 24h 00m$' out)" = 3650

# The same, with a size and a backup from 50 years back. Saving it at its start changes nothing.
cycle='"cycle": [{"disk": "vault", "fulls_from": "0000-01-01", "every_nights": 3650}]'
backups='"backups": [{"system": "all", "date": "9939-12-31", "kind": "full", "size_mb": 1000000000}]'
site 1000000000 | sed -e "s/\"keep_days\"/\"measured_on\": \"9939-12-31\", $cycle, &/" \
  -e "s/\"fetch_minutes\"/$backups, &/" > old.json
code=0
"$PROGRAM" old.json --years 10 --save saved.json --on 9989-12-31 > out || code=$?
test "$code" = 1
grep -q 'Sun 9939-12-31' out
"$PROGRAM" saved.json --years 10 | diff - out

# Ten years of backups are saved, and read back.
site 1000 | sed 's/9989-12-31/2027-01-11/' > site.json
"$PROGRAM" site.json --years 10 --save decade.json --on 2037-01-08 > out || test $? = 1
test "$(grep -c '"kind"' decade.json)" = 3650
"$PROGRAM" decade.json --years 10 > out || test $? = 1
grep -q 'from Thu 2037-01-08' out

# Ten years of nightly fulls on a disk that deletes first, and has room for just the two it keeps.
nightly='"cycle": [{"disk": "vault", "fulls_from": "9989-12-31", "every_nights": 1}]'
site 0 | sed -e 's/"size_mb": 0/"size_mb": 500000000/' -e 's/"keep_days": 1000000/"keep_days": 2/' \
  -e "s/\"keep_days\"/$nightly, &/" -e 's/"fetch_minutes"/"delete_first": true, &/' > first.json
"$PROGRAM" first.json --years 10 --nights 3650 > out || test $? = 1
grep -q 'Storage lasts beyond' out
test "$(grep -c 'first delete all, 500,000,000 MB' out)" = 3648
