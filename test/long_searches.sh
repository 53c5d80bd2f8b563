#!/bin/sh
# Searches of several years, on roomy sites whose plans the first search can't find.
set -eu

expect_plan() {
  "$PROGRAM" "$1" --years "$2" > out || { echo "$1, for $2 years: $(head -3 out)"; exit 1; }
}

# A full fits only Saturday's window, and the spare has room for just one.
cat > spare.json <<END
{"start": "2027-01-11", "link_mbps": 40,
 "window_minutes":
   {"mon": 480, "tue": 480, "wed": 480, "thu": 480, "fri": 480, "sat": 1200, "sun": 480},
 "disks": [
   {"name": "main", "capacity_mb": 2000000, "off_site": [{"from": "2027-03-01", "to": "2027-04-11"}]},
   {"name": "spare", "capacity_mb": 320000}],
 "systems": [{"name": "files", "size_mb": 200000, "growth_mb_per_year": 5000,
   "change_mb_per_day": 200, "keep_days": 30, "restore_goal_minutes": 1440}]}
END
expect_plan spare.json 2
expect_plan spare.json 10

# The disk has room for two fulls, and each is kept for a year.
cat > archive.json <<END
{"start": "2027-01-11", "link_mbps": 100,
 "window_minutes":
   {"mon": 600, "tue": 600, "wed": 600, "thu": 600, "fri": 600, "sat": 600, "sun": 600},
 "disks": [{"name": "a", "capacity_mb": 1000000}],
 "systems": [{"name": "archive", "size_mb": 400000, "growth_mb_per_year": 1000,
   "change_mb_per_day": 10, "keep_days": 365, "restore_goal_minutes": 1440}]}
END
expect_plan archive.json 2
expect_plan archive.json 10
