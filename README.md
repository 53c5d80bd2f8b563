# Backup Nights Planner

Staggers full and incremental backups across nights and rotating disks. Given your systems, disks
and link, it picks a cycle for every system, and prints the nightly schedule, the worst restore times
and the date that storage runs out. It only plans: it copies and deletes nothing.

    stet build -o tmp/backup-nights
    tmp/backup-nights examples/small.json --nights 2

```text
The plan holds from Mon 2027-01-11 to Mon 2028-01-10.
Storage runs out on Fri 2030-01-04.
The window is outgrown on Sat 2032-05-01, which needs 12h 01m and has 12h 00m.
Waiting for each disk's first fulls skips 2 backups, the last on Mon 2027-01-18.

CYCLES
System  Disk  Fulls
files   red   every 14 nights from Sat 2027-01-16
files   blue  every 14 nights from Sat 2027-01-23
mail    red   every 14 nights from Mon 2027-01-11
mail    blue  every 14 nights from Mon 2027-01-18
A system uses the first of its disks that's on site. It gets a full on that disk's nights
above, and an incremental on the others.

WORST RESTORE TIMES
System    Goal   Worst  Backups  Restoring to    Goal first missed  Longest gap
files   3h 00m  1h 20m        6  Fri 2028-01-07  -                  2 nights
mail    1h 00m  0h 47m        6  Sat 2028-01-08  Sat 2032-11-27     1 night

STORAGE
Disk    Capacity    Peak use  Runs out
red   250,000 MB  197,830 MB  Fri 2030-01-11
blue  250,000 MB  198,330 MB  Fri 2030-01-04

SCHEDULE
Mon 2027-01-11: 2h 14m of 8h 00m
  on red, using 20,000 MB of 250,000 MB
    full        mail, 20,000 MB
  no backup of files, which is waiting for room for a full
Tue 2027-01-12: 6h 43m of 8h 00m
  on red, using 80,336 MB of 250,000 MB
    full        files, 60,025 MB
    incremental mail, 311 MB
```

[examples/charity.json](examples/charity.json) has a dozen systems, and takes about a second.

- `--nights N` prints N nights of the schedule. The default is 28, and the most is 3,650.
- `--years N` asks for cycles that hold for N years, from 1 (the default) to 10. If `--nights` is
  longer, it sets the plan's length. A plan of another length may get other cycles.

Worst restores, longest gaps (nights in a row with no backup) and peak use cover the whole plan, and
not just the printed nights. The dates on which limits are reached look ten years ahead.

If the search finds no plan that holds, you get the one that lasted longest, and its schedule stops
before the first night that doesn't fit. The search isn't exhaustive, so it can miss a very tight plan.
The exit code is 0 if the plan holds, 1 if it doesn't, 2 for bad input and 3 if output was lost.

## The site file
Sizes are whole megabytes of a million bytes. Fields marked * may be left out.

| Field | Meaning |
|-|-|
| `start` | The date of the first night, when the disks are empty |
| `link_mbps` | What the link really carries, in megabits a second |
| `window_minutes` | The window that starts on each day, `mon` to `sun`. 0 means no backups |
| `restore_mbps`* | The speed of a restore, if it isn't the link's |
| `restore_minutes_per_backup`* | The handling time for each backup that a restore reads |
| **`disks`**: `name`, `capacity_mb` | |
| `off_site`* | Trips `from` one date `to` another, both included, which may repeat `every_days`* |
| `off_site_weekdays`* | Days that it's away every week, such as `["sat", "sun"]` |
| `fetch_minutes`* | The time to get the disk, which is added to every restore from it |
| **`systems`**: `name`, `size_mb` | The size is that of a full on the first night |
| `growth_mb_per_year` | New data |
| `change_mb_per_day` | Existing data that changes |
| `keep_days` | How long each backup has to be kept, at the least |
| `restore_goal_minutes` | The longest that restoring any kept backup may take |

## What's proved
These hold for any site, and whatever cycles the search picks:
- No kept backup depends on a deleted one, and a system's newest backup on a disk is never deleted.
- No backup is deleted until it's as old as its system's `keep_days`.
- The link can carry each scheduled night's jobs within that night's window.
- A disk's use on a night is what the night before left, plus all of this night's jobs, before any
  deletion. On every scheduled night, that's within the disk's capacity.
- No job or deletion is scheduled on a disk on a night when it's taken to be off site.
- None of the restore times worked out for the schedule is above its system's worst, and a plan is
  only said to hold if each worst time meets its goal.

## What's only tested
- Reading the file, and working out from it the nights off site and each night's window.
- The size of each backup, the time of each restore, and the dates on which limits are reached.
- That every system is backed up every night, unless the schedule says why not.
- The printed report. An independent audit carries it out on generated sites, and checks the rules
  in [NOTES.md](NOTES.md).
- That the search finds a plan, on sites with only 5% to spare.

That an incremental has a backup to build on is checked at run time.
