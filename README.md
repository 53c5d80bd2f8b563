# Backup Nights Planner

This command is for an administrator who backs up several systems over one slow link, onto disks that
take turns going off site. You describe your systems, disks and link in a *site file*. It staggers the
full and incremental backups so that each night's jobs fit the window, the disks don't fill up, and
every restore meets its goal. Then it prints the nightly schedule, the worst restore times and the date
that storage runs out. It only plans, so it never copies or deletes a backup.

## Making a plan
Here is a site file, [examples/small.json](examples/small.json). It has two systems, and two disks that
swap every week. [The site file](#the-site-file) explains each field.

```json
{
  "start": "2027-01-11",
  "link_mbps": 20,
  "window_minutes": {"mon": 480, "tue": 480, "wed": 480, "thu": 480, "fri": 480, "sat": 720, "sun": 0},
  "restore_mbps": 200,
  "restore_minutes_per_backup": 5,
  "disks": [
    {"name": "red", "capacity_mb": 250000,
     "off_site": [{"from": "2027-01-18", "to": "2027-01-24", "every_days": 14}]},
    {"name": "blue", "capacity_mb": 250000,
     "off_site": [{"from": "2027-01-11", "to": "2027-01-17", "every_days": 14}]}
  ],
  "systems": [
    {"name": "files", "size_mb": 60000, "growth_mb_per_year": 9000, "change_mb_per_day": 400,
     "keep_days": 14, "restore_goal_minutes": 180},
    {"name": "mail", "size_mb": 20000, "growth_mb_per_year": 4000, "change_mb_per_day": 300,
     "keep_days": 14, "restore_goal_minutes": 60}
  ]
}
```

From the top of this project, build the command, and ask for the plan with its first two nights:

    stet build -o tmp/backup-nights
    tmp/backup-nights examples/small.json --nights 2

It prints this report.

```text
The plan holds from Mon 2027-01-11 to Mon 2028-01-10.
Storage runs out on Fri 2030-01-04.
The window is outgrown on Sat 2032-05-01, which needs 12h 01m and has 12h 00m.
Waiting for each disk's first fulls skips 2 backups, the last on Mon 2027-01-18.

CYCLES
System  Disk  Fulls
files   red   every 14 nights from Sat 2027-01-16
files   blue  every 14 nights from Sat 2027-01-23
mail    red   every 14 nights from Mon 2027-01-11
mail    blue  every 14 nights from Mon 2027-01-18
A system uses the first of its disks that's on site. It gets a full on that disk's nights
above, and an incremental on the others.

WORST RESTORE TIMES
System    Goal   Worst  Backups  Restoring to    Goal first missed  Longest gap
files   3h 00m  1h 20m        6  Fri 2028-01-07  -                  2 nights
mail    1h 00m  0h 47m        6  Sat 2028-01-08  Sat 2032-11-27     1 night

STORAGE
Disk    Capacity    Peak use  Runs out
red   250,000 MB  197,830 MB  Fri 2030-01-11
blue  250,000 MB  198,330 MB  Fri 2030-01-04

SCHEDULE
Mon 2027-01-11: 2h 14m of 8h 00m
  on red, using 20,000 MB of 250,000 MB
    full        mail, 20,000 MB
  no backup of files, which is waiting for room for a full
Tue 2027-01-12: 6h 43m of 8h 00m
  on red, using 80,336 MB of 250,000 MB
    full        files, 60,025 MB
    incremental mail, 311 MB
```

The first lines say whether the plan holds, when its limits will be reached, and what needs your
attention. CYCLES is what to set in your backup software, and SCHEDULE says what to copy and delete
each night. [examples/charity.json](examples/charity.json) is a larger site, with a dozen systems.

### Options
- `--nights N` prints N nights of the schedule. The default is 28, and the most is 3,650.
- `--years N` asks for cycles that hold for N years, from 1 (the default) to 10. If `--nights` is
  longer, it sets the plan's length. A plan of another length may get other cycles.
- `--save NEW --on DATE` also writes a site file to [plan again](#planning-again) from.

The exit code is 0 if the plan holds, 1 if it doesn't, 2 for bad input, and 3 if output was lost or the
new file couldn't be written.

## How a plan works
Each system has a *cycle*, which lists its disks in order of preference, and the nights of its fulls on
each. A system gets one backup a night, on the first of those disks that's on site.

A *chain* is a full and the incrementals that follow it on the same disk. So each disk restores by
itself, and needs its own fulls. A system that has nothing on a disk yet gets an *early full* there,
and may have to wait for a night with room for it. A chain is deleted whole, once all of it has expired
and its disk has a newer full.

A plan *holds* if every night fits the window and the disks, and every system is backed up within its
restore goal and its gap limit. The schedule stops before the first night that doesn't fit. A missed
goal or a long gap fails the plan too, but doesn't stop the schedule.

A *gap* is scheduled nights in a row with no backup of a system, whatever the reason. Nights with no
window count, and so do those before its first backup. A gap that includes the first night begins the
night after the system's newest listed backup, if it has one. A gap's length stops at the last
scheduled night, even if the gap itself would go on. One that's over the limit gets a line like this:

    There is a GAP in the backups of db: 15 nights from Thu 2027-01-14, and the limit is 14 nights.

Worst restores, longest gaps and peak use cover the whole plan, and not just the printed nights.
Worst restores and goals cover the backups that the file lists too, so one of those can fail the plan,
with a date before the start. The dates on which limits are reached look ten years ahead, and suppose
that the same cycles carry on.

**A plan can hold with no copy off site.** Nothing makes a system use a disk that leaves, so a disk
that never leaves may get every backup. The CYCLES table shows which disks each system uses.

## The site file
Sizes are whole megabytes of a million bytes. Fields marked * may be left out.

| Field | Meaning |
|-|-|
| `start` | The date of the first night |
| `link_mbps` | What the link really carries, in megabits a second |
| `window_minutes` | The window that starts on each day, `mon` to `sun`. 0 means no backups |
| `restore_mbps`* | The speed of a restore, if it isn't the link's |
| `restore_minutes_per_backup`* | The handling time for each backup that a restore reads |
| **`disks`**: `name`, `capacity_mb` | Each disk's name, and how much it holds |
| `off_site`* | Trips `from` one date `to` another, both included, which may repeat `every_days`* |
| `off_site_weekdays`* | Days that it's away every week, such as `["sat", "sun"]` |
| `fetch_minutes`* | The time to get the disk, which is added to every restore from it, on site or not |
| `delete_first`* | `true` to [delete what has expired](#deleting-first) before each night's jobs. The default is `false` |
| `backups`* | The backups that are on it before the first night, in any order |
| **`systems`**: `name`, `size_mb` | Each system's name, and the size of a full |
| `measured_on`* | The date of that size, up to 50 years before `start`, which is the default |
| `growth_mb_per_year` | The new data in a year |
| `change_mb_per_day` | The existing data that changes in a day |
| `keep_days` | How long each backup has to be kept, at the least. There are no weekly or monthly archives |
| `restore_goal_minutes` | The longest that restoring any kept backup may take |
| `max_gap_nights`* | The longest [gap](#how-a-plan-works) that it may have, from 0 to 3,650 nights. The default is 14 |
| `cycle`* | Its disks, in order of preference, and their fulls. If it's left out, one is picked |

A backup is a `full` or an `incremental`, from up to 50 years before `start`. An incremental builds on
its system's previous backup on that disk. A system has at most one a day on each disk.

    {"system": "db", "date": "2027-01-09", "kind": "full", "size_mb": 600}

A cycle that you give is followed exactly, even if it fails the plan or passes over the only disk on
site. `every_nights` is 1 to 3,650. On a disk with neither that nor `fulls_from`, no full is ever
due, so the system gets just one, or none if the disk lists a backup of it.

    [{"disk": "red", "fulls_from": "2027-01-16", "every_nights": 14}, {"disk": "blue"}]

A night belongs to the date on which its window starts, even if it runs past midnight. So **list a
disk as off site on each date whose window it would miss any part of.** If it leaves at 6 on Monday
morning, and Sunday's window runs until 7, list Sunday too.

## If a job fails
A deletion that leaves tonight's full as a system's only backup on the disk has a warning:

    then delete db, 600 MB, 1 backup of 2026-12-01 to 2026-12-01, only if tonight's full succeeded

Every other deletion leaves an older backup there, even if all of that night's jobs fail. Later nights
count on the jobs before them, so after a failure, [plan again](#planning-again).

## Deleting first
Expired backups are normally deleted after a night's jobs, so a disk that's just back from off site
needs room for the jobs on top of all that expired while it was away. If your backup software can
delete first, give the disk `"delete_first": true`, and the jobs can use that space:

```text
Mon 2027-01-11: 0h 11m of 8h 00m
  on red, using 1,480 MB of 2,000 MB
    first delete db, 620 MB, 3 backups of 2027-01-01 to 2027-01-03
    first delete wiki, 200 MB, 1 backup of 2027-01-02 to 2027-01-02
    full        db, 600 MB
    incremental wiki, 10 MB
```

"Using" is what the disk holds once the night's jobs are written. Capacity, peak use and the date that
storage runs out all go by it, and on a night when the disk can't be used, by what it still holds.
Deleting takes none of the window.

**A system's newest chain on a disk is never deleted first,** even if it has expired, since a failed
job would leave the disk with no backup of it. If tonight's full replaces such a chain, the disk needs
room for both, and the old one goes after the jobs, on a `then delete` line with that warning.

With the same cycles, turning it on changes no job, and never fails a plan that held. On both of the
charity's disks, it moves the date that storage runs out from 2029-12-07 to 2030-02-26. The search
allows for it, and so may pick other cycles. To keep yours, turn it on in a saved file.

## Planning again
If a job fails or you get a new server, save where you've got to, edit that file and plan from it:

    tmp/backup-nights examples/charity.json --save tmp/july.json --on 2027-07-05
    # Edit tmp/july.json.
    tmp/backup-nights tmp/july.json

The first command prints the usual report, and writes the new file as things stand before that date's
jobs and deletions. Give it the same `--years` and `--nights` as the plan that you've been following,
since a plan of another length may get other cycles. The date may be from `start` to the day after
the last scheduled night, printed or not. A file that already exists is never replaced.

The new file has each system's cycle, and lists every backup that's still kept, newest first.
Unedited, it carries on with the same jobs, deletions and disk use.

- **If a job failed,** delete its line, and the comma before it if it was the last in its list. An
  incremental is taken to build on the backup before it on its disk, so also delete any that really
  depended on the failed one. If you kept older backups because of the failure, add their lines.
- **For a new system,** add it to `systems` with no `cycle`. It's fitted in around the others.
- **To have a cycle picked afresh,** remove that system's `cycle`. Its backups still count.
- **If a disk's trips change,** remove every system's `cycle`. A saved cycle leaves out any disk that
  it didn't need, so a system could get no backup during a new trip, though another disk is on site.
- **If you missed a swap,** and keep the cycles after changing the disks' `off_site`, the fulls may now
  all fall while their disks are away. The plan can still hold, but its first lines say so, as below.
  Move `fulls_from`, or remove the `cycle`.

      Every full of db that's due on red is skipped, the first on Sat 2027-01-16.

- **If you measure a system again,** change both its `size_mb` and its `measured_on`. Its next
  incremental on each disk is then at least tonight's full size, less all that its chain holds there.
  The plan fails if that doesn't fit. **This is only a floor:** growth that the chain's earlier
  incrementals outweigh goes unseen. And listed sizes have to be measured as `size_mb` is, so don't
  list a compressed size for a system that you measured uncompressed.

## How the cycles are picked
The command searches for a cycle for each system that wasn't given one, and fits them in around those
that were. The search has three stages, and most sites need only the first.

1. **The quick stage** tries periods of up to 182 nights between fulls. For the charity it takes about
   a second.
2. **The gap stage** follows if those cycles leave a system waiting for longer than its gap limit. The
   run then takes about three times as long, or more if this stage fails.
3. **The exact stage** follows if no plan holds by then. It's shorter, and allows for just how long
   each first full has to wait. If it still finds no plan, it tries periods of up to 365 nights.

**Longer periods need a given `cycle`.** CYCLES can still show a longer one, where the fulls in between
would fall while the disk is away.

The search looks only at the plan's nights. Other cycles may last longer, above all on a disk that's
hardly used within the plan. To look for them, raise `--years`.

If the search finds no plan that holds, you normally get the one that lasted longest. For ten years,
that takes a minute or two. The search isn't exhaustive, so it can miss a very tight plan.

## What's proved
Stet's compiler proves these for any site, whatever cycles it has.
"Backups" are both those that the site file lists and those that are planned.

- **Deletions.** If the jobs succeed, and you delete by the dates listed, no backup that's left ever
  depends on one that's gone, and every incremental has a backup to build on. Nothing goes before
  it's `keep_days` old, counted by date, and a system's newest backup on a disk never does. An expired
  chain that has a newer full after it does go, on the first night that its disk is here and there's
  a window.
- **Deleting first.** Only a disk with `delete_first` deletes before its jobs. There, an expired chain
  goes first if the disk already has a newer full. A `first delete` is safe even if all of that
  night's jobs fail: no backup that's left depends on one that's gone, and each system's newest on the
  disk is still there.
- **Warnings.** A `then delete` is marked for a warning exactly when it leaves the system no backup from
  an earlier night on that disk. So one with no mark leaves a backup even if all of that night's jobs
  fail. Printing the warning is only tested.
- **The window.** The link can carry each scheduled night's jobs within that night's window.
- **Disk use.** A night's figure counts all that's still on the disk when the jobs begin, and all that
  they write. On every scheduled night, that's within the disk's capacity.
- **Off site.** No job or deletion is scheduled on a disk that's off site, or on a night with no
  window. The days off site and each night's window are those that the file's dates and weekdays give.
- **No silent gaps.** Each night, each system gets exactly one backup, with the disk, kind and size
  that its cycle calls for, or else is listed as getting none. It only gets none if no disk in its
  cycle can be used, or if it has no backup on tonight's disk yet and no full is due.
- **Chain sizes.** After each scheduled job, the megabytes in its chain add up to at least the system's
  full size that night.
- **Long gaps.** The plan finds each system's first gap that's over its limit, if it has one, with the
  right first night and length. In a plan that holds, no system has such a gap. A gap is only counted
  up to the last scheduled night, and one that ends before the first night isn't counted at all.
- **Restores.** Every scheduled job and every listed backup has a restore time, which counts
  `fetch_minutes` and the whole chain. A system's worst time is the longest of those.
- **The verdict.** The schedule runs to the plan's end, or else up to the first night that doesn't fit.
  A plan holds exactly when all its nights fit, every system has at least one backup, every
  restore meets its goal, and no gap is over its limit. If it doesn't hold, other cycles still might.
- **The dates.** Storage runs out on the first night, within ten years, that overflows any disk. The
  dates for each disk, the window and each restore goal are likewise the first that exceed them.
- **Given cycles.** The search returns each cycle that you give unchanged.
- **Saving.** The backups that are picked for a saved file are just those that were listed or written
  and haven't been deleted. Stopping at the `--on` date, and writing the file, are only tested.

Of reading the file, only the step from its decoded dates and weekdays to the windows and days off
site is proved. The proofs end before the plan is turned into text. They cover runs that finish, and
don't rule out a crash.

## What's only tested
Tests try these on sample sites and generated ones, but nothing proves them for every site.

- **Reading the file.** Tests check that a good file is read as it's written, with its sizes, speeds,
  times, limits, backups, cycles and `delete_first`, and that a bad one is refused.
- **The report.** An independent audit carries out the printed schedule on pretend disks, checks the
  rules in [NOTES.md](NOTES.md), and compares the tables with the schedule. It also checks that every
  system that's over its gap limit is named. Other tests check the exact wording and the exit codes.
- **Some of the figures.** Peak use, the "Longest gap" column, the counts of skipped backups and the time
  that a night's jobs take are only tested. So are the warnings that a full is too large for any window,
  and that every due full is skipped.
- **Early fulls.** Tests check that one only waits if the window has no room for it, and which goes first.
- **Deleting first.** Tests check that turning `delete_first` on, with the same cycles, changes no job
  and never fails a plan that held.
- **Saved files.** Tests check that a saved file gives the same jobs, deletions and disk use as its
  original, and that saving refuses a bad date or a file that exists.
- **Finding a plan.** The search is tested on sites that have only 5% to spare, or no night to spare in
  their gap limits, or a disk that's here for just a few nights. Others need an unusual period, a
  yearly full, a first full that waits, or a disk that deletes first. Tests also have it fit a system
  in around given cycles, and plan the charity again from July.
- **The cycles that are picked.** Tests check that they never leave a system without a disk while one is
  on site, and that they put first fulls off no further than NOTES.md allows. They also check that the
  exact stage leaves cycles that already hold, and fix the very cycles that five sample sites get.
- **The limits.** A test runs the longest plan with the largest numbers, to see that it doesn't crash.

## Working on the program
To prove the claims and run all the tests, use these commands:

    stet prove --thorough
    stet test --thorough --scripts

[src/search.stet](src/search.stet) picks the cycles, and has the search's three stages.
[src/forecast.stet](src/forecast.stet) follows the cycles night by night, and
[src/plan.stet](src/plan.stet) judges the result. Most of the claims are on its `assess`, and use the
rules in [src/rules.stet](src/rules.stet). Those on given cycles and saving are on the search's
`pick_cycles`, and on `kept_backups` in [src/saved_file.stet](src/saved_file.stet).

Each module's tests are beside it. Those that run the whole command are in
[src/main.tests](src/main.tests) and, by subject, in [src/command](src/command).
[NOTES.md](NOTES.md) has the rules that must always hold, and the smaller ones that this page leaves out.
