# Reviews

## 2027-01-08, of a085daf
One bug, in the search. No schedule, deletion, verdict or saved file was wrong.

### Bug: a roomy site is told that storage runs out, if it needs fulls over 182 nights apart
    {"start": "2027-01-11", "link_mbps": 100,
     "window_minutes": {"mon": 600, "tue": 600, "wed": 600, "thu": 600, "fri": 600, "sat": 600, "sun": 600},
     "disks": [{"name": "a", "capacity_mb": 1000000}],
     "systems": [{"name": "archive", "size_mb": 400000, "growth_mb_per_year": 1000,
       "change_mb_per_day": 10, "keep_days": 365, "restore_goal_minutes": 1440}]}

**The right answer** is a plan that holds, such as a full once a year. Given
`"cycle": [{"disk": "a", "fulls_from": "2027-01-11", "every_nights": 365}]`, the program itself says
that the plan holds, with 41% of the disk used, and a worst restore of 9 hours against a goal of 24.
With `--years 10` it still holds, at 83%. Every 183 nights holds for the first year too. README.md
only warns that the search "can miss a very tight plan". Neither it nor NOTES.md limits the period of
a picked cycle, and the first full falls within the plan, as NOTES.md asks.

**The program** picks a full every 168 nights, exits with 1, and prints:

    The plan DOES NOT HOLD from Mon 2027-01-11 to Mon 2028-01-10.
    Storage runs out on Mon 2027-12-13.

`--years 2` and `--years 10` also run out in December 2027. So the administrator would buy a disk that
isn't needed, or cut the retention.

### For the owner to decide
Each of these follows README.md or NOTES.md, and I saw each one happen. Those that could cost data
come first.

1. **`then delete` counts on the night's jobs.** A disk whose only backup of db has expired gets
   `full db` and `then delete db`. If the full fails and the line is still carried out, no backup is
   left. The schedule doesn't say so.
2. **A plan can hold with no copy off site.** With one disk that stays and one that rotates, the
   rotating one got 0 MB all year, and the report's first lines gave no warning.
3. **Saving can list backups that were never made.** Adding `--nights 400` to the charity's
   `--save … --on 2027-07-05` picks other cycles, and lists 54 backups that the usual plan's file
   doesn't. Nothing warns of it, and later deletions count on them.
4. **Striking out just a failed full is accepted.** Its incrementals then count as part of the chain
   before, and the plan builds on them, though they may not restore.
5. **Measuring again doesn't enlarge the next incremental.** With a 600 MB full listed for the night
   before and `size_mb` now 400,000, the job is 10 MB and takes a minute. The new data takes 9 hours.
6. **A gap is cut off at the plan's end.** If the only disk is away from 2028-01-01 to 2028-06-30, a
   plan from 2027-01-11 holds, with a longest gap of 10 nights. From 2027-12-20, the 194 nights are
   reported as 22. Gaps get no ten-year date, as the other limits do.
7. **A gap that ends at the start isn't reported.** A system whose last backup is a year old, and that
   gets one on the first night, has a longest gap of "0 nights".
8. **Restore times don't wait for a disk that's away.** With no `fetch_minutes`, a disk that's off site
   every other week meets a goal of 5 minutes.
9. **Some sites fail or are refused though they could work:** one with a small spare disk for the
   nights when the large one is away; one with a listed full that's too large for any window, and no
   given cycle; and a `delete_first` disk whose listed backups fit only once the expired ones go.
   The open question in NOTES.md is a fourth.

### What I tried
- A separate model of the rules, on 1,000 generated sites with given cycles, listed backups, up to five
  disks, `delete_first`, and limits met exactly or just missed. The schedules, verdicts, worst restores,
  longest gaps, peak use, and dates for storage and goals all agreed. Each site also carried on
  unchanged from a file saved on a random date, and kept its jobs with `delete_first` on.
- About 3,700 sites built around a plan that's known to hold for one or three years, with 10% to 25%
  to spare and periods of up to 182 nights. The search found a plan for every one.
- Files that are empty, cut short or piped in, or have a byte order mark, CRLF, a repeated field, odd
  names or a bad `delete_first`. Saving to a dangling link, at the edges of its dates, and from four
  runs at once.
- Size: 13 disks, 60 systems, seven years' retention, three years of listed incrementals and
  `--years 10`. The slowest took 27 seconds. I didn't repeat the known slow case of 50-year chains.

## 2027-01-08, of 11c6876
A second look, at what the review above left out. One new bug, also in the search, which needs no long
period. The bug above is still open.

### Bug: a roomy site is told that storage runs out, if a first full has to wait for the weekend
A spare disk stands in while the main one is away for six weeks. A full fits only Saturday's window.

    {"start": "2027-01-11", "link_mbps": 40,
     "window_minutes": {"mon": 480, "tue": 480, "wed": 480, "thu": 480, "fri": 480, "sat": 1200, "sun": 480},
     "disks": [{"name": "main", "capacity_mb": 2000000, "off_site": [{"from": "2027-03-01", "to": "2027-04-11"}]},
       {"name": "spare", "capacity_mb": 320000}],
     "systems": [{"name": "files", "size_mb": 200000, "growth_mb_per_year": 5000,
       "change_mb_per_day": 200, "keep_days": 30, "restore_goal_minutes": 1440}]}

**The right answer** is a plan that holds. Given this cycle, the program itself says that the plan
holds, even with `--years 10`, and that storage and the window last beyond 2037:

    "cycle": [{"disk": "main", "fulls_from": "2027-01-16", "every_nights": 56},
              {"disk": "spare", "fulls_from": "2027-03-06", "every_nights": 56}]

That isn't the "very tight plan" that README.md says can be missed. Over ten years, main is at most 26%
full and spare 65%, the worst restore is 14h 30m of 24h, and the longest gap is 5 nights of 14. It's also
a cycle that NOTES.md lets the search pick: it passes over no disk, and each first full is within the
plan. So NOTES.md's warning about a small disk, in item 9 above, doesn't explain it.

**The program** puts every backup on the spare, leaves main at 0 MB, exits with 1, and prints this. The
dates are the same with `--years 2` and `--years 10`.

    The plan DOES NOT HOLD from Mon 2027-01-11 to Mon 2028-01-10.
    Storage runs out on Sun 2027-06-27.
    The window is outgrown on Sun 2027-06-27, which needs 11h 15m and has 8h 00m.

It does find a plan if main leaves two days *earlier*, on Saturday 2027-02-27, or is away for just 28
nights, or if the spare has 410,000 MB, about twice what that plan puts on it.

**One disk can show it too.** Take the archive from the review above, with windows of 240 minutes, and
900 on Saturday. The program picks every 168 nights from 2027-06-26, and storage runs out on 2027-12-11.
Every 182 nights from 2027-01-16 holds for the year, at 81% of the disk.

### For the owner to decide
Both come from editing a saved file, whose cycles then count as given. I saw each one happen.

10. **After a missed swap, a plan can hold with no fulls at all.** Give examples/small.json 1,000,000 MB
    disks and goals of 1,440 minutes, save it on 2027-07-05, and exchange the two disks' `off_site`.
    Each full now falls while its disk is away. The plan holds for a year without one, and a chain
    reaches 228 backups, while CYCLES still says "every 168 nights". No line says that fulls are skipped.
11. **A saved cycle leaves out a disk that it didn't need.** With two disks that never leave, each system
    is saved with just one. Add a 12-day trip for that disk, and the system gets no backup while the
    other disk is on site with room. The report counts the skipped backups, but the plan holds.
    README.md's "Planning again" doesn't say to remove the cycles when a disk's trips change.

### What I tried
- 1,300 sites built around a plan that's known to hold for a year, with 8% or 15% to spare: up to a dozen
  systems and five disks, daily, weekly, monthly and overlapping rotations, tight gap limits,
  `delete_first`, and saved files with some or all of their cycles removed. The search missed one, whose
  listed full is too large for any window, which is item 9 above.
- About 150 sites with picked cycles and odd names, whether or not they held, each saved three times in
  a row on random dates. Every night's schedule was the same as the original's.
- The charity on 12 other rotations, and both examples for 1 to 10 years. The slowest was the charity
  with gap limits of one night and `--years 10`, which took under four minutes to fail, as README.md warns.
- Numbers with fractions or exponents, nulls, misspelled fields, impossible dates, UTF-16, and repeated
  options. Saving to `-`, to a folder, and under a limit on file size, which left no partial file.
