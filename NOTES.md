# Notes

## Open questions about the spec
None.

## Rules that must always hold
1. No backup is deleted while one that I still have depends on it.
2. No backup is deleted before its retention is over, and my newest one is never deleted.
3. A deletion with no warning never takes a system's last backup on a disk, even if all of that
   night's jobs fail.
4. Each night's jobs fit that night's window.
5. Disk use counts old and new copies while both exist, and never exceeds the disk.
6. Nothing is written to, or deleted from, a disk that's off site.
7. After each scheduled job, its chain holds at least the system's full size that night.
8. No restore takes longer than the worst time that I was told.
9. No system goes without a night's backup unless the schedule says so.
10. A plan holds exactly when all its nights fit, every system is backed up, and every restore goal
    and gap limit is kept. The report names every system that misses its goal or its limit.
11. A listed backup counts like a planned one, and every rule that protects one protects the other.
12. A cycle that I give is never changed.
13. With the same cycles, turning `delete_first` on changes no job, and never fails a plan that held.
14. A saved file, unedited, gives the same jobs, deletions and disk use as its original, on every
    night that both schedule.

## Other rules
These are the ones that neither SPEC.md nor README.md gives.

### The schedule
- Jobs run one after another over the link, and a job can't be split across nights.
- An incremental holds the growth and each day's changes since the system's last backup on the same
  disk, and is never larger than a full. Growth is even, over years of 365 days, before and after
  `measured_on`.
- Sizes and times round up, and what a window can carry rounds down.
- On a disk that has no backup of it, a system gets an early full as soon as the window has room.
  The one that has gone longest without a backup goes first, and then the largest. One that has never
  had a backup has gone longest.
- A cycle's full is skipped if the system isn't using that disk that night, and the chain grows
  until the next one.

### The report
- A system's lines at the top come in this order: no backup, a missed goal, a gap, a full that's too large for
  any window, and skipped fulls.
- The line on a gap gives the system's first that's over its limit, with its whole length, which
  stops at the last scheduled night. A system with no backup at all gets no such line.
- A system gets a line on skipped fulls for each disk where, over the scheduled nights, it gets a
  backup, a full is due, and no due full is made. An early full isn't a due one. These lines are in
  the order of its cycle.
- After the systems' lines, the top counts the backups that are skipped while waiting for an early
  full, and those that are skipped because no disk is on site, leaving out nights with no window.
  Such skips only fail the plan by making a gap too long, or by leaving a system with no backup.
- The date that storage runs out supposes that the jobs go on past a night that overruns the window.
- Of equally bad restores, the report names the one that reads the most, and then the earliest.

### The search
- It aims for every restore goal and gap limit, even a goal that a listed backup has already missed.
  Among plans that hold, it prefers an even load, room to spare and early first fulls. The same file
  and plan length always give the same cycles.
- A cycle that it picks never passes over the only disk on site. So adding a small disk for the
  nights when a large one is away can fail a plan that held.
- In a cycle that it picks, the first full on each disk falls within the plan, even if the disk lists
  a chain. So a system that's too large for any window needs a given cycle. If that gives no plan
  that holds, the full may come later, or never, on disks that the system uses for 28 nights of the
  plan or fewer in all.
- A disk that's first used after the plan's nights, or just before they end, gets arbitrary cycles.
  With a period of over 182 nights, a year's plan may end before the second full. Either way, only
  the ten-year dates show what that costs, and they can be years earlier than they need be.
- If no plan holds, the exact stage only replaces the earlier cycles if its own have a longer schedule
  and first break a limit later, or break only limits that no cycles could keep.

### The site file
- An unknown field is an error, so a misspelled `off_site` can't go unnoticed.
- Two disks, or two systems, can't have the same name, or names that differ only in white space at
  either end. That's Unicode's white space, which leaves out zero-width characters. Case counts.
- A repeating trip starts on its `from` date, and doesn't repeat backward.
- A disk's listed backups have to fit it, even those that `delete_first` would clear on the first night.
- The 50 years that a backup or a `measured_on` may go back are calendar years.

### Saving
- If the new file can't be written, the report is still printed.
- Saving is refused as bad input if the new file couldn't be read back, as when a backup that's still
  kept is over 50 years before its date, or that date is within ten years of the end of 9999.
- A saved file leaves out the cycle of a system that was given none, if no disk can be used in the
  next ten years. A `measured_on` that would be over 50 years back moves on by years of 365 days, and
  `size_mb` grows to match.
