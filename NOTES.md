# Notes

## Open questions about the spec
None.

## Rules that must always hold
1. No backup is deleted while one that I still have depends on it.
2. No backup is deleted before its retention is over, and my newest one is never deleted.
3. Each night's jobs fit that night's window.
4. Disk use counts old and new copies while both exist, and never exceeds the disk.
5. Nothing is written to, or deleted from, a disk that's off site.
6. No restore takes longer than the worst time that I was told, and I'm told of any missed goal.
7. No system goes without a night's backup unless the schedule says so.
8. A plan never holds if a system goes longer without a backup than its limit, and the report names
   every such system.
9. A plan holds if all its nights fit, every system is backed up, and every restore goal and gap limit
   is kept.
10. A saved file, unedited, gives the same jobs, deletions and disk use as its original, on every
    night that both schedule.
11. Every rule that protects a planned backup protects a listed one.
12. A cycle that I give is never changed.
13. With the same cycles, turning `delete_first` on changes no job, and never fails a plan that held.
14. A deletion with no warning never takes a system's last backup on a disk, even if all of that
    night's jobs fail.
15. After each scheduled job, its chain holds at least the system's full size that night.

## Other rules
- Disks start with just the backups that the file lists. A slow link can't carry every first full in
  one night, so some systems wait for theirs, and the schedule names them on each such night.
- Listed backups count like any others for disk use, retention, deletion, NO BACKUP, worst restores,
  goals and the queue for early fulls. Their chains carry on, with no early full.
- A listed backup that misses a goal fails the plan, and the search still aims at that goal for new ones.
- A gap that includes the first night begins the night after the system's newest listed backup, if
  it has one. Earlier gaps don't count.
- An incremental never depends on a backup on another disk, so each disk restores by itself, and
  needs its own fulls.
- Retention is a number of days for which every backup of a system is kept. There are no weekly or
  monthly archives.
- A plan can hold with no copy off site.
- A cycle that the search picks never passes over the only disk on site. So adding a small disk for
  the nights when a large one is away can fail a plan that held.
- A given cycle is followed exactly, even if it fails the plan or passes over the only disk on site.
  The search picks only the others, allowing for given cycles and listed backups.
- A night belongs to the date on which its window starts, even if it runs past midnight.
- The search looks only at the plan's nights. A disk that's first used after them, or just before
  they end, gets arbitrary cycles, so its dates can be years earlier than they need be.
- A system gets one backup a night, on one disk. It moves to another disk only while one that it
  prefers is off site. If none of its cycle's disks is on site, the schedule says so.
- Jobs run one after another over the link, and a job can't be split across nights.
- An incremental holds the growth and each day's changes since the system's last backup on the same
  disk, and is never larger than a full. If its chain holds less than tonight's full, it's at least
  the difference, even if the plan then fails. Growth is even, over years of 365 days, before and
  after `measured_on`.
- Sizes and times round up, and what a window can carry rounds down.
- A full and its incrementals are deleted together, once all of them have expired and the same disk
  has a newer full. That's after a night's jobs, or before them if the disk has `delete_first` and
  already has that full. Deleting takes none of the window, but nothing is deleted on a night with none.
- A disk's use on a night is what it holds once that night's jobs are written. Capacity, peak use, the
  date that storage runs out and the search all go by that. It includes nights when the disk is away.
- A disk's listed backups have to fit it, even those that `delete_first` would clear on the first night.
- A cycle's full is skipped if the system isn't using that disk that night, and the chain grows
  until the next one.
- A system gets a line at the top for each disk where, over the scheduled nights, it gets a backup, a
  full is due, and no due full is made. An early full isn't a due one. These follow its other lines,
  in the order of its cycle, and don't fail the plan.
- On a disk that has no backup of it, a system gets an early full as soon as the window has room.
  The one that has gone longest without a backup goes first, and then the largest. One that has never
  had a backup has gone longest. A plan can hold despite such waits, within the gap limits, and the
  report gives their number.
- In a cycle that the search picks, the first full on each disk falls within the plan, even if the
  disk lists a chain. So a system that's too large for any window needs a given cycle. If that gives
  no plan that holds, the full may come later, or never, on disks that the system uses for 28 nights
  of the plan or fewer in all.
- The report's first lines count the backups that are skipped because no disk is on site, leaving
  out nights with no window. They only fail the plan by making a gap too long.
- A repeating trip starts on its `from` date, and doesn't repeat backward.
- Storage runs out when any one disk does. That date supposes that the same cycles carry on, even
  past a night that overruns the window.
- A missed restore goal or a gap over the limit fails the plan, but doesn't stop the schedule.
- A system that's over its gap limit gets one line at the top, after any on its missed goal and before
  any on its full being too large. It gives the first such gap, with its whole length. A system with
  no backup at all gets just its NO BACKUP line.
- The search aims for the gap limits as it does for restore goals, by its choice of cycles. A limit
  doesn't move a system up the queue for early fulls.
- The search only offers periods of 183 to 365 nights if it finds no plan with shorter ones. A year's
  plan may then end before the second full, and only the ten-year dates show what that costs.
- If no plan holds, the last search only replaces the earlier cycles if its own have a longer schedule
  and first break a limit later, or break only limits that no cycles could keep.
- Among plans that hold, the search prefers an even load, room to spare and early first fulls. The
  same file and plan length always give the same cycles.
- Two disks, or two systems, can't have the same name, or names that differ only in white space at
  either end. That's Unicode's white space, which leaves out zero-width characters. Case counts.
- An unknown field in the site file is an error, so a misspelled `off_site` can't go unnoticed.
- The 50 years that a backup or a `measured_on` may go back are calendar years.
- A saved file has things as they stand before the jobs and deletions of its date, which is from
  `start` to the day after the last scheduled night. It never replaces a file. If it can't be written,
  the report is still printed.
- Saving is refused as bad input if the new file couldn't be read back, as when a backup that's still
  kept is over 50 years before its date, or that date is within ten years of the end of 9999.
- A saved file leaves out the cycle of a system that was given none, if no disk can be used in the
  next ten years. A `measured_on` that would be over 50 years back moves on by years of 365 days, and
  `size_mb` grows to match.
- Of equally bad restores, the report names the one that reads the most, and then the earliest.
