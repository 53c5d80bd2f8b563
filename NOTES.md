# Notes

## Open questions about the spec
- **May an incremental depend on a backup on another disk?** We say no, so that the disk that was
  off site during a fire restores by itself. The price is that each disk needs its own fulls.
- **What's on the disks at the start?** We say nothing. A slow link can't carry every first full in
  one night, so some systems wait for theirs, and the schedule names them on each such night.
- **Does retention include weekly or monthly archives?** We say no. It's a number of days for which
  every backup of a system is kept.
- **Must every system have a copy off site?** The spec doesn't ask for it. If one disk never leaves,
  a system may be given that disk alone.

## Rules that must always hold
1. No backup is deleted while one that I still have depends on it.
2. No backup is deleted before its retention is over, and my newest one is never deleted.
3. Each night's jobs fit that night's window.
4. Disk use counts old and new copies while both exist, and never exceeds the disk.
5. Nothing is written to, or deleted from, a disk that's off site.
6. No restore takes longer than the worst time that I was told, and I'm told of any missed goal.
7. No system goes without a night's backup unless the schedule says so.
