// The cycles that the search picks. Any change to its walks, budgets or seeds can change these.
import server/scenarios { run_command }
import ../main { with_site }
import ../samples { small }
import ./sites { archive_site, site_with, spare_site }

test "the cycles that are picked for two years" with scenarios {
  set_time_limit(120s)
  with_site(small.utf8_lossy(), () => {
    run = run_command("site.json --nights 2 --years 2")
    expect run.exit_code == 0
    expect run.stdout == """
      The plan holds from Mon 2027-01-11 to Tue 2029-01-09.
      Storage runs out on Fri 2030-01-04.
      The window is outgrown on Sat 2032-05-01, which needs 12h 01m and has 12h 00m.
      Waiting for each disk's first fulls skips 2 backups, the last on Mon 2027-01-18.

      CYCLES
      System  Disk  Fulls
      files   red   every 14 nights from Sat 2027-01-16
      files   blue  every 14 nights from Sat 2027-01-23
      mail    red   every 14 nights from Mon 2027-01-11
      mail    blue  every 14 nights from Mon 2027-01-18
      A system uses the first of its disks that's on site. It gets a full on that disk's nights
      above, and an incremental on the others.

      WORST RESTORE TIMES
      System    Goal   Worst  Backups  Restoring to    Goal first missed  Longest gap
      files   3h 00m  1h 26m        6  Fri 2029-01-05  -                  2 nights
      mail    1h 00m  0h 50m        6  Sat 2029-01-06  Sat 2032-11-27     1 night

      STORAGE
      Disk    Capacity    Peak use  Runs out
      red   250,000 MB  223,760 MB  Fri 2030-01-11
      blue  250,000 MB  224,258 MB  Fri 2030-01-04

      SCHEDULE
      Mon 2027-01-11: 2h 14m of 8h 00m
        on red, using 20,000 MB of 250,000 MB
          full        mail, 20,000 MB
        no backup of files, which is waiting for room for a full
      Tue 2027-01-12: 6h 43m of 8h 00m
        on red, using 80,336 MB of 250,000 MB
          full        files, 60,025 MB
          incremental mail, 311 MB

      """
  })
}

test "the cycles that are picked for tight gap limits" with scenarios {
  set_time_limit(120s)
  site = small.utf8_lossy()
    .replace(`"sun": 0`, `"sun": 60`)
    .replace(`"restore_goal_minutes": 180`, `"restore_goal_minutes": 180, "max_gap_nights": 0`)
    .replace(`"restore_goal_minutes": 60`, `"restore_goal_minutes": 60, "max_gap_nights": 1`)

  with_site(site, () => {
    run = run_command("site.json --nights 2")
    expect run.exit_code == 0
    expect run.stdout == """
      The plan holds from Mon 2027-01-11 to Mon 2028-01-10.
      Storage runs out on Mon 2029-11-19.
      The window is outgrown on Sat 2032-05-01, which needs 12h 01m and has 12h 00m.
      Waiting for each disk's first fulls skips 2 backups, the last on Mon 2027-01-18.

      CYCLES
      System  Disk  Fulls
      files   red   every 14 nights from Sat 2027-01-16
      files   blue  every 14 nights from Sat 2027-01-23
      mail    red   every 14 nights from Tue 2027-01-12
      mail    blue  every 14 nights from Tue 2027-01-19
      A system uses the first of its disks that's on site. It gets a full on that disk's nights
      above, and an incremental on the others.

      WORST RESTORE TIMES
      System    Goal   Worst  Backups  Restoring to    Goal first missed  Longest gap
      files   3h 00m  1h 25m        7  Fri 2028-01-07  -                  0 nights
      mail    1h 00m  0h 54m        7  Mon 2028-01-10  Mon 2030-06-10     1 night

      STORAGE
      Disk    Capacity    Peak use  Runs out
      red   250,000 MB  202,131 MB  Mon 2029-11-26
      blue  250,000 MB  201,632 MB  Mon 2029-11-19

      SCHEDULE
      Mon 2027-01-11: 6h 40m of 8h 00m
        on red, using 60,000 MB of 250,000 MB
          full        files, 60,000 MB
        no backup of mail, which is waiting for room for a full
      Tue 2027-01-12: 2h 17m of 8h 00m
        on red, using 80,436 MB of 250,000 MB
          incremental files, 425 MB
          full        mail, 20,011 MB

      """
  })
}

test "the search picks just the cycle that isn't given" with scenarios {
  site = site_with(60, fields: `
    "restore_minutes_per_backup": 60,
    "disks": [
      {"name": "red", "capacity_mb": 20000,
       "backups": [{"system": "db", "date": "2027-01-10", "kind": "full", "size_mb": 600}]}],
    "systems": [
      {"name": "db", "size_mb": 600, "growth_mb_per_year": 0, "change_mb_per_day": 10,
       "keep_days": 1, "restore_goal_minutes": 90},
      {"name": "mail", "size_mb": 1200, "growth_mb_per_year": 0, "change_mb_per_day": 10,
       "keep_days": 3, "restore_goal_minutes": 300,
       "cycle": [{"disk": "red", "fulls_from": "2027-01-13", "every_nights": 3}]}]
    `)

  with_site(site, () => {
    run = run_command("site.json --nights 3")
    expect run.exit_code == 0
    expect run.stdout == """
      The plan holds from Mon 2027-01-11 to Mon 2028-01-10.
      Storage lasts beyond Wed 2037-01-07.
      The window lasts beyond Wed 2037-01-07.

      CYCLES
      System  Disk  Fulls
      db      red   every night from Mon 2027-01-11
      mail    red   every 3 nights from Wed 2027-01-13
      A system uses the first of its disks that's on site. It gets a full on that disk's nights
      above, and an incremental on the others.

      WORST RESTORE TIMES
      System    Goal   Worst  Backups  Restoring to    Goal first missed  Longest gap
      db      1h 30m  1h 10m        1  Sun 2027-01-10  -                  0 nights
      mail    5h 00m  3h 21m        3  Fri 2027-01-15  -                  0 nights

      STORAGE
      Disk   Capacity  Peak use  Runs out
      red   20,000 MB  3,640 MB  -

      SCHEDULE
      Mon 2027-01-11: 0h 30m of 1h 00m
        on red, using 2,400 MB of 20,000 MB
          full        db, 600 MB
          full        mail, 1,200 MB
          then delete db, 600 MB, 1 backup of 2027-01-10 to 2027-01-10, only if tonight's full succeeded
      Tue 2027-01-12: 0h 11m of 1h 00m
        on red, using 2,410 MB of 20,000 MB
          full        db, 600 MB
          incremental mail, 10 MB
          then delete db, 600 MB, 1 backup of 2027-01-11 to 2027-01-11, only if tonight's full succeeded
      Wed 2027-01-13: 0h 30m of 1h 00m
        on red, using 3,610 MB of 20,000 MB
          full        db, 600 MB
          full        mail, 1,200 MB
          then delete db, 600 MB, 1 backup of 2027-01-12 to 2027-01-12, only if tonight's full succeeded

      """
  })
}

test "the search finds a plan that only fits by deleting first" with scenarios {
  site = site_with(480, fields: `
    "restore_minutes_per_backup": 40,
    "disks": [{"name": "red", "capacity_mb": 1800, "delete_first": true}],
    "systems": [
      {"name": "db", "size_mb": 600, "growth_mb_per_year": 0, "change_mb_per_day": 10,
       "keep_days": 3, "restore_goal_minutes": 60}]
    `)

  with_site(site, () => {
    run = run_command("site.json --nights 5")
    expect run.exit_code == 0
    expect run.stdout == """
      The plan holds from Mon 2027-01-11 to Mon 2028-01-10.
      Storage lasts beyond Wed 2037-01-07.
      The window lasts beyond Wed 2037-01-07.

      CYCLES
      System  Disk  Fulls
      db      red   every night from Mon 2027-01-11
      A system uses the first of its disks that's on site. It gets a full on that disk's nights
      above, and an incremental on the others.

      WORST RESTORE TIMES
      System    Goal   Worst  Backups  Restoring to    Goal first missed  Longest gap
      db      1h 00m  0h 50m        1  Mon 2027-01-11  -                  0 nights

      STORAGE
      Disk  Capacity  Peak use  Runs out
      red   1,800 MB  1,800 MB  -

      SCHEDULE
      Mon 2027-01-11: 0h 10m of 8h 00m
        on red, using 600 MB of 1,800 MB
          full        db, 600 MB
      Tue 2027-01-12: 0h 10m of 8h 00m
        on red, using 1,200 MB of 1,800 MB
          full        db, 600 MB
      Wed 2027-01-13: 0h 10m of 8h 00m
        on red, using 1,800 MB of 1,800 MB
          full        db, 600 MB
      Thu 2027-01-14: 0h 10m of 8h 00m
        on red, using 1,800 MB of 1,800 MB
          first delete db, 600 MB, 1 backup of 2027-01-11 to 2027-01-11
          full        db, 600 MB
      Fri 2027-01-15: 0h 10m of 8h 00m
        on red, using 1,800 MB of 1,800 MB
          first delete db, 600 MB, 1 backup of 2027-01-12 to 2027-01-12
          full        db, 600 MB

      """
  })
}

// ---- Plans that take the exact stage

test "the search finds plans whose first fulls wait for Saturday" with scenarios {
  set_time_limit(120s)
  site = each(spare_site(), archive_site(240, 900))
  with_site(site, () => {
    run = run_command("site.json")
    expect run.exit_code == 0 and run.stdout.starts_with("The plan holds")
  })
}

test "the cycles that are picked for first fulls that wait" with scenarios {
  set_time_limit(120s)
  with_site(spare_site(), () => {
    run = run_command("site.json --nights 1")
    expect run.exit_code == 0
    expect run.stdout == """
      The plan holds from Mon 2027-01-11 to Mon 2028-01-10.
      Storage lasts beyond Wed 2037-01-07.
      The window lasts beyond Wed 2037-01-07.
      Waiting for each disk's first fulls skips 10 backups, the last on Fri 2027-03-05.

      CYCLES
      System  Disk   Fulls
      files   main   every 91 nights from Sat 2027-01-16
      files   spare  every 91 nights from Sat 2027-03-06
      A system uses the first of its disks that's on site. It gets a full on that disk's nights
      above, and an incremental on the others.

      WORST RESTORE TIMES
      System     Goal    Worst  Backups  Restoring to    Goal first missed  Longest gap
      files   24h 00m  12h 21m       87  Mon 2028-01-10  -                  5 nights

      STORAGE
      Disk       Capacity    Peak use  Runs out
      main   2,000,000 MB  431,801 MB  -
      spare    320,000 MB  208,433 MB  -

      SCHEDULE
      Mon 2027-01-11: 0h 00m of 8h 00m
        on main, using 0 MB of 2,000,000 MB
        on spare, using 0 MB of 320,000 MB
        no backup of files, which is waiting for room for a full

      """
  })
}

test "the search finds a plan whose fulls are over half a year apart" with scenarios {
  set_time_limit(120s)
  with_site(archive_site(600, 600), () => {
    run = run_command("site.json")
    expect run.exit_code == 0 and run.stdout.starts_with("The plan holds")
  })
}

test "the cycles that are picked for yearly fulls" with scenarios {
  set_time_limit(120s)
  with_site(archive_site(600, 600), () => {
    run = run_command("site.json --nights 1 --years 2")
    expect run.exit_code == 0
    expect run.stdout == """
      The plan holds from Mon 2027-01-11 to Tue 2029-01-09.
      Storage lasts beyond Wed 2037-01-07.
      The window lasts beyond Wed 2037-01-07.

      CYCLES
      System   Disk  Fulls
      archive  a     every 365 nights from Mon 2027-01-11
      A system uses the first of its disks that's on site. It gets a full on that disk's nights
      above, and an incremental on the others.

      WORST RESTORE TIMES
      System      Goal   Worst  Backups  Restoring to    Goal first missed  Longest gap
      archive  24h 00m  9h 01m      365  Tue 2029-01-09  -                  0 nights

      STORAGE
      Disk      Capacity    Peak use  Runs out
      a     1,000,000 MB  810,276 MB  -

      SCHEDULE
      Mon 2027-01-11: 8h 54m of 10h 00m
        on a, using 400,000 MB of 1,000,000 MB
          full        archive, 400,000 MB

      """
  })
}

test "the cycles that are picked where no plan holds" with scenarios {
  set_time_limit(120s)
  with_site(small.utf8_lossy().replace("250000", "150000"), () => {
    run = run_command("site.json --nights 1")
    expect run.exit_code == 1
    expect run.stdout == """
      The plan DOES NOT HOLD from Mon 2027-01-11 to Mon 2028-01-10.
      Storage runs out on Mon 2027-05-03.
      The window is outgrown on Mon 2027-05-03, which needs 9h 20m and has 8h 00m.
      The restore goal of files is MISSED.
      Waiting for each disk's first fulls skips 2 backups, the last on Mon 2027-01-18.

      CYCLES
      System  Disk  Fulls
      files   red   every 168 nights from Mon 2027-05-03
      files   blue  every 168 nights from Mon 2027-05-10
      mail    red   every 14 nights from Mon 2027-01-11
      mail    blue  every 14 nights from Mon 2027-01-18
      A system uses the first of its disks that's on site. It gets a full on that disk's nights
      above, and an incremental on the others.

      WORST RESTORE TIMES
      System    Goal   Worst  Backups  Restoring to    Goal first missed  Longest gap
      files   3h 00m  5h 05m       47  Sat 2027-05-01  Tue 2027-03-09     2 nights
      mail    1h 00m  0h 46m        6  Sat 2027-05-01  Sat 2032-11-27     1 night

      STORAGE
      Disk    Capacity    Peak use  Runs out
      red   150,000 MB  148,445 MB  Mon 2027-05-03
      blue  150,000 MB  148,772 MB  Mon 2027-05-10

      SCHEDULE
      Mon 2027-01-11: 2h 14m of 8h 00m
        on red, using 20,000 MB of 150,000 MB
          full        mail, 20,000 MB
        no backup of files, which is waiting for room for a full

      """
  })
}
