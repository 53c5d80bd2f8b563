// When expired backups are deleted, and the warnings on deletions.
import server/scenarios { CommandResult, run_command }
import ../main { with_site }
import ./sites { site_with }

// ---- Deleting first

fn nearly_full_site() -> Text {
  site_with(480, fields: `
    "disks": [
      {"name": "red", "capacity_mb": 2000, "delete_first": true,
       "backups": [
         {"system": "db", "date": "2027-01-01", "kind": "full", "size_mb": 600},
         {"system": "db", "date": "2027-01-02", "kind": "incremental", "size_mb": 10},
         {"system": "db", "date": "2027-01-03", "kind": "incremental", "size_mb": 10},
         {"system": "db", "date": "2027-01-04", "kind": "full", "size_mb": 600},
         {"system": "db", "date": "2027-01-10", "kind": "incremental", "size_mb": 60},
         {"system": "wiki", "date": "2027-01-02", "kind": "full", "size_mb": 200},
         {"system": "wiki", "date": "2027-01-09", "kind": "full", "size_mb": 200},
         {"system": "wiki", "date": "2027-01-10", "kind": "incremental", "size_mb": 10}]}],
    "systems": [
      {"name": "db", "size_mb": 600, "growth_mb_per_year": 0, "change_mb_per_day": 10,
       "keep_days": 8, "restore_goal_minutes": 60,
       "cycle": [{"disk": "red", "fulls_from": "2027-01-11", "every_nights": 7}]},
      {"name": "wiki", "size_mb": 200, "growth_mb_per_year": 0, "change_mb_per_day": 10,
       "keep_days": 8, "restore_goal_minutes": 60,
       "cycle": [{"disk": "red", "fulls_from": "2027-01-16", "every_nights": 7}]}]
    `)
}

test "the jobs can use the space of what's deleted first" with scenarios {
  with_site(nearly_full_site(), () => {
    run = run_command("site.json --nights 8")
    expect run.exit_code == 0
    expect run.stdout == """
      The plan holds from Mon 2027-01-11 to Mon 2028-01-10.
      Storage lasts beyond Wed 2037-01-07.
      The window lasts beyond Wed 2037-01-07.

      CYCLES
      System  Disk  Fulls
      db      red   every 7 nights from Mon 2027-01-11
      wiki    red   every 7 nights from Sat 2027-01-16
      A system uses the first of its disks that's on site. It gets a full on that disk's nights
      above, and an incremental on the others.

      WORST RESTORE TIMES
      System    Goal   Worst  Backups  Restoring to    Goal first missed  Longest gap
      db      1h 00m  0h 11m        2  Sun 2027-01-10  -                  0 nights
      wiki    1h 00m  0h 05m        7  Fri 2027-01-15  -                  0 nights

      STORAGE
      Disk  Capacity  Peak use  Runs out
      red   2,000 MB  1,820 MB  -

      SCHEDULE
      Mon 2027-01-11: 0h 11m of 8h 00m
        on red, using 1,480 MB of 2,000 MB
          first delete db, 620 MB, 3 backups of 2027-01-01 to 2027-01-03
          first delete wiki, 200 MB, 1 backup of 2027-01-02 to 2027-01-02
          full        db, 600 MB
          incremental wiki, 10 MB
      Tue 2027-01-12: 0h 01m of 8h 00m
        on red, using 1,500 MB of 2,000 MB
          incremental db, 10 MB
          incremental wiki, 10 MB
      Wed 2027-01-13: 0h 01m of 8h 00m
        on red, using 1,520 MB of 2,000 MB
          incremental db, 10 MB
          incremental wiki, 10 MB
      Thu 2027-01-14: 0h 01m of 8h 00m
        on red, using 1,540 MB of 2,000 MB
          incremental db, 10 MB
          incremental wiki, 10 MB
      Fri 2027-01-15: 0h 01m of 8h 00m
        on red, using 1,560 MB of 2,000 MB
          incremental db, 10 MB
          incremental wiki, 10 MB
      Sat 2027-01-16: 0h 04m of 8h 00m
        on red, using 1,770 MB of 2,000 MB
          incremental db, 10 MB
          full        wiki, 200 MB
      Sun 2027-01-17: 0h 01m of 8h 00m
        on red, using 1,790 MB of 2,000 MB
          incremental db, 10 MB
          incremental wiki, 10 MB
      Mon 2027-01-18: 0h 11m of 8h 00m
        on red, using 1,740 MB of 2,000 MB
          first delete db, 660 MB, 2 backups of 2027-01-04 to 2027-01-10
          full        db, 600 MB
          incremental wiki, 10 MB

      """
  })
}

test "the same disk runs out at once if it doesn't delete first" with scenarios {
  with_site(nearly_full_site().replace("true", "false"), () => {
    run = run_command("site.json --nights 2")
    expect run.exit_code == 1
    expect run.stdout == """
      The plan DOES NOT HOLD from Mon 2027-01-11 to Mon 2028-01-10.
      Storage runs out on Mon 2027-01-11.
      The window lasts beyond Wed 2037-01-07.

      CYCLES
      System  Disk  Fulls
      db      red   every 7 nights from Mon 2027-01-11
      wiki    red   every 7 nights from Sat 2027-01-16
      A system uses the first of its disks that's on site. It gets a full on that disk's nights
      above, and an incremental on the others.

      WORST RESTORE TIMES
      System    Goal   Worst  Backups  Restoring to    Goal first missed  Longest gap
      db      1h 00m  0h 11m        2  Sun 2027-01-10  -                  0 nights
      wiki    1h 00m  0h 04m        2  Sun 2027-01-10  -                  0 nights

      STORAGE
      Disk  Capacity  Peak use  Runs out
      red   2,000 MB         -  Mon 2027-01-11

      SCHEDULE
      Mon 2027-01-11: the jobs don't fit, so the schedule stops here

      """
  })
}

fn mixed_site() -> Text {
  site_with(480, fields: `
    "disks": [
      {"name": "red", "capacity_mb": 5000, "delete_first": true},
      {"name": "blue", "capacity_mb": 5000}],
    "systems": [
      {"name": "db", "size_mb": 600, "growth_mb_per_year": 0, "change_mb_per_day": 10,
       "keep_days": 3, "restore_goal_minutes": 60,
       "cycle": [{"disk": "red", "fulls_from": "2027-01-11", "every_nights": 2}]},
      {"name": "wiki", "size_mb": 600, "growth_mb_per_year": 0, "change_mb_per_day": 10,
       "keep_days": 3, "restore_goal_minutes": 60,
       "cycle": [{"disk": "blue", "fulls_from": "2027-01-11", "every_nights": 2}]}]
    `)
}

test "one disk deletes before its jobs, and another after them" with scenarios {
  with_site(mixed_site(), () => {
    run = run_command("site.json --nights 6")
    expect run.exit_code == 0
    expect run.stdout == """
      The plan holds from Mon 2027-01-11 to Mon 2028-01-10.
      Storage lasts beyond Wed 2037-01-07.
      The window lasts beyond Wed 2037-01-07.

      CYCLES
      System  Disk  Fulls
      db      red   every 2 nights from Mon 2027-01-11
      wiki    blue  every 2 nights from Mon 2027-01-11
      A system uses the first of its disks that's on site. It gets a full on that disk's nights
      above, and an incremental on the others.

      WORST RESTORE TIMES
      System    Goal   Worst  Backups  Restoring to    Goal first missed  Longest gap
      db      1h 00m  0h 11m        2  Tue 2027-01-12  -                  0 nights
      wiki    1h 00m  0h 11m        2  Tue 2027-01-12  -                  0 nights

      STORAGE
      Disk  Capacity  Peak use  Runs out
      red   5,000 MB  1,220 MB  -
      blue  5,000 MB  1,820 MB  -

      SCHEDULE
      Mon 2027-01-11: 0h 20m of 8h 00m
        on red, using 600 MB of 5,000 MB
          full        db, 600 MB
        on blue, using 600 MB of 5,000 MB
          full        wiki, 600 MB
      Tue 2027-01-12: 0h 01m of 8h 00m
        on red, using 610 MB of 5,000 MB
          incremental db, 10 MB
        on blue, using 610 MB of 5,000 MB
          incremental wiki, 10 MB
      Wed 2027-01-13: 0h 20m of 8h 00m
        on red, using 1,210 MB of 5,000 MB
          full        db, 600 MB
        on blue, using 1,210 MB of 5,000 MB
          full        wiki, 600 MB
      Thu 2027-01-14: 0h 01m of 8h 00m
        on red, using 1,220 MB of 5,000 MB
          incremental db, 10 MB
        on blue, using 1,220 MB of 5,000 MB
          incremental wiki, 10 MB
      Fri 2027-01-15: 0h 20m of 8h 00m
        on red, using 1,210 MB of 5,000 MB
          first delete db, 610 MB, 2 backups of 2027-01-11 to 2027-01-12
          full        db, 600 MB
        on blue, using 1,820 MB of 5,000 MB
          full        wiki, 600 MB
          then delete wiki, 610 MB, 2 backups of 2027-01-11 to 2027-01-12
      Sat 2027-01-16: 0h 01m of 8h 00m
        on red, using 1,220 MB of 5,000 MB
          incremental db, 10 MB
        on blue, using 1,220 MB of 5,000 MB
          incremental wiki, 10 MB

      """
  })
}

test "a saved file keeps delete_first, and what's to be deleted on its first night" with scenarios {
  with_site(mixed_site(), () => {
    first = run_command("site.json --nights 1 --save later.json --on 2027-01-15")
    expect first.exit_code == 0
    expect first.stdout == """
      The plan holds from Mon 2027-01-11 to Mon 2028-01-10.
      Storage lasts beyond Wed 2037-01-07.
      The window lasts beyond Wed 2037-01-07.

      CYCLES
      System  Disk  Fulls
      db      red   every 2 nights from Mon 2027-01-11
      wiki    blue  every 2 nights from Mon 2027-01-11
      A system uses the first of its disks that's on site. It gets a full on that disk's nights
      above, and an incremental on the others.

      WORST RESTORE TIMES
      System    Goal   Worst  Backups  Restoring to    Goal first missed  Longest gap
      db      1h 00m  0h 11m        2  Tue 2027-01-12  -                  0 nights
      wiki    1h 00m  0h 11m        2  Tue 2027-01-12  -                  0 nights

      STORAGE
      Disk  Capacity  Peak use  Runs out
      red   5,000 MB  1,220 MB  -
      blue  5,000 MB  1,820 MB  -

      SCHEDULE
      Mon 2027-01-11: 0h 20m of 8h 00m
        on red, using 600 MB of 5,000 MB
          full        db, 600 MB
        on blue, using 600 MB of 5,000 MB
          full        wiki, 600 MB

      """

    second = run_command("later.json --nights 3")
    expect second.exit_code == 0
    expect second.stdout == """
      The plan holds from Fri 2027-01-15 to Fri 2028-01-14.
      Storage lasts beyond Sun 2037-01-11.
      The window lasts beyond Sun 2037-01-11.

      CYCLES
      System  Disk  Fulls
      db      red   every 2 nights from Fri 2027-01-15
      wiki    blue  every 2 nights from Fri 2027-01-15
      A system uses the first of its disks that's on site. It gets a full on that disk's nights
      above, and an incremental on the others.

      WORST RESTORE TIMES
      System    Goal   Worst  Backups  Restoring to    Goal first missed  Longest gap
      db      1h 00m  0h 11m        2  Tue 2027-01-12  -                  0 nights
      wiki    1h 00m  0h 11m        2  Tue 2027-01-12  -                  0 nights

      STORAGE
      Disk  Capacity  Peak use  Runs out
      red   5,000 MB  1,220 MB  -
      blue  5,000 MB  1,820 MB  -

      SCHEDULE
      Fri 2027-01-15: 0h 20m of 8h 00m
        on red, using 1,210 MB of 5,000 MB
          first delete db, 610 MB, 2 backups of 2027-01-11 to 2027-01-12
          full        db, 600 MB
        on blue, using 1,820 MB of 5,000 MB
          full        wiki, 600 MB
          then delete wiki, 610 MB, 2 backups of 2027-01-11 to 2027-01-12
      Sat 2027-01-16: 0h 01m of 8h 00m
        on red, using 1,220 MB of 5,000 MB
          incremental db, 10 MB
        on blue, using 1,220 MB of 5,000 MB
          incremental wiki, 10 MB
      Sun 2027-01-17: 0h 20m of 8h 00m
        on red, using 1,210 MB of 5,000 MB
          first delete db, 610 MB, 2 backups of 2027-01-13 to 2027-01-14
          full        db, 600 MB
        on blue, using 1,820 MB of 5,000 MB
          full        wiki, 600 MB
          then delete wiki, 610 MB, 2 backups of 2027-01-13 to 2027-01-14

      """
  })
}

test "a delete_first that isn't true or false exits with 2" with scenarios {
  with_site(mixed_site().replace("true", `"yes"`), () => {
    expect run_command("site.json") == CommandResult {
      exit_code: 2,
      stderr: "backup-nights: \"disks[0].delete_first\": must be true or false\n",
    }
  })
}

test "deleting first waits for the disk and a window, but needs no job" with scenarios {
  fields = `
    "disks": [
      {"name": "red", "capacity_mb": 9000},
      {"name": "blue", "capacity_mb": 3000, "delete_first": true,
       "off_site": [{"from": "2027-01-11", "to": "2027-01-12"}],
       "backups": [
         {"system": "db", "date": "2027-01-01", "kind": "full", "size_mb": 600},
         {"system": "db", "date": "2027-01-02", "kind": "incremental", "size_mb": 10},
         {"system": "db", "date": "2027-01-03", "kind": "full", "size_mb": 600},
         {"system": "db", "date": "2027-01-04", "kind": "incremental", "size_mb": 10},
         {"system": "db", "date": "2027-01-08", "kind": "full", "size_mb": 600},
         {"system": "db", "date": "2027-01-09", "kind": "incremental", "size_mb": 10}]}],
    "systems": [
      {"name": "db", "size_mb": 600, "growth_mb_per_year": 0, "change_mb_per_day": 10,
       "keep_days": 9, "restore_goal_minutes": 60,
       "cycle": [{"disk": "red", "fulls_from": "2027-01-11", "every_nights": 7}]}]
    `

  with_site(site_with(480, except: [("wed", 0)], fields: fields), () => {
    run = run_command("site.json --nights 4")
    expect run.exit_code == 0
    expect run.stdout == """
      The plan holds from Mon 2027-01-11 to Mon 2028-01-10.
      Storage lasts beyond Wed 2037-01-07.
      The window lasts beyond Wed 2037-01-07.

      CYCLES
      System  Disk  Fulls
      db      red   every 7 nights from Mon 2027-01-11
      A system uses the first of its disks that's on site. It gets a full on that disk's nights
      above, and an incremental on the others.

      WORST RESTORE TIMES
      System    Goal   Worst  Backups  Restoring to    Goal first missed  Longest gap
      db      1h 00m  0h 11m        6  Sun 2027-01-17  -                  1 night

      STORAGE
      Disk  Capacity  Peak use  Runs out
      red   9,000 MB  1,930 MB  -
      blue  3,000 MB  1,830 MB  -

      SCHEDULE
      Mon 2027-01-11: 0h 10m of 8h 00m
        on red, using 600 MB of 9,000 MB
          full        db, 600 MB
      Tue 2027-01-12: 0h 01m of 8h 00m
        on red, using 610 MB of 9,000 MB
          incremental db, 10 MB
      Wed 2027-01-13: no backups, as there's no window
      Thu 2027-01-14: 0h 01m of 8h 00m
        on red, using 630 MB of 9,000 MB
          incremental db, 20 MB
        on blue, using 610 MB of 3,000 MB
          first delete db, 1,220 MB, 4 backups of 2027-01-01 to 2027-01-04

      """
  })
}

// ---- Deletions that count on tonight's full

test "a deletion that would leave only tonight's full says so" with scenarios {
  site = site_with(480, fields: `
    "disks": [
      {"name": "red", "capacity_mb": 5000,
       "backups": [
         {"system": "db", "date": "2026-12-01", "kind": "full", "size_mb": 600},
         {"system": "wiki", "date": "2026-12-01", "kind": "full", "size_mb": 200},
         {"system": "wiki", "date": "2027-01-10", "kind": "full", "size_mb": 200}]}],
    "systems": [
      {"name": "db", "size_mb": 600, "growth_mb_per_year": 0, "change_mb_per_day": 10,
       "keep_days": 7, "restore_goal_minutes": 1440,
       "cycle": [{"disk": "red", "fulls_from": "2027-01-11", "every_nights": 7}]},
      {"name": "wiki", "size_mb": 200, "growth_mb_per_year": 0, "change_mb_per_day": 10,
       "keep_days": 7, "restore_goal_minutes": 1440,
       "cycle": [{"disk": "red", "fulls_from": "2027-01-11", "every_nights": 7}]}]
    `)

  with_site(site, () => {
    run = run_command("site.json --nights 1")
    expect run.exit_code == 0
    expect run.stdout == """
      The plan holds from Mon 2027-01-11 to Mon 2028-01-10.
      Storage lasts beyond Wed 2037-01-07.
      The window lasts beyond Wed 2037-01-07.

      CYCLES
      System  Disk  Fulls
      db      red   every 7 nights from Mon 2027-01-11
      wiki    red   every 7 nights from Mon 2027-01-11
      A system uses the first of its disks that's on site. It gets a full on that disk's nights
      above, and an incremental on the others.

      WORST RESTORE TIMES
      System     Goal   Worst  Backups  Restoring to    Goal first missed  Longest gap
      db      24h 00m  0h 11m        7  Sun 2027-01-17  -                  0 nights
      wiki    24h 00m  0h 05m        7  Sun 2027-01-17  -                  0 nights

      STORAGE
      Disk  Capacity  Peak use  Runs out
      red   5,000 MB  1,840 MB  -

      SCHEDULE
      Mon 2027-01-11: 0h 14m of 8h 00m
        on red, using 1,800 MB of 5,000 MB
          full        db, 600 MB
          full        wiki, 200 MB
          then delete db, 600 MB, 1 backup of 2026-12-01 to 2026-12-01, only if tonight's full succeeded
          then delete wiki, 200 MB, 1 backup of 2026-12-01 to 2026-12-01

      """
  })
}

test "a disk that deletes first leaves such a deletion until after the jobs" with scenarios {
  site = site_with(480, fields: `
    "disks": [
      {"name": "red", "capacity_mb": 5000, "delete_first": true,
       "backups": [
         {"system": "db", "date": "2026-12-01", "kind": "full", "size_mb": 600},
         {"system": "db", "date": "2026-12-08", "kind": "full", "size_mb": 600},
         {"system": "db", "date": "2026-12-09", "kind": "incremental", "size_mb": 10}]}],
    "systems": [
      {"name": "db", "size_mb": 600, "growth_mb_per_year": 0, "change_mb_per_day": 10,
       "keep_days": 7, "restore_goal_minutes": 1440,
       "cycle": [{"disk": "red", "fulls_from": "2027-01-11", "every_nights": 7}]}]
    `)

  with_site(site, () => {
    run = run_command("site.json --nights 2")
    expect run.exit_code == 0
    expect run.stdout == """
      The plan holds from Mon 2027-01-11 to Mon 2028-01-10.
      Storage lasts beyond Wed 2037-01-07.
      The window lasts beyond Wed 2037-01-07.

      CYCLES
      System  Disk  Fulls
      db      red   every 7 nights from Mon 2027-01-11
      A system uses the first of its disks that's on site. It gets a full on that disk's nights
      above, and an incremental on the others.

      WORST RESTORE TIMES
      System     Goal   Worst  Backups  Restoring to    Goal first missed  Longest gap
      db      24h 00m  0h 11m        7  Sun 2027-01-17  -                  0 nights

      STORAGE
      Disk  Capacity  Peak use  Runs out
      red   5,000 MB  1,310 MB  -

      SCHEDULE
      Mon 2027-01-11: 0h 10m of 8h 00m
        on red, using 1,210 MB of 5,000 MB
          first delete db, 600 MB, 1 backup of 2026-12-01 to 2026-12-01
          full        db, 600 MB
          then delete db, 610 MB, 2 backups of 2026-12-08 to 2026-12-09, only if tonight's full succeeded
      Tue 2027-01-12: 0h 01m of 8h 00m
        on red, using 610 MB of 5,000 MB
          incremental db, 10 MB

      """
  })
}
