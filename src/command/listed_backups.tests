// Plans that start from the backups that a disk lists.
import server/scenarios { run_command }
import ../main { with_site }
import ./sites { site_with }

test "listed chains carry on, and are deleted when they expire" with scenarios {
  site = site_with(60, fields: `
    "disks": [
      {"name": "red", "capacity_mb": 10000,
       "off_site": [{"from": "2027-01-14", "to": "2027-01-14"}],
       "backups": [
         {"system": "db", "date": "2027-01-09", "kind": "incremental", "size_mb": 20},
         {"system": "db", "date": "2027-01-06", "kind": "full", "size_mb": 590},
         {"system": "db", "date": "2027-01-10", "kind": "full", "size_mb": 600},
         {"system": "db", "date": "2027-01-07", "kind": "incremental", "size_mb": 0}]},
      {"name": "blue", "capacity_mb": 10000,
       "off_site": [{"from": "2027-01-11", "to": "2027-01-13"}],
       "backups": [
         {"system": "db", "date": "2026-12-20", "kind": "full", "size_mb": 570},
         {"system": "db", "date": "2026-12-27", "kind": "full", "size_mb": 580}]}],
    "systems": [
      {"name": "db", "size_mb": 600, "growth_mb_per_year": 365, "change_mb_per_day": 10,
       "keep_days": 3, "restore_goal_minutes": 90,
       "cycle": [
         {"disk": "red", "fulls_from": "2027-01-06", "every_nights": 7},
         {"disk": "blue", "fulls_from": "2027-01-15", "every_nights": 7}]}]
    `)

  with_site(site, () => {
    run = run_command("site.json --nights 5")
    expect run.exit_code == 0
    expect run.stdout == """
      The plan holds from Mon 2027-01-11 to Mon 2028-01-10.
      Storage lasts beyond Wed 2037-01-07.
      The window is outgrown on Wed 2035-04-04, which needs 1h 01m and has 1h 00m.
      Every full of db that's due on blue is skipped, the first on Fri 2027-01-15.

      CYCLES
      System  Disk  Fulls
      db      red   every 7 nights from Wed 2027-01-13
      db      blue  every 7 nights from Fri 2027-01-15
      A system uses the first of its disks that's on site. It gets a full on that disk's nights
      above, and an incremental on the others.

      WORST RESTORE TIMES
      System    Goal   Worst  Backups  Restoring to    Goal first missed  Longest gap
      db      1h 30m  0h 17m        7  Tue 2028-01-04  -                  0 nights

      STORAGE
      Disk   Capacity  Peak use  Runs out
      red   10,000 MB  1,999 MB  -
      blue  10,000 MB  1,348 MB  -

      SCHEDULE
      Mon 2027-01-11: 0h 01m of 1h 00m
        on red, using 1,221 MB of 10,000 MB
          incremental db, 11 MB
      Tue 2027-01-12: 0h 01m of 1h 00m
        on red, using 1,232 MB of 10,000 MB
          incremental db, 11 MB
          then delete db, 610 MB, 3 backups of 2027-01-06 to 2027-01-09
      Wed 2027-01-13: 0h 11m of 1h 00m
        on red, using 1,224 MB of 10,000 MB
          full        db, 602 MB
      Thu 2027-01-14: 0h 04m of 1h 00m
        on blue, using 1,348 MB of 10,000 MB
          incremental db, 198 MB
          then delete db, 570 MB, 1 backup of 2026-12-20 to 2026-12-20
      Fri 2027-01-15: 0h 01m of 1h 00m
        on red, using 1,246 MB of 10,000 MB
          incremental db, 22 MB
          then delete db, 622 MB, 3 backups of 2027-01-10 to 2027-01-12
        on blue, using 778 MB of 10,000 MB

      """
  })
}

test "a gap and a missed goal can date from before the start" with scenarios {
  site = site_with(60, fields: `
    "restore_minutes_per_backup": 30,
    "disks": [
      {"name": "red", "capacity_mb": 20000,
       "off_site": [{"from": "2027-01-11", "to": "2027-01-15"}],
       "backups": [{"system": "db", "date": "2026-12-31", "kind": "full", "size_mb": 600}]},
      {"name": "blue", "capacity_mb": 20000,
       "backups": [
         {"system": "mail", "date": "2026-11-01", "kind": "full", "size_mb": 600},
         {"system": "mail", "date": "2026-11-02", "kind": "incremental", "size_mb": 60},
         {"system": "mail", "date": "2026-11-03", "kind": "incremental", "size_mb": 60},
         {"system": "mail", "date": "2026-11-04", "kind": "incremental", "size_mb": 60}]}],
    "systems": [
      {"name": "db", "size_mb": 600, "growth_mb_per_year": 0, "change_mb_per_day": 10,
       "keep_days": 3, "restore_goal_minutes": 90,
       "cycle": [{"disk": "red", "fulls_from": "2027-01-16", "every_nights": 2}]},
      {"name": "mail", "size_mb": 600, "growth_mb_per_year": 0, "change_mb_per_day": 10,
       "keep_days": 3, "restore_goal_minutes": 90,
       "cycle": [{"disk": "blue", "fulls_from": "2027-01-11", "every_nights": 2}]}]
    `)

  with_site(site, () => {
    run = run_command("site.json --nights 2")
    expect run.exit_code == 1
    expect run.stdout == """
      The plan DOES NOT HOLD from Mon 2027-01-11 to Mon 2028-01-10.
      Storage lasts beyond Wed 2037-01-07.
      The window lasts beyond Wed 2037-01-07.
      There is a GAP in the backups of db: 15 nights from Fri 2027-01-01, and the limit is 14 nights.
      The restore goal of mail is MISSED.
      Disks that are off site skip 5 backups, the first on Mon 2027-01-11.

      CYCLES
      System  Disk  Fulls
      db      red   every 2 nights from Sat 2027-01-16
      mail    blue  every 2 nights from Mon 2027-01-11
      A system uses the first of its disks that's on site. It gets a full on that disk's nights
      above, and an incremental on the others.

      WORST RESTORE TIMES
      System    Goal   Worst  Backups  Restoring to    Goal first missed  Longest gap
      db      1h 30m  1h 11m        2  Sun 2027-01-17  -                  15 nights
      mail    1h 30m  2h 13m        4  Wed 2026-11-04  Tue 2026-11-03     0 nights

      STORAGE
      Disk   Capacity  Peak use  Runs out
      red   20,000 MB  1,820 MB  -
      blue  20,000 MB  1,820 MB  -

      SCHEDULE
      Mon 2027-01-11: 0h 10m of 1h 00m
        on blue, using 1,380 MB of 20,000 MB
          full        mail, 600 MB
          then delete mail, 780 MB, 4 backups of 2026-11-01 to 2026-11-04, only if tonight's full succeeded
        no backup of db, as none of its disks is on site
      Tue 2027-01-12: 0h 01m of 1h 00m
        on blue, using 610 MB of 20,000 MB
          incremental mail, 10 MB
        no backup of db, as none of its disks is on site

      """
  })
}

test "a cycle with no fulls, and sizes that were measured earlier" with scenarios {
  site = site_with(60, fields: `
    "restore_mbps": 800,
    "disks": [
      {"name": "red", "capacity_mb": 200000,
       "backups": [{"system": "photos", "date": "2027-01-08", "kind": "full", "size_mb": 50270}]}],
    "systems": [
      {"name": "photos", "size_mb": 50000, "growth_mb_per_year": 3650, "change_mb_per_day": 5,
       "keep_days": 3, "restore_goal_minutes": 60, "measured_on": "2026-12-12",
       "cycle": [{"disk": "red"}]},
      {"name": "wiki", "size_mb": 300, "growth_mb_per_year": 730, "change_mb_per_day": 1,
       "keep_days": 3, "restore_goal_minutes": 60, "measured_on": "2027-01-01",
       "cycle": [{"disk": "red"}]}]
    `)

  with_site(site, () => {
    run = run_command("site.json --nights 2")
    expect run.exit_code == 0
    expect run.stdout == """
      The plan holds from Mon 2027-01-11 to Mon 2028-01-10.
      Storage lasts beyond Wed 2037-01-07.
      The window lasts beyond Wed 2037-01-07.
      From Mon 2027-01-11, a full of photos is too large for any window.

      CYCLES
      System  Disk  Fulls
      photos  red   none
      wiki    red   just one, on the first night that has room
      A system uses the first of its disks that's on site. It gets a full on that disk's nights
      above, and an incremental on the others.

      WORST RESTORE TIMES
      System    Goal   Worst  Backups  Restoring to    Goal first missed  Longest gap
      photos  1h 00m  0h 10m      366  Mon 2028-01-10  -                  0 nights
      wiki    1h 00m  0h 01m      365  Mon 2028-01-10  -                  0 nights

      STORAGE
      Disk    Capacity   Peak use  Runs out
      red   200,000 MB  57,187 MB  -

      SCHEDULE
      Mon 2027-01-11: 0h 07m of 1h 00m
        on red, using 50,635 MB of 200,000 MB
          incremental photos, 45 MB
          full        wiki, 320 MB
      Tue 2027-01-12: 0h 01m of 1h 00m
        on red, using 50,653 MB of 200,000 MB
          incremental photos, 15 MB
          incremental wiki, 3 MB

      """
  })
}

test "an incremental can't build on another disk's full, or on a later one" with scenarios {
  site = site_with(60, fields: `
    "disks": [
      {"name": "red", "capacity_mb": 10000,
       "backups": [{"system": "db", "date": "2027-01-08", "kind": "full", "size_mb": 600}]},
      {"name": "blue", "capacity_mb": 10000,
       "backups": [
         {"system": "db", "date": "2027-01-09", "kind": "incremental", "size_mb": 10},
         {"system": "db", "date": "2027-01-10", "kind": "full", "size_mb": 600}]}],
    "systems": [
      {"name": "db", "size_mb": 600, "growth_mb_per_year": 0, "change_mb_per_day": 10,
       "keep_days": 3, "restore_goal_minutes": 90}]
    `)

  with_site(site, () => {
    run = run_command("site.json")
    expect run.exit_code == 2 and run.stdout == "" and run.stderr.contains("disks[1].backups[0]")
  })
}

// ---- A system that has been measured again

fn measured_again_site() -> Text {
  site_with(600, link_mbps: 100, fields: `
    "disks": [
      {"name": "red", "capacity_mb": 5000000,
       "backups": [{"system": "db", "date": "2027-01-10", "kind": "full", "size_mb": 600}]}],
    "systems": [
      {"name": "db", "size_mb": 400000, "growth_mb_per_year": 0, "change_mb_per_day": 10,
       "keep_days": 7, "restore_goal_minutes": 1440,
       "cycle": [{"disk": "red", "fulls_from": "2027-01-16", "every_nights": 28}]}]
    `)
}

test "an incremental makes up for all that its chain lacks" with scenarios {
  site = measured_again_site()
  with_site(site, () => {
    run = run_command("site.json --nights 2")
    expect run.exit_code == 0
    expect run.stdout == """
      The plan holds from Mon 2027-01-11 to Mon 2028-01-10.
      Storage lasts beyond Wed 2037-01-07.
      The window lasts beyond Wed 2037-01-07.

      CYCLES
      System  Disk  Fulls
      db      red   every 28 nights from Sat 2027-01-16
      A system uses the first of its disks that's on site. It gets a full on that disk's nights
      above, and an incremental on the others.

      WORST RESTORE TIMES
      System     Goal   Worst  Backups  Restoring to    Goal first missed  Longest gap
      db      24h 00m  8h 54m       28  Fri 2027-02-12  -                  0 nights

      STORAGE
      Disk      Capacity    Peak use  Runs out
      red   5,000,000 MB  800,330 MB  -

      SCHEDULE
      Mon 2027-01-11: 8h 53m of 10h 00m
        on red, using 400,000 MB of 5,000,000 MB
          incremental db, 399,400 MB
      Tue 2027-01-12: 0h 01m of 10h 00m
        on red, using 400,010 MB of 5,000,000 MB
          incremental db, 10 MB

      """
  })
}

test "a saved file carries on the same, before that incremental and after it" with scenarios {
  (date, nights) = each(("2027-01-11", 3), ("2027-01-12", 2))
  with_site(measured_again_site(), () => {
    first = run_command("site.json --nights 3 --save next.json --on {date}")
    second = run_command("next.json --nights {nights}")
    expect first.stdout.ends_with(second.stdout.cut_text("SCHEDULE\n").1 else panic("no schedule"))
    expect second.stdout.contains("using 400,020 MB")
  })
}

test "each disk's chain has to catch up, even if that fails the plan" with scenarios {
  site = site_with(60, except: [("sat", 240)], fields: `
    "disks": [
      {"name": "red", "capacity_mb": 100000,
       "off_site": [{"from": "2027-01-13", "to": "2027-01-19", "every_days": 14}],
       "backups": [
         {"system": "db", "date": "2026-12-31", "kind": "full", "size_mb": 2000},
         {"system": "db", "date": "2027-01-09", "kind": "full", "size_mb": 2000},
         {"system": "db", "date": "2027-01-10", "kind": "incremental", "size_mb": 500}]},
      {"name": "blue", "capacity_mb": 100000,
       "off_site": [{"from": "2027-01-06", "to": "2027-01-12", "every_days": 14}],
       "backups": [{"system": "db", "date": "2027-01-02", "kind": "full", "size_mb": 2000}]}],
    "systems": [
      {"name": "db", "size_mb": 6000, "growth_mb_per_year": 0, "change_mb_per_day": 10,
       "keep_days": 14, "restore_goal_minutes": 1440,
       "cycle": [
         {"disk": "red", "fulls_from": "2027-01-23", "every_nights": 14},
         {"disk": "blue", "fulls_from": "2027-01-16", "every_nights": 14}]}]
    `)

  with_site(site, () => {
    run = run_command("site.json --nights 4")
    expect run.exit_code == 1
    expect run.stdout == """
      The plan DOES NOT HOLD from Mon 2027-01-11 to Mon 2028-01-10.
      Storage lasts beyond Wed 2037-01-07.
      The window is outgrown on Wed 2027-01-13, which needs 1h 07m and has 1h 00m.

      CYCLES
      System  Disk  Fulls
      db      red   every 14 nights from Sat 2027-01-23
      db      blue  every 14 nights from Sat 2027-01-16
      A system uses the first of its disks that's on site. It gets a full on that disk's nights
      above, and an incremental on the others.

      WORST RESTORE TIMES
      System     Goal   Worst  Backups  Restoring to    Goal first missed  Longest gap
      db      24h 00m  1h 41m        4  Tue 2027-01-12  -                  0 nights

      STORAGE
      Disk    Capacity  Peak use  Runs out
      red   100,000 MB  8,010 MB  -
      blue  100,000 MB  2,000 MB  -

      SCHEDULE
      Mon 2027-01-11: 0h 59m of 1h 00m
        on red, using 8,000 MB of 100,000 MB
          incremental db, 3,500 MB
      Tue 2027-01-12: 0h 01m of 1h 00m
        on red, using 8,010 MB of 100,000 MB
          incremental db, 10 MB
      Wed 2027-01-13: the jobs don't fit, so the schedule stops here

      """
  })
}
