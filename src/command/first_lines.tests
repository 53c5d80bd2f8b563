// The report's first lines, apart from those on gaps.
import server/scenarios { run_command }
import ../main { with_site }
import ./sites { one_system, site_with }

test "a missed goal and a missing backup are both named" with scenarios {
  set_time_limit(120s)
  (site, line) = each(
    (one_system.replace("75", "5"), "The restore goal of mail is MISSED."),
    (one_system.replace("3000", "999"), "There is NO BACKUP of mail."),
  )

  with_site(site, () => { expect run_command("site.json").stdout.contains(line) })
}

test "a system that grows too large for every window is named" with scenarios {
  with_site(one_system.replace("1000", "1798"), () => {
    run = run_command("site.json")
    expect run.exit_code == 1
    expect run.stdout.contains("From Thu 2027-01-14, a full of mail is too large for any window.")
  })
}

test "the top of the report says so if the only disk never comes back" with scenarios {
  // A week away every 7 days is a slip for every 14.
  trip = `"off_site": [{"from": "2027-01-18", "to": "2027-01-24", "every_days": 7}]`
  with_site(one_system.replace(`"off_site_weekdays": ["wed"]`, trip), () => {
    expect run_command("site.json").stdout
      .contains("Disks that are off site skip 307 backups, the first on Mon 2027-01-18.")
  })
}

test "after a missed swap, the report says that every full is skipped" with scenarios {
  site = site_with(480, fields: `
    "disks": [
      {"name": "red", "capacity_mb": 100000,
       "off_site": [{"from": "2027-01-11", "to": "2027-01-17", "every_days": 14}],
       "backups": [
         {"system": "db", "date": "2027-01-09", "kind": "full", "size_mb": 600},
         {"system": "wiki", "date": "2027-01-09", "kind": "full", "size_mb": 200}]},
      {"name": "blue", "capacity_mb": 100000,
       "off_site": [{"from": "2027-01-18", "to": "2027-01-24", "every_days": 14}],
       "backups": [
         {"system": "db", "date": "2027-01-02", "kind": "full", "size_mb": 600},
         {"system": "wiki", "date": "2027-01-02", "kind": "full", "size_mb": 200}]}],
    "systems": [
      {"name": "db", "size_mb": 600, "growth_mb_per_year": 0, "change_mb_per_day": 10,
       "keep_days": 7, "restore_goal_minutes": 1440,
       "cycle": [
         {"disk": "red", "fulls_from": "2027-01-16", "every_nights": 14},
         {"disk": "blue", "fulls_from": "2027-01-23", "every_nights": 14}]},
      {"name": "wiki", "size_mb": 200, "growth_mb_per_year": 0, "change_mb_per_day": 10,
       "keep_days": 7, "restore_goal_minutes": 1440,
       "cycle": [
         {"disk": "red", "fulls_from": "2027-01-16", "every_nights": 7},
         {"disk": "blue", "fulls_from": "2027-01-16", "every_nights": 7}]}]
    `)

  with_site(site, () => {
    run = run_command("site.json --nights 1")
    expect run.exit_code == 0
    expect run.stdout == """
      The plan holds from Mon 2027-01-11 to Mon 2028-01-10.
      Storage lasts beyond Wed 2037-01-07.
      The window lasts beyond Wed 2037-01-07.
      Every full of db that's due on red is skipped, the first on Sat 2027-01-16.
      Every full of db that's due on blue is skipped, the first on Sat 2027-01-23.

      CYCLES
      System  Disk  Fulls
      db      red   every 14 nights from Sat 2027-01-16
      db      blue  every 14 nights from Sat 2027-01-23
      wiki    red   every 7 nights from Sat 2027-01-16
      wiki    blue  every 7 nights from Sat 2027-01-16
      A system uses the first of its disks that's on site. It gets a full on that disk's nights
      above, and an incremental on the others.

      WORST RESTORE TIMES
      System     Goal   Worst  Backups  Restoring to    Goal first missed  Longest gap
      db      24h 00m  1h 13m      184  Mon 2028-01-10  -                  0 nights
      wiki    24h 00m  0h 06m        6  Fri 2027-01-15  -                  0 nights

      STORAGE
      Disk    Capacity  Peak use  Runs out
      red   100,000 MB  4,810 MB  -
      blue  100,000 MB  4,950 MB  -

      SCHEDULE
      Mon 2027-01-11: 0h 03m of 8h 00m
        on blue, using 980 MB of 100,000 MB
          incremental db, 90 MB
          incremental wiki, 90 MB

      """
  })
}
