// Saving a site file with --save and --on, and planning again from it.
import server/scenarios { CommandResult, read_file, run_command, write_file }
import ../main { with_site }
import ./sites { desk_and_safe, site_with }

fn rotating_site() -> Text {
  site_with(60, fields: `
    "disks": [
      {"name": "red", "capacity_mb": 20000,
       "off_site": [{"from": "2027-01-18", "to": "2027-01-24", "every_days": 14}]},
      {"name": "blue", "capacity_mb": 20000, "fetch_minutes": 30,
       "off_site": [{"from": "2027-01-11", "to": "2027-01-17", "every_days": 14}]}],
    "systems": [
      {"name": "db", "size_mb": 600, "growth_mb_per_year": 1000, "change_mb_per_day": 10,
       "keep_days": 5, "restore_goal_minutes": 90,
       "cycle": [
         {"disk": "red", "fulls_from": "2027-01-13", "every_nights": 14},
         {"disk": "blue", "fulls_from": "2027-01-20", "every_nights": 14}]}]
    `)
}

test "a plan is saved, and carries on from the saved file, which is never replaced" with scenarios {
  with_site(rotating_site(), () => {
    first = run_command("site.json --nights 1 --save next.json --on 2027-01-23")
    expect first.exit_code == 0
    expect first.stdout == """
      The plan holds from Mon 2027-01-11 to Mon 2028-01-10.
      Storage runs out on Fri 2036-05-09.
      The window is outgrown on Wed 2030-01-16, which needs 1h 01m and has 1h 00m.

      CYCLES
      System  Disk  Fulls
      db      red   every 14 nights from Wed 2027-01-13
      db      blue  every 14 nights from Wed 2027-01-20
      A system uses the first of its disks that's on site. It gets a full on that disk's nights
      above, and an incremental on the others.

      WORST RESTORE TIMES
      System    Goal   Worst  Backups  Restoring to    Goal first missed  Longest gap
      db      1h 30m  0h 59m        7  Tue 2028-01-04  Mon 2029-12-03     0 nights

      STORAGE
      Disk   Capacity  Peak use  Runs out
      red   20,000 MB  3,308 MB  Fri 2036-05-09
      blue  20,000 MB  3,346 MB  Wed 2036-05-14

      SCHEDULE
      Mon 2027-01-11: 0h 10m of 1h 00m
        on red, using 600 MB of 20,000 MB
          full        db, 600 MB

      """

    second = run_command("next.json --nights 5")
    expect second.exit_code == 0
    expect second.stdout == """
      The plan holds from Sat 2027-01-23 to Sat 2028-01-22.
      Storage runs out on Fri 2036-05-09.
      The window is outgrown on Wed 2030-01-16, which needs 1h 01m and has 1h 00m.

      CYCLES
      System  Disk  Fulls
      db      red   every 14 nights from Wed 2027-01-27
      db      blue  every 14 nights from Wed 2027-02-03
      A system uses the first of its disks that's on site. It gets a full on that disk's nights
      above, and an incremental on the others.

      WORST RESTORE TIMES
      System    Goal   Worst  Backups  Restoring to    Goal first missed  Longest gap
      db      1h 30m  1h 00m        7  Tue 2028-01-18  Mon 2029-12-03     0 nights

      STORAGE
      Disk   Capacity  Peak use  Runs out
      red   20,000 MB  3,384 MB  Fri 2036-05-09
      blue  20,000 MB  3,411 MB  Wed 2036-05-14

      SCHEDULE
      Sat 2027-01-23: 0h 01m of 1h 00m
        on blue, using 1,295 MB of 20,000 MB
          incremental db, 12 MB
      Sun 2027-01-24: 0h 01m of 1h 00m
        on blue, using 1,308 MB of 20,000 MB
          incremental db, 13 MB
          then delete db, 632 MB, 2 backups of 2027-01-18 to 2027-01-19
      Mon 2027-01-25: 0h 02m of 1h 00m
        on red, using 759 MB of 20,000 MB
          incremental db, 102 MB
      Tue 2027-01-26: 0h 01m of 1h 00m
        on red, using 772 MB of 20,000 MB
          incremental db, 13 MB
      Wed 2027-01-27: 0h 11m of 1h 00m
        on red, using 1,416 MB of 20,000 MB
          full        db, 644 MB

      """

    saved = read_file("next.json")
    again = run_command("site.json --save next.json --on 2027-01-24")
    expect again.exit_code == 2 and again.stdout == "" and again.stderr.contains("next.json")
    expect read_file("next.json") == saved
  })
}

test "last night's job can be struck out by deleting its line" with scenarios {
  with_site(rotating_site(), () => {
    _ = run_command("site.json --save next.json --on 2027-01-23")
    saved = read_file("next.json") else panic("nothing was saved")
    write_file(
      "next.json",
      saved.lines().filter(line => not line.contains("2027-01-22")).join("\n"),
    )
    expect run_command("next.json --nights 1").stdout.ends_with("incremental db, 25 MB\n")
  })
}

test "a plan that doesn't hold is saved too, up to the night that doesn't fit" with scenarios {
  with_site(rotating_site().replace("20000", "1000"), () => {
    expect run_command("site.json --save new --on 2027-01-14") == CommandResult {
      exit_code: 2,
      stderr: "backup-nights: --on: must be from 2027-01-11 to 2027-01-13\n",
    }

    run = run_command("site.json --save new --on 2027-01-13")
    expect run.exit_code == 1 and run == run_command("site.json") and read_file("new") is not none
  })
}

test "a bad date, or either option alone, writes nothing" with scenarios {
  options = each(
    "--save new",
    "--on 2027-01-12",
    "--save new --on 2027-01-10",
    "--save new --on 2028-01-12",
    "--save new --on 2027-02-30",
  )

  with_site(rotating_site(), () => {
    run = run_command("site.json {options}")
    expect run.exit_code == 2 and run.stdout == "" and run.stderr.contains("--on")
    expect read_file("new") is none
  })
}

test "a file that can't be written exits with 3, and the report is still printed" with scenarios {
  with_site(rotating_site(), () => {
    scenarios.set_disk_fault(:full)
    run = run_command("site.json --save new --on 2028-01-11")
    expect run.exit_code == 3 and run.stdout.starts_with("The plan holds")
    expect run.stderr.contains("wasn't saved") and read_file("new") is none
  })
}

test "saving in a folder that's missing exits with 3, after the usual report" with scenarios {
  with_site(desk_and_safe, () => {
    run = run_command("site.json --nights 1 --save missing/new.json --on 2027-01-16")
    expect run.exit_code == 3 and run.stderr.contains("wasn't saved")
    expect run.stdout == run_command("site.json --nights 1").stdout
  })
}

test "of two runs that save to one name at once, only one does" with scenarios {
  set_time_limit(120s)
  with_site(rotating_site(), () => {
    scenarios.check_concurrent(
      "site.json --save new --on 2027-01-12",
      "site.json --save new --on 2027-01-13",
    )
  })
}
