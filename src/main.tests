// These tests run the real main on a simulated machine.
import server/scenarios { CommandResult, run_command, start_command, write_file }

// Only Mondays have room for a full, and the goal allows a week's chain, so there's only one plan.
const one_system = `
  {"start": "2027-01-11", "link_mbps": 8,
   "window_minutes": {"mon": 30, "tue": 2, "wed": 2, "thu": 2, "fri": 2, "sat": 2, "sun": 0},
   "restore_minutes_per_backup": 10,
   "disks": [{"name": "red", "capacity_mb": 3000, "off_site_weekdays": ["wed"]}],
   "systems": [{"name": "mail", "size_mb": 1000, "growth_mb_per_year": 365,
     "change_mb_per_day": 9, "keep_days": 1, "restore_goal_minutes": 75}]}
  `

const small: [u8] = embed "../examples/small.json"

fn with_site(scene: fn()) {
  scenarios.run(main, autostart: false, files: [("site", one_system)], scene)
}

test "a plan that holds" with scenarios {
  with_site(() => {
    run = run_command("site --nights 1")
    expect run.exit_code == 0
    expect run.stdout == """
      The plan holds from Mon 2027-01-11 to Mon 2028-01-10.
      Storage runs out on Mon 2028-05-08.
      The window is outgrown on Mon 2029-03-26, which needs 0h 31m and has 0h 30m.
      Disks that are off site skip 52 backups, the first on Wed 2027-01-13.

      CYCLES
      System  Disk  Fulls
      mail    red   every 7 nights from Mon 2027-01-11
      A system uses the first of its disks that's on site. It gets a full on that disk's nights
      above, and an incremental on the others.

      WORST RESTORE TIMES
      System    Goal   Worst  Backups  Restoring to    Goal first missed  Longest gap
      mail    1h 15m  1h 14m        5  Sat 2028-01-08  Sat 2028-04-15     1 night

      STORAGE
      Disk  Capacity  Peak use  Runs out
      red   3,000 MB  2,771 MB  Mon 2028-05-08

      SCHEDULE
      Mon 2027-01-11: 0h 17m of 0h 30m
        on red, using 1,000 MB of 3,000 MB
          full        mail, 1,000 MB

      """
  })
}

test "a plan that can't last as long as was asked exits with 1" with scenarios {
  with_site(() => {
    run = run_command("site --years 2")
    expect run.exit_code == 1 and run.stdout.starts_with("The plan DOES NOT HOLD")
  })
}

test "asking for more nights than the years have makes the plan longer" with scenarios {
  with_site(() => {
    run = run_command("site --nights 370")
    expect run.stdout.starts_with("The plan holds from Mon 2027-01-11 to Sat 2028-01-15.")
    expect run.stdout.contains("\nSat 2028-01-15: ") and not run.stdout.contains("2028-01-16")
  })
}

test "a missed goal and a missing backup are both named" with scenarios {
  with_site(() => {
    write_file("hasty", one_system.replace("75", "5"))
    expect run_command("hasty").stdout.contains("The restore goal of mail is MISSED.")
    write_file("tiny", one_system.replace("3000", "999"))
    expect run_command("tiny").stdout.contains("There is NO BACKUP of mail.")
  })
}

test "a system that grows too large for every window is named" with scenarios {
  with_site(() => {
    write_file("large", one_system.replace("1000", "1798"))
    run = run_command("large")
    expect run.exit_code == 1
    expect run.stdout.contains("From Thu 2027-01-14, a full of mail is too large for any window.")
  })
}

test "the top of the report says so if the only disk never comes back" with scenarios {
  with_site(() => {
    // A week away every 7 days is a slip for every 14.
    trip = `"off_site": [{"from": "2027-01-18", "to": "2027-01-24", "every_days": 7}]`
    write_file("gone", one_system.replace(`"off_site_weekdays": ["wed"]`, trip))
    expect run_command("gone").stdout
      .contains("Disks that are off site skip 307 backups, the first on Mon 2027-01-18.")
  })
}

test "a plan whose backups stop for good doesn't hold" with scenarios {
  with_site(() => {
    write_file("slip", small.utf8_lossy().replace(`"every_days": 14`, `"every_days": 7`))
    run = run_command("slip")
    expect run.exit_code == 1 and run.stdout.starts_with("The plan DOES NOT HOLD")
    for name in ["files", "mail"] {
      expect run.stdout.contains(
        "There is a GAP in the backups of {name}: 359 nights from Sun 2027-01-17, and the limit is 14 nights."
      )
    }
  })
}

test "bad input exits with 2" with scenarios {
  with_site(() => {
    expect run_command("x")
      == CommandResult { exit_code: 2, stderr: "backup-nights: \"x\": no such file or folder\n" }
    write_file("empty", `{}`)
    expect run_command("empty")
      == CommandResult { exit_code: 2, stderr: "backup-nights: \"start\": is needed\n" }
    expect run_command("site --years 11").exit_code == 2
  })
}

test "a reader that goes away ends the tool with 141" with scenarios {
  with_site(() => {
    process = start_command("site")
    process.close_output()
    expect process.wait_for_exit(1m) == 141
  })
}
