// These tests run the real main on a simulated machine. This file has its options, exit codes and
// bad input, and command/ has a file for each other subject.
import server/scenarios { CommandResult, run_command, start_command, write_file }
import ./command/sites { one_system }
import ./samples { small }

// Runs the scene on a machine that has this site in site.json.
pub fn with_site(site: Str, scene: fn()) {
  scenarios.run(main, autostart: false, files: [("site.json", site)], scene)
}

test "a plan that holds" with scenarios {
  with_site(one_system, () => {
    run = run_command("site.json --nights 1")
    expect run.exit_code == 0
    expect run.stdout == """
      The plan holds from Mon 2027-01-11 to Mon 2028-01-10.
      Storage runs out on Mon 2028-05-08.
      The window is outgrown on Mon 2029-03-26, which needs 0h 31m and has 0h 30m.
      Disks that are off site skip 52 backups, the first on Wed 2027-01-13.

      CYCLES
      System  Disk  Fulls
      mail    red   every 7 nights from Mon 2027-01-11
      A system uses the first of its disks that's on site. It gets a full on that disk's nights
      above, and an incremental on the others.

      WORST RESTORE TIMES
      System    Goal   Worst  Backups  Restoring to    Goal first missed  Longest gap
      mail    1h 15m  1h 14m        5  Sat 2028-01-08  Sat 2028-04-15     1 night

      STORAGE
      Disk  Capacity  Peak use  Runs out
      red   3,000 MB  2,771 MB  Mon 2028-05-08

      SCHEDULE
      Mon 2027-01-11: 0h 17m of 0h 30m
        on red, using 1,000 MB of 3,000 MB
          full        mail, 1,000 MB

      """
  })
}

test "a plan that can't last as long as was asked exits with 1" with scenarios {
  with_site(one_system, () => {
    run = run_command("site.json --years 2")
    expect run.exit_code == 1 and run.stdout.starts_with("The plan DOES NOT HOLD")
  })
}

test "asking for more nights than the years have makes the plan longer" with scenarios {
  with_site(one_system, () => {
    run = run_command("site.json --nights 370")
    expect run.stdout.starts_with("The plan holds from Mon 2027-01-11 to Sat 2028-01-15.")
    expect run.stdout.contains("\nSat 2028-01-15: ") and not run.stdout.contains("2028-01-16")
  })
}

test "disks named \"red\" and \"red \" are refused" with scenarios {
  with_site(small.utf8_lossy().replace(`"blue"`, `"red "`), () => {
    expect run_command("site.json") == CommandResult {
      exit_code: 2,
      stderr: "backup-nights: \"disks\": more than one is named \"red\"\n",
    }
  })
}

test "bad input exits with 2" with scenarios {
  with_site(one_system, () => {
    expect run_command("x")
      == CommandResult { exit_code: 2, stderr: "backup-nights: \"x\": no such file or folder\n" }
    write_file("empty", `{}`)
    expect run_command("empty")
      == CommandResult { exit_code: 2, stderr: "backup-nights: \"start\": is needed\n" }
    write_file("negative", one_system.replace(`"keep_days"`, `"max_gap_nights": -1, "keep_days"`))
    expect run_command("negative") == CommandResult {
      exit_code: 2,
      stderr: "backup-nights: \"systems[0].max_gap_nights\": must be 0 to 3650\n",
    }

    expect run_command("site.json --years 11").exit_code == 2
  })
}

test "a reader that goes away ends the tool with 141" with scenarios {
  with_site(one_system, () => {
    process = start_command("site.json")
    process.close_output()
    expect process.wait_for_exit(1m) == 141
  })
}

test "a misspelled field exits with 2, and is named" with scenarios {
  with_site(small.utf8_lossy().replace(`"off_site"`, `"offsite"`), () => {
    run = run_command("site.json")
    expect run.exit_code == 2 and run.stdout == "" and run.stderr.contains("offsite")
  })
}
