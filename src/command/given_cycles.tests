// Given cycles whose first fulls have to wait, or whose fulls are far apart.
import server/scenarios { run_command }
import ../main { with_site }
import ./sites { archive_site, desk_and_safe, spare_site }

fn with_cycle(site: Str, legs: Str) -> Text {
  site.replace(`"keep_days"`, "\"cycle\": [{legs}], \"keep_days\"")
}

test "first fulls queue on each disk, as one leaves for the weekend" with scenarios {
  with_site(desk_and_safe, () => {
    run = run_command("site.json --nights 5")
    expect run.exit_code == 0
    expect run.stdout == """
      The plan holds from Thu 2027-01-14 to Thu 2028-01-13.
      Storage lasts beyond Sat 2037-01-10.
      The window lasts beyond Sat 2037-01-10.
      Waiting for each disk's first fulls skips 2 backups, the last on Sat 2027-01-16.

      CYCLES
      System  Disk  Fulls
      db      desk  every 14 nights from Tue 2027-01-19
      db      safe  every 14 nights from Sat 2027-01-23
      files   desk  every 14 nights from Wed 2027-01-20
      files   safe  every 14 nights from Sun 2027-01-24
      A system uses the first of its disks that's on site. It gets a full on that disk's nights
      above, and an incremental on the others.

      WORST RESTORE TIMES
      System    Goal   Worst  Backups  Restoring to    Goal first missed  Longest gap
      db      2h 00m  0h 37m        4  Sun 2027-01-31  -                  1 night
      files   2h 00m  0h 40m        4  Sat 2027-02-06  -                  0 nights

      STORAGE
      Disk   Capacity  Peak use  Runs out
      desk  50,000 MB  3,770 MB  -
      safe  50,000 MB  3,620 MB  -

      SCHEDULE
      Thu 2027-01-14: 0h 17m of 0h 20m
        on desk, using 1,000 MB of 50,000 MB
          full        files, 1,000 MB
        on safe, using 0 MB of 50,000 MB
        no backup of db, which is waiting for room for a full
      Fri 2027-01-15: 0h 12m of 0h 20m
        on desk, using 1,710 MB of 50,000 MB
          full        db, 700 MB
          incremental files, 10 MB
        on safe, using 0 MB of 50,000 MB
      Sat 2027-01-16: 0h 17m of 0h 20m
        on safe, using 1,000 MB of 50,000 MB
          full        files, 1,000 MB
        no backup of db, which is waiting for room for a full
      Sun 2027-01-17: 0h 12m of 0h 20m
        on safe, using 1,710 MB of 50,000 MB
          full        db, 700 MB
          incremental files, 10 MB
      Mon 2027-01-18: 0h 01m of 0h 20m
        on desk, using 1,770 MB of 50,000 MB
          incremental db, 30 MB
          incremental files, 30 MB
        on safe, using 1,710 MB of 50,000 MB

      """
  })
}

test "a spare needs room for just one full, if that waits for Saturday" with scenarios {
  site = with_cycle(spare_site(), `
    {"disk": "main", "fulls_from": "2027-01-16", "every_nights": 56},
    {"disk": "spare", "fulls_from": "2027-03-06", "every_nights": 56}
    `)

  with_site(site, () => {
    run = run_command("site.json --nights 1")
    expect run.exit_code == 0
    expect run.stdout == """
      The plan holds from Mon 2027-01-11 to Mon 2028-01-10.
      Storage lasts beyond Wed 2037-01-07.
      The window lasts beyond Wed 2037-01-07.
      Waiting for each disk's first fulls skips 10 backups, the last on Fri 2027-03-05.

      CYCLES
      System  Disk   Fulls
      files   main   every 56 nights from Sat 2027-01-16
      files   spare  every 56 nights from Sat 2027-03-06
      A system uses the first of its disks that's on site. It gets a full on that disk's nights
      above, and an incremental on the others.

      WORST RESTORE TIMES
      System     Goal    Worst  Backups  Restoring to    Goal first missed  Longest gap
      files   24h 00m  12h 26m       70  Fri 2027-05-07  -                  5 nights

      STORAGE
      Disk       Capacity    Peak use  Runs out
      main   2,000,000 MB  431,590 MB  -
      spare    320,000 MB  208,433 MB  -

      SCHEDULE
      Mon 2027-01-11: 0h 00m of 8h 00m
        on main, using 0 MB of 2,000,000 MB
        on spare, using 0 MB of 320,000 MB
        no backup of files, which is waiting for room for a full

      """
  })
}

test "an archive whose first full waits for Saturday fits for a year" with scenarios {
  leg = `{"disk": "a", "fulls_from": "2027-01-16", "every_nights": 182}`
  site = with_cycle(archive_site(240, 900), leg)

  with_site(site, () => {
    run = run_command("site.json --nights 1")
    expect run.exit_code == 0
    expect run.stdout == """
      The plan holds from Mon 2027-01-11 to Mon 2028-01-10.
      Storage runs out on Sat 2028-01-15.
      The window lasts beyond Wed 2037-01-07.
      Waiting for each disk's first fulls skips 5 backups, the last on Fri 2027-01-15.

      CYCLES
      System   Disk  Fulls
      archive  a     every 182 nights from Sat 2027-01-16
      A system uses the first of its disks that's on site. It gets a full on that disk's nights
      above, and an incremental on the others.

      WORST RESTORE TIMES
      System      Goal   Worst  Backups  Restoring to    Goal first missed  Longest gap
      archive  24h 00m  8h 58m      178  Mon 2028-01-10  -                  5 nights

      STORAGE
      Disk      Capacity    Peak use  Runs out
      a     1,000,000 MB  805,088 MB  Sat 2028-01-15

      SCHEDULE
      Mon 2027-01-11: 0h 00m of 4h 00m
        on a, using 0 MB of 1,000,000 MB
        no backup of archive, which is waiting for room for a full

      """
  })
}

test "an archive with a yearly full holds" with scenarios {
  leg = `{"disk": "a", "fulls_from": "2027-01-11", "every_nights": 365}`
  site = with_cycle(archive_site(600, 600), leg)

  with_site(site, () => {
    run = run_command("site.json --nights 1")
    expect run.exit_code == 0
    expect run.stdout == """
      The plan holds from Mon 2027-01-11 to Mon 2028-01-10.
      Storage lasts beyond Wed 2037-01-07.
      The window lasts beyond Wed 2037-01-07.

      CYCLES
      System   Disk  Fulls
      archive  a     every 365 nights from Mon 2027-01-11
      A system uses the first of its disks that's on site. It gets a full on that disk's nights
      above, and an incremental on the others.

      WORST RESTORE TIMES
      System      Goal   Worst  Backups  Restoring to    Goal first missed  Longest gap
      archive  24h 00m  9h 00m      365  Mon 2028-01-10  -                  0 nights

      STORAGE
      Disk      Capacity    Peak use  Runs out
      a     1,000,000 MB  404,638 MB  -

      SCHEDULE
      Mon 2027-01-11: 8h 54m of 10h 00m
        on a, using 400,000 MB of 1,000,000 MB
          full        archive, 400,000 MB

      """
  })
}
