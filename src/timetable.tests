import ./samples { disk, fulls_from, list, mail, office }
import ./site { System, Trip }

test "every kind of night, up to one that doesn't fit" {
  systems = [System { ..mail(), keep_days: 1 }, System { ..mail(), name: "wiki", size_mb: 300 }]
  red = Disk { ..disk("red", [Trip { first: 2, last: 2, period: none }]), capacity_mb: 2400 }
  site = Site { ..office(systems, [red]), windows: [20, 20, 20, 0, 20, 20, 0] }
  expect text(
    site,
    plan.assess(site, [fulls_from(0, period: 4), fulls_from(5, period: 4)], 365),
    28,
  ) == """
    SCHEDULE
    Mon 2027-01-11: 0h 17m of 0h 20m
      on red, using 1,000 MB of 2,400 MB
        full        mail, 1,000 MB
      no backup of wiki, which is waiting for room for a full
    Tue 2027-01-12: 0h 06m of 0h 20m
      on red, using 1,310 MB of 2,400 MB
        incremental mail, 10 MB
        full        wiki, 300 MB
    Wed 2027-01-13: no backups, as every disk is off site
    Thu 2027-01-14: no backups, as there's no window
    Fri 2027-01-15: 0h 18m of 0h 20m
      on red, using 2,340 MB of 2,400 MB
        full        mail, 1,000 MB
        incremental wiki, 30 MB
        then delete mail, 1,010 MB, 2 backups of 2027-01-11 to 2027-01-12, only if tonight's full succeeded
    Sat 2027-01-16: 0h 06m of 0h 20m
      on red, using 1,640 MB of 2,400 MB
        incremental mail, 10 MB
        full        wiki, 300 MB
    Sun 2027-01-17: no backups, as there's no window
    Mon 2027-01-18: 0h 01m of 0h 20m
      on red, using 1,680 MB of 2,400 MB
        incremental mail, 20 MB
        incremental wiki, 20 MB
    Tue 2027-01-19: the jobs don't fit, so the schedule stops here

    """
}

test "a system whose cycle leaves out the disk that's here is named" {
  site = office([mail()], [disk("red", [Trip { first: 0, last: 0, period: none }]), disk("blue")])
  expect text(site, plan.assess(site, [fulls_from(1, period: 4)], 365), 1) == """
    SCHEDULE
    Mon 2027-01-11: 0h 00m of 0h 20m
      on blue, using 0 MB of 100,000 MB
      no backup of mail, as none of its disks is on site

    """
}

test "the schedule only says that it stops if that's within the printed nights" {
  site = office([mail()], [Disk { ..disk("red"), capacity_mb: 1010 }])
  made = plan.assess(site, [fulls_from(0, period: 4)], 365)
  expect text(site, made, 3)
    == text(site, made, 2) + "Wed 2027-01-13: the jobs don't fit, so the schedule stops here\n"
}

test "a disk that deletes first still keeps a system's newest chain until a full has replaced it" {
  var site = office([mail()], [Disk { ..disk("red"), delete_first: true }])
  list(edit site, 0, 0, [(-30, :full, 800), (-20, :full, 900), (-19, :incremental, 5)])
  expect text(site, plan.assess(site, [fulls_from(0, period: 4)], 365), 1) == """
    SCHEDULE
    Mon 2027-01-11: 0h 17m of 0h 20m
      on red, using 1,905 MB of 100,000 MB
        first delete mail, 800 MB, 1 backup of 2026-12-12 to 2026-12-12
        full        mail, 1,000 MB
        then delete mail, 905 MB, 2 backups of 2026-12-22 to 2026-12-23, only if tonight's full succeeded

    """
}
