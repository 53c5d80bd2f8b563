import ./samples { mail }

fn full(system: Size, night: Int, megabytes: Int) -> Job {
  Job { system, disk: 0, backup: Backup { night, kind: :full, megabytes } }
}

test "the old full and the new one both count on the night that one replaces the other" {
  var drive = Drive([Shelf()])
  expect drive.run_night([mail()], 0, [full(0, 0, 1000)]).peak_mb == 1000

  second = drive.run_night([mail()], 7, [full(0, 7, 1010)])
  expect second.peak_mb == 2010
  expect second.deletions_after.map(deletion => deletion.span.megabytes) == [1000]
  expect drive.idle_night().peak_mb == 1010
}

test "each system has its own retention" {
  systems = [mail(), System { ..mail(), keep_days: 1 }]
  var drive = Drive([Shelf(), Shelf()])
  _ = drive.run_night(systems, 0, [full(0, 0, 5), full(1, 0, 7)])
  second = drive.run_night(systems, 1, [full(0, 1, 5), full(1, 1, 7)])
  expect second.deletions_after.map(deletion => deletion.system) == [1]
}
