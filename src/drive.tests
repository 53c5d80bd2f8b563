import ./samples { mail }

fn full(system: Size, night: Int, megabytes: Int) -> Job {
  Job { system, disk: 0, backup: Backup { night, kind: :full, megabytes } }
}

test "the old full and the new one both count on the night that one replaces the other" {
  var drive = Drive([Shelf()])
  expect drive.run_night([mail()], 0, [full(0, 0, 1000)], delete_first: false).peak_mb == 1000

  second = drive.run_night([mail()], 7, [full(0, 7, 1010)], delete_first: false)
  expect second.peak_mb == 2010
  expect second.deletions_after.map(deletion => deletion.span.megabytes) == [1000]
  expect drive.idle_night().peak_mb == 1010
}

test "each system has its own retention" {
  systems = [mail(), System { ..mail(), keep_days: 1 }]
  var drive = Drive([Shelf(), Shelf()])
  _ = drive.run_night(systems, 0, [full(0, 0, 5), full(1, 0, 7)], delete_first: false)
  second = drive.run_night(systems, 1, [full(0, 1, 5), full(1, 1, 7)], delete_first: false)
  expect second.deletions_after.map(deletion => deletion.system) == [1]
}

test "deleting first makes room for the jobs" {
  var drive = Drive([Shelf()])
  for night in 0..2 {
    _ = drive.run_night([mail()], night, [full(0, night, 1000)], delete_first: true)
  }

  later = drive.run_night([mail()], 7, [full(0, 7, 1010)], delete_first: true)
  expect later.deletions_before.map(deletion => deletion.span.last_night) == [0]
  expect later.peak_mb == 2010 and later.deletions_after.is_empty()
}

test "the newest backup isn't deleted first, even on the night that a full replaces it" {
  var drive = Drive([Shelf()])
  for night in 0..2 {
    _ = drive.run_night([mail()], night, [full(0, night, 1000)], delete_first: true)
  }

  later = drive.run_night([mail()], 30, [full(0, 30, 1010)], delete_first: true)
  expect later.deletions_before.map(deletion => deletion.span.last_night) == [0]
  expect later.peak_mb == 2010
  expect later.deletions_after.map(deletion => deletion.span.last_night) == [1]
}
