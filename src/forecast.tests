import ./cycle { Leg }
import ./samples { disk, fulls_from, list, mail, office, weekly_pair }
import ./site { System, Trip }

// One system's job on each night, such as "A:F1000" or "B:i10", or "-" if it has none.
fn diary(site: Site, nights: [Night], system: Size) -> Text {
  nights
    .map(night => {
      jobs = night.disks.flat_map(each => each.jobs)
      job = jobs.first_where(each => each.system == system) else return "-"
      letter = if job.backup.kind == :full { "F" } else { "i" }
      "{site.disks[job.disk].name}:{letter}{job.backup.megabytes}"
    })
    .join(" ")
}

test "a disk that comes back catches up with one larger incremental" {
  site = office([mail()], weekly_pair())
  cycle = Cycle {
    legs: [Leg { disk: 0, first_full: 1, period: 14 }, Leg { disk: 1, first_full: 7, period: 14 }],
  }

  nights = follow(site, [cycle], 16)
  expect diary(site, nights[..3], 0) == "A:F1000 A:F1000 A:i10"
  expect diary(site, nights[6..9], 0) == "A:i10 B:F1000 B:i10"
  expect diary(site, nights[13..], 0) == "B:i10 A:i80 A:F1000"
  expect nights[14].restores[0].chain
    == Span { first_night: 1, last_night: 14, count: 7, megabytes: 1130 }
  expect nights[14].restores[0].minutes == 19
}

test "early fulls take turns in the room that's left, largest first" {
  site = office([mail(), System { ..mail(), name: "files", size_mb: 1100 }], [disk("A")])
  nights = follow(site, [fulls_from(5), fulls_from(6)], 3)
  expect diary(site, nights, 0) == "- A:F1000 A:i10"
  expect diary(site, nights, 1) == "A:F1100 A:i10 A:i10"
  expect nights[0].waiting == [0] and nights[1].waiting.is_empty()
}

test "an early full may fill the window exactly" {
  size_mb = each(1200, 1201)
  site = office([System { ..mail(), size_mb }], [disk("A")])
  expect follow(site, [fulls_from(5)], 1)[0].waiting.is_empty() == (size_mb == 1200)
}

test "the system that has gone longest without a backup gets its early full before a larger one" {
  // Each night has a new disk, and room for just one full.
  leaving = [1, 2, 3].map(first => disk("D{first}", [Trip { first, last: 9, period: none }]))
  site = office([mail(), System { ..mail(), name: "files", size_mb: 1100 }], leaving)
  cycle = Cycle { legs: [0, 1, 2].map(at => Leg { disk: at, first_full: 10, period: 7 }) }
  nights = follow(site, [cycle, cycle], 3)
  expect diary(site, nights, 0) == "- D2:F1000 -"
  expect diary(site, nights, 1) == "D1:F1100 - D3:F1100"
}

test "nothing runs on a night with no window" {
  site = Site { ..office([mail()], [disk("A")]), windows: [20, 0, 20, 20, 20, 20, 20] }
  expect diary(site, follow(site, [fulls_from(0)], 3), 0) == "A:F1000 - A:i20"
}

test "an expired chain waits for its disk to come back" {
  site = office([mail()], [disk("A", [Trip { first: 12, last: 15, period: none }])])
  nights = follow(site, [fulls_from(0)], 17)
  expect nights.find_where(night => not night.disks[0].deletions_after.is_empty()) == 16
  expect nights[15].disks[0].peak_mb == 2100
}

test "a listed chain carries on with no early full, and goes when it has expired" {
  var site = office([mail()], [disk("A")])
  list(edit site, 0, 0, [(-9, :full, 500), (-6, :incremental, 7), (-3, :full, 900)])
  nights = follow(site, [fulls_from(2)], 3)
  expect diary(site, nights, 0) == "A:i100 A:i10 A:F1000"
  expect nights.map(night => night.disks[0].peak_mb) == [1507, 1517, 2010]
  expect nights[1].disks[0].deletions_after.map(deletion => deletion.span)
    == [Span { first_night: -9, last_night: -6, count: 2, megabytes: 507 }]
}

test "a system with no backup is first in the queue, and then the one whose listed backup is oldest" {
  systems = [1100, 1050, 1000].map(size_mb => System { ..mail(), size_mb })
  var site = office(systems, [disk("A"), disk("B")])
  list(edit site, 1, 0, [(-90, :full, 1), (-2, :full, 1)])
  list(edit site, 1, 1, [(-50, :full, 1)])
  nights = follow(site, List.filled(3, fulls_from(5)), 3)
  expect nights.map(night => night.waiting) == [[0, 1], [0], []]
}
