// Small sites and cycles for the other tests to start from.
import random
import time
import ./cycle { Cycle, Leg }
import ./shelf { Backup, Kind, Listed }
import ./site { Days, Disk, Site, System, Trip }

pub const charity: [u8] = embed "../examples/charity.json"
pub const small: [u8] = embed "../examples/small.json"

pub fn mail() -> System {
  System {
    name: "mail",
    size_mb: 1000,
    growth_mb_per_year: 0,
    change_mb_per_day: 10,
    keep_days: 7,
    restore_goal_minutes: 60,
  }
}

pub fn disk(name: Str, take trips: List<Trip> = []) -> Disk {
  Disk { name, capacity_mb: 100_000, trips, fetch_minutes: 0 }
}

// A is here for the first week, B for the second, and so on.
pub fn weekly_pair() -> List<Disk> {
  [
    disk("A", [Trip { first: 7, last: 13, period: 14 }]),
    disk("B", [Trip { first: 0, last: 6, period: 14 }]),
  ]
}

// It starts on a Monday, and copies 60 MB a minute, which is 1,200 MB a night.
pub fn office(take systems: List<System>, take disks: List<Disk>) -> Site {
  Site {
    start: time.Date { year: 2027, month: 1, day: 11 },
    link_speed: 8000,
    windows: [20; 7],
    restore_speed: 8000,
    restore_minutes_per_backup: 0,
    disks,
    systems,
  }
}

// A cycle that uses just one disk.
pub fn fulls_from(first_full: Int?, period: Days = 7, on: Size = 0) -> Cycle {
  Cycle { legs: [Leg { disk: on, first_full, period }] }
}

// Each backup is a night, a kind and a size.
pub fn list(edit site: Site, on: Size, system: Size, backups: [(Int, Kind, Int)]) {
  edit listed = site.disks[on].listed.get_or_insert(system, Listed())
  for (night, kind, megabytes) in backups {
    listed.add(Backup { night, kind, megabytes }) catch e { panic("{e}") }
  }
}

// An awkward site: closed nights, trips of every kind, and limits that are often too tight.
pub fn random_site(edit rng: random.Rng) -> Site {
  systems = List.filled_by(rng.between(1, 4), index => System {
    name: "system{index}",
    size_mb: rng.between(1, 900),
    growth_mb_per_year: rng.below(500),
    change_mb_per_day: rng.below(60),
    keep_days: rng.between(1, 20),
    restore_goal_minutes: rng.between(20, 200),
    max_gap_nights: rng.below(if rng.chance(0.5) { 4 } else { 20 }),
    measured_night: if rng.chance(0.5) { 0 } else { -rng.below(60) },
  })

  disks = List.filled_by(rng.between(1, 3), index => Disk {
    name: "disk{index}",
    capacity_mb: rng.between(1000, 20_000),
    trips: List.filled_by(rng.below(3), _ => random_trip(edit rng)),
    fetch_minutes: rng.below(10),
    delete_first: rng.chance(0.5),
  })

  var site = office(systems, disks)
  site.start.day = rng.between(1, 28)
  site.link_speed = rng.between(5000, 12_000)
  site.restore_minutes_per_backup = rng.below(3)
  for edit window in site.windows {
    window = if rng.chance(0.15) { 0 } else { rng.between(5, 40) }
  }

  if rng.chance(0.5) { list_at_random(edit rng, edit site) }
  site
}

// The sizes have nothing to do with the systems', and the newest backup may be weeks old.
fn list_at_random(edit rng: random.Rng, edit site: Site) {
  for on in 0..site.disks.size {
    for system in 0..site.systems.size {
      var night = -rng.between(1, 30), backups = List<(Int, Kind, Int)>()
      while night < 0 and rng.chance(0.75) {
        is_full = backups.is_empty() or rng.chance(0.3)
        megabytes = if rng.chance(0.1) {
          0
        } else {
          rng.below(if is_full { 1500 } else { 100 })
        }

        backups.push((night, if is_full { :full } else { :incremental }, megabytes))
        site.disks[on].capacity_mb += megabytes
        night += rng.between(1, 6)
      }

      if not backups.is_empty() { list(edit site, on, system, backups) }
    }
  }
}

fn random_trip(edit rng: random.Rng) -> Trip {
  first = rng.between(-10, 30)
  period: Days? = if rng.chance(0.3) { none } else { rng.between(2, 21) }
  Trip { first, last: first + rng.below(7), period }
}

// Cycles that take no account of the site's limits, and may leave a disk out.
pub fn random_cycles(edit rng: random.Rng, site: Site) -> List<Cycle> {
  site.systems.map(_ => {
    var legs = List.filled_by(site.disks.size, index => {
      first_full: Int? = if rng.chance(0.1) { none } else { rng.between(-10, 19) }
      Leg { disk: index, first_full, period: rng.between(1, 20) }
    })

    rng.shuffle(edit legs)
    if rng.chance(0.15) { _ = legs.pop() }
    Cycle { legs }
  })
}
