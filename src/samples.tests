// Small sites for the other tests to start from.
import time
import ./site { Disk, Site, System, Trip }

pub fn mail() -> System {
  System {
    name: "mail",
    size_mb: 1000,
    growth_mb_per_year: 0,
    change_mb_per_day: 10,
    keep_days: 7,
    restore_goal_minutes: 60,
  }
}

pub fn disk(name: Str, take trips: List<Trip> = []) -> Disk {
  Disk { name, capacity_mb: 100_000, trips, fetch_minutes: 0 }
}

// A is here for the first week, B for the second, and so on.
pub fn weekly_pair() -> List<Disk> {
  [
    disk("A", [Trip { first: 7, last: 13, period: 14 }]),
    disk("B", [Trip { first: 0, last: 6, period: 14 }]),
  ]
}

// It starts on a Monday, and copies 60 MB a minute, which is 1,200 MB a night.
pub fn office(take systems: List<System>, take disks: List<Disk>) -> Site {
  Site {
    start: time.Date { year: 2027, month: 1, day: 11 },
    link_speed: 8000,
    windows: [20; 7],
    restore_speed: 8000,
    restore_minutes_per_backup: 0,
    disks,
    systems,
  }
}
