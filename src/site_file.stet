// Reads a Site from the JSON that the administrator writes. README.md describes the fields.
import json { Json }
import time
import ./site {
  Days, Disk, Minutes, Name, PositiveMegabytes, Site, System, Trip, WindowMinutes, forecast_nights,
}

pub data InvalidSite { message: Text }

type Mbps = Decimal(3) where 0.001 <= it <= 1_000_000
type Weekday = mon | tue | wed | thu | fri | sat | sun

data SiteEntry {
  start: time.Date,
  link_mbps: Mbps,
  window_minutes: WindowsEntry,
  restore_mbps: Mbps?,
  restore_minutes_per_backup: Minutes = 0,
  disks: List<DiskEntry>,
  systems: List<System>,
}

data WindowsEntry {
  mon: WindowMinutes,
  tue: WindowMinutes,
  wed: WindowMinutes,
  thu: WindowMinutes,
  fri: WindowMinutes,
  sat: WindowMinutes,
  sun: WindowMinutes,
}

data DiskEntry {
  name: Name,
  capacity_mb: PositiveMegabytes,
  off_site: List<TripEntry> = [],
  off_site_weekdays: List<Weekday> = [],
  fetch_minutes: Minutes = 0,
}

data TripEntry { from: time.Date, to: time.Date, every_days: Days? }
  where from <= to, "ends before it begins"

SiteEntry is Json

pub fn parse(text: Str) -> Site {
  entry = json.decode_strict<SiteEntry>(text) catch e { fail InvalidSite { message: "{e}" } }

  if entry.start.plus_days(forecast_nights) is none {
    fail InvalidSite { message: "\"start\": must be ten years or more before the end of 9999" }
  }

  check_names("disks", entry.disks.map(disk => disk.name))
  check_names("systems", entry.systems.map(system => system.name))

  WindowsEntry { mon, tue, wed, thu, fri, sat, sun } = entry.window_minutes
  Site {
    start: entry.start,
    link_speed: entry.link_mbps.units,
    windows: [mon, tue, wed, thu, fri, sat, sun],
    restore_speed: (entry.restore_mbps else entry.link_mbps).units,
    restore_minutes_per_backup: entry.restore_minutes_per_backup,
    disks: entry.disks.map(disk => disk.to_disk(entry.start)),
    systems: entry.systems,
  }
}

fn check_names(field: Str, names: [Name]) {
  if names.is_empty() { fail InvalidSite { message: "\"{field}\": can't be empty" } }
  if names.first_where(name => names.count(other => other == name) > 1) is some(name) {
    fail InvalidSite { message: "\"{field}\": more than one is named \"{name}\"" }
  }
}

fn DiskEntry.to_disk(self, start: time.Date) -> Disk {
  dated = @off_site.map(trip => Trip {
    first: time.days_between(start, trip.from),
    last: time.days_between(start, trip.to),
    period: trip.every_days,
  })

  monday = 1 - start.weekday()
  weekly = @off_site_weekdays.map(day => {
    Trip { first: monday + Int(day), last: monday + Int(day), period: 7 }
  })

  Disk {
    name: @name,
    capacity_mb: @capacity_mb,
    trips: dated + weekly,
    fetch_minutes: @fetch_minutes,
  }
}
