// Reads a Site from the JSON that the administrator writes. README.md describes the fields.
import json { Json }
import time
import unicode
import ./cycle { Cycle, Leg }
import ./shelf { Backup, Kind, Listed }
import ./site {
  Days, Disk, GapNights, Megabytes, Minutes, Name, PositiveMegabytes, PositiveMinutes, Round, Site,
  System, Trip, WindowMinutes, default_gap_nights, forecast_nights, is_away, is_on_trip, window_on,
}

pub data InvalidSite { message: Text }

pub type Mbps = Decimal(3) where 0.001 <= it <= 1_000_000
pub type Period = Int where 1 <= it <= 3650
pub type Weekday = mon | tue | wed | thu | fri | sat | sun

pub data SiteEntry {
  start: time.Date,
  link_mbps: Mbps,
  window_minutes: WindowsEntry,
  restore_mbps: Mbps?,
  restore_minutes_per_backup: Minutes = 0,
  disks: List<DiskEntry>,
  systems: List<SystemEntry>,
}

pub data WindowsEntry {
  mon: WindowMinutes,
  tue: WindowMinutes,
  wed: WindowMinutes,
  thu: WindowMinutes,
  fri: WindowMinutes,
  sat: WindowMinutes,
  sun: WindowMinutes,
}

pub data DiskEntry {
  name: Name,
  capacity_mb: PositiveMegabytes,
  off_site: List<TripEntry> = [],
  off_site_weekdays: List<Weekday> = [],
  fetch_minutes: Minutes = 0,
  delete_first: Bool = false,
  backups: List<BackupEntry> = [],
}

pub data BackupEntry { system: Text, date: time.Date, kind: Kind, size_mb: Megabytes }

pub data TripEntry { from: time.Date, to: time.Date, every_days: Days? }
  where from <= to, "ends before it begins"

pub data SystemEntry {
  name: Name,
  size_mb: PositiveMegabytes,
  measured_on: time.Date?,
  growth_mb_per_year: Megabytes,
  change_mb_per_day: Megabytes,
  keep_days: Days,
  restore_goal_minutes: PositiveMinutes,
  max_gap_nights: GapNights = default_gap_nights,
  cycle: List<LegEntry>?,
}

pub data LegEntry { disk: Text, fulls_from: time.Date?, every_nights: Period? }
  where (fulls_from is none) == (every_nights is none),
    "needs both fulls_from and every_nights, or neither"

pub SiteEntry is Json { is_saved = true }

pub fn parse(text: Str) -> Site {
  // Each date has the window that the file gives it, and the disks that the file sends off site.
  claim if succeeds {
    has_listed_calendar(result, json.decode_strict<SiteEntry>(text))
  }

  entry = json.decode_strict<SiteEntry>(text) catch e { fail InvalidSite { message: "{e}" } }

  if entry.start.plus_days(forecast_nights) is none {
    fail invalid("start", "must be ten years or more before the end of 9999")
  }

  check_names("disks", entry.disks.map(disk => disk.name))
  check_names("systems", entry.systems.map(system => system.name))

  var disks = List<Disk>(), systems = List<System>()
  for at, disk in entry.disks { disks.push(disk.to_disk(entry.start, entry.listed(at))) }
  for at in 0..entry.systems.size { systems.push(entry.system(at)) }

  Site {
    start: entry.start,
    link_speed: entry.link_mbps.units,
    windows: entry.window_minutes.to_week(),
    restore_speed: (entry.restore_mbps else entry.link_mbps).units,
    restore_minutes_per_backup: entry.restore_minutes_per_backup,
    disks,
    systems,
  }
}

fn invalid(field: Str, reason: Str) -> InvalidSite {
  InvalidSite { message: "\"{field}\": {reason}" }
}

fn check_names(field: Str, names: [Name]) {
  if names.is_empty() { fail invalid(field, "can't be empty") }
  trimmed = names.map(name => unicode.trim(name))
  if trimmed.first_where(name => trimmed.count(other => other == name) > 1) is some(name) {
    fail invalid(field, "more than one is named \"{name}\"")
  }
}

pub fn is_too_old(date: time.Date, start: time.Date) -> Bool {
  start.plus_months(-50 * 12) is some(earliest) and date.is_before(earliest)
}

fn SiteEntry.past_night(self, field: Str, date: time.Date) -> Int {
  if is_too_old(date, @start) { fail invalid(field, "is over 50 years before the start") }
  time.days_between(@start, date)
}

// The backups that a disk lists, by system.
fn SiteEntry.listed(self, disk: Size) -> Map<Int, Listed> {
  entries = @disks[disk].backups
  positions = List.filled_by(entries.size, at => at)
  var listed = Map<Int, Listed>()
  for at in positions.sorted_by(each => entries[each].date) {
    entry = entries[at]
    field = "disks[{disk}].backups[{at}]"
    system = @systems.find_where(each => each.name == entry.system)
      else fail invalid("{field}.system", "no system is named {json.quote(entry.system)}")
    night = @past_night("{field}.date", entry.date)
    backup = Backup { night, kind: entry.kind, megabytes: entry.size_mb }
    listed.get_or_insert(system, Listed()).add(backup) catch e {
      fail match e {
        :not_before_start => invalid("{field}.date", "must be before the start")
        :not_after_last =>
          invalid("{field}.date", "already has a backup of this system on this disk")
        :no_earlier_full =>
          invalid(field, "is an incremental with no earlier full of its system on this disk")
      }
    }
  }

  if entries.sum(entry => Int(entry.size_mb)) > @disks[disk].capacity_mb {
    fail invalid("disks[{disk}].backups", "add up to more than capacity_mb")
  }

  listed
}

fn SiteEntry.system(self, at: Size) -> System {
  entry = @systems[at]
  field = "systems[{at}].measured_on"
  measured_night = @past_night(field, entry.measured_on else @start)
  if measured_night > 0 { fail invalid(field, "is after the start") }

  System {
    name: entry.name,
    size_mb: entry.size_mb,
    growth_mb_per_year: entry.growth_mb_per_year,
    change_mb_per_day: entry.change_mb_per_day,
    keep_days: entry.keep_days,
    restore_goal_minutes: entry.restore_goal_minutes,
    max_gap_nights: entry.max_gap_nights,
    measured_night,
    given_cycle: entry.cycle.map(legs => @cycle("systems[{at}].cycle", legs)),
  }
}

fn SiteEntry.cycle(self, field: Str, entries: [LegEntry]) -> Cycle {
  if entries.is_empty() { fail invalid(field, "can't be empty") }

  var legs = List<Leg>()
  for at, entry in entries {
    disk = @disks.find_where(each => each.name == entry.disk)
      else fail invalid("{field}[{at}].disk", "no disk is named {json.quote(entry.disk)}")
    if legs.any(leg => leg.disk == disk) {
      fail invalid("{field}[{at}].disk", "is already in the cycle")
    }

    legs.push(Leg {
      disk,
      first_full: entry.fulls_from.map(date => time.days_between(@start, date)),
      period: entry.every_nights else 1,
    })
  }

  Cycle { legs }
}

fn WindowsEntry.to_week(self) -> [WindowMinutes; 7] {
  claim every date: time.Date {
    result[(time.epoch_day(date) + 3).floor_mod(7)] == window_listed(self, date)
  }

  [@mon, @tue, @wed, @thu, @fri, @sat, @sun]
}

fn DiskEntry.to_disk(self, start: time.Date, take listed: Map<Int, Listed>) -> Disk {
  claim has_listed_trips(result, self, start)

  dated = @off_site.map(trip => trip.to_trip(start))
  weekly = @off_site_weekdays.map(day => day.to_trip(start))
  Disk {
    name: @name,
    capacity_mb: @capacity_mb,
    trips: dated + weekly,
    fetch_minutes: @fetch_minutes,
    delete_first: @delete_first,
    listed,
  }
}

fn TripEntry.to_trip(self, start: time.Date) -> Trip {
  claim every date: time.Date {
    is_on_trip(result, night_of(start, date)) == includes(self, date)
  }

  Trip {
    first: time.days_between(start, @from),
    last: time.days_between(start, @to),
    period: @every_days,
  }
}

fn Weekday.to_trip(self, start: time.Date) -> Trip {
  claim every date: time.Date {
    night_of(start, date) < 0
      or is_on_trip(result, night_of(start, date)) == (day_number(self) == time.weekday_of(date))
  }

  monday = 1 - start.weekday()
  trip = Trip { first: monday + Int(self), last: monday + Int(self), period: 7 }
  prove every night: Size {
    is_on_trip(trip, night) == ((night - trip.first).floor_mod(7) == 0)
  } by {
    site.only_the_latest_round_matters(trip, night)
  }

  trip
}

// The rest says what the file means by its dates, for the claims above.

// The day's number, as `time.weekday_of` gives it.
spec fn day_number(day: Weekday) -> Int {
  match day {
    :mon => 1
    :tue => 2
    :wed => 3
    :thu => 4
    :fri => 5
    :sat => 6
    :sun => 7
  }
}

spec fn window_listed(windows: WindowsEntry, date: time.Date) -> Int {
  match time.weekday_of(date) {
    1 => windows.mon
    2 => windows.tue
    3 => windows.wed
    4 => windows.thu
    5 => windows.fri
    6 => windows.sat
    else => windows.sun
  }
}

spec fn round_includes(trip: TripEntry, round: Round, date: time.Date) -> Bool {
  first_time = time.epoch_day(date) - round.number * (trip.every_days else 0)
  round.number >= 0 and time.epoch_day(trip.from) <= first_time <= time.epoch_day(trip.to)
}

spec fn includes(trip: TripEntry, date: time.Date) -> Bool {
  any round: Round { round_includes(trip, round, date) }
}

spec fn is_listed_off_site(disk: DiskEntry, date: time.Date) -> Bool {
  (any trip in disk.off_site { includes(trip, date) })
    or any day in disk.off_site_weekdays { day_number(day) == time.weekday_of(date) }
}

spec fn night_of(start: time.Date, date: time.Date) -> Int {
  time.epoch_day(date) - time.epoch_day(start)
}

// From the start on, a disk is away on just the dates that its entry gives.
spec fn has_listed_trips(disk: Disk, entry: DiskEntry, start: time.Date) -> Bool {
  every date: time.Date {
    night_of(start, date) < 0
      or is_away(disk, night_of(start, date)) == is_listed_off_site(entry, date)
  }
}

spec fn has_listed_calendar(site: Site, entry: SiteEntry) -> Bool {
  site.start == entry.start
    and site.disks.size == entry.disks.size
    and (every at, disk in site.disks { has_listed_trips(disk, entry.disks[at], entry.start) })
    and every date: time.Date {
      window_on(site, night_of(entry.start, date)) == window_listed(entry.window_minutes, date)
    }
}
