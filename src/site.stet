// What the administrator has: systems, disks and a link. Nights are numbered from 0, which is the
// night of the start date, so earlier ones are negative. Systems and disks are identified by their
// positions in the Site.
import time
import ./cycle { Cycle }
import ./shelf { Backup, Listed, Shelf, Span, is_in_order }
import ./speed { Kbps }

// How far ahead anything is worked out: ten years.
pub const forecast_nights = 3650

pub const default_gap_nights = 14

// These ranges are far beyond any real site, and keep ten years of totals inside an Int.
pub type Megabytes = Int where 0 <= it <= 1_000_000_000
pub type PositiveMegabytes = Int where 1 <= it <= 1_000_000_000
pub type Minutes = Int where 0 <= it <= 1_000_000
pub type PositiveMinutes = Int where 1 <= it <= 1_000_000
pub type Days = Int where 1 <= it <= 1_000_000
pub type WindowMinutes = Int where 0 <= it <= 1440
pub type GapNights = Int where 0 <= it <= 3650

pub type Name = Text where is_name(it), "can't be blank or have control characters"

fn is_name(text: Str) -> Bool {
  not text.is_blank() and not text.chars.any(char => char.is_unsafe_to_print())
}

pub data System {
  name: Name,
  size_mb: PositiveMegabytes,
  growth_mb_per_year: Megabytes,
  change_mb_per_day: Megabytes,
  keep_days: Days,
  restore_goal_minutes: PositiveMinutes,
  max_gap_nights: GapNights = default_gap_nights,
  measured_night: Int = 0,     // when a full was `size_mb`
  given_cycle: Cycle? = none,  // If it has none, the search picks one.
}

// A disk is away from night `first` through night `last`, and again every `period` nights.
pub data Trip { first: Int, last: Int, period: Days? }

pub data Disk {
  name: Name,
  capacity_mb: PositiveMegabytes,
  trips: List<Trip>,
  fetch_minutes: Minutes,
  delete_first: Bool = false,        // whether what has expired goes before a night's jobs
  listed: Map<Int, Listed> = Map(),  // by system
}

pub data Site {
  start: time.Date,
  link_speed: Kbps,
  windows: [WindowMinutes; 7],  // Monday's is first.
  restore_speed: Kbps,
  restore_minutes_per_backup: Minutes,
  disks: List<Disk>,
  systems: List<System>,
}

pub spec fn size_on(system: System, night: Int) -> Int {
  days = night - system.measured_night
  (system.size_mb * 365 + system.growth_mb_per_year * days + 364).floor_div(365)
}

// Growth is spread evenly over the year, and a part of a megabyte counts as a whole one.
pub fn System.full_mb(self, night: Int) -> Int {
  claim result == size_on(self, night)

  @size_mb + (@growth_mb_per_year * (night - @measured_night)).ceil_div(365)
}

// Assumes the worst, that each day changes different data, until everything has changed. A listed
// chain may hold less than the system's growth explains, and then the rest has to be sent too.
pub fn System.incremental_mb(self, chain: Span, night: Int) -> Int {
  full = @full_mb(night)
  since = chain.last_night
  changed = min(full, full - @full_mb(since) + @change_mb_per_day * (night - since))
  max(changed, full - chain.megabytes)
}

pub fn System.meets_goal(self, restore_minutes: Int) -> Bool {
  restore_minutes <= @restore_goal_minutes
}

// How many times something that repeats has come round before.
pub spec data Round { number: Int }

pub spec fn is_in_round(trip: Trip, round: Round, night: Int) -> Bool {
  delay = round.number * (trip.period else 0)
  round.number >= 0 and trip.first + delay <= night <= trip.last + delay
}

pub spec fn is_on_trip(trip: Trip, night: Int) -> Bool {
  any round: Round { is_in_round(trip, round, night) }
}

// What the claims mean by off site. It shares nothing with `is_on_site`, so that it can judge it.
pub spec fn is_away(disk: Disk, night: Int) -> Bool {
  any trip in disk.trips { is_on_trip(trip, night) }
}

fn Trip.covers(self, night: Int) -> Bool {
  claim result == is_on_trip(self, night)

  proof only_the_latest_round_matters(self, night)
  if night < @first { return false }
  period = @period else return night <= @last
  (night - @first) % period <= @last - @first
}

pub proof fn only_the_latest_round_matters(trip: Trip, night: Int) {
  spec latest = Round { number: (night - trip.first) / (trip.period else 1) }
  claim is_on_trip(trip, night) == is_in_round(trip, latest, night)
}

pub fn Disk.is_on_site(self, night: Int) -> Bool {
  claim result == not is_away(self, night)

  not @trips.any(trip => trip.covers(night))
}

// The backups of a system that are on a disk before the first night, oldest first.
pub spec fn listed_on(site: Site, disk: Int, system: Int) -> [Backup] {
  found = site.disks.get(disk) else return []
  listed = found.listed.get(system) else return []
  listed.shelf.history
}

pub fn Site.first_shelf(self, disk: Size, system: Size) -> Shelf {
  claim result.history == listed_on(self, disk, system)
  claim result.deleted == 0 and is_in_order(result.history, 0)

  @disks[disk].listed.get(system)?.shelf else Shelf()
}

pub spec fn newest_listed(site: Site, system: Int) -> Int? {
  range_list(0, site.disks.size)
    .filter_map(disk => listed_on(site, disk, system).last()?.night)
    .max()
}

pub fn Site.newest_listed_night(self, system: Size) -> Int? {
  claim result == newest_listed(self, system)

  @disks.filter_map(disk => disk.listed.get(system)?.shelf.history.last()?.night).max()
}

// A gap may begin as early as the night after the newest listed backup, or else at the start.
pub spec fn gaps_from(site: Site, system: Int) -> Int {
  claim result <= 0

  (newest_listed(site, system) else -1) + 1
}

// The night on which a gap begins, if it includes the first night.
pub fn Site.first_gap_night(self, system: Size) -> Int {
  claim result == gaps_from(self, system)

  if @newest_listed_night(system) is some(newest) { newest + 1 } else { 0 }
}

pub fn Disk.lists_backup_of(self, system: Size) -> Bool {
  @listed.get(system) is some(listed) and not listed.shelf.history.is_empty()
}

pub spec fn deletes_first(site: Site, disk: Int) -> Bool {
  site.disks.get(disk) is some(found) and found.delete_first
}

// The systems that weren't given a cycle.
pub fn Site.open_systems(self) -> List<Size> {
  systems: List<Size> = List.filled_by(@systems.size, system => system)
  systems.filter(system => @systems[system].given_cycle is none)
}

pub fn Site.date(self, night: Int) -> time.Date {
  claim time.epoch_day(result) == time.epoch_day(@start) + night

  @start.plus_days(night) else panic("the start leaves room for the whole forecast")
}

// A night's window by the calendar, whose day 0 was a Thursday.
pub spec fn window_on(site: Site, night: Int) -> Int {
  site.windows[(time.epoch_day(site.start) + night + 3).floor_mod(7)]
}

pub fn Site.window_minutes(self, night: Int) -> WindowMinutes {
  claim result == window_on(self, night)
  claim if @start.plus_days(night) is some(date) { result == @windows[date.weekday() - 1] }

  @windows[(@start.weekday() - 1 + night).floor_mod(7)]
}

// How much the link carries in this night's window.
pub fn Site.window_mb(self, night: Int) -> Int {
  speed.megabytes_in(@window_minutes(night), @link_speed)
}

// The first of these nights from which no window is long enough for a full of this system.
pub fn Site.first_night_too_large(self, system: System, night_count: Size) -> Size? {
  longest = @windows.max() else panic("there are seven windows")
  for night in 0..night_count {
    if system.full_mb(night) > speed.megabytes_in(longest, @link_speed) { return night }
  }

  none
}

pub spec fn is_usable(site: Site, disk: Int, night: Int) -> Bool {
  site.disks.get(disk) is some(found) and not is_away(found, night) and window_on(site, night) > 0
}

// Whether anything may be written to this disk, or deleted from it, on this night.
pub fn Site.can_use(self, disk: Size, night: Int) -> Bool {
  claim result == is_usable(self, disk, night)

  @disks[disk].is_on_site(night) and @window_minutes(night) > 0
}

// After the fetching and the handling, just enough whole minutes are left for the copying.
pub spec fn is_restore_time(site: Site, disk: Int, backups: Int, mb: Int, minutes: Int) -> Bool {
  source = site.disks.get(disk) else return false
  copying = minutes - source.fetch_minutes - backups * site.restore_minutes_per_backup
  speed.can_copy(site.restore_speed, mb, copying)
    and not speed.can_copy(site.restore_speed, mb, copying - 1)
}

// The time to fetch a disk, and to restore from it a chain of this many backups and megabytes.
pub fn Site.restore_minutes(self, disk: Size, backups: Int, megabytes: Int) -> Int {
  claim is_restore_time(self, disk, backups, megabytes, result)

  @disks[disk].fetch_minutes
    + backups * @restore_minutes_per_backup
    + speed.minutes_for(megabytes, @restore_speed)
}
