// A system's cycle says which disk it uses each night, and which of those nights get a full.
import ./shelf { Backup, Shelf, newest_chain_mb }
import ./site { Days, Round, Site, System, forecast_nights, is_usable, size_on }

// The part of a cycle that's on one disk: a full every `period` nights from `first_full`. If
// that's none, no full is ever due, and the system gets at most an early one.
pub data Leg { disk: Size, first_full: Int?, period: Days }

// The legs are in order of preference.
pub data Cycle { legs: List<Leg> }

pub fn Cycle.disks(self) -> List<Size> { @legs.map(leg => leg.disk) }

pub spec fn leg_for(site: Site, cycle: Cycle, night: Int) -> Leg? {
  cycle.legs.first_where(leg => is_usable(site, leg.disk, night))
}

// The first leg whose disk can be used on this night.
pub fn Cycle.leg_on(self, site: Site, night: Int) -> Leg? {
  claim result == leg_for(site, self, night)
  claim if result is some(leg) { is_usable(site, leg.disk, night) }

  @legs.first_where(leg => site.can_use(leg.disk, night))
}

// Puts the legs in the order of the site's disks, unless that would change some night's disk.
pub fn Cycle.tidied(self, site: Site) -> Cycle {
  tidy = Cycle { legs: @legs.sorted_by(leg => leg.disk) }
  for night in 0..forecast_nights {
    if tidy.leg_on(site, night) != @leg_on(site, night) { return self }
  }

  tidy
}

spec fn night_of_full(first: Int, period: Int, round: Round) -> Int {
  first + round.number * period
}

pub spec fn has_full_on(leg: Leg, night: Int) -> Bool {
  first = leg.first_full else return false
  any round: Round {
    round.number >= 0 and night_of_full(first, leg.period, round) == night
  }
}

pub fn Leg.is_full_due(self, night: Int) -> Bool {
  claim result == has_full_on(self, night)

  first = @first_full else return false
  spec latest = Round { number: (night - first) / @period }
  prove night_of_full(first, @period, latest) == night - (night - first) % @period
  night >= first and (night - first) % @period == 0
}

// The first night from the start on which a full is due. A given cycle may have begun before that.
pub fn Leg.first_due(self) -> Int? {
  @first_full.map(first => if first < 0 { first.floor_mod(@period) } else { first })
}

// Whether the cycle's first full on this disk is due on this night or an earlier one.
pub fn Leg.has_begun(self, night: Int) -> Bool { @first_full is some(first) and first <= night }

// A disk that has nothing of a system yet can't take an incremental. Until the cycle's first full,
// the system needs an early one, outside the cycle.
pub fn Leg.needs_early_full(self, shelf: Shelf, night: Int) -> Bool {
  shelf.history.is_empty() and not @is_full_due(night)
}

pub spec fn is_next_backup(backup: Backup, leg: Leg, system: System, history: [Backup]) -> Bool {
  size = size_on(system, backup.night)
  if history.is_empty() or has_full_on(leg, backup.night) {
    return backup.kind == :full and backup.megabytes == size
  }

  since = history[history.size - 1].night
  changed = size - size_on(system, since) + system.change_mb_per_day * (backup.night - since)
  lacking = size - newest_chain_mb(history)
  backup.kind == :incremental and backup.megabytes == max(min(changed, size), lacking)
}

pub proof fn chain_holds_system(backup: Backup, leg: Leg, system: System, history: [Backup]) {
  require is_next_backup(backup, leg, system, history)
  claim newest_chain_mb(history + [backup]) >= size_on(system, backup.night)
}

pub fn Leg.next_backup(self, system: System, shelf: Shelf, night: Int) -> Backup {
  claim result.night == night and is_next_backup(result, self, system, shelf.history)

  if not shelf.history.is_empty() and not @is_full_due(night) {
    megabytes = system.incremental_mb(shelf.newest_chain(), night)
    Backup { night, kind: :incremental, megabytes }
  } else {
    Backup { night, kind: :full, megabytes: system.full_mb(night) }
  }
}
