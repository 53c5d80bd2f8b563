// Judges a choice of cycles: which nights can be scheduled, how long restores take, and when each
// limit is reached. Its claims hold for any cycles, so the search that picks them needs no proof.
import ./cycle { Cycle }
import ./drive { written_mb }
import ./forecast { Night, Restore, is_untouched, use_adds_up }
import ./rules
import ./site { GapNights, Site, forecast_nights, is_usable, newest_listed, window_on }
import ./speed

part proofs/plan

// How many nights the cycles have to hold for.
pub type Horizon = Int where 1 <= it <= forecast_nights

pub data Overflow { night: Size, needed_mb: Int }

pub data DiskOutlook {
  peak_mb: Int?,        // within the schedule
  runs_out: Overflow?,  // within the forecast
}

// Nights in a row on which a system gets no backup. They may begin before the start.
pub data Gap { first_night: Int, count: Int }

pub data SystemOutlook {
  listed_restores: List<Restore>,  // one for each listed backup
  worst_restore: Restore?,  // of those and the schedule's, or none if it has no backup in either
  longest_gap: Int,  // the most nights in a row that the schedule leaves it without a backup
  first_long_gap: Gap?,  // the schedule's first that's over the system's limit
  first_missed_goal: Int?,  // the night of a listed backup, or one within the forecast
}

pub data Plan {
  cycles: List<Cycle>,
  horizon: Horizon,
  schedule: List<Night>,  // up to the horizon, or to the first night that overflows
  window_outgrown: Overflow?,
  disks: List<DiskOutlook>,
  systems: List<SystemOutlook>,
}

spec fn fits_window(site: Site, number: Int, night: Night) -> Bool {
  sent = night.disks.sum(disk => written_mb(disk.jobs))
  speed.can_copy(site.link_speed, sent, window_on(site, number))
}

spec fn overflows(site: Site, night: Night, disk: Int) -> Bool {
  night.disks.get(disk) is some(used)
    and site.disks.get(disk) is some(limit)
    and used.peak_mb > limit.capacity_mb
}

spec fn overflows_any_disk(site: Site, night: Night) -> Bool {
  any disk in 0..site.disks.size { overflows(site, night, disk) }
}

spec fn fits(site: Site, number: Int, night: Night) -> Bool {
  fits_window(site, number, night) and not overflows_any_disk(site, night)
}

spec fn misses_goal(night: Night, system: Int, goal_minutes: Int) -> Bool {
  any restore in night.restores { restore.system == system and restore.minutes > goal_minutes }
}

spec fn is_backed_up(night: Night, system: Int) -> Bool {
  any restore in night.restores { restore.system == system }
}

// The system has a backup, listed or planned, and each of them can be restored within the goal.
spec fn is_protected(listed: [Restore], nights: [Night], system: Int, goal_minutes: Int) -> Bool {
  (not listed.is_empty() or any night in nights { is_backed_up(night, system) })
    and (every restore in listed { restore.minutes <= goal_minutes })
    and every night in nights { not misses_goal(night, system, goal_minutes) }
}

// A gap may begin as early as the night after the newest listed backup, or else at the start.
spec fn gaps_from(site: Site, system: Int) -> Int {
  claim result <= 0

  (newest_listed(site, system) else -1) + 1
}

// The `count` nights from `first` reach into these nights, and the system gets no backup on them.
spec fn goes_without(nights: [Night], system: Int, first: Int, count: Int) -> Bool {
  0 < first + count <= nights.size
    and every number in max(first, 0)..first + count { not is_backed_up(nights[number], system) }
}

spec fn keeps_gap_limit(nights: [Night], system: Int, from: Int, limit: Int) -> Bool {
  every first in from..nights.size { not goes_without(nights, system, first, limit + 1) }
}

spec fn keeps_gap_limits(site: Site, nights: [Night]) -> Bool {
  every at, system in site.systems {
    keeps_gap_limit(nights, at, gaps_from(site, at), system.max_gap_nights)
  }
}

spec fn should_hold(site: Site, outlooks: [SystemOutlook], nights: [Night]) -> Bool {
  (every number, night in nights { fits(site, number, night) })
    and (every at, system in site.systems {
      outlooks.get(at)?.listed_restores is some(listed)
        and is_protected(listed, nights, at, system.restore_goal_minutes)
    })
    and keeps_gap_limits(site, nights)
}

pub fn assess(site: Site, cycles: [Cycle], horizon: Horizon) -> Plan {
  // The schedule keeps every limit and every rule.
  claim every number, night in result.schedule { fits_window(site, number, night) }
  claim use_adds_up(site, result.schedule)
  claim every night in result.schedule {
    every index, disk in night.disks { disk.peak_mb <= site.disks[index].capacity_mb }
  }

  claim every number, night in result.schedule {
    every index, disk in night.disks { is_usable(site, index, number) or is_untouched(disk) }
  }

  claim result.cycles == cycles and cycles.size == site.systems.size
  claim rules.hold_every_night(site, cycles, result.schedule)
  claim result.systems.size == site.systems.size
  claim every system, outlook in result.systems {
    rules.are_listed_restores(site, system, outlook.listed_restores)
      and is_worst(outlook.worst_restore, outlook.listed_restores, result.schedule, system)
  }

  claim every at, system in site.systems {
    is_first_long_gap(
      result.systems[at].first_long_gap,
      result.schedule,
      at,
      gaps_from(site, at),
      system.max_gap_nights,
    )
  }

  // It only ends before the horizon if the next night doesn't fit.
  spec ahead = forecast.follow(site, cycles, forecast_nights)
  claim result.horizon == horizon and result.schedule.is_prefix_of(ahead[..horizon])
  claim result.schedule.size == horizon
    or not fits(site, result.schedule.size, ahead[result.schedule.size])

  // A good plan is never refused, and a bad one is never passed.
  claim result.holds(site) == should_hold(site, result.systems, ahead[..horizon]) by {
    verdict_is_right(site, result, ahead[..horizon])
  }

  // Whenever a system is lost under a plan that holds, it has a recent backup, listed or planned.
  claim if result.holds(site) { rules.backups_are_recent(site, result.schedule) } by {
    kept_limits_give_recent_jobs(site, cycles, result.schedule)
  }

  // Each date is the first night that's over its limit.
  claim result.disks.size == site.disks.size
  claim every disk, outlook in result.disks {
    outlook.runs_out?.night == ahead.find_where(night => overflows(site, night, disk))
  }

  claim result.storage_runs_out() == ahead.find_where(night => overflows_any_disk(site, night)) by {
    earliest_overflow_is_first(site, result.disks, ahead, result.storage_runs_out())
  }

  claim is_first_overrun(site, ahead, result.window_outgrown)
  claim every at, system in site.systems {
    is_first_miss(
      result.systems[at].first_missed_goal,
      result.systems[at].listed_restores,
      ahead,
      at,
      system.restore_goal_minutes,
    )
  }

  nights = forecast.follow(site, cycles, forecast_nights)
  schedule = nights[..nights_that_fit(site, nights[..horizon])]
  Plan {
    cycles,
    horizon,
    schedule,
    window_outgrown: window_overflow(site, nights),
    disks: List.filled_by(site.disks.size, disk => DiskOutlook {
      peak_mb: schedule.map(night => night.disks[disk].peak_mb).max(),
      runs_out: disk_overflow(site, nights, disk),
    }),
    systems: List.filled_by(site.systems.size, system => {
      listed = forecast.listed_restores(site, system)
      from = site.first_gap_night(system)
      SystemOutlook {
        listed_restores: listed,
        worst_restore: worst_restore(listed, schedule, system),
        longest_gap: longest_gap(schedule, system, from),
        first_long_gap: first_long_gap(schedule, system, from, site.systems[system].max_gap_nights),
        first_missed_goal: first_missed_goal(site, listed, nights, system),
      }
    }),
  }
}

spec fn meets_all_goals(site: Site, plan: Plan) -> Bool {
  plan.schedule.size >= plan.horizon and every index, system in site.systems {
    plan.systems.get(index)?.worst_restore is some(worst)
      and worst.minutes <= system.restore_goal_minutes
      and plan.systems.get(index)?.first_long_gap is none
  }
}

// Whether the schedule reaches the horizon, with every system backed up and within its limits.
pub fn Plan.holds(self, site: Site) -> Bool {
  require @systems.size == site.systems.size
  claim never panics
  claim result == meets_all_goals(site, self)

  if @schedule.size < @horizon { return false }
  for index, system in site.systems {
    worst = @systems[index].worst_restore else return false
    if not system.meets_goal(worst.minutes) { return false }
    if @systems[index].first_long_gap is not none { return false }
  }

  true
}

spec fn is_earliest(night: Size?, disks: [DiskOutlook]) -> Bool {
  (night is none or any disk in disks { disk.runs_out?.night == night }) and every disk in disks {
    if disk.runs_out is some(overflow) { night is some(first) and first <= overflow.night }
  }
}

// The first night on which any disk is too small.
pub fn Plan.storage_runs_out(self) -> Size? {
  claim is_earliest(result, @disks)

  @disks.filter_map(disk => disk.runs_out?.night).min()
}

fn nights_that_fit(site: Site, nights: [Night]) -> Size {
  proved require every night in nights { night.disks.size == site.disks.size }
  claim result <= nights.size
  claim result == nights.size
    or not fits_window(site, result, nights[result])
    or any index, disk in site.disks { nights[result].disks[index].peak_mb > disk.capacity_mb }
  claim every number in 0..result { fits_window(site, number, nights[number]) }
  claim every number in 0..result {
    every index, disk in site.disks { nights[number].disks[index].peak_mb <= disk.capacity_mb }
  }

  var count: Size = window_overflow(site, nights)?.night else nights.size
  for disk in 0..site.disks.size {
    if disk_overflow(site, nights, disk) is some(overflow) { count = min(count, overflow.night) }
  }

  count
}

spec fn is_first_overrun(site: Site, nights: [Night], found: Overflow?) -> Bool {
  end = found?.night else nights.size
  (found is none or (end < nights.size and not fits_window(site, end, nights[end])))
    and every number in 0..end { fits_window(site, number, nights[number]) }
}

fn window_overflow(site: Site, nights: [Night]) -> Overflow? {
  claim is_first_overrun(site, nights, result)

  for number, night in nights {
    needed_mb = night.sent_mb()
    if needed_mb > site.window_mb(number) { return Overflow { night: number, needed_mb } }
  }

  none
}

fn disk_overflow(site: Site, nights: [Night], disk: Size) -> Overflow? {
  claim every number in 0..(result?.night else nights.size) {
    nights[number].disks[disk].peak_mb <= site.disks[disk].capacity_mb
  }

  claim if result is some(first) {
    nights[first.night].disks[disk].peak_mb == first.needed_mb
      and first.needed_mb > site.disks[disk].capacity_mb
  }

  for number, night in nights {
    needed_mb = night.disks[disk].peak_mb
    if needed_mb > site.disks[disk].capacity_mb { return Overflow { night: number, needed_mb } }
  }

  none
}

spec fn is_planned(restore: Restore, nights: [Night], system: Int) -> Bool {
  restore.system == system and any night in nights { night.restores.has(restore) }
}

// It's one of the system's restores, and none of them takes longer.
spec fn is_worst(worst: Restore?, listed: [Restore], nights: [Night], system: Int) -> Bool {
  if worst is some(found) and not (listed.has(found) or is_planned(found, nights, system)) {
    return false
  }

  (every restore in listed { worst is some(found) and restore.minutes <= found.minutes })
    and every night in nights {
      every restore in night.restores {
        if restore.system == system { worst is some(found) and restore.minutes <= found.minutes }
      }
    }
}

fn worst_restore(listed: [Restore], nights: [Night], system: Size) -> Restore? {
  claim is_worst(result, listed, nights, system)

  planned = nights.flat_map(night => night.restores.filter(restore => restore.system == system))
  (listed + planned).max_by(
    restore => (restore.minutes, restore.chain.megabytes, -restore.chain.last_night)
  )
}

// It's the earliest listed backup that misses the goal, or else the first of these nights that
// does.
spec fn is_first_miss(
  found: Int?,
  listed: [Restore],
  nights: [Night],
  system: Int,
  goal: Int,
) -> Bool {
  if every restore in listed { restore.minutes <= goal } {
    return found == nights.find_where(night => misses_goal(night, system, goal))
  }

  first = found else return false
  (any restore in listed { restore.minutes > goal and restore.chain.last_night == first })
    and every restore in listed { restore.minutes <= goal or restore.chain.last_night >= first }
}

fn first_missed_goal(site: Site, listed: [Restore], nights: [Night], system: Size) -> Int? {
  proved require system < site.systems.size
  claim is_first_miss(result, listed, nights, system, site.systems[system].restore_goal_minutes)

  missed = listed.filter(restore => not site.systems[system].meets_goal(restore.minutes))
  if missed.min_by(restore => restore.chain.last_night) is some(first) {
    return first.chain.last_night
  }

  nights.find_where(night => night.restores.any(restore => {
    restore.system == system and not site.systems[system].meets_goal(restore.minutes)
  }))
}

// A gap that includes the first night begins on night `from`.
fn longest_gap(nights: [Night], system: Size, from: Int) -> Int {
  var longest = 0, gap = -from
  for night in nights {
    gap = if night.restore_of(system) is none { gap + 1 } else { 0 }
    longest = max(longest, gap)
  }

  longest
}

// The gap is over the limit, it can't be extended either way, and no such gap begins earlier.
spec fn is_first_long_gap(
  found: Gap?,
  nights: [Night],
  system: Int,
  from: Int,
  limit: Int,
) -> Bool {
  gap = found else return keeps_gap_limit(nights, system, from, limit)
  end = gap.first_night + gap.count
  gap.count > limit
    and goes_without(nights, system, gap.first_night, gap.count)
    and (gap.first_night == from
      or (gap.first_night > 0 and is_backed_up(nights[gap.first_night - 1], system)))
    and (end == nights.size or is_backed_up(nights[end], system))
    and every first in from..gap.first_night { not goes_without(nights, system, first, limit + 1) }
}

fn first_long_gap(nights: [Night], system: Size, from: Int, limit: GapNights) -> Gap? {
  require from <= 0
  claim is_first_long_gap(result, nights, system, from, limit)

  var gap = Gap { first_night: from, count: -from }
  for number, night in nights {
    if night.restore_of(system) is none {
      gap.count += 1
    } else if number > 0 and gap.count > limit {
      return gap
    } else {
      gap = Gap { first_night: number + 1, count: 0 }
    }
  }

  if not nights.is_empty() and gap.count > limit { gap } else { none }
}
