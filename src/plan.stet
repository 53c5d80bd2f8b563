// Judges a choice of cycles: which nights can be scheduled, how long restores take, and when each
// limit is reached. Its claims hold for any cycles, so the search that picks them needs no proof.
// The terms that they use are in rules.stet.
import ./cycle { Cycle, Leg }
import ./forecast { Night, Restore, is_untouched, use_adds_up }
import ./rules
import ./site { Site, forecast_nights, is_usable, gaps_from }

part proofs/plan

// How many nights the cycles have to hold for.
pub type Horizon = Int where 1 <= it <= forecast_nights

pub data Overflow { night: Size, needed_mb: Int }

pub data DiskOutlook {
  peak_mb: Int?,        // within the schedule
  runs_out: Overflow?,  // within the forecast
}

// Nights in a row on which a system gets no backup. They may begin before the start.
pub data Gap { first_night: Int, count: Int }

// The backups that the schedule skips for one reason.
pub data Skips { count: Int, first_night: Size, last_night: Size }

pub data SystemOutlook {
  listed_restores: List<Restore>,  // one for each listed backup
  worst_restore: Restore?,  // of those and the schedule's, or none if it has no backup in either
  longest_gap: Int,  // the most nights in a row that the schedule leaves it without a backup
  first_long_gap: Gap?,  // the schedule's first that's over the system's limit
  first_missed_goal: Int?,  // the night of a listed backup, or one within the forecast
}

// Every backup has a restore, whether it's listed or planned.
pub fn SystemOutlook.has_backup(self) -> Bool { @worst_restore is not none }

pub data Plan {
  cycles: List<Cycle>,
  horizon: Horizon,
  schedule: List<Night>,  // up to the horizon, or to the first night that overflows
  window_outgrown: Overflow?,
  disks: List<DiskOutlook>,
  systems: List<SystemOutlook>,
}

pub fn assess(site: Site, cycles: [Cycle], horizon: Horizon) -> Plan {
  // The schedule keeps every limit and every rule.
  claim every number, night in result.schedule { rules.fits_window(site, number, night) }
  claim use_adds_up(site, result.schedule)
  claim every night in result.schedule {
    every index, disk in night.disks { disk.peak_mb <= site.disks[index].capacity_mb }
  }

  claim every number, night in result.schedule {
    every index, disk in night.disks { is_usable(site, index, number) or is_untouched(disk) }
  }

  claim result.cycles == cycles and cycles.size == site.systems.size
  claim rules.hold_every_night(site, cycles, result.schedule)
  claim result.systems.size == site.systems.size
  claim every system, outlook in result.systems {
    rules.are_listed_restores(site, system, outlook.listed_restores)
      and rules.is_worst(outlook.worst_restore, outlook.listed_restores, result.schedule, system)
  }

  claim every at, system in site.systems {
    rules.is_first_long_gap(
      result.systems[at].first_long_gap,
      result.schedule,
      at,
      gaps_from(site, at),
      system.max_gap_nights,
    )
  }

  // It only ends before the horizon if the next night doesn't fit.
  spec ahead = forecast.follow(site, cycles, forecast_nights)
  claim result.horizon == horizon and result.schedule.is_prefix_of(ahead[..horizon])
  claim result.schedule.size == horizon
    or not rules.fits(site, result.schedule.size, ahead[result.schedule.size])

  // A good plan is never refused, and a bad one is never passed.
  claim result.holds(site) == rules.should_hold(site, result.systems, ahead[..horizon]) by {
    verdict_is_right(site, result, ahead[..horizon])
  }

  // Whenever a system is lost under a plan that holds, it has a recent backup, listed or planned.
  claim if result.holds(site) { rules.backups_are_recent(site, result.schedule) } by {
    kept_limits_give_recent_jobs(site, cycles, result.schedule)
  }

  // Each date is the first night that's over its limit.
  claim result.disks.size == site.disks.size
  claim every disk, outlook in result.disks {
    outlook.runs_out?.night == ahead.find_where(night => rules.overflows(site, night, disk))
  }

  claim result.storage_runs_out()
      == ahead.find_where(night => rules.overflows_any_disk(site, night)) by {
    earliest_overflow_is_first(site, result.disks, ahead, result.storage_runs_out())
  }

  claim rules.is_first_overrun(site, ahead, result.window_outgrown)
  claim every at, system in site.systems {
    rules.is_first_miss(
      result.systems[at].first_missed_goal,
      result.systems[at].listed_restores,
      ahead,
      at,
      system.restore_goal_minutes,
    )
  }

  nights = forecast.follow(site, cycles, forecast_nights)
  schedule = nights[..nights_that_fit(site, nights[..horizon])]
  Plan {
    cycles,
    horizon,
    schedule,
    window_outgrown: window_overflow(site, nights),
    disks: List.filled_by(site.disks.size, disk => DiskOutlook {
      peak_mb: schedule.map(night => night.disks[disk].peak_mb).max(),
      runs_out: disk_overflow(site, nights, disk),
    }),
    systems: List.filled_by(site.systems.size, system => {
      listed = forecast.listed_restores(site, system)
      gaps = gaps_in(schedule, system, site.first_gap_night(system))
      proof first_long_gap_is_found(
        gaps,
        schedule,
        system,
        gaps_from(site, system),
        site.systems[system].max_gap_nights,
      )
      SystemOutlook {
        listed_restores: listed,
        worst_restore: worst_restore(listed, schedule, system),
        longest_gap: gaps.map(gap => gap.count).max() else 0,
        first_long_gap: gaps.first_where(gap => gap.count > site.systems[system].max_gap_nights),
        first_missed_goal: first_missed_goal(site, listed, nights, system),
      }
    }),
  }
}

// Whether the schedule reaches the horizon, with every system backed up and within its limits.
pub fn Plan.holds(self, site: Site) -> Bool {
  require @systems.size == site.systems.size
  claim never panics
  claim result == rules.meets_all_goals(site, self)

  if @schedule.size < @horizon { return false }
  for index, system in site.systems {
    worst = @systems[index].worst_restore else return false
    if not system.meets_goal(worst.minutes) { return false }
    if @systems[index].first_long_gap is not none { return false }
  }

  true
}

// The first night on which any disk is too small.
pub fn Plan.storage_runs_out(self) -> Size? {
  claim rules.is_earliest(result, @disks)

  @disks.filter_map(disk => disk.runs_out?.night).min()
}

// The backups that are skipped while their systems wait for room for an early full.
pub fn Plan.waiting_skips(self) -> Skips? { skips_of(@schedule.map(night => night.waiting.size)) }

// The backups that are skipped because their disks are off site. A night with no window isn't
// counted, since no backup was meant to be made.
pub fn Plan.off_site_skips(self, site: Site) -> Skips? {
  skips_of(List.filled_by(@schedule.size, number => {
    if site.window_minutes(number) > 0 { @schedule[number].diskless.size } else { 0 }
  }))
}

// `counts` is by night.
fn skips_of(counts: [Int]) -> Skips? {
  Skips {
    count: counts.sum(),
    first_night: try counts.find_where(count => count > 0),
    last_night: try counts.find_last_where(count => count > 0),
  }
}

// The night of the leg's first due full, if the schedule skips all of them, though it puts other
// backups of the system on that disk.
pub fn Plan.all_fulls_skipped_from(self, system: Size, leg: Leg) -> Int? {
  first = try leg.first_due()
  jobs = @schedule.filter_map(
    night => night.disks[leg.disk].jobs.first_where(job => job.system == system)
  )
  if first >= @schedule.size or jobs.is_empty() { return none }
  if jobs.any(job => leg.is_full_due(job.backup.night)) { return none }
  first
}

fn nights_that_fit(site: Site, nights: [Night]) -> Size {
  proved require every night in nights { night.disks.size == site.disks.size }
  claim result <= nights.size
  claim result == nights.size
    or not rules.fits_window(site, result, nights[result])
    or any index, disk in site.disks { nights[result].disks[index].peak_mb > disk.capacity_mb }
  claim every number in 0..result { rules.fits_window(site, number, nights[number]) }
  claim every number in 0..result {
    every index, disk in site.disks { nights[number].disks[index].peak_mb <= disk.capacity_mb }
  }

  var count: Size = window_overflow(site, nights)?.night else nights.size
  for disk in 0..site.disks.size {
    if disk_overflow(site, nights, disk) is some(overflow) { count = min(count, overflow.night) }
  }

  count
}

fn window_overflow(site: Site, nights: [Night]) -> Overflow? {
  claim rules.is_first_overrun(site, nights, result)

  for number, night in nights {
    needed_mb = night.sent_mb()
    if needed_mb > site.window_mb(number) { return Overflow { night: number, needed_mb } }
  }

  none
}

fn disk_overflow(site: Site, nights: [Night], disk: Size) -> Overflow? {
  claim every number in 0..(result?.night else nights.size) {
    nights[number].disks[disk].peak_mb <= site.disks[disk].capacity_mb
  }

  claim if result is some(first) {
    nights[first.night].disks[disk].peak_mb == first.needed_mb
      and first.needed_mb > site.disks[disk].capacity_mb
  }

  for number, night in nights {
    needed_mb = night.disks[disk].peak_mb
    if needed_mb > site.disks[disk].capacity_mb { return Overflow { night: number, needed_mb } }
  }

  none
}

fn worst_restore(listed: [Restore], nights: [Night], system: Size) -> Restore? {
  claim rules.is_worst(result, listed, nights, system)

  planned = nights.flat_map(night => night.restores.filter(restore => restore.system == system))
  (listed + planned).max_by(
    restore => (restore.minutes, restore.chain.megabytes, -restore.chain.last_night)
  )
}

fn first_missed_goal(site: Site, listed: [Restore], nights: [Night], system: Size) -> Int? {
  proved require system < site.systems.size
  claim rules.is_first_miss(
    result,
    listed,
    nights,
    system,
    site.systems[system].restore_goal_minutes,
  )

  missed = listed.filter(restore => not site.systems[system].meets_goal(restore.minutes))
  if missed.min_by(restore => restore.chain.last_night) is some(first) {
    return first.chain.last_night
  }

  nights.find_where(night => night.restores.any(restore => {
    restore.system == system and not site.systems[system].meets_goal(restore.minutes)
  }))
}

// The system's gaps in these nights, in order. One that includes the first night begins on night
// `from`, and one that includes the last stops there.
fn gaps_in(nights: [Night], system: Size, from: Int) -> List<Gap> {
  require from <= 0
  claim rules.are_all_gaps(result, nights, system, from)

  var gaps = List<Gap>(), first_night = from
  for end in 0..=nights.size {
    // The nights from `first_night` up to `end` are a gap so far.
    invariant from <= first_night <= end
    invariant end > nights.size
      or first_night == from
      or (first_night > 0 and rules.is_backed_up(nights[first_night - 1], system))
    invariant every number in max(first_night, 0)..min(end, nights.size) {
      not rules.is_backed_up(nights[number], system)
    }

    // The gaps before it are whole and in order, and none has been missed.
    invariant every at, gap in gaps {
      rules.is_whole_gap(gap, nights, system, from)
        and gap.first_night < first_night
        and every earlier in 0..at { gaps[earlier].first_night < gap.first_night }
    }

    invariant every number in 0..min(first_night, nights.size) {
      rules.is_backed_up(nights[number], system)
        or any gap in gaps { gap.first_night <= number < gap.first_night + gap.count }
    }

    if end < nights.size and not nights[end].backs_up(system) { continue }

    // A gap that was over before the first night is in the past, and no plan can mend it.
    reaches_schedule = end > 0
    if end > first_night and reaches_schedule {
      gaps.push(Gap { first_night, count: end - first_night })
    }

    first_night = end + 1
  }

  gaps
}
