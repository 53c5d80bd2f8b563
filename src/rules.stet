// The rules of NOTES.md, as they apply to a finished schedule and to the plan that reports on it.
// They read only what the site, the schedule and the plan list, and call none of the code that made
// them. Nothing here is built into the program.
import ./cycle { Cycle, has_full_on, is_next_backup, leg_for }
import ./drive { DiskNight, Job, backups_of, job_count, written_mb }
import ./forecast { Night, Restore, morning_mb }
import ./plan { DiskOutlook, Gap, Overflow, Plan, SystemOutlook }
import ./shelf { Backup, depends_on, is_span_of, newest_chain_mb, starts_newest_chain, total_mb }
import ./site {
  Site, deletes_first, gaps_from, is_restore_time, is_usable, listed_on, size_on, window_on,
}
import ./speed

// ---- The schedule: what each night does

pub spec fn hold_every_night(site: Site, cycles: [Cycle], nights: [Night]) -> Bool {
  every number in 0..nights.size { hold_tonight(site, cycles, nights[..number + 1]) }
}

// The rules for the last of these nights, given those before it.
pub spec fn hold_tonight(site: Site, cycles: [Cycle], nights: [Night]) -> Bool {
  tonight = nights.last() else return true
  accounts_for_all(site, cycles, nights.size - 1, tonight)
    and jobs_are_dated(nights.size - 1, tonight)
    and follows_cycles(site, cycles, nights[..nights.size - 1], tonight)
    and chains_hold_systems(site, nights[..nights.size - 1], tonight)
    and disks_are_ready(site, nights[..nights.size - 1], tonight)
    and backups_are_safe(site, nights)
    and deletions_warn(site, nights)
    and use_is_what_is_kept(site, nights)
    and space_is_freed(site, nights)
    and restores_match_jobs(tonight)
    and restores_count_whole_chains(site, nights)
}

// The system gets one job, on the first of its disks that can be used, or the night says why not.
pub spec fn accounts_for(
  site: Site,
  cycle: Cycle,
  system: Size,
  number: Int,
  night: Night,
) -> Bool {
  leg = leg_for(site, cycle, number)
  is_due = leg is not none and not night.waiting.has(system)
  night.diskless.has(system) == (leg is none)
    and (if leg is some(found) {
      found.disk < night.disks.size
    } else {
      not night.waiting.has(system)
    })
    and every index, disk in night.disks {
      job_count(disk.jobs, system) == if is_due and leg?.disk == index { 1 } else { 0 }
    }
}

pub spec fn accounts_for_all(site: Site, cycles: [Cycle], number: Int, night: Night) -> Bool {
  every system, cycle in cycles { accounts_for(site, cycle, system, number, night) }
}

// A *log* is what these nights list for one disk.
pub spec fn log_of(nights: [Night], disk: Int) -> [DiskNight] {
  nights.map(night => night.disks.get(disk)
    else DiskNight { deletions_before: [], jobs: [], peak_mb: 0, deletions_after: [] })
}

// Every backup of the system that the log has a job for, oldest first.
pub spec fn written(log: [DiskNight], system: Int) -> [Backup] {
  log.flat_map(night => backups_of(night.jobs, system))
}

// All the backups of the system that the disk has ever had, whether listed or planned.
pub spec fn history_of(site: Site, nights: [Night], disk: Int, system: Int) -> [Backup] {
  listed_on(site, disk, system) + written(log_of(nights, disk), system)
}

pub spec fn listed_mb(site: Site, disk: Int) -> Int {
  range_list(0, site.systems.size).sum(system => total_mb(listed_on(site, disk, system)))
}

// The job is the one that its system's cycle asks for, after these backups on its disk.
pub spec fn is_next_job(site: Site, cycles: [Cycle], history: [Backup], job: Job) -> Bool {
  cycles.get(job.system) is some(cycle)
    and site.systems.get(job.system) is some(system)
    and leg_for(site, cycle, job.backup.night) is some(leg)
    and leg.disk == job.disk
    and is_next_backup(job.backup, leg, system, history)
}

// A system only ever waits for its first backup on a disk, and not on a night when a full is due.
pub spec fn follows_cycles(site: Site, cycles: [Cycle], earlier: [Night], tonight: Night) -> Bool {
  (every index, disk in tonight.disks {
    every job in disk.jobs {
      job.disk == index
        and is_next_job(site, cycles, history_of(site, earlier, index, job.system), job)
    }
  })
    and every system in tonight.waiting {
      cycles.get(system) is some(cycle)
        and leg_for(site, cycle, earlier.size) is some(leg)
        and not has_full_on(leg, earlier.size)
        and history_of(site, earlier, leg.disk, system).is_empty()
    }
}

// After each job, its chain is large enough to hold all of the system as it is that night.
pub spec fn chains_hold_systems(site: Site, earlier: [Night], tonight: Night) -> Bool {
  every index, disk in tonight.disks {
    every job in disk.jobs {
      site.systems.get(job.system) is some(system)
        and newest_chain_mb(history_of(site, earlier, index, job.system) + [job.backup])
          >= size_on(system, earlier.size)
    }
  }
}

// The administrator deletes by the dates that are listed.
pub spec fn deletes(night: DiskNight, system: Int, backup: Backup) -> Bool {
  any each in night.deletions_before + night.deletions_after {
    each.system == system and each.span.first_night <= backup.night <= each.span.last_night
  }
}

pub spec fn is_deleted(log: [DiskNight], system: Int, backup: Backup) -> Bool {
  any night in log { deletes(night, system, backup) }
}

// The first backup is a full, and none that's left depends on one that's gone.
pub spec fn chains_are_whole(listed: [Backup], log: [DiskNight], system: Int) -> Bool {
  history = listed + written(log, system)
  (history.is_empty() or history[0].kind == :full) and every later, kept in history {
    every earlier, gone in history {
      if is_deleted(log, system, gone) and not is_deleted(log, system, kept) {
        not depends_on(history, later, earlier)
      }
    }
  }
}

// All that's gone has expired by the log's last night, and the newest backup is left.
pub spec fn retention_is_kept(
  listed: [Backup],
  log: [DiskNight],
  system: Int,
  keep_days: Int,
) -> Bool {
  history = listed + written(log, system)
  every at, backup in history {
    if is_deleted(log, system, backup) {
      backup.night + keep_days <= log.size - 1 and at < history.size - 1
    }
  }
}

// What has to be true of every disk once these nights have been carried out.
pub spec fn backups_are_safe(site: Site, nights: [Night]) -> Bool {
  every disk in 0..site.disks.size {
    every index, system in site.systems {
      chains_are_whole(listed_on(site, disk, index), log_of(nights, disk), index)
        and retention_is_kept(
          listed_on(site, disk, index),
          log_of(nights, disk),
          index,
          system.keep_days,
        )
    }
  }
}

// Once these nights have been carried out, the disk still has a backup of the system from before
// the last of them. It would be there even if all of that night's jobs had failed.
pub spec fn keeps_older_backup(site: Site, nights: [Night], disk: Int, system: Int) -> Bool {
  any backup in history_of(site, nights, disk, system) {
    backup.night < nights.size - 1 and not is_deleted(log_of(nights, disk), system, backup)
  }
}

// A deletion after the last night's jobs has a warning just when it counts on one of them.
pub spec fn deletions_warn(site: Site, nights: [Night]) -> Bool {
  tonight = nights.last() else return true
  every index, disk in tonight.disks {
    every each in disk.deletions_after {
      each.needs_tonights_full == not keeps_older_backup(site, nights, index, each.system)
    }
  }
}

pub spec fn kept_mb(listed: [Backup], log: [DiskNight], system: Int) -> Int {
  history = listed + written(log, system)
  total_mb(history.filter(backup => not is_deleted(log, system, backup)))
}

// A chain is gone if its last backup has expired and a newer full follows it.
pub spec fn nothing_lingers(
  listed: [Backup],
  log: [DiskNight],
  system: Int,
  keep_days: Int,
) -> Bool {
  history = listed + written(log, system)
  every at in 1..history.size {
    if history[at].kind == :full and history[at - 1].night + keep_days <= log.size - 1 {
      every earlier in 0..at { is_deleted(log, system, history[earlier]) }
    }
  }
}

// What the last of these nights leaves in use is just the backups that haven't been deleted.
pub spec fn use_is_what_is_kept(site: Site, nights: [Night]) -> Bool {
  tonight = nights.last() else return true
  every index, disk in tonight.disks {
    morning_mb(disk) == range_list(0, site.systems.size)
      .sum(system => kept_mb(listed_on(site, index, system), log_of(nights, index), system))
  }
}

// The last of these nights frees all that it may, so storage doesn't run out sooner than it must.
pub spec fn space_is_freed(site: Site, nights: [Night]) -> Bool {
  every disk in 0..site.disks.size {
    every index, system in site.systems {
      if is_usable(site, disk, nights.size - 1) {
        nothing_lingers(listed_on(site, disk, index), log_of(nights, disk), index, system.keep_days)
      }
    }
  }
}

// What the night comes to if it's broken off before its jobs, or all of them fail.
pub spec fn up_to_jobs(night: DiskNight) -> DiskNight {
  DiskNight { ..night, jobs: [], deletions_after: [] }
}

// The rules on deleting already hold before tonight's jobs, so no deletion counts on one of them.
// By then a disk that deletes first has freed all that it may, and any other has freed nothing.
pub spec fn is_ready(site: Site, disk: Int, earlier: [DiskNight], tonight: DiskNight) -> Bool {
  log = earlier + [up_to_jobs(tonight)]
  (deletes_first(site, disk) or tonight.deletions_before.is_empty())
    and tonight.peak_mb
      == written_mb(tonight.jobs) + range_list(0, site.systems.size)
        .sum(system => kept_mb(listed_on(site, disk, system), log, system))
    and every index, system in site.systems {
      listed = listed_on(site, disk, index)
      chains_are_whole(listed, log, index)
        and retention_is_kept(listed, log, index, system.keep_days)
        and if deletes_first(site, disk) and is_usable(site, disk, earlier.size) {
          nothing_lingers(listed, log, index, system.keep_days)
        }
    }
}

pub spec fn disks_are_ready(site: Site, earlier: [Night], tonight: Night) -> Bool {
  every index, disk in tonight.disks { is_ready(site, index, log_of(earlier, index), disk) }
}

// The restore reads the system's newest full on its disk, and every backup made there since.
pub spec fn counts_whole_chain(site: Site, history: [Backup], restore: Restore) -> Bool {
  chain = restore.chain
  starts_newest_chain(history, history.size - chain.count)
    and is_span_of(chain, history, history.size - chain.count, history.size)
    and is_restore_time(site, restore.disk, chain.count, chain.megabytes, restore.minutes)
}

// The restore is that of the listed backup at this position.
pub spec fn restores_listed(site: Site, disk: Int, system: Int, at: Int, restore: Restore) -> Bool {
  listed = listed_on(site, disk, system)
  0 <= at < listed.size
    and restore.disk == disk
    and restore.system == system
    and counts_whole_chain(site, listed[..at + 1], restore)
}

// Each of the system's listed backups has a restore, and each restore has a listed backup.
pub spec fn are_listed_restores(site: Site, system: Int, restores: [Restore]) -> Bool {
  (every disk in 0..site.disks.size {
    every at in 0..listed_on(site, disk, system).size {
      any restore in restores { restores_listed(site, disk, system, at, restore) }
    }
  })
    and every restore in restores {
      any at in 0..listed_on(site, restore.disk, system).size {
        restores_listed(site, restore.disk, system, at, restore)
      }
    }
}

// Each job has a restore, and each restore has a job.
pub spec fn restores_match_jobs(night: Night) -> Bool {
  (every index, disk in night.disks {
    every job in disk.jobs {
      any restore in night.restores { restore.system == job.system and restore.disk == index }
    }
  })
    and every restore in night.restores {
      night.disks.get(restore.disk) is some(disk)
        and any job in disk.jobs { job.system == restore.system }
    }
}

// The restores of the last of these nights are right, given the jobs up to then.
pub spec fn restores_count_whole_chains(site: Site, nights: [Night]) -> Bool {
  tonight = nights.last() else return true
  every restore in tonight.restores {
    counts_whole_chain(site, history_of(site, nights, restore.disk, restore.system), restore)
  }
}

pub spec fn jobs_are_dated(number: Int, night: Night) -> Bool {
  every disk in night.disks {
    every job in disk.jobs { job.backup.night == number }
  }
}

pub spec fn has_job(night: Night, system: Int) -> Bool {
  any disk in night.disks {
    any job in disk.jobs { job.system == system }
  }
}

// The system has a job on night `last`, or on one of the `limit` nights before it.
pub spec fn has_recent_job(nights: [Night], system: Int, last: Int, limit: Int) -> Bool {
  any number, night in nights { last - limit <= number <= last and has_job(night, system) }
}

pub spec fn lists_backup_since(site: Site, system: Int, first: Int) -> Bool {
  any disk in 0..site.disks.size {
    any backup in listed_on(site, disk, system) { backup.night >= first }
  }
}

pub spec fn lists_no_backup(site: Site, system: Int) -> Bool {
  every disk in 0..site.disks.size { listed_on(site, disk, system).is_empty() }
}

// Only a system that starts with nothing may have no recent backup, and only within its limit.
pub spec fn backups_are_recent(site: Site, nights: [Night]) -> Bool {
  every at, system in site.systems {
    every last in 0..nights.size {
      has_recent_job(nights, at, last, system.max_gap_nights)
        or (last < system.max_gap_nights
          and (lists_backup_since(site, at, last - system.max_gap_nights)
            or lists_no_backup(site, at)))
    }
  }
}

// ---- The plan: whether it holds, and what it finds in the schedule

pub spec fn fits_window(site: Site, number: Int, night: Night) -> Bool {
  sent = night.disks.sum(disk => written_mb(disk.jobs))
  speed.can_copy(site.link_speed, sent, window_on(site, number))
}

pub spec fn overflows(site: Site, night: Night, disk: Int) -> Bool {
  night.disks.get(disk) is some(used)
    and site.disks.get(disk) is some(limit)
    and used.peak_mb > limit.capacity_mb
}

pub spec fn overflows_any_disk(site: Site, night: Night) -> Bool {
  any disk in 0..site.disks.size { overflows(site, night, disk) }
}

pub spec fn fits(site: Site, number: Int, night: Night) -> Bool {
  fits_window(site, number, night) and not overflows_any_disk(site, night)
}

spec fn misses_goal(night: Night, system: Int, goal_minutes: Int) -> Bool {
  any restore in night.restores { restore.system == system and restore.minutes > goal_minutes }
}

// Having a restore is the same as having a job, as `restores_match_jobs` says.
pub spec fn is_backed_up(night: Night, system: Int) -> Bool {
  any restore in night.restores { restore.system == system }
}

// The system has a backup, listed or planned, and each of them can be restored within the goal.
pub spec fn is_protected(
  listed: [Restore],
  nights: [Night],
  system: Int,
  goal_minutes: Int,
) -> Bool {
  (not listed.is_empty() or any night in nights { is_backed_up(night, system) })
    and (every restore in listed { restore.minutes <= goal_minutes })
    and every night in nights { not misses_goal(night, system, goal_minutes) }
}

// The `count` nights from `first` reach into these nights, and the system gets no backup on them.
pub spec fn goes_without(nights: [Night], system: Int, first: Int, count: Int) -> Bool {
  0 < first + count <= nights.size
    and every number in max(first, 0)..first + count { not is_backed_up(nights[number], system) }
}

pub spec fn keeps_gap_limit(nights: [Night], system: Int, from: Int, limit: Int) -> Bool {
  every first in from..nights.size { not goes_without(nights, system, first, limit + 1) }
}

pub spec fn keeps_gap_limits(site: Site, nights: [Night]) -> Bool {
  every at, system in site.systems {
    keeps_gap_limit(nights, at, gaps_from(site, at), system.max_gap_nights)
  }
}

pub spec fn should_hold(site: Site, outlooks: [SystemOutlook], nights: [Night]) -> Bool {
  (every number, night in nights { fits(site, number, night) })
    and (every at, system in site.systems {
      outlooks.get(at)?.listed_restores is some(listed)
        and is_protected(listed, nights, at, system.restore_goal_minutes)
    })
    and keeps_gap_limits(site, nights)
}

pub spec fn meets_all_goals(site: Site, plan: Plan) -> Bool {
  plan.schedule.size >= plan.horizon and every index, system in site.systems {
    plan.systems.get(index)?.worst_restore is some(worst)
      and worst.minutes <= system.restore_goal_minutes
      and plan.systems.get(index)?.first_long_gap is none
  }
}

pub spec fn is_earliest(night: Size?, disks: [DiskOutlook]) -> Bool {
  (night is none or any disk in disks { disk.runs_out?.night == night }) and every disk in disks {
    if disk.runs_out is some(overflow) { night is some(first) and first <= overflow.night }
  }
}

pub spec fn is_first_overrun(site: Site, nights: [Night], found: Overflow?) -> Bool {
  end = found?.night else nights.size
  (found is none or (end < nights.size and not fits_window(site, end, nights[end])))
    and every number in 0..end { fits_window(site, number, nights[number]) }
}

spec fn is_planned(restore: Restore, nights: [Night], system: Int) -> Bool {
  restore.system == system and any night in nights { night.restores.has(restore) }
}

// It's one of the system's restores, and none of them takes longer.
pub spec fn is_worst(worst: Restore?, listed: [Restore], nights: [Night], system: Int) -> Bool {
  if worst is some(found) and not (listed.has(found) or is_planned(found, nights, system)) {
    return false
  }

  (every restore in listed { worst is some(found) and restore.minutes <= found.minutes })
    and every night in nights {
      every restore in night.restores {
        if restore.system == system { worst is some(found) and restore.minutes <= found.minutes }
      }
    }
}

// It's the earliest listed backup that misses the goal, or else the first of these nights that
// does.
pub spec fn is_first_miss(
  found: Int?,
  listed: [Restore],
  nights: [Night],
  system: Int,
  goal: Int,
) -> Bool {
  if every restore in listed { restore.minutes <= goal } {
    return found == nights.find_where(night => misses_goal(night, system, goal))
  }

  first = found else return false
  (any restore in listed { restore.minutes > goal and restore.chain.last_night == first })
    and every restore in listed { restore.minutes <= goal or restore.chain.last_night >= first }
}

// The system goes without a backup for all of the gap, which can't be extended either way.
pub spec fn is_whole_gap(gap: Gap, nights: [Night], system: Int, from: Int) -> Bool {
  end = gap.first_night + gap.count
  gap.count > 0
    and goes_without(nights, system, gap.first_night, gap.count)
    and (gap.first_night == from
      or (gap.first_night > 0 and is_backed_up(nights[gap.first_night - 1], system)))
    and (end == nights.size or is_backed_up(nights[end], system))
}

// They're whole gaps, in order, and each night with no backup is in one of them.
pub spec fn are_all_gaps(gaps: [Gap], nights: [Night], system: Int, from: Int) -> Bool {
  (every at, gap in gaps {
    is_whole_gap(gap, nights, system, from)
      and every earlier in 0..at { gaps[earlier].first_night < gap.first_night }
  })
    and every number, night in nights {
      is_backed_up(night, system)
        or any gap in gaps { gap.first_night <= number < gap.first_night + gap.count }
    }
}

// It's a whole gap that's over the limit, and no such gap begins earlier.
pub spec fn is_first_long_gap(
  found: Gap?,
  nights: [Night],
  system: Int,
  from: Int,
  limit: Int,
) -> Bool {
  gap = found else return keeps_gap_limit(nights, system, from, limit)
  gap.count > limit
    and is_whole_gap(gap, nights, system, from)
    and every first in from..gap.first_night { not goes_without(nights, system, first, limit + 1) }
}
