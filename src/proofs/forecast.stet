// Why the nights that `follow` lists keep the rules: each shelf is always just what carrying out
// those nights would leave, and a Shelf keeps the rules by its type.
part of forecast

// The shelf has what was listed and what the log wrote, and has lost what the log deleted. No
// deletion in the log could cover a backup that's still to come.
spec fn mirrors(
  shelf: Shelf,
  listed: [Backup],
  log: [DiskNight],
  system: Int,
  keep_days: Int,
) -> Bool {
  opaque
  history = shelf.history
  history == listed + rules.written(log, system)
    and is_in_order(history, log.size)
    and (every at, backup in history {
      rules.is_deleted(log, system, backup) == (at < shelf.deleted)
    })
    and (every backup: Backup {
      backup.night < log.size or not rules.is_deleted(log, system, backup)
    })
    and every at in 0..shelf.deleted { history[at].night + keep_days < log.size }
}

// What one night does to one shelf.
spec fn steps(
  before: Shelf,
  ready: Shelf,
  after: Shelf,
  tonight: DiskNight,
  number: Int,
  system: Int,
  keep_days: Int,
) -> Bool {
  lists_change(tonight, system, before, ready, after)
    and job_count(tonight.jobs, system) <= 1
    and (every job in tonight.jobs { job.backup.night == number })
    and every at in before.deleted..after.deleted { number - after.history[at].night >= keep_days }
}

proof fn step_keeps_mirror(
  before: Shelf,
  ready: Shelf,
  after: Shelf,
  listed: [Backup],
  log: [DiskNight],
  tonight: DiskNight,
  system: Int,
  keep_days: Int,
) {
  require mirrors(before, listed, log, system, keep_days)
  require steps(before, ready, after, tonight, log.size, system, keep_days)
  claim mirrors(after, listed, log + [tonight], system, keep_days)

  added = backups_of(tonight.jobs, system)
  prove added.size <= 1

  prove is_in_order(after.history, log.size + 1)

  // With one backup a night at most, a deletion's dates cover just those that were pruned.
  prove every at, backup in after.history {
    rules.deletes(tonight, system, backup) == (before.deleted <= at < after.deleted)
  }

  prove every at, backup in after.history {
    rules.is_deleted(log, system, backup) == (at < before.deleted)
  }
}

spec fn has_all_shelves(site: Site, drives: [Drive]) -> Bool {
  drives.size == site.disks.size
    and every drive in drives { drive.shelves.size == site.systems.size }
}

spec fn all_mirror(site: Site, drives: [Drive], nights: [Night]) -> Bool {
  has_all_shelves(site, drives) and every disk in 0..site.disks.size {
    every system in 0..site.systems.size {
      mirrors(
        drives[disk].shelves[system],
        listed_on(site, disk, system),
        rules.log_of(nights, disk),
        system,
        site.systems[system].keep_days,
      )
    }
  }
}

// What one night does to one drive.
spec fn drive_steps(
  site: Site,
  disk: Int,
  before: Drive,
  after: Drive,
  number: Int,
  tonight: DiskNight,
) -> Bool {
  before.shelves.size == after.shelves.size == site.systems.size
    and evening_mb(tonight) == held_mb(before.shelves)
    and morning_mb(tonight) == held_mb(after.shelves)
    and (is_usable(site, disk, number) or is_untouched(tonight))
    and is_drive_pruned(site, after, disk, number)
    and are_marked(tonight.deletions_after, after.shelves, number)
    and any ready: Drive {
      steps_through(site, disk, before, ready, after, number, tonight)
    }
}

// `ready` is the drive as the night's jobs find it.
spec fn steps_through(
  site: Site,
  disk: Int,
  before: Drive,
  ready: Drive,
  after: Drive,
  number: Int,
  tonight: DiskNight,
) -> Bool {
  before.shelves.size == site.systems.size
    and goes_through(tonight, before, ready, after)
    and (if deletes_first(site, disk) {
      is_drive_pruned(site, ready, disk, number)
    } else {
      tonight.deletions_before.is_empty()
    })
    and every at, system in site.systems {
      steps(
        before.shelves[at],
        ready.shelves[at],
        after.shelves[at],
        tonight,
        number,
        at,
        system.keep_days,
      )
    }
}

spec fn all_step(
  site: Site,
  before: [Drive],
  after: [Drive],
  number: Int,
  disks: [DiskNight],
) -> Bool {
  has_all_shelves(site, before)
    and has_all_shelves(site, after)
    and disks.size == site.disks.size
    and every at, disk in disks { drive_steps(site, at, before[at], after[at], number, disk) }
}

proof fn night_keeps_mirrors(
  site: Site,
  before: [Drive],
  after: [Drive],
  nights: [Night],
  night: Night,
) {
  require all_mirror(site, before, nights), all_step(site, before, after, nights.size, night.disks)
  claim all_mirror(site, after, nights + [night])

  prove every disk in 0..site.disks.size {
    every system in 0..site.systems.size {
      mirrors(
        after[disk].shelves[system],
        listed_on(site, disk, system),
        rules.log_of(nights + [night], disk),
        system,
        site.systems[system].keep_days,
      )
    }
  } by {
    prove every ready: Drive {
      if steps_through(
        site,
        disk,
        before[disk],
        ready,
        after[disk],
        nights.size,
        night.disks[disk],
      ) {
        mirrors(
          after[disk].shelves[system],
          listed_on(site, disk, system),
          rules.log_of(nights, disk) + [night.disks[disk]],
          system,
          site.systems[system].keep_days,
        )
      }
    } by {
      step_keeps_mirror(
        before[disk].shelves[system],
        ready.shelves[system],
        after[disk].shelves[system],
        listed_on(site, disk, system),
        rules.log_of(nights, disk),
        night.disks[disk],
        system,
        site.systems[system].keep_days,
      )
    }
  }
}

proof fn mirrors_are_safe(site: Site, drives: [Drive], nights: [Night]) {
  require all_mirror(site, drives, nights)
  claim rules.backups_are_safe(site, nights)
}

proof fn mirrors_give_warnings(site: Site, drives: [Drive], nights: [Night], tonight: Night) {
  require all_mirror(site, drives, nights), nights.last() == tonight
  require tonight.disks.size == drives.size
  require every index, disk in tonight.disks {
    are_marked(disk.deletions_after, drives[index].shelves, nights.size - 1)
  }

  claim rules.deletions_warn(site, nights)
}

proof fn mirror_counts_what_is_kept(
  shelf: Shelf,
  listed: [Backup],
  log: [DiskNight],
  system: Int,
  keep_days: Int,
) {
  require mirrors(shelf, listed, log, system, keep_days)
  claim shelf.used_mb == rules.kept_mb(listed, log, system)

  gone = shelf.history[..shelf.deleted]
  kept = shelf.history[shelf.deleted..]
  prove listed + rules.written(log, system) == gone + kept
  prove gone.filter(backup => not rules.is_deleted(log, system, backup)).is_empty()
  prove kept.filter(backup => not rules.is_deleted(log, system, backup)) == kept
}

proof fn mirrors_count_what_is_kept(site: Site, drives: [Drive], nights: [Night], tonight: Night) {
  require all_mirror(site, drives, nights), nights.last() == tonight
  require tonight.disks.size == drives.size
  require every index, disk in tonight.disks { morning_mb(disk) == held_mb(drives[index].shelves) }
  claim rules.use_is_what_is_kept(site, nights)

  prove every disk, drive in drives {
    held_mb(drive.shelves) == range_list(0, site.systems.size).sum(
      system => rules.kept_mb(listed_on(site, disk, system), rules.log_of(nights, disk), system)
    )
  } by {
    log = rules.log_of(nights, disk)
    prove every system, shelf in drive.shelves {
      shelf.used_mb == rules.kept_mb(listed_on(site, disk, system), log, system)
    } by {
      mirror_counts_what_is_kept(
        shelf,
        listed_on(site, disk, system),
        log,
        system,
        site.systems[system].keep_days,
      )
    }
  }
}

spec fn is_drive_pruned(site: Site, drive: Drive, disk: Int, night: Int) -> Bool {
  not is_usable(site, disk, night) or is_cleared(drive, site.systems, night)
}

proof fn mirrors_free_space(site: Site, drives: [Drive], nights: [Night]) {
  require all_mirror(site, drives, nights)
  require every disk, drive in drives { is_drive_pruned(site, drive, disk, nights.size - 1) }
  claim rules.space_is_freed(site, nights)

  prove every disk in 0..site.disks.size {
    every index, system in site.systems {
      if is_usable(site, disk, nights.size - 1) {
        rules.nothing_lingers(
          listed_on(site, disk, index),
          rules.log_of(nights, disk),
          index,
          system.keep_days,
        )
      }
    }
  }
}

// Up to its jobs, a night is a step like any other, which ends with the `ready` drive.
proof fn step_readies_disk(
  site: Site,
  disk: Int,
  before: Drive,
  ready: Drive,
  after: Drive,
  log: [DiskNight],
  tonight: DiskNight,
) {
  require steps_through(site, disk, before, ready, after, log.size, tonight)
  require every at, system in site.systems {
    mirrors(before.shelves[at], listed_on(site, disk, at), log, at, system.keep_days)
  }

  claim rules.is_ready(site, disk, log, tonight)

  begun = rules.up_to_jobs(tonight)
  prove every at, system in site.systems {
    mirrors(ready.shelves[at], listed_on(site, disk, at), log + [begun], at, system.keep_days)
  } by {
    shelf = ready.shelves[at]
    step_keeps_mirror(
      before.shelves[at],
      shelf,
      shelf,
      listed_on(site, disk, at),
      log,
      begun,
      at,
      system.keep_days,
    )
  }

  prove every at, shelf in ready.shelves {
    shelf.used_mb == rules.kept_mb(listed_on(site, disk, at), log + [begun], at)
  } by {
    mirror_counts_what_is_kept(
      shelf,
      listed_on(site, disk, at),
      log + [begun],
      at,
      site.systems[at].keep_days,
    )
  }
}

proof fn night_readies_disks(
  site: Site,
  before: [Drive],
  after: [Drive],
  nights: [Night],
  night: Night,
) {
  require all_mirror(site, before, nights), all_step(site, before, after, nights.size, night.disks)
  claim rules.disks_are_ready(site, nights, night)

  prove every disk, tonight in night.disks {
    every ready: Drive {
      if steps_through(site, disk, before[disk], ready, after[disk], nights.size, tonight) {
        rules.is_ready(site, disk, rules.log_of(nights, disk), tonight)
      }
    }
  } by {
    step_readies_disk(
      site,
      disk,
      before[disk],
      ready,
      after[disk],
      rules.log_of(nights, disk),
      tonight,
    )
  }
}

proof fn mirrors_give_whole_chains(site: Site, drives: [Drive], nights: [Night], tonight: Night) {
  require all_mirror(site, drives, nights), nights.last() == tonight
  require every restore in tonight.restores { reads_newest_chain(site, drives, restore) }
  claim rules.restores_count_whole_chains(site, nights)
}

spec fn backups_due(site: Site, cycle: Cycle, night: Int) -> Int {
  if leg_for(site, cycle, night) is none { 0 } else { 1 }
}

spec fn history_on(drives: [Drive], disk: Int, system: Int) -> [Backup] {
  drive = drives.get(disk) else return []
  shelf = drive.shelves.get(system) else return []
  shelf.history
}

spec fn is_wanted(site: Site, cycles: [Cycle], drives: [Drive], night: Int, job: Job) -> Bool {
  job.backup.night == night
    and rules.is_next_job(site, cycles, history_on(drives, job.disk, job.system), job)
}

spec fn may_wait(site: Site, cycles: [Cycle], drives: [Drive], night: Int, system: Int) -> Bool {
  cycles.get(system) is some(cycle)
    and leg_for(site, cycle, night) is some(leg)
    and not has_full_on(leg, night)
    and history_on(drives, leg.disk, system).is_empty()
}

spec fn is_as_chosen(
  site: Site,
  cycles: [Cycle],
  before: [Drive],
  number: Int,
  night: Night,
) -> Bool {
  (every index, disk in night.disks {
    every job in disk.jobs {
      job.disk == index and is_wanted(site, cycles, before, number, job)
    }
  }) and every system in night.waiting { may_wait(site, cycles, before, number, system) }
}

proof fn mirrors_follow_cycles(
  site: Site,
  cycles: [Cycle],
  before: [Drive],
  nights: [Night],
  night: Night,
) {
  require all_mirror(site, before, nights), is_as_chosen(site, cycles, before, nights.size, night)
  require cycles.size == site.systems.size
  claim rules.follows_cycles(site, cycles, nights, night)
  claim rules.jobs_are_dated(nights.size, night)
}

proof fn jobs_fill_chains(site: Site, cycles: [Cycle], nights: [Night], night: Night) {
  require rules.follows_cycles(site, cycles, nights, night)
  require rules.jobs_are_dated(nights.size, night)
  claim rules.chains_hold_systems(site, nights, night)

  prove every index, disk in night.disks {
    every job in disk.jobs {
      newest_chain_mb(rules.history_of(site, nights, index, job.system) + [job.backup])
        >= size_on(site.systems[job.system], nights.size)
    }
  } by {
    if leg_for(site, cycles[job.system], nights.size) is some(leg) {
      history = rules.history_of(site, nights, index, job.system)

      // A job is the size that its cycle calls for, and that's always enough.
      chain_holds_system(job.backup, leg, site.systems[job.system], history)
    }
  }
}

spec fn is_shared_out(jobs: [Job], disks: [DiskNight]) -> Bool {
  every index, disk in disks { disk.jobs == jobs.filter(job => job.disk == index) }
}

proof fn no_system_is_dropped(
  site: Site,
  cycles: [Cycle],
  before: [Drive],
  number: Int,
  jobs: [Job],
  night: Night,
) {
  require is_shared_out(jobs, night.disks), night.disks.size == site.disks.size
  require every job in jobs { is_wanted(site, cycles, before, number, job) }
  require every system, cycle in cycles {
    job_count(jobs, system) + night.waiting.count_of(system) == backups_due(site, cycle, number)
      and night.diskless.has(system) == (leg_for(site, cycle, number) is none)
  }

  claim rules.accounts_for_all(site, cycles, number, night)
}

proof fn no_restore_is_dropped(jobs: [Job], night: Night) {
  require is_shared_out(jobs, night.disks), night.restores.size == jobs.size
  require every at, job in jobs {
    job.disk < night.disks.size
      and night.restores[at].system == job.system
      and night.restores[at].disk == job.disk
  }

  claim rules.restores_match_jobs(night)
}
