// Follows every system's cycle night by night, from the listed backups. It carries on past a night
// that overflows the window or a disk, so that each limit can be given its own date.
import ./cycle { Cycle, chain_holds_system, has_full_on, leg_for }
import ./drive {
  DiskNight, Drive, Job, are_marked, backups_of, can_run, freed_mb, goes_through, held_mb,
  is_cleared, job_count, lists_change, written_mb,
}
import ./rules
import ./shelf { Backup, Shelf, Span, is_in_order, newest_chain_mb }
import ./site { Site, deletes_first, is_usable, listed_on, size_on }

part proofs/forecast

// What it takes to restore the last backup of `chain`.
pub data Restore { system: Size, disk: Size, chain: Span, minutes: Int }

pub data Night {
  disks: List<DiskNight>,   // one for each of the site's disks
  waiting: List<Size>,      // the systems that needed an early full, and got no backup
  diskless: List<Size>,     // the systems that got no backup, as none of their disks could be used
  restores: List<Restore>,  // one for each job
}

pub fn Night.sent_mb(self) -> Int {
  claim result == @disks.sum(disk => written_mb(disk.jobs))

  @disks.sum(disk => disk.jobs.sum(job => job.backup.megabytes))
}

// Each job has just one restore, and the restores are in one list, where the jobs are spread over
// the disks. So a system has a restore exactly when it got a backup.
pub fn Night.backs_up(self, system: Size) -> Bool {
  @restores.any(restore => restore.system == system)
}

pub spec fn is_untouched(disk: DiskNight) -> Bool {
  disk.deletions_before.is_empty() and disk.jobs.is_empty() and disk.deletions_after.is_empty()
}

pub spec fn evening_mb(disk: DiskNight) -> Int {
  disk.peak_mb - written_mb(disk.jobs) + freed_mb(disk.deletions_before)
}

pub spec fn morning_mb(disk: DiskNight) -> Int { disk.peak_mb - freed_mb(disk.deletions_after) }

// Each disk starts with its listed backups, and each later night with what the night before left.
pub spec fn use_adds_up(site: Site, nights: [Night]) -> Bool {
  (every night in nights { night.disks.size == site.disks.size }) and every at, night in nights {
    every index, disk in night.disks {
      evening_mb(disk)
        == if at == 0 {
          rules.listed_mb(site, index)
        } else {
          morning_mb(nights[at - 1].disks[index])
        }
    }
  }
}

pub fn follow(site: Site, cycles: [Cycle], night_count: Size) -> List<Night> {
  require cycles.size == site.systems.size
  claim result.size == night_count
  claim use_adds_up(site, result)
  claim every number, night in result {
    every index, disk in night.disks { is_usable(site, index, number) or is_untouched(disk) }
  }

  claim rules.hold_every_night(site, cycles, result)

  var drives = List.filled_by(site.disks.size, disk => first_drive(site, disk))
  var nights = List<Night>()
  for number in 0..night_count {
    invariant every index, drive in drives {
      held_mb(drive.shelves)
        == if number == 0 {
          rules.listed_mb(site, index)
        } else {
          morning_mb(nights[number - 1].disks[index])
        }
    }

    // Each shelf is just what carrying out the nights so far would leave.
    invariant all_mirror(site, drives, nights)

    // The lemmas below each give one of these rules for the new night.
    invariant rules.hold_every_night(site, cycles, nights)

    spec before = drives
    night = run_night(site, cycles, edit drives, number)
    proof night_keeps_mirrors(site, before, drives, nights, night)
    proof night_readies_disks(site, before, drives, nights, night)
    proof mirrors_follow_cycles(site, cycles, before, nights, night)
    proof jobs_fill_chains(site, cycles, nights, night)
    nights.push(night)
    proof mirrors_are_safe(site, drives, nights)
    proof mirrors_give_warnings(site, drives, nights, nights[number])
    proof mirrors_count_what_is_kept(site, drives, nights, nights[number])
    proof mirrors_free_space(site, drives, nights)
    proof mirrors_give_whole_chains(site, drives, nights, nights[number])
  }

  nights
}

fn first_drive(site: Site, disk: Size) -> Drive {
  claim result.shelves.size == site.systems.size
  claim held_mb(result.shelves) == rules.listed_mb(site, disk)
  claim every system, shelf in result.shelves {
    mirrors(shelf, listed_on(site, disk, system), [], system, site.systems[system].keep_days)
  }

  Drive(List.filled_by(site.systems.size, system => site.first_shelf(disk, system)))
}

fn run_night(site: Site, cycles: [Cycle], edit drives: List<Drive>, night: Int) -> Night {
  proved require has_all_shelves(site, drives) and cycles.size == site.systems.size
  claim all_step(site, old drives, drives, night, result.disks)
  claim is_as_chosen(site, cycles, old drives, night, result)
  claim rules.accounts_for_all(site, cycles, night, result)
  claim rules.restores_match_jobs(result)
  claim every restore in result.restores { reads_newest_chain(site, drives, restore) }

  spec before = drives
  (jobs, waiting) = choose_jobs(site, cycles, drives, night)
  disks = run_drives(site, edit drives, night, jobs)
  tonight = Night {
    disks,
    waiting,
    diskless: diskless_systems(site, cycles, night),
    restores: jobs.map(job => restore_after(site, drives, job)),
  }

  proof no_system_is_dropped(site, cycles, before, night, jobs, tonight)

  // The restores come from the same jobs that were shared out among the disks.
  proof no_restore_is_dropped(jobs, tonight)
  tonight
}

// Gives each disk its own jobs.
fn run_drives(site: Site, edit drives: List<Drive>, night: Int, jobs: [Job]) -> List<DiskNight> {
  proved require has_all_shelves(site, drives)
  proved require every system in 0..site.systems.size { job_count(jobs, system) <= 1 }
  proved require every job in jobs {
    job.backup.night == night
      and is_usable(site, job.disk, night)
      and can_run(drives[job.disk], job)
  }

  claim all_step(site, old drives, drives, night, result)
  claim is_shared_out(jobs, result)

  var disks = List<DiskNight>()
  for index in 0..drives.size {
    invariant disks.size == index and has_all_shelves(site, drives) and is_shared_out(jobs, disks)
    invariant every later in index..drives.size { drives[later] == (old drives)[later] }
    invariant every done, disk in disks {
      drive_steps(site, done, (old drives)[done], drives[done], night, disk)
    }

    disks.push(
      if site.can_use(index, night) {
        own_jobs = jobs.filter(job => job.disk == index)
        drives[index].run_night(site.systems, night, own_jobs, site.disks[index].delete_first)
      } else {
        drives[index].idle_night()
      }
    )

    // The disk's jobs are some of the night's, so no system has two.
    prove every system in 0..site.systems.size { job_count(disks[index].jobs, system) <= 1 }

    // The jobs find the drive as `run_night` says, or else as it was.
    spec before = (old drives)[index]
    spec after = drives[index]
    prove every ready: Drive {
      if is_usable(site, index, night)
          and goes_through(disks[index], before, ready, after)
          and (not deletes_first(site, index) or is_cleared(ready, site.systems, night)) {
        steps_through(site, index, before, ready, after, night, disks[index])
      }
    }

    prove is_usable(site, index, night)
      or steps_through(site, index, before, before, after, night, disks[index])
    prove drive_steps(site, index, (old drives)[index], drives[index], night, disks[index])
  }

  disks
}

fn diskless_systems(site: Site, cycles: [Cycle], night: Int) -> List<Size> {
  claim every system, cycle in cycles {
    result.has(system) == (leg_for(site, cycle, night) is none)
  }

  var systems = List<Size>()
  for system, cycle in cycles {
    if cycle.leg_on(site, night) is none { systems.push(system) }
  }

  systems
}

// Returns the night's jobs, and the systems that have to wait. Early fulls get only the room that
// the cycles leave in the window. The system that has gone longest without a backup is first, and
// then the largest, since it has the fewest chances.
fn choose_jobs(
  site: Site,
  cycles: [Cycle],
  drives: [Drive],
  night: Int,
) -> (List<Job>, List<Size>) {
  claim every system in result.1 { may_wait(site, cycles, drives, night, system) }
  claim every job in result.0 { is_wanted(site, cycles, drives, night, job) }
  claim every system, cycle in cycles {
    job_count(result.0, system) + result.1.count_of(system) == backups_due(site, cycle, night)
  }

  var jobs = List<Job>(), early_fulls = List<Job>()
  for system, cycle in cycles {
    invariant every job in early_fulls { may_wait(site, cycles, drives, night, job.system) }
    invariant every job in jobs { is_wanted(site, cycles, drives, night, job) }
    invariant every job in early_fulls { is_wanted(site, cycles, drives, night, job) }
    invariant every each in 0..cycles.size {
      job_count(jobs, each) + job_count(early_fulls, each)
        == if each < system { backups_due(site, cycles[each], night) } else { 0 }
    }

    leg = cycle.leg_on(site, night) else continue
    shelf = drives[leg.disk].shelves[system]
    job = Job {
      system,
      disk: leg.disk,
      backup: leg.next_backup(site.systems[system], shelf, night),
    }

    if leg.needs_early_full(shelf, night) { early_fulls.push(job) } else { jobs.push(job) }
  }

  early_fulls.sort_by(job => (last_backup_night(drives, job.system), -job.backup.megabytes))

  var room = site.window_mb(night) - jobs.sum(job => job.backup.megabytes)
  var waiting = List<Size>()
  for at, job in early_fulls {
    invariant every system, cycle in cycles {
      job_count(jobs, system) + waiting.count_of(system) + job_count(early_fulls[at..], system)
        == backups_due(site, cycle, night)
    }

    if job.backup.megabytes <= room {
      room -= job.backup.megabytes
      jobs.push(job)
    } else {
      waiting.push(job.system)
    }
  }

  (jobs.sorted_by(job => job.system), waiting.sorted())
}

// A system that has never had a backup has gone longer than any that has. Counting its wait from
// the start would send it down the queue whenever a plan is saved.
pub const never_backed_up = Int.min_value()

fn last_backup_night(drives: [Drive], system: Size) -> Int {
  drives.filter_map(drive => drive.shelves[system].history.last()?.night).max() else never_backed_up
}

spec fn reads_newest_chain(site: Site, drives: [Drive], restore: Restore) -> Bool {
  drives.get(restore.disk) is some(drive)
    and drive.shelves.get(restore.system) is some(shelf)
    and rules.counts_whole_chain(site, shelf.history, restore)
}

fn restore_after(site: Site, drives: [Drive], job: Job) -> Restore {
  claim result.system == job.system and result.disk == job.disk
  claim reads_newest_chain(site, drives, result)

  newest_restore(site, job.disk, job.system, drives[job.disk].shelves[job.system])
}

fn newest_restore(site: Site, disk: Size, system: Size, shelf: Shelf) -> Restore {
  claim result.system == system and result.disk == disk
  claim rules.counts_whole_chain(site, shelf.history, result)

  chain = shelf.newest_chain()
  Restore { system, disk, chain, minutes: site.restore_minutes(disk, chain.count, chain.megabytes) }
}

// What it takes to restore each of the system's listed backups.
pub fn listed_restores(site: Site, system: Size) -> List<Restore> {
  claim rules.are_listed_restores(site, system, result)

  var restores = List<Restore>()
  for disk in 0..site.disks.size { restores += listed_restores_on(site, disk, system) }
  restores
}

fn listed_restores_on(site: Site, disk: Size, system: Size) -> List<Restore> {
  claim result.size == listed_on(site, disk, system).size
  claim every at, restore in result { rules.restores_listed(site, disk, system, at, restore) }

  listed = site.first_shelf(disk, system).history
  var shelf = Shelf(), restores = List<Restore>()
  for backup in listed {
    shelf.add(backup)
    restores.push(newest_restore(site, disk, system, shelf))
  }

  restores
}
