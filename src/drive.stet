// What's on one disk, and how a night changes it.
import ./shelf { Backup, Shelf, Span, can_add, is_pruned, is_span_of }
import ./site { System }

pub data Job { system: Size, disk: Size, backup: Backup }

pub data Deletion {
  system: Size,
  span: Span,
  needs_tonights_full: Bool,  // whether that's the system's only backup that it leaves on the disk
}

// One night on one disk, in the order that it happens.
pub data DiskNight {
  deletions_before: List<Deletion>,
  jobs: List<Job>,
  peak_mb: Int,  // what the disk holds once the jobs are written
  deletions_after: List<Deletion>,
}

// It has a shelf for each system.
pub type Drive { pub readonly shelves: List<Shelf> }

pub spec fn held_mb(shelves: [Shelf]) -> Int { shelves.sum(shelf => shelf.used_mb) }
pub spec fn written_mb(jobs: [Job]) -> Int { jobs.sum(job => job.backup.megabytes) }
pub spec fn freed_mb(deletions: [Deletion]) -> Int { deletions.sum(each => each.span.megabytes) }

pub spec fn job_count(jobs: [Job], system: Int) -> Int { jobs.count(job => job.system == system) }

pub spec fn backups_of(jobs: [Job], system: Int) -> [Backup] {
  jobs.filter(job => job.system == system).map(job => job.backup)
}

// The deletions list all that one system's shelf lost, and nothing else about that system.
pub spec fn lists_deletions(
  deletions: [Deletion],
  system: Int,
  before: Shelf,
  after: Shelf,
) -> Bool {
  (after.deleted == before.deleted or any each in deletions { each.system == system })
    and every each in deletions {
      each.system != system or is_span_of(each.span, after.history, before.deleted, after.deleted)
    }
}

// Each deletion says whether the oldest backup that it has left is tonight's.
pub spec fn are_marked(deletions: [Deletion], shelves: [Shelf], night: Int) -> Bool {
  every each in deletions {
    shelves.get(each.system) is some(shelf)
      and shelf.history.get(shelf.deleted) is some(oldest)
      and each.needs_tonights_full == (oldest.night == night)
  }
}

// The night lists all that happened to one system's shelf, and nothing else about that system.
// `ready` is the shelf as the jobs find it.
pub spec fn lists_change(
  night: DiskNight,
  system: Int,
  before: Shelf,
  ready: Shelf,
  after: Shelf,
) -> Bool {
  ready.history == before.history
    and lists_deletions(night.deletions_before, system, before, ready)
    and after.history == ready.history + backups_of(night.jobs, system)
    and lists_deletions(night.deletions_after, system, ready, after)
}

// The night takes the drive from `before` to `after`, and its jobs find it as `ready`.
pub spec fn goes_through(night: DiskNight, before: Drive, ready: Drive, after: Drive) -> Bool {
  before.shelves.size == ready.shelves.size == after.shelves.size
    and night.peak_mb == held_mb(ready.shelves) + written_mb(night.jobs)
    and every system, shelf in ready.shelves {
      lists_change(night, system, before.shelves[system], shelf, after.shelves[system])
    }
}

// Nothing more can be deleted on this night.
pub spec fn is_cleared(drive: Drive, systems: [System], night: Int) -> Bool {
  every index, system in systems {
    drive.shelves.get(index) is some(shelf)
      and is_pruned(shelf.history, shelf.deleted, night, system.keep_days)
  }
}

pub spec fn can_run(drive: Drive, job: Job) -> Bool {
  drive.shelves.get(job.system) is some(shelf) and can_add(shelf, job.backup)
}

pub fn Drive.new(take shelves: List<Shelf>) -> Drive { Drive { shelves } }

fn Drive.used_mb(self) -> Int { @shelves.sum(shelf => shelf.used_mb) }

// A night on which the disk isn't touched.
pub fn Drive.idle_night(self) -> DiskNight {
  DiskNight { deletions_before: [], jobs: [], peak_mb: @used_mb(), deletions_after: [] }
}

// Writes the night's backups, and deletes what has expired. Even with `delete_first`, a chain that
// one of these jobs replaces goes after them, since until then it has the system's newest backup.
pub fn Drive.run_night(
  edit self,
  systems: [System],
  night: Int,
  jobs: [Job],
  delete_first: Bool,
) -> DiskNight {
  proved require every job in jobs { can_run(self, job) }
  claim result.jobs == jobs
  claim delete_first or result.deletions_before.is_empty()
  claim result.peak_mb
    == held_mb(old @shelves) - freed_mb(result.deletions_before) + written_mb(jobs)
  claim held_mb(@shelves) == result.peak_mb - freed_mb(result.deletions_after)
  claim @shelves.size == (old @shelves).size
  claim any ready: Drive {
    goes_through(result, old self, ready, self)
      and (not delete_first or is_cleared(ready, systems, night))
  }

  claim every index, shelf in @shelves {
    every at in (old @shelves)[index].deleted..shelf.deleted {
      night - shelf.history[at].night >= systems[index].keep_days
    }
  }

  claim is_cleared(self, systems, night)
  claim are_marked(result.deletions_after, @shelves, night)

  deletions_before = if delete_first { @delete_expired(systems, night) } else { [] }
  @write(jobs)
  peak_mb = @used_mb()
  deletions_after = @delete_expired(systems, night)
  DiskNight { deletions_before, jobs, peak_mb, deletions_after }
}

fn Drive.write(edit self, jobs: [Job]) {
  proved require every job in jobs { can_run(self, job) }
  claim @shelves.size == (old @shelves).size
  claim held_mb(@shelves) == held_mb(old @shelves) + written_mb(jobs)
  claim every index, shelf in @shelves {
    shelf.history == (old @shelves)[index].history + backups_of(jobs, index)
      and shelf.deleted == (old @shelves)[index].deleted
  }

  for at, job in jobs {
    invariant held_mb(@shelves) == held_mb(old @shelves) + written_mb(jobs[..at])
    invariant every index, shelf in @shelves {
      shelf.history == (old @shelves)[index].history + backups_of(jobs[..at], index)
        and shelf.deleted == (old @shelves)[index].deleted
    }

    @shelves[job.system].add(job.backup)
  }
}

fn Drive.delete_expired(edit self, systems: [System], night: Int) -> List<Deletion> {
  claim @shelves.size == (old @shelves).size
  claim held_mb(@shelves) == held_mb(old @shelves) - freed_mb(result)
  claim every index, shelf in @shelves {
    shelf.history == (old @shelves)[index].history
      and lists_deletions(result, index, (old @shelves)[index], shelf)
  }

  claim every index, shelf in @shelves {
    every at in (old @shelves)[index].deleted..shelf.deleted {
      night - shelf.history[at].night >= systems[index].keep_days
    }
  }

  claim is_cleared(self, systems, night)
  claim are_marked(result, @shelves, night)

  var deletions = List<Deletion>()
  for index, system in systems {
    invariant every at in index..@shelves.size { @shelves[at] == (old @shelves)[at] }
    invariant every at, shelf in @shelves {
      shelf.deleted == (old @shelves)[at].deleted or any each in deletions { each.system == at }
    }

    invariant every each in deletions {
      each.system < index
        and each.system < @shelves.size
        and is_span_of(
          each.span,
          (old @shelves)[each.system].history,
          (old @shelves)[each.system].deleted,
          @shelves[each.system].deleted,
        )
    }

    if @shelves[index].prune(night, system.keep_days) is some(span) {
      needs_tonights_full = @shelves[index].oldest_kept().night == night
      deletions.push(Deletion { system: index, span, needs_tonights_full })
    }
  }

  deletions
}
