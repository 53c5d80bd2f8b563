// What's on one disk, and how a night changes it.
import ./shelf { Backup, Shelf, Span, can_add }
import ./site { System }

pub data Job { system: Size, disk: Size, backup: Backup }
pub data Deletion { system: Size, span: Span }

// One night on one disk. The jobs come first, so `peak_mb` includes all that's then deleted.
pub data DiskNight { jobs: List<Job>, peak_mb: Int, deletions: List<Deletion> }

// It has a shelf for each system.
pub type Drive { pub readonly shelves: List<Shelf> }

pub spec fn held_mb(shelves: [Shelf]) -> Int { shelves.sum(shelf => shelf.used_mb) }
pub spec fn written_mb(jobs: [Job]) -> Int { jobs.sum(job => job.backup.megabytes) }
pub spec fn freed_mb(deletions: [Deletion]) -> Int { deletions.sum(each => each.span.megabytes) }

pub spec fn job_count(jobs: [Job], system: Int) -> Int { jobs.count(job => job.system == system) }

pub spec fn can_run(drive: Drive, job: Job) -> Bool {
  drive.shelves.get(job.system) is some(shelf) and can_add(shelf, job.backup)
}

pub fn Drive.new(system_count: Size) -> Drive {
  claim held_mb(result.shelves) == 0

  Drive { shelves: List.filled(system_count, Shelf()) }
}

fn Drive.used_mb(self) -> Int { @shelves.sum(shelf => shelf.used_mb) }

// A night on which the disk isn't touched.
pub fn Drive.idle_night(self) -> DiskNight {
  DiskNight { jobs: [], peak_mb: @used_mb(), deletions: [] }
}

// Writes the night's backups, and only then deletes what has expired.
pub fn Drive.run_night(edit self, systems: [System], night: Int, jobs: [Job]) -> DiskNight {
  proved require every job in jobs { can_run(self, job) }
  claim result.jobs == jobs
  claim result.peak_mb == held_mb(old @shelves) + written_mb(jobs)
  claim held_mb(@shelves) == result.peak_mb - freed_mb(result.deletions)
  claim @shelves.size == (old @shelves).size
  claim every index, shelf in @shelves {
    every at in (old @shelves)[index].deleted..shelf.deleted {
      night - shelf.history[at].night >= systems[index].keep_days
    }
  }

  for at, job in jobs {
    invariant held_mb(@shelves) == held_mb(old @shelves) + written_mb(jobs[..at])

    @shelves[job.system].add(job.backup)
  }

  peak_mb = @used_mb()
  var deletions = List<Deletion>()
  for index, system in systems {
    if @shelves[index].prune(night, system.keep_days) is some(span) {
      deletions.push(Deletion { system: index, span })
    }
  }

  DiskNight { jobs, peak_mb, deletions }
}
