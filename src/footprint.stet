// What one system's cycle costs, worked out without the other systems, so that the search can
// change one cycle and keep the rest.
//
// Only early fulls depend on the others. In a new footprint each is made at its first chance and
// takes none of the window, since a real one only gets spare room. So that's never less than the
// truth, but it may count a whole full that's never made. `with_waits` makes it exact.
import ./calendar { Calendar }
import ./cycle { Cycle }
import ./site { Site, System }

// A night on which a system has a disk to use. `megabytes` is its job if it has never had to wait.
pub data Turn { disk: Size, is_full_due: Bool, megabytes: Int }

pub data Footprint {
  cycle: Cycle,
  waits: List<Int>,                // by disk: how many turns go by before its first backup there
  turns: List<Turn?>,              // by night
  sent_mb: List<Int>,              // by night
  peak_mb: List<List<Int>>,        // by disk, and then by night
  worst_restore_minutes: Int = 0,  // of new backups, since no cycle can change a listed one
  first_missed_goal: Int? = none,
  nights_at_risk: Int = 0,  // those that have a backup only if an early full finds room
}

pub fn Footprint.new(
  site: Site,
  calendar: Calendar,
  index: Size,
  cycle: Cycle,
  horizon: Size,
) -> Footprint {
  follow(site, calendar, index, cycle, horizon, List.filled(site.disks.size, 0))
}

// The same cycle's footprint, if the system has to wait this long for room for its first fulls.
pub fn Footprint.with_waits(
  self,
  site: Site,
  calendar: Calendar,
  index: Size,
  waits: [Int],
) -> Footprint {
  // The turns stay as they are, since other waits may have to be worked out from them.
  Footprint { ..follow(site, calendar, index, @cycle, @turns.size, waits), turns: @turns }
}

fn follow(
  site: Site,
  calendar: Calendar,
  index: Size,
  cycle: Cycle,
  horizon: Size,
  waits: [Int],
) -> Footprint {
  system = site.systems[index]
  zeros = List.filled(horizon, 0)
  var footprint = Footprint {
    cycle,
    waits,
    turns: List.filled(horizon, none),
    sent_mb: zeros,
    peak_mb: List.filled(site.disks.size, zeros),
  }

  var shelves = List.filled_by(site.disks.size, disk => site.first_shelf(disk, index))
  var waits_left = copy waits
  has_listed = site.disks.map(disk => disk.lists_backup_of(index))
  deleting_first = site.disks_that_delete_first()
  for night in 0..horizon {
    for disk in deleting_first {
      if calendar.can_use(disk, night) { _ = shelves[disk].prune(night, system.keep_days) }
    }

    if cycle.legs.first_where(leg => calendar.can_use(leg.disk, night)) is some(leg) {
      if not leg.has_begun(night) and not has_listed[leg.disk] { footprint.nights_at_risk += 1 }
      if waits_left[leg.disk] > 0 {
        waits_left[leg.disk] -= 1
      } else {
        edit shelf = shelves[leg.disk]
        backup = leg.next_backup(system, shelf, night)
        is_early = leg.needs_early_full(shelf, night)
        is_full_due = backup.kind == :full and not is_early
        footprint.turns[night] = Turn { disk: leg.disk, is_full_due, megabytes: backup.megabytes }
        if not is_early { footprint.sent_mb[night] = backup.megabytes }
        shelf.add(backup)

        chain = shelf.newest_chain()
        footprint.count_restore(
          system,
          night,
          site.restore_minutes(leg.disk, chain.count, chain.megabytes),
        )
      }
    }

    for disk in 0..shelves.size {
      footprint.peak_mb[disk][night] = shelves[disk].used_mb
      if calendar.can_use(disk, night) { _ = shelves[disk].prune(night, system.keep_days) }
    }
  }

  footprint
}

fn Footprint.count_restore(edit self, system: System, night: Int, minutes: Int) {
  @worst_restore_minutes = max(@worst_restore_minutes, minutes)
  if @first_missed_goal is none and not system.meets_goal(minutes) { @first_missed_goal = night }
}
