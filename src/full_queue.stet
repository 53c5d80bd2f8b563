// Plays out the queue for early fulls, from the footprints. That says how long each system waits
// for its first backup on each disk, and whether it goes over its gap limit. No footprint can say
// that alone, since early fulls compete for the room that the cycles leave. They're given it here
// as they are in the forecast, which is far too slow for the search.
import ./footprint { Footprint }
import ./forecast { never_backed_up }
import ./site { Site }

// The nights on which a system has gone without a backup for longer than it may.
pub data Overdue {
  first_night: Int? = none,
  avoidable_nights: Int = 0,  // those that it wouldn't have if it never waited for a full
}

// What the queue comes to for one system.
pub data Delays {
  waits: List<Int>,  // by disk: how many turns go by before its first backup there
  overdue: Overdue = Overdue {},
}

// Where one system stands, as the nights go by.
type Tracker {
  has_full: List<Bool>,  // by disk
  last_backup_night: Int,
  gap: Int,
  nights_diskless: Int,  // in a row
  gap_limit: Int,
  delays: Delays,
}

type EarlyFull { system: Size, disk: Size, megabytes: Int }

// `window_mb` is by night.
pub fn play_out(site: Site, footprints: [Footprint], window_mb: [Int]) -> List<Delays> {
  var trackers = List.filled_by(footprints.size, system => Tracker(site, system))
  var queue = List<EarlyFull>()
  for night, window in window_mb {
    var room = window
    for system, footprint in footprints {
      edit tracker = trackers[system]
      tracker.gap += 1
      tracker.nights_diskless += 1
      disk = footprint.route.disks[night] else continue
      tracker.nights_diskless = 0
      if tracker.has_full[disk] or footprint.route.is_full_due(disk, night) {
        room -= footprint.asked_mb[night]
        tracker.back_up(disk, night)
      } else {
        megabytes = site.systems[system].full_mb(night)
        queue.push(EarlyFull { system, disk, megabytes })
      }
    }

    if not queue.is_empty() { serve(edit queue, edit trackers, night, room) }
    for edit tracker in trackers { tracker.check_gap(night) }
  }

  // A given cycle may have no full due, so that its system can wait for the whole plan.
  for index, system in site.systems {
    if system.given_cycle is not none { trackers[index].check_has_backup(window_mb.size) }
  }

  trackers.map(tracker => tracker.delays)
}

// Empties tonight's queue. Each early full is made if there's still room, and otherwise waits.
fn serve(edit queue: List<EarlyFull>, edit trackers: List<Tracker>, night: Int, take room: Int) {
  queue.sort_by(full => (trackers[full.system].last_backup_night, -full.megabytes))
  for full in queue {
    if full.megabytes <= room {
      room -= full.megabytes
      trackers[full.system].back_up(full.disk, night)
    } else {
      trackers[full.system].delays.waits[full.disk] += 1
    }
  }

  queue.clear()
}

fn Tracker.new(site: Site, system: Size) -> Tracker {
  gap_before_start = -site.first_gap_night(system)
  Tracker {
    has_full: site.disks.map(disk => disk.lists_backup_of(system)),
    last_backup_night: site.newest_listed_night(system) else never_backed_up,
    gap: gap_before_start,
    nights_diskless: gap_before_start,
    gap_limit: site.systems[system].max_gap_nights,
    delays: Delays { waits: List.filled(site.disks.size, 0) },
  }
}

fn Tracker.back_up(edit self, disk: Size, night: Int) {
  @last_backup_night = night
  @has_full[disk] = true
  @gap = 0
}

fn Tracker.check_gap(edit self, night: Int) {
  if @gap > @gap_limit {
    @delays.overdue.add(night, is_avoidable: @nights_diskless <= @gap_limit)
  }
}

// A system that ends with no backup at all fails the plan, even if its gap limit allows for that
// many nights. So it's overdue on the last night, unless it was already.
fn Tracker.check_has_backup(edit self, horizon: Size) {
  if @last_backup_night == never_backed_up and @delays.overdue.first_night is none {
    @delays.overdue.add(horizon - 1, is_avoidable: @nights_diskless < horizon)
  }
}

fn Overdue.add(edit self, night: Int, is_avoidable: Bool) {
  if @first_night is none { @first_night = night }
  if is_avoidable { @avoidable_nights += 1 }
}
