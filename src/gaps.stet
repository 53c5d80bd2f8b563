// Works out from the footprints how long each system waits, and goes without a backup. No footprint
// can say that alone, since early fulls compete for the room that the cycles leave. They're given
// it here as they are in the forecast, which is far too slow for the search.
import ./footprint { Footprint }
import ./forecast { never_backed_up }
import ./site { Site }

// The nights on which a system has gone without a backup for longer than its limit.
pub data Overdue {
  first_night: Int? = none,
  avoidable_nights: Int = 0,  // those that it wouldn't have if it never waited for a full
}

// What the queue for early fulls comes to for one system.
pub data Delays {
  waits: List<Int>,  // by disk: how many turns go by before its first backup there
  overdue: Overdue = Overdue {},
}

type Tracker {
  has_full: List<Bool>,  // by disk
  last_backup_night: Int,
  gap: Int,
  nights_diskless: Int,  // in a row
  limit: Int,
  delays: Delays,
}

type EarlyFull { system: Size, disk: Size, megabytes: Int }

// `window_mb` is by night.
pub fn delays(site: Site, footprints: [Footprint], window_mb: [Int]) -> List<Delays> {
  var trackers = List.filled_by(footprints.size, system => Tracker(site, system, window_mb.size))
  var early_fulls = List<EarlyFull>()
  for night, window in window_mb {
    var room = window
    for system, footprint in footprints {
      edit tracker = trackers[system]
      tracker.gap += 1
      tracker.nights_diskless += 1
      turn = footprint.turns[night] else continue
      tracker.nights_diskless = 0
      if turn.is_full_due or tracker.has_full[turn.disk] {
        room -= turn.megabytes
        tracker.back_up(turn.disk, night)
      } else {
        megabytes = site.systems[system].full_mb(night)
        early_fulls.push(EarlyFull { system, disk: turn.disk, megabytes })
      }
    }

    early_fulls.sort_by(full => (trackers[full.system].last_backup_night, -full.megabytes))
    for full in early_fulls {
      if full.megabytes <= room {
        room -= full.megabytes
        trackers[full.system].back_up(full.disk, night)
      } else {
        trackers[full.system].delays.waits[full.disk] += 1
      }
    }

    early_fulls.clear()
    for edit tracker in trackers { tracker.end_night(night) }
  }

  trackers.map(tracker => tracker.delays)
}

fn Tracker.new(site: Site, index: Size, horizon: Size) -> Tracker {
  system = site.systems[index]
  newest = site.newest_listed_night(index)
  gap = -1 - (newest else -1)

  // A given cycle may have no full due. Waiting for the whole plan then fails it, whatever the
  // limit.
  may_get_none = system.given_cycle is not none and newest is none
  Tracker {
    has_full: site.disks.map(disk => disk.lists_backup_of(index)),
    last_backup_night: newest else never_backed_up,
    gap,
    nights_diskless: gap,
    limit: if may_get_none {
      min(system.max_gap_nights, horizon - 1)
    } else {
      system.max_gap_nights
    },
    delays: Delays { waits: List.filled(site.disks.size, 0) },
  }
}

fn Tracker.back_up(edit self, disk: Size, night: Int) {
  @last_backup_night = night
  @has_full[disk] = true
  @gap = 0
}

fn Tracker.end_night(edit self, night: Int) {
  if @gap <= @limit { return }
  edit overdue = @delays.overdue
  if overdue.first_night is none { overdue.first_night = night }
  if @nights_diskless <= @limit { overdue.avoidable_nights += 1 }
}
