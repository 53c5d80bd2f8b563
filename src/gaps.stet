// Works out from the footprints how long each system goes without a backup. No footprint can say
// that alone, since early fulls compete for the room that the cycles leave. They're given it here
// as they are in the forecast, which is far too slow for the search.
import ./footprint { Footprint }
import ./site { Site }

// The nights on which a system has gone without a backup for longer than its limit.
pub data Overdue {
  first_night: Int? = none,
  avoidable_nights: Int = 0,  // those that it wouldn't have if it never waited for a full
}

type Tracker {
  has_full: List<Bool>,  // by disk
  gap: Int = 0,
  nights_diskless: Int = 0,  // in a row
  overdue: Overdue = Overdue {},
}

type EarlyFull { system: Size, disk: Size, megabytes: Int }

// `sent_mb` is the footprints' total. It and `window_mb` are by night.
pub fn overdue(
  site: Site,
  footprints: [Footprint],
  window_mb: [Int],
  sent_mb: [Int],
) -> List<Overdue> {
  var trackers =
    List.filled(footprints.size, Tracker { has_full: List.filled(site.disks.size, false) })
  var early_fulls = List<EarlyFull>()
  for night, sent in sent_mb {
    var room = window_mb[night] - sent
    for system, footprint in footprints {
      edit tracker = trackers[system]
      tracker.gap += 1
      tracker.nights_diskless += 1
      turn = footprint.turns[night] else continue
      tracker.nights_diskless = 0
      if turn.is_full_due or tracker.has_full[turn.disk] {
        tracker.back_up(turn.disk)
      } else {
        room += footprint.sent_mb[night]  // It can't send the incremental that was counted.
        megabytes = site.systems[system].full_mb(night)
        early_fulls.push(EarlyFull { system, disk: turn.disk, megabytes })
      }
    }

    early_fulls.sort_by(full => (-trackers[full.system].gap, -full.megabytes))
    for full in early_fulls {
      if full.megabytes <= room {
        room -= full.megabytes
        trackers[full.system].back_up(full.disk)
      }
    }

    early_fulls.clear()
    for index, system in site.systems { trackers[index].end_night(night, system.max_gap_nights) }
  }

  trackers.map(tracker => tracker.overdue)
}

fn Tracker.back_up(edit self, disk: Size) {
  @has_full[disk] = true
  @gap = 0
}

fn Tracker.end_night(edit self, night: Int, limit: Int) {
  if @gap <= limit { return }
  if @overdue.first_night is none { @overdue.first_night = night }
  if @nights_diskless <= limit { @overdue.avoidable_nights += 1 }
}
