// What one system's cycle costs, worked out without the other systems, so that the search can
// change one cycle and keep the rest.
//
// Only early fulls depend on the others. In a new footprint each is made at its first chance and
// takes none of the window, since a real one only gets spare room. So that's never less than the
// truth, but it may count a whole full that's never made. `set_waits` makes it exact.
import ./calendar { Calendar }
import ./cycle { Cycle, Leg }
import ./shelf { Shelf }
import ./site { Site, System }

// Only `usage` counts the system's waits. They're worked out from the other fields, which never
// change.
pub data Footprint {
  route: Route,
  asked_mb: List<Int>,  // by night: what it sends if it never has to wait
  nights_at_risk: Int,  // those that have a backup only if an early full finds room
  usage: Usage,
}

// Where a system's cycle takes it. A disk's *turns* are the nights on which the system uses it.
pub data Route {
  system: Size,
  cycle: Cycle,
  disks: List<Size?>,  // by night: whose turn it is
}

// What a system's backups come to, given its waits.
pub data Usage {
  waits: List<Int>,                // by disk: how many turns go by before its first backup there
  sent_mb: List<Int>,              // by night
  peak_mb: List<List<Int>>,        // by disk, and then by night
  worst_restore_minutes: Int = 0,  // of new backups, since no cycle can change a listed one
  first_missed_goal: Int? = none,
}

// The footprint of a system that never has to wait.
pub fn Footprint.new(
  site: Site,
  calendar: Calendar,
  system: Size,
  cycle: Cycle,
  horizon: Size,
) -> Footprint {
  route = Route(calendar, system, cycle, horizon)
  usage = Usage(site, calendar, route, List.filled(site.disks.size, 0))
  Footprint { asked_mb: usage.sent_mb, nights_at_risk: route.nights_at_risk(site), route, usage }
}

pub fn Footprint.set_waits(edit self, site: Site, calendar: Calendar, waits: [Int]) {
  @usage = Usage(site, calendar, @route, waits)
}

fn Route.new(calendar: Calendar, system: Size, cycle: Cycle, horizon: Size) -> Route {
  disks = List.filled_by(horizon, night => {
    cycle.legs.first_where(leg => calendar.can_use(leg.disk, night))?.disk
  })

  Route { system, cycle, disks }
}

fn Route.leg_for(self, disk: Size) -> Leg? { @cycle.legs.first_where(leg => leg.disk == disk) }

pub fn Route.is_full_due(self, disk: Size, night: Int) -> Bool {
  @leg_for(disk) is some(leg) and leg.is_full_due(night)
}

// The turns before each disk's first full, unless it lists a chain for them to build on.
fn Route.nights_at_risk(self, site: Site) -> Int {
  @cycle.legs.sum(leg => {
    if site.disks[leg.disk].lists_backup_of(@system) { return 0 }

    before_full = @disks.first_items(max(leg.first_full else @disks.size, 0))
    before_full.count(disk => disk == leg.disk)
  })
}

// The first night that's left once this many of the disk's turns have gone by.
fn Route.end_of_wait(self, disk: Size, turns: Int) -> Int {
  var night = 0, turns_left = turns
  while turns_left > 0 {
    if @disks[night] == disk { turns_left -= 1 }
    night += 1
  }

  night
}

// No chain crosses from one disk to another, so each disk is worked out by itself.
fn Usage.new(site: Site, calendar: Calendar, route: Route, waits: [Int]) -> Usage {
  var usage = Usage { waits, sent_mb: List.filled(route.disks.size, 0), peak_mb: [] }
  for disk in 0..site.disks.size { usage.add_disk(site, calendar, route, disk) }
  usage
}

fn Usage.add_disk(edit self, site: Site, calendar: Calendar, route: Route, disk: Size) {
  keep_days = site.systems[route.system].keep_days
  leg = route.leg_for(disk)
  end_of_wait = route.end_of_wait(disk, @waits[disk])
  var shelf = site.first_shelf(disk, route.system), peaks = List.filled(route.disks.size, 0)
  for night, tonight in route.disks {
    can_use = calendar.can_use(disk, night)
    if can_use and site.disks[disk].delete_first { _ = shelf.prune(night, keep_days) }
    if tonight == disk and night >= end_of_wait and leg is some(own) {
      @add_job(site, route.system, own, edit shelf, night)
    }

    peaks[night] = shelf.used_mb
    if can_use { _ = shelf.prune(night, keep_days) }
  }

  @peak_mb.push(peaks)
}

fn Usage.add_job(edit self, site: Site, system: Size, leg: Leg, edit shelf: Shelf, night: Int) {
  backup = leg.next_backup(site.systems[system], shelf, night)
  if not leg.needs_early_full(shelf, night) { @sent_mb[night] = backup.megabytes }
  shelf.add(backup)

  chain = shelf.newest_chain()
  @add_restore(
    site.systems[system],
    night,
    site.restore_minutes(leg.disk, chain.count, chain.megabytes),
  )
}

fn Usage.add_restore(edit self, system: System, night: Int, minutes: Int) {
  @worst_restore_minutes = max(@worst_restore_minutes, minutes)
  if not system.meets_goal(minutes) {
    @first_missed_goal = min(@first_missed_goal else night, night)
  }
}
