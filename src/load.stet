// Adds up the systems' footprints, and scores the total against the site's limits.
import ./calendar { Calendar }
import ./footprint { Footprint }
import ./full_queue { Delays }
import ./site { Site }

// Lower is better in every field. The floats only guide the search, and decide no rule.
pub data Score {
  nights_unmet: Int,        // from the first overflow, missed goal or overdue night to the horizon
  nights_unscheduled: Int,  // from the first overflow to the horizon
  goals_missed: Int,        // restore goals and gap limits
  excess: F64,              // how far limits are exceeded, as shares of those limits
  strain: F64,              // how little room is left below them
}

pub type Load {
  pub readonly footprints: List<Footprint>,
  window_mb: List<Int>,
  sent_mb: List<Int>,
  peak_mb: List<List<Int>>,
}

pub fn Load.new(site: Site, footprints: [Footprint], horizon: Size) -> Load {
  zeros = List.filled(horizon, 0)
  var load = Load {
    footprints,
    window_mb: List.filled_by(horizon, night => site.window_mb(night)),
    sent_mb: zeros,
    peak_mb: List.filled(site.disks.size, zeros),
  }

  for system in 0..footprints.size { load.count(system, 1) }

  load
}

// Returns the footprint that the system had before.
pub fn Load.exchange(edit self, system: Size, take footprint: Footprint) -> Footprint {
  @count(system, -1)
  previous = replace(edit @footprints[system], footprint)
  @count(system, 1)
  previous
}

fn Load.count(edit self, system: Size, sign: Int) {
  for night, sent in @footprints[system].usage.sent_mb { @sent_mb[night] += sign * sent }

  for disk, peaks in @footprints[system].usage.peak_mb {
    for night, peak in peaks { @peak_mb[disk][night] += sign * peak }
  }
}

// What the queue for early fulls comes to for each system.
pub fn Load.delays(self, site: Site) -> List<Delays> {
  full_queue.play_out(site, @footprints, @window_mb)
}

// Gives each footprint the waits that the others leave it. Returns how many of them that changed.
pub fn Load.set_waits(edit self, site: Site, calendar: Calendar, delays: [Delays]) -> Int {
  var changed = 0
  for system, own in delays {
    if own.waits != @footprints[system].usage.waits {
      @count(system, -1)
      @footprints[system].set_waits(site, calendar, own.waits)
      @count(system, 1)
      changed += 1
    }
  }

  changed
}

// The gap limits only count if it's given the systems' delays.
pub fn Load.score(self, site: Site, delays: [Delays] = []) -> Score {
  var score = Score {
    nights_unmet: 0,
    nights_unscheduled: 0,
    goals_missed: 0,
    excess: 0,
    strain: 0,
  }

  @score_windows(edit score)
  @score_disks(site, edit score)
  @score_systems(site, edit score)
  @score_gaps(delays, edit score)
  score.nights_unmet = max(score.nights_unmet, score.nights_unscheduled)
  score
}

fn Load.horizon(self) -> Int { @sent_mb.size }

// A week of nights weighs as much as one disk.
fn Load.night_weight(self) -> F64 { 7.0 / F64(@horizon()) }

fn Load.score_windows(self, edit score: Score) {
  weight = @night_weight()
  for night, sent in @sent_mb {
    score.add_excess(sent, @window_mb[night], weight)
    score.add_strain(sent, @window_mb[night], weight)
    if sent > @window_mb[night] { score.stop_short(@horizon() - night) }
  }
}

fn Load.score_disks(self, site: Site, edit score: Score) {
  for index, disk in site.disks {
    peaks = @peak_mb[index]
    highest = peaks.max() else panic("the horizon has a night")
    score.add_excess(highest, disk.capacity_mb, 1)
    score.add_strain(highest, disk.capacity_mb, 1)
    if peaks.find_where(peak => peak > disk.capacity_mb) is some(night) {
      score.stop_short(@horizon() - night)
    }
  }
}

// Each missed goal weighs as much as a disk. In strain, all the systems together do.
fn Load.score_systems(self, site: Site, edit score: Score) {
  weight = 1.0 / F64(@footprints.size)
  for index, footprint in @footprints {
    // The search can't mend what a given cycle does to its own system.
    if site.systems[index].given_cycle is not none { continue }

    goal = site.systems[index].restore_goal_minutes
    score.add_excess(footprint.usage.worst_restore_minutes, goal, 1)
    score.add_strain(footprint.usage.worst_restore_minutes, goal, weight)
    score.strain += weight * F64(footprint.nights_at_risk) / worrying_nights_at_risk
    if footprint.usage.first_missed_goal is some(night) { score.miss_goal(@horizon() - night) }
  }
}

// An overdue night that no cycles could avoid adds no excess.
fn Load.score_gaps(self, delays: [Delays], edit score: Score) {
  for own in delays {
    if own.overdue.first_night is some(night) { score.miss_goal(@horizon() - night) }
    score.excess += @night_weight() * F64(own.overdue.avoidable_nights)
  }
}

// Being at risk for this many nights is as bad as a restore that only just meets its goal.
const worrying_nights_at_risk = 28.0

// A window can be 0 MB, and is then taken as 1 MB, so that the share is still a number.
fn share(amount: Int, limit: Int) -> F64 { F64(amount) / F64(max(limit, 1)) }

fn Score.add_excess(edit self, used: Int, limit: Int, weight: F64) {
  if used > limit { @excess += weight * share(used - limit, limit) }
}

// The strain rises steeply, so an even spread scores better than a peak.
fn Score.add_strain(edit self, used: Int, limit: Int, weight: F64) {
  @strain += weight * share(used, limit).powi(4)
}

fn Score.miss_goal(edit self, nights: Int) {
  @goals_missed += 1
  @nights_unmet = max(@nights_unmet, nights)
}

fn Score.stop_short(edit self, nights: Int) {
  @nights_unscheduled = max(@nights_unscheduled, nights)
}
