import random
import ./calendar { Calendar }
import ./footprint { footprints_of }
import ./forecast
import ./plan
import ./samples { disk, fulls_from, mail, office, random_cycles, random_site }
import ./scoring { Scoring }
import ./site { Disk, System }

// Four weeks of systems that each have a full every week, from these nights.
fn load_with_fulls_from(site: Site, nights: [Int]) -> Load {
  Load(site, footprints_of(site, nights.map(night => fulls_from(night)), 28), 28)
}

test "two fulls on one night overflow, until one is moved" {
  site = office([mail(), mail()], [disk("A")])
  var load = load_with_fulls_from(site, [3, 3])
  expect load.score(site).nights_unscheduled == 25 and load.score(site).excess > 0

  expect load.exchange(1, Footprint(site, Calendar(site), 1, fulls_from(4), 28))
    == Footprint(site, Calendar(site), 1, fulls_from(3), 28)
  expect load.score(site).nights_unmet == 0 and load.score(site).excess == 0
  expect load == load_with_fulls_from(site, [3, 4])
}

test "staggered fulls score better even where both would fit" {
  site = Site { ..office([mail(), mail()], [disk("A")]), windows: [40; 7] }
  together = load_with_fulls_from(site, [3, 3]).score(site)
  apart = load_with_fulls_from(site, [3, 4]).score(site)
  expect together.nights_unmet == 0 and apart.strain < together.strain
}

test "a full disk stops the schedule" {
  site = office([mail()], [Disk { ..disk("A"), capacity_mb: 2000 }])
  expect load_with_fulls_from(site, [0]).score(site).nights_unscheduled == 21
}

test "a missed goal counts without stopping the schedule" {
  site = office([System { ..mail(), restore_goal_minutes: 17 }], [disk("A")])
  score = load_with_fulls_from(site, [0]).score(site)
  expect score.goals_missed == 1 and score.nights_unmet == 25 and score.nights_unscheduled == 0
}

test "the exact score doesn't count an early full that finds no room" {
  // Only Saturday's window is long enough, and the disk has room for just one full.
  site = Site {
    ..office([mail()], [Disk { ..disk("A"), capacity_mb: 1500 }]),
    windows: [5, 5, 5, 5, 5, 20, 5],
  }

  var load = Load(site, footprints_of(site, [fulls_from(5, period: 28)], 28), 28)
  expect load.score(site).excess > 0
  (score, reworked) = Scoring.exact.score(site, Calendar(site), edit load)
  expect score.excess == 0 and load.footprints[0].usage.waits == [5] and reworked == 1
}

test "the exact score goes by just what the forecast does, as cycles change" (seed: u64) {
  var rng = random.new(seed)
  site = random_site(edit rng)
  calendar = Calendar(site)
  var cycles = random_cycles(edit rng, site)
  var load = Load(site, footprints_of(site, cycles, 30), 30)
  for system, cycle in random_cycles(edit rng, site) {
    cycles[system] = cycle
    _ = load.exchange(system, Footprint(site, calendar, system, cycle, 30))
    (score, _) = Scoring.exact.score(site, calendar, edit load)
    made = plan.assess(site, cycles, 30)
    expect score.nights_unscheduled == 30 - made.schedule.size
    expect score.excess == 0 or not made.holds(site)

    nights = forecast.follow(site, cycles, 30)
    for on, peaks in load.peak_mb { expect peaks == nights.map(night => night.disks[on].peak_mb) }

    for at, footprint in load.footprints {
      restores = nights.flat_map(night => night.restores.filter(restore => restore.system == at))
      expect footprint.usage.worst_restore_minutes
        == (restores.map(restore => restore.minutes).max() else 0)
    }
  }
}
