import ./calendar { Calendar }
import ./cycle { Cycle, Leg }
import ./samples { disk, mail, office }
import ./site { Disk, System }

fn weekly(site: Site, first_full: Int) -> Footprint {
  cycle = Cycle { legs: [Leg { disk: 0, first_full, period: 7 }] }
  Footprint(site, Calendar(site), 0, cycle, 28)
}

test "two fulls on one night overflow, until one is moved" {
  site = office([mail(), mail()], [disk("A")])
  var load = Load(site, [weekly(site, 3), weekly(site, 3)], 28)
  expect load.score(site).nights_unscheduled == 25 and load.score(site).excess > 0

  expect load.exchange(1, weekly(site, 4)) == weekly(site, 3)
  expect load.score(site).nights_unmet == 0 and load.score(site).excess == 0
  expect load == Load(site, [weekly(site, 3), weekly(site, 4)], 28)
}

test "staggered fulls score better even where both would fit" {
  site = Site { ..office([mail(), mail()], [disk("A")]), windows: [40; 7] }
  together = Load(site, [weekly(site, 3), weekly(site, 3)], 28).score(site)
  apart = Load(site, [weekly(site, 3), weekly(site, 4)], 28).score(site)
  expect together.nights_unmet == 0 and apart.strain < together.strain
}

test "a full disk stops the schedule" {
  site = office([mail()], [Disk { ..disk("A"), capacity_mb: 2000 }])
  expect Load(site, [weekly(site, 0)], 28).score(site).nights_unscheduled == 21
}

test "a missed goal counts without stopping the schedule" {
  site = office([System { ..mail(), restore_goal_minutes: 17 }], [disk("A")])
  score = Load(site, [weekly(site, 0)], 28).score(site)
  expect score.goals_missed == 1 and score.nights_unmet == 25 and score.nights_unscheduled == 0
}
