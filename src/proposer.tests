import ./periods
import ./samples { disk, mail, office, random_site, weekly_pair }
import ./site { Site }

fn proposer_for(
  site: Site,
  calendar: Calendar,
  offered: [Days],
  first_fulls: FirstFulls,
) -> Proposer {
  Proposer {
    calendar,
    open_systems: site.open_systems(),
    horizon: 60,
    periods: offered,
    first_fulls,
  }
}

test "a leg has the period that its fulls really have, from the earliest of them" {
  site = office([mail()], weekly_pair())
  order: List<Size> = [0, 1]
  calendar = Calendar(site)
  turns = Turns { calendar, order, disk: 1 }
  expect turns.leg_through(40, 7) == Leg { disk: 1, first_full: 12, period: 14 }
  expect turns.leg_through(40, 21) == Leg { disk: 1, first_full: 40, period: 42 }
}

test "a disk that would never be used gets no leg" {
  site = office([mail()], [disk("A"), disk("B")])
  calendar = Calendar(site)
  offered = periods.usual(site)
  var rng = random.new(1)
  expect proposer_for(site, calendar, offered, :within_plan).new_cycle(edit rng).legs.size == 1
}

test "every leg's first full really happens, after any changes" (seed: u64) {
  var rng = random.new(seed)
  site = random_site(edit rng)
  calendar = Calendar(site)
  offered = if rng.chance(0.5) {
    periods.usual(site)
  } else {
    periods.widened(site, periods.longest_of_all)
  }

  proposer = proposer_for(site, calendar, offered, FirstFulls.all[rng.below(FirstFulls.all.size)])
  var cycles = site.systems.map(_ => proposer.new_cycle(edit rng))
  for _ in 0..10 {
    for change in proposer.changes(cycles, edit rng) {
      for leg in change.cycle.legs {
        if leg.first_full is some(first) {
          expect change.cycle.leg_on(site, first) == leg
        } else {
          expect proposer.first_fulls != :within_plan
        }
      }

      cycles[change.system] = change.cycle
    }
  }
}
