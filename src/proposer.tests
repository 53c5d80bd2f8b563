import ./samples { disk, mail, office, random_site, weekly_pair }

test "a leg has the period that its fulls really have, from the earliest of them" {
  site = office([mail()], weekly_pair())
  order: List<Size> = [0, 1]
  calendar = Calendar(site)
  turns = Turns { calendar, order, disk: 1 }
  expect turns.leg_through(40, 7) == Leg { disk: 1, first_full: 12, period: 14 }
  expect turns.leg_through(40, 21) == Leg { disk: 1, first_full: 40, period: 42 }
}

test "a disk that would never be used gets no leg" {
  site = office([mail()], [disk("A"), disk("B")])
  var proposer = Proposer(site, 60)
  expect proposer.new_cycle(Calendar(site)).legs.size == 1
}

test "every leg's first full really happens, after any changes" (seed: u64) {
  var rng = random.new(seed)
  site = random_site(edit rng)
  var proposer = Proposer(site, 60)
  proposer.may_put_off = rng.chance(0.5)
  if rng.chance(0.5) { proposer = proposer.widened(site, periods.longest_of_all) }
  calendar = Calendar(site)
  var cycles = site.systems.map(_ => proposer.new_cycle(calendar))
  for _ in 0..10 {
    for change in proposer.changes(calendar, cycles) {
      for leg in change.cycle.legs {
        if leg.first_full is some(first) {
          expect change.cycle.leg_on(site, first) == leg
        } else {
          expect proposer.may_put_off
        }
      }

      cycles[change.system] = change.cycle
    }
  }
}
