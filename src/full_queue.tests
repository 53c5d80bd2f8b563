import random
import ./cycle { Cycle }
import ./footprint { footprints_of }
import ./forecast
import ./samples { disk, fulls_from, mail, office, random_cycles, random_site }
import ./site { System, Trip }

fn overdue_under(site: Site, cycles: [Cycle], horizon: Size) -> List<Overdue> {
  footprints = footprints_of(site, cycles, horizon)
  window_mb = List.filled_by(horizon, night => site.window_mb(night))
  play_out(site, footprints, window_mb).map(each => each.overdue)
}

test "a wait for a full is avoidable, and a night with no disk isn't" {
  away = Trip { first: 3, last: 4, period: none }
  site = office(List.filled(2, System { ..mail(), max_gap_nights: 0 }), [disk("A", [away])])
  cycles = [0, 2].map(first_full => fulls_from(first_full))
  expect overdue_under(site, cycles, 7) == [
    Overdue { first_night: 3, avoidable_nights: 0 },
    Overdue { first_night: 0, avoidable_nights: 1 },
  ]
}

test "a given cycle that never finds room for its one full is overdue, whatever its limit" {
  nightly = fulls_from(0, period: 1)
  just_one = fulls_from(none, period: 1)
  site = office([mail(), System { ..mail(), given_cycle: just_one }], [disk("A")])
  expect overdue_under(site, [nightly, just_one], 7)[1]
    == Overdue { first_night: 6, avoidable_nights: 1 }
}

test "having no backup at all adds one overdue night, and only if the limit allows that gap" {
  // No window has room for the full, and the disk may be away for the whole plan too.
  (limit, is_away) = (each(5, 6, 7), each(false, true))
  just_one = fulls_from(none, period: 1)
  system = System { ..mail(), size_mb: 1201, max_gap_nights: limit, given_cycle: just_one }
  site = office(
    [system],
    [disk("A", if is_away { [Trip { first: 0, last: 6, period: none }] } else { [] })],
  )
  first_night = min(limit, 6)
  expect overdue_under(site, [just_one], 7)
    == [Overdue { first_night, avoidable_nights: if is_away { 0 } else { 7 - first_night } }]
}

test "the overdue nights are just those of the forecast" (seed: u64) {
  var rng = random.new(seed)
  site = random_site(edit rng)
  cycles = random_cycles(edit rng, site)
  nights = forecast.follow(site, cycles, 90)
  for system, found in overdue_under(site, cycles, 90) {
    limit = site.systems[system].max_gap_nights
    var expected = Overdue {}
    listed = site.disks.filter_map(each => each.listed.get(system)?.shelf.history.last()?.night)
    for last in max(0, (listed.max() else -1) + 1 + limit)..90 {
      stretch = nights[max(0, last - limit)..last + 1]
      if stretch.any(night => night.backs_up(system)) { continue }
      expected.first_night = expected.first_night else last
      if stretch.any(night => night.waiting.has(system)) { expected.avoidable_nights += 1 }
    }

    expect found == expected
  }
}
