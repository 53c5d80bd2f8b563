import random
import ./forecast
import ./samples { disk, fulls_from, list, mail, office, random_cycles, random_site }

pub fn footprints_of(site: Site, cycles: [Cycle], horizon: Size) -> List<Footprint> {
  calendar = Calendar(site)
  List.filled_by(cycles.size, at => Footprint(site, calendar, at, cycles[at], horizon))
}

test "an early full takes disk space, and none of the window" {
  site = office([mail()], [disk("A")])
  footprint = Footprint(site, Calendar(site), 0, fulls_from(2), 4)
  expect footprint.usage.sent_mb == [0, 10, 1000, 10]
  expect footprint.usage.peak_mb[0] == [1000, 1010, 2010, 2020]
  expect footprint.nights_at_risk == 2 and footprint.usage.worst_restore_minutes == 17
}

test "a listed chain takes disk space, carries on and puts no night at risk" {
  var site = office([mail()], [disk("A")])
  list(edit site, 0, 0, [(-30, :full, 9000), (-3, :full, 900)])
  footprint = Footprint(site, Calendar(site), 0, fulls_from(2), 4)
  expect footprint.usage.sent_mb == [100, 10, 1000, 10]
  expect footprint.usage.peak_mb[0] == [10_000, 1010, 2010, 2020]
  expect footprint.nights_at_risk == 0 and footprint.usage.worst_restore_minutes == 17
}

test "footprints never understate what the cycles do together" (seed: u64) {
  var rng = random.new(seed)
  site = random_site(edit rng)
  cycles = random_cycles(edit rng, site)
  footprints = footprints_of(site, cycles, 90)

  for number, night in forecast.follow(site, cycles, 90) {
    sent_mb = footprints.sum(each => each.usage.sent_mb[number])
    expect night.sent_mb() <= max(sent_mb, site.window_mb(number))
    for index, used in night.disks {
      expect used.peak_mb <= footprints.sum(each => each.usage.peak_mb[index][number])
    }

    expect night.restores.all(
      each => each.minutes <= footprints[each.system].usage.worst_restore_minutes
    )
  }
}

test "footprints add up to just what the disks hold, if no system has to wait" (seed: u64) {
  var rng = random.new(seed)
  var site = random_site(edit rng)
  site.link_speed = 1_000_000
  cycles = random_cycles(edit rng, site)
  footprints = footprints_of(site, cycles, 90)

  for number, night in forecast.follow(site, cycles, 90) {
    for index, used in night.disks {
      expect used.peak_mb == footprints.sum(each => each.usage.peak_mb[index][number])
    }
  }
}
