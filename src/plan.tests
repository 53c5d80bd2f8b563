import random
import ./samples { disk, fulls_from, list, mail, office, random_cycles, random_site }
import ./site { Disk, System, Trip }

fn year_plan(site: Site) -> Plan { assess(site, [fulls_from(0)], 365) }

test "a site that doesn't grow holds for good" {
  site = office([mail()], [disk("A")])
  plan = year_plan(site)
  expect plan.holds(site) and plan.window_outgrown is none
  expect plan.disks == [DiskOutlook { peak_mb: 2120, runs_out: none }]
  expect plan.systems[0].worst_restore?.minutes == 18
}

test "a disk may be exactly full, and runs out with one megabyte less" {
  expect year_plan(office([mail()], [Disk { ..disk("A"), capacity_mb: 2120 }])).schedule.size == 365

  site = office([mail()], [Disk { ..disk("A"), capacity_mb: 2119 }])
  plan = year_plan(site)
  expect plan.disks[0].runs_out == Overflow { night: 13, needed_mb: 2120 }
  expect plan.schedule.size == 13 and not plan.holds(site)
}

test "the schedule stops before the first full that's too large for the window" {
  plan =
    year_plan(office([System { ..mail(), size_mb: 1193, growth_mb_per_year: 365 }], [disk("A")]))
  expect plan.window_outgrown == Overflow { night: 14, needed_mb: 1207 }
  expect plan.schedule.size == 14
}

test "a goal can be met to the minute, and missing it doesn't stop the schedule" {
  met = office([System { ..mail(), restore_goal_minutes: 18 }], [disk("A")])
  expect year_plan(met).holds(met)

  missed = office([System { ..mail(), restore_goal_minutes: 17 }], [disk("A")])
  plan = year_plan(missed)
  expect plan.systems[0].first_missed_goal == 3
  expect plan.schedule.size == 365 and not plan.holds(missed)
}

test "a full that falls in a trip is skipped, and the longer chain counts" {
  plan = year_plan(office([mail()], [disk("A", [Trip { first: 13, last: 15, period: none }])]))
  expect plan.systems[0].longest_gap == 3
  expect plan.systems[0].worst_restore?.chain.megabytes == 1000 + 13 * 10
}

test "a plan that backs nothing up doesn't hold" {
  site = office([mail()], [disk("A", [Trip { first: 0, last: 0, period: 1 }])])
  expect not year_plan(site).holds(site)
}

test "a listed backup that misses the goal fails the plan, even if it goes on the first night" {
  var site = office([mail()], [disk("A"), disk("B")])
  list(edit site, 0, 0, [(-40, :full, 3600), (-30, :incremental, 1), (-20, :incremental, 60)])
  list(edit site, 1, 0, [(-35, :full, 3601), (-1, :full, 0)])
  plan = year_plan(site)
  expect plan.systems[0].worst_restore?.chain.last_night == -20
  expect plan.systems[0].first_missed_goal == -35
  expect plan.schedule.size == 365 and not plan.holds(site)
}

test "of equally bad restores, the earliest is the worst" {
  var site = office([mail()], [disk("A"), disk("B")])
  list(edit site, 0, 0, [(-2, :full, 1060)])
  list(edit site, 1, 0, [(-3, :full, 1060)])
  expect year_plan(site).systems[0].worst_restore?.chain.last_night == -3
}

test "a gap that includes the first night goes back to the newest listed backup on any disk" {
  nights_away = each(0, 1)
  var site = office(
    [mail()],
    [disk("A", [Trip { first: -1, last: nights_away - 1, period: none }]), disk("B")],
  )
  list(edit site, 0, 0, [(-90, :full, 1)])
  list(edit site, 1, 0, [(-60, :full, 1), (-20, :full, 1)])
  outlook = year_plan(site).systems[0]
  if nights_away == 0 {
    expect outlook.longest_gap == 0 and outlook.first_long_gap is none
  } else {
    expect outlook.longest_gap == 20
      and outlook.first_long_gap == Gap { first_night: -19, count: 20 }
  }
}

test "with the same cycles, deleting first changes no job, and never fails a plan that held" (
  seed: u64,
) {
  var rng = random.new(seed)
  site = random_site(edit rng)
  cycles = random_cycles(edit rng, site)
  var switched = copy site
  for edit each in switched.disks { each.delete_first = each.delete_first or rng.chance(0.7) }

  nights = forecast.follow(site, cycles, 200)
  for number, night in forecast.follow(switched, cycles, 200) {
    expect night.waiting == nights[number].waiting and night.restores == nights[number].restores
    for index, used in night.disks {
      expect used.jobs == nights[number].disks[index].jobs
      expect used.peak_mb <= nights[number].disks[index].peak_mb
    }
  }

  before = assess(site, cycles, 30)
  after = assess(switched, cycles, 30)
  expect after.schedule.size >= before.schedule.size
  expect after.holds(switched) or not before.holds(site)
}
