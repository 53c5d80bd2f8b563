import random
import ./cycle { Leg }
import ./forecast
import ./plan { Plan }
import ./samples { charity, disk, fulls_from, list, mail, office, weekly_pair }
import ./site { Disk, System, Trip }
import ./site_file

// The plan for the cycles that the search picks. It has fewer tries than usual, to keep tests
// quick.
pub fn plan_for(site: Site, horizon: plan.Horizon = 365, tries: Size = 500) -> Plan {
  plan.assess(site, pick_cycles(site, horizon, tries), horizon)
}

// ---- Goals and disks

test "a goal with no time for an incremental gets a full every night" {
  site = office([System { ..mail(), size_mb: 1020, restore_goal_minutes: 17 }], [disk("A")])
  expect plan_for(site).cycles[0] == fulls_from(0, period: 1)
}

test "systems that don't fit one disk together get one each" {
  small = ["A", "B"].map(name => Disk { ..disk(name), capacity_mb: 2200 })
  site = office([mail(), mail()], small)
  found = plan_for(site)
  expect found.holds(site) and found.cycles[0].disks() != found.cycles[1].disks()
}

test "the search finds the disk that's only large enough because it deletes first" {
  // The goal needs a full every night. Seven are kept, and neither disk has room for an eighth.
  on = each(0, 1)
  system = System { ..mail(), size_mb: 1020, restore_goal_minutes: 17 }
  var site = office([system], ["A", "B"].map(name => Disk { ..disk(name), capacity_mb: 8000 }))
  site.disks[on].capacity_mb = 7 * 1020
  expect not plan_for(site).holds(site)

  site.disks[on].delete_first = true
  found = plan_for(site)
  expect found.holds(site) and found.disks[on].peak_mb == 7 * 1020
}

test "with its present cycles, the charity's storage lasts longer if both disks delete first" {
  set_time_limit(120s)
  file = charity.utf8_lossy()
  site = site_file.parse(file)
  switched =
    site_file.parse(file.replace(`"fetch_minutes"`, `"delete_first": true, "fetch_minutes"`))
  cycles = pick_cycles(site, 365)
  nights = [site, switched].filter_map(each => plan.assess(each, cycles, 365).storage_runs_out())
  expect nights.map(night => "{site.date(night)}") == ["2029-12-07", "2030-02-26"]
}

test "an impossible goal costs neither the schedule nor another system's goal" {
  site = office([1, 18].map(goal => System { ..mail(), restore_goal_minutes: goal }), [disk("A")])
  found = plan_for(site)
  expect found.schedule.size == 365
  expect found.systems[0].first_missed_goal is not none
    and found.systems[1].first_missed_goal is none
}

// ---- Gap limits

test "an impossible gap limit costs neither the schedule nor another system's limit" {
  // The first two nights have no window, and each other night has room for one full. So the first
  // system is over its limit from the start, and the smallest has to go before the others.
  systems = [(1000, 0), (900, 14), (800, 2)].map(((size_mb, max_gap_nights)) => System {
    ..mail(),
    size_mb,
    max_gap_nights,
  })

  site = Site { ..office(systems, [disk("A")]), windows: [0, 0, 20, 20, 20, 20, 20] }
  found = plan_for(site, horizon: 60, tries: 300)
  expect found.schedule.size == 60
  expect found.systems.map(outlook => outlook.first_long_gap is none) == [false, true, true]
}

test "the charity's file share can be backed up every night" {
  set_time_limit(120s)
  var site = site_file.parse(charity.utf8_lossy())
  site.systems[0].max_gap_nights = 0
  expect plan_for(site, tries: 1000).holds(site)
}

// The first fulls take several nights on each disk, and some hidden cycles decide who waits. Each
// gap limit is just what those cycles need.
fn crowded_site(seed: u64) -> Site {
  var rng = random.new(seed)
  var site = office([], weekly_pair()), cycles = List<Cycle>()
  if rng.chance(0.5) { site.windows[rng.below(7)] = 0 }

  var nights = List.filled_by(7, night => Int(night)).filter(night => site.windows[night] > 0)
  rng.shuffle(edit nights)
  for night in nights.first_items(rng.between(3, 6)) {
    site.systems.push(System { ..mail(), size_mb: rng.between(300, 1000), change_mb_per_day: 3 })
    cycles.push(Cycle {
      legs: [0, 1].map(at => Leg { disk: at, first_full: night + 7 * at, period: 14 }),
    })
  }

  for index, outlook in plan.assess(site, cycles, 60).systems {
    site.systems[index].max_gap_nights = outlook.longest_gap
  }

  expect plan.assess(site, cycles, 60).holds(site)
  site
}

test "finds a plan where the gap limits have no night to spare" {
  set_time_limit(120s)
  site = crowded_site(u64(each(0..20)))
  expect plan_for(site, horizon: 60, tries: 300).holds(site)
}

// ---- Periods and tight sites

// A night has room for one full, and the goal allows a chain of `longest` backups. So every period
// from `count` to `longest` gives a plan.
fn one_full_a_night(count: Size, longest: Int) -> Site {
  system = System { ..mail(), size_mb: 700, restore_goal_minutes: 100 * longest + 50 }
  Site { ..office(List.filled(count, system), [disk("A")]), restore_minutes_per_backup: 100 }
}

test "nine systems get a plan if it takes a full every 9 to 13 nights" {
  site = one_full_a_night(9, 13)
  expect plan_for(site, horizon: 90, tries: 300).holds(site)
}

test "finds a plan whatever period it takes, with fulls on any night or just on Mondays" {
  set_time_limit(120s)
  count = each(3, 5, 8, 10, 11)
  only_mondays = each(false, true)
  period = if only_mondays { 7 * count } else { count }
  var site = one_full_a_night(count, period + 1)
  if only_mondays {
    site.windows = [20, 3, 3, 3, 3, 3, 3]

    // The last system has to wait this long for a Monday of its own.
    for edit system in site.systems { system.max_gap_nights = period - 7 }
  }

  horizon = 30 + 2 * period
  expect plan_for(site, horizon, tries: 300).holds(site)
}

// A dozen systems, with limits that are within 5% of what some hidden cycles need. Every full of
// those cycles has a night to itself.
fn tight_site(seed: u64) -> Site {
  var rng = random.new(seed)
  var site = office([], weekly_pair()), cycles = List<Cycle>()
  for index in 0..12 {
    size_mb = rng.between(1000, 30_000)
    site.systems.push(System {
      ..mail(),
      size_mb,
      growth_mb_per_year: rng.below(size_mb / 5),
      change_mb_per_day: rng.below(size_mb / 30),
      keep_days: rng.between(7, 60),
      max_gap_nights: 365,  // The windows leave little room for early fulls.
    })

    night = index / 6 * 14 + index % 6
    cycles.push(Cycle {
      legs: [0, 1].map(at => Leg { disk: at, first_full: night + 7 * at, period: 28 }),
    })
  }

  tighten(edit site, cycles)
  site
}

fn tighten(edit site: Site, cycles: [Cycle]) {
  site.windows = [1; 7]  // This leaves no room for early fulls, which would loosen the windows.
  nights = forecast.follow(site, cycles, 365)
  for edit each in site.disks { each.capacity_mb = 1 }
  for edit each in site.systems { each.restore_goal_minutes = 1 }

  for number, night in nights {
    edit window = site.windows[number % 7]
    window = max(window, with_slack(night.sent_mb().ceil_div(60)))
    for index, used in night.disks {
      site.disks[index].capacity_mb = max(site.disks[index].capacity_mb, with_slack(used.peak_mb))
    }

    for restore in night.restores {
      edit goal = site.systems[restore.system].restore_goal_minutes
      goal = max(goal, with_slack(restore.minutes))
    }
  }
}

fn with_slack(amount: Int) -> Int { amount * 105 / 100 }

test "finds a plan for a dozen systems where one only just exists" {
  set_time_limit(120s)
  site = tight_site(each(1, 2, 3))
  expect plan_for(site, tries: usual_tries).holds(site)
}

// ---- Given cycles and listed backups

fn given(legs: [(Size, Int?)], period: Days) -> System {
  cycle = Cycle { legs: legs.map(((disk, first_full)) => Leg { disk, first_full, period }) }
  System { ..mail(), given_cycle: cycle }
}

test "a given cycle keeps its order of disks, and may pass over the only one on site" {
  systems = [given([(1, 7), (0, 0)], 14), given([(1, 8)], 14)]
  found = plan_for(office(systems, weekly_pair()))
  expect found.cycles == systems.filter_map(system => system.given_cycle)
  expect found.schedule[0].diskless == [1]
}

test "the search finds the one night of the week that the given cycles leave" {
  var site = one_full_a_night(7, 7)
  for at, night in [-7, 1, 2, 4, 5, -1] { site.systems[at].given_cycle = fulls_from(night) }

  found = plan_for(site)
  expect found.holds(site) and found.cycles[6] == fulls_from(3)
}

test "a given cycle that misses its goal costs no other system its own" {
  systems =
    [given([(0, 0)], 100), mail()].map(system => System { ..system, restore_goal_minutes: 18 })
  found = plan_for(office(systems, [disk("A")]))
  expect found.schedule.size == 365 and found.cycles[0] == systems[0].given_cycle
  expect found.systems.map(outlook => outlook.first_missed_goal is none) == [false, true]
}

test "a new system can keep step with given cycles, whatever their period" {
  set_time_limit(120s)
  period = each(10, 33, 45)

  // The given cycles leave just one night free in each period.
  var site = one_full_a_night(period, period)
  for at in 1..period { site.systems[at].given_cycle = fulls_from(at, period) }

  for at in 0..period {
    site.systems[at].change_mb_per_day = 0
    list(edit site, 0, at, [(-1, :full, 700)])
  }

  expect plan_for(site, horizon: 120, tries: 1000).holds(site)
}

test "if a listed chain misses the goal, the search still keeps it for new backups" {
  var site = office([System { ..mail(), restore_goal_minutes: 18 }], weekly_pair())
  for on in 0..2 {
    list(edit site, on, 0, [(-2, :full, 1000), (-1, :incremental, 500)])
  }

  found = plan_for(site)
  expect found.schedule.size == 365 and found.systems[0].first_missed_goal == -1
  expect found.schedule.all(night => night.restores[0].minutes <= 18)
}

test "the search allows for an incremental that has to catch up" {
  // Monday's window is too short for all that the chain on the roomier disk lacks.
  on = each(0, 1)
  var site = office([mail()], [disk("A"), disk("B")])
  site.windows[0] = 1
  site.disks[on].capacity_mb = 5000
  list(edit site, on, 0, [(-1, :full, 1000)])
  list(edit site, 1 - on, 0, [(-1, :full, 100)])
  found = plan_for(site)
  expect found.holds(site) and found.cycles[0].disks() == [on]
}

// ---- First fulls that are put off

// B is here from night `first` through night `last`, and A on every other night.
fn relay(first: Int, last: Int) -> List<Disk> {
  before = Trip { first: -1, last: first - 1, period: none }
  after = Trip { first: last + 1, last: 9999, period: none }
  [disk("A", [Trip { first, last, period: none }]), disk("B", [before, after])]
}

test "a disk that arrives on the plan's last night needn't take every first full that night" {
  site = office([mail(), mail()], relay(364, 9000))
  expect plan_for(site).holds(site)
}

test "nor need a spare that stands in for one night" {
  site = office([mail(), mail()], relay(100, 100))
  expect plan_for(site).holds(site)
}

test "a roomy site has a plan whenever a second disk takes over, and for however long" {
  set_time_limit(120s)
  first = each(0, 30, 57, 59, 60)
  last = first + each(0, 2, 7, 9000)

  // A night has room for only one of the four fulls.
  site = office(List.filled(4, mail()), relay(first, last))
  expect plan_for(site, horizon: 60, tries: 100).holds(site)
}

test "a system may wait for a full on four weeks of nights, but no more" {
  // It's too large for any window by night 10, so it can only wait on the last two disks.
  nights = each(28, 29)
  growing = System { ..mail(), size_mb: 1191, growth_mb_per_year: 365, max_gap_nights: 60 }
  visits = [(0, 59 - nights), (60 - nights, 49), (50, 59)]
  site = office([growing], visits.map(((first, last)) => relay(first, last)[1]))
  expect plan_for(site, horizon: 60, tries: usual_tries).holds(site) == (nights == 28)
}

// ---- The exact stage

// Gives the disks and the restore goals a quarter more than these cycles need.
fn leave_room(edit site: Site, cycles: [Cycle], horizon: plan.Horizon) {
  needs = plan.assess(site, cycles, horizon)
  for at, outlook in needs.disks {
    site.disks[at].capacity_mb = (outlook.peak_mb else panic("a night fits")) * 5 / 4
  }

  for at, outlook in needs.systems {
    worst = outlook.worst_restore else panic("it's backed up")
    site.systems[at].restore_goal_minutes = worst.minutes * 5 / 4
  }

  expect plan.assess(site, cycles, horizon).holds(site)
}

// A full fits only some nights' windows, and only by itself. Under some hidden cycles, each system
// waits for the first such night that's free, so no disk needs room for an early full as well.
fn waiting_site(seed: u64) -> Site {
  var rng = random.new(seed)
  systems = List.filled_by(rng.between(1, 3), _ => System {
    ..mail(),
    size_mb: rng.between(700, 1000),
    change_mb_per_day: 1,
    keep_days: rng.between(30, 90),
    max_gap_nights: 42,
  })

  leaves = rng.between(21, 40)
  layouts: List<List<Disk>> = [[disk("A")], weekly_pair(), relay(leaves, leaves + 35)]
  var site = office(systems, layouts[rng.below(3)])
  for day in 0..rng.between(0, 6) { site.windows[day] = 5 }

  period = 14 * rng.between(4, 8)
  var cycles = systems.map(_ => Cycle { legs: [] })
  for on in 0..site.disks.size {
    nights = List
      .filled_by(90, night => Int(night))
      .filter(night => site.can_use(on, night) and site.window_minutes(night) == 20)
    for at, edit cycle in cycles {
      cycle.legs.push(Leg { disk: on, first_full: nights[at], period })
    }
  }

  leave_room(edit site, cycles, 90)
  site
}

test "finds a plan on roomy sites whose first fulls wait, for a long window or for each other" {
  set_time_limit(120s)
  site = waiting_site(u64(each(0..20)))
  expect plan_for(site, horizon: 90, tries: 1000).holds(site)
}

test "the exact stage leaves cycles that hold, even if the quick score rules them out" {
  site = waiting_site(0)
  cycles = pick_cycles(site, 90, 1000)
  calendar = Calendar(site)
  whole = whole_walk(site, calendar, 90, 1000)
  expect not whole.judge(cycles).fits()

  // The best cycles that it could find wouldn't have these periods.
  longer = cycles.map(cycle => Cycle { legs: cycle.legs.map(leg => Leg { ..leg, period: 1000 }) })
  expect plan.assess(site, longer, 90).holds(site)
  ruled_out = whole.judge(longer)
  expect not ruled_out.fits() and exact_stage(whole, ruled_out).cycles == longer
}

test "finds a plan on roomy sites that need any period from half a year to a year" {
  set_time_limit(120s)
  var rng = random.new(u64(each(0..8)))
  period = if rng.chance(0.25) { 365 } else { rng.between(183, 364) }

  // A shorter period would put a third full on the disk, and a much longer one would miss the goal.
  archive = System { ..mail(), change_mb_per_day: 0, keep_days: period }
  var site = Site { ..office([archive], [disk("A")]), restore_minutes_per_backup: 1 }
  var cycles: List<Cycle> = [fulls_from(0, period)]
  if rng.chance(0.5) {
    site.systems.push(System { ..mail(), size_mb: 50, change_mb_per_day: 1 })
    cycles.push(fulls_from(0))
  }

  horizon = 2 * period + 1
  leave_room(edit site, cycles, horizon)
  expect plan_for(site, horizon, tries: 300).holds(site)
}

test "long periods are only used if the usual ones give no plan" {
  site = waiting_site(0)
  expect pick_cycles(site, 90, 1000).all(cycle => cycle.legs.all(leg => leg.period <= 182))
}
