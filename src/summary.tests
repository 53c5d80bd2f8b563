import ./cycle { Cycle }
import ./samples { disk, fulls_from, list, mail, office, weekly_pair }
import ./site { Disk, System, Trip }

test "each disk has its own date, and storage runs out on the earliest, even after the plan's end" {
  // Nothing expires and A and B each get a full of 1,000 MB a night, so they last 20 and 10 nights.
  systems = ["mail", "wiki"].map(name => System { ..mail(), name, keep_days: 99 })
  disks = [
    Disk { ..disk("A"), capacity_mb: 20_000 },
    Disk { ..disk("B"), capacity_mb: 10_000 },
    disk("C"),
  ]
  site = Site { ..office(systems, disks), windows: [40; 7] }
  nightly = [0, 1].map(at => fulls_from(0, period: 1, on: at))
  made = plan.assess(site, nightly, 5)
  expect verdict(site, made) + storage(site, made) == """
    The plan holds from Mon 2027-01-11 to Fri 2027-01-15.
    Storage runs out on Thu 2027-01-21.
    The window lasts beyond Wed 2037-01-07.
    STORAGE
    Disk    Capacity  Peak use  Runs out
    A      20,000 MB  5,000 MB  Sun 2027-01-31
    B      10,000 MB  5,000 MB  Thu 2027-01-21
    C     100,000 MB      0 MB  -

    """
}

test "a system's gap comes after its missed goal, and before its full that's too large" {
  system = System {
    ..mail(),
    size_mb: 1190,
    growth_mb_per_year: 365,
    restore_goal_minutes: 1,
    max_gap_nights: 1,
  }

  site = office([system], [disk("A", [Trip { first: 2, last: 3, period: none }])])
  made = plan.assess(site, [fulls_from(0)], 30)
  expect verdict(site, made).lines()[3..6] == [
    "The restore goal of mail is MISSED.",
    "There is a GAP in the backups of mail: 2 nights from Wed 2027-01-13, and the limit is 1 night.",
    "From Fri 2027-01-22, a full of mail is too large for any window.",
  ]
}

test "a disk with no full due gets just one, unless it lists a backup of that system" {
  var site = office([mail(), mail()], [disk("A"), disk("B")])
  list(edit site, 1, 0, [(-1, :full, 0)])
  (system, on) = each((0, 0), (0, 1), (1, 1))
  expect rhythm(site, system, Leg { disk: on, first_full: none, period: 1 })
    == if (system, on) == (0, 1) { "none" } else { "just one, on the first night that has room" }
}

test "skipped fulls come after a system's other lines, in the order of its cycle" {
  // Each disk gets an early full, which doesn't count as one that's due.
  growing = System { ..mail(), size_mb: 1190, growth_mb_per_year: 365, restore_goal_minutes: 1 }
  wiki = System { ..mail(), name: "wiki", size_mb: 9, restore_goal_minutes: 1 }
  site = office([growing, wiki], weekly_pair())
  legs = [(1, -12), (0, 8)].map(((disk, first_full)) => Leg { disk, first_full, period: 14 })
  made = plan.assess(site, [Cycle { legs }, Cycle { legs: legs[1..] }], 14)
  expect verdict(site, made).lines()[3..9] == [
    "The restore goal of mail is MISSED.",
    "From Fri 2027-01-22, a full of mail is too large for any window.",
    "Every full of mail that's due on B is skipped, the first on Wed 2027-01-13.",
    "Every full of mail that's due on A is skipped, the first on Tue 2027-01-19.",
    "The restore goal of wiki is MISSED.",
    "Every full of wiki that's due on A is skipped, the first on Tue 2027-01-19.",
  ]
}

test "only the scheduled nights count toward skipped fulls, with or without a window" {
  // The full of night 6 has no window, and that of night 9 is made.
  site = Site { ..office([mail()], [disk("A")]), windows: [20, 20, 20, 20, 20, 20, 0] }
  cycle = fulls_from(6, period: 3)
  horizon = each(6, 7, 9, 10)
  expect verdict(site, plan.assess(site, [cycle], horizon)).contains("Every full")
    == (7 <= horizon <= 9)
}
