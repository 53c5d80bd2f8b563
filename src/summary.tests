import ./cycle { Cycle }
import ./samples { disk, mail, office }
import ./site { Disk, System }

test "each disk has its own date, and storage runs out on the earliest, even after the plan's end" {
  // Nothing expires and A and B each get a full of 1,000 MB a night, so they last 20 and 10 nights.
  systems = ["mail", "wiki"].map(name => System { ..mail(), name, keep_days: 99 })
  disks = [
    Disk { ..disk("A"), capacity_mb: 20_000 },
    Disk { ..disk("B"), capacity_mb: 10_000 },
    disk("C"),
  ]
  site = Site { ..office(systems, disks), windows: [40; 7] }
  nightly = [0, 1].map(at => Cycle { legs: [Leg { disk: at, first_full: 0, period: 1 }] })
  made = plan.assess(site, nightly, 5)
  expect verdict(site, made) + storage(site, made) == """
    The plan holds from Mon 2027-01-11 to Fri 2027-01-15.
    Storage runs out on Thu 2027-01-21.
    The window lasts beyond Wed 2037-01-07.
    STORAGE
    Disk    Capacity  Peak use  Runs out
    A      20,000 MB  5,000 MB  Sun 2027-01-31
    B      10,000 MB  5,000 MB  Thu 2027-01-21
    C     100,000 MB      0 MB  -

    """
}
