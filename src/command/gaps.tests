// Gap limits, and the lines that name a system that's over its own.
import server/scenarios { run_command }
import ../main { with_site }
import ../samples { small }
import ./sites { site_with }

// The goal allows only a full every night, so there's one choice of cycles.
fn gap_site(trips: [(Str, Str)], limits: [(Str, Int?)], weekend_minutes: Int = 60) -> Text {
  off_site = trips.map(((from, to)) => `{"from": "` + from + `", "to": "` + to + `"}`)
  systems = limits.map(((name, limit)) => {
    field = if limit is some(nights) { ", \"max_gap_nights\": {nights}" } else { "" }
    """
      \{"name": "{name}", "size_mb": 600, "growth_mb_per_year": 0, "change_mb_per_day": 10,
       "keep_days": 1, "restore_goal_minutes": 90{field}}
      """
  })

  site_with(60, except: [("sat", weekend_minutes), ("sun", weekend_minutes)], fields: """
    "restore_minutes_per_backup": 60,
    "disks": [\{"name": "red", "capacity_mb": 10000, "off_site": [{off_site.join(", ")}]}],
    "systems": [{systems.join(", ")}]
    """)
}

// Checks the verdict, and the lines that follow the dates for storage and the window.
fn expect_verdict(site: Str, holds: Bool, lines: [Str]) {
  with_site(site, () => {
    run = run_command("site.json")
    expect run.exit_code == if holds { 0 } else { 1 }
    expect run.stdout.starts_with(if holds { "The plan holds" } else { "The plan DOES NOT HOLD" })
    expect run.stdout.cut_text("\n\n").0.lines()[3..] == lines
    expect not run.stdout.contains("the schedule stops here")
  })
}

test "a gap of 14 nights is fine, and one of 15 fails the plan" with scenarios {
  expect_verdict(gap_site([("2027-01-14", "2027-01-27")], [("db", none)]), holds: true, [
    "Disks that are off site skip 14 backups, the first on Thu 2027-01-14.",
  ])

  expect_verdict(gap_site([("2027-01-14", "2027-01-28")], [("db", none)]), holds: false, [
    "There is a GAP in the backups of db: 15 nights from Thu 2027-01-14, and the limit is 14 nights.",
    "Disks that are off site skip 15 backups, the first on Thu 2027-01-14.",
  ])
}

test "nights with no window count, and each system has its own limit" with scenarios {
  site = gap_site(
    [("2027-02-01", "2027-02-05")],
    [("db", 1), ("mail", 9), ("wiki", 8)],
    weekend_minutes: 0,
  )
  expect_verdict(site, holds: false, [
    "There is a GAP in the backups of db: 2 nights from Sat 2027-01-16, and the limit is 1 night.",
    "There is a GAP in the backups of wiki: 9 nights from Sat 2027-01-30, and the limit is 8 nights.",
    "Disks that are off site skip 15 backups, the first on Mon 2027-02-01.",
  ])
}

test "nights before the first backup count" with scenarios {
  skips = "Disks that are off site skip 20 backups, the first on Mon 2027-01-11."
  expect_verdict(gap_site([("2027-01-11", "2027-01-30")], [("db", 20)]), holds: true, [skips])
  expect_verdict(gap_site([("2027-01-11", "2027-01-30")], [("db", 19)]), holds: false, [
    "There is a GAP in the backups of db: 20 nights from Mon 2027-01-11, and the limit is 19 nights.",
    skips,
  ])
}

test "a gap ends where the schedule does" with scenarios {
  trips: List<(Str, Str)> = [("2027-01-14", "2027-01-14"), ("2027-12-20", "2040-01-01")]
  expect_verdict(gap_site(trips, [("db", 0), ("mail", 21), ("wiki", 22)]), holds: false, [
    "There is a GAP in the backups of db: 1 night from Thu 2027-01-14, and the limit is 0 nights.",
    "There is a GAP in the backups of mail: 22 nights from Mon 2027-12-20, and the limit is 21 nights.",
    "Disks that are off site skip 69 backups, the first on Thu 2027-01-14.",
  ])
}

test "a system with no backup at all gets no line on its gap" with scenarios {
  expect_verdict(gap_site([("2027-01-01", "2040-01-01")], [("db", none)]), holds: false, [
    "There is NO BACKUP of db.",
    "Disks that are off site skip 365 backups, the first on Mon 2027-01-11.",
  ])
}

test "a plan whose backups stop for good doesn't hold" with scenarios {
  with_site(small.utf8_lossy().replace(`"every_days": 14`, `"every_days": 7`), () => {
    run = run_command("site.json")
    expect run.exit_code == 1 and run.stdout.starts_with("The plan DOES NOT HOLD")
    for name in ["files", "mail"] {
      expect run.stdout.contains(
        "There is a GAP in the backups of {name}: 359 nights from Sun 2027-01-17, and the limit is 14 nights."
      )
    }
  })
}
