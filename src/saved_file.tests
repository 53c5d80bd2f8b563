import random
import ./samples { charity, random_cycles, random_site }
import ./search
import ./site { System }
import ./site_file { DiskEntry, TripEntry, WindowsEntry }
import ./timetable

const sample = `
  {"start": "2027-01-11", "link_mbps": 8.5, "restore_mbps": 80,
   "window_minutes": {"mon": 60, "tue": 60, "wed": 60, "thu": 60, "fri": 60, "sat": 60, "sun": 0},
   "disks": [
     {"name": "the \"red\" one", "capacity_mb": 9000, "off_site_weekdays": ["wed", "sat"],
      "backups": [{"system": "db", "date": "2027-01-01", "kind": "full", "size_mb": 5}]},
     {"name": "blue", "capacity_mb": 9000, "fetch_minutes": 30, "delete_first": true,
      "off_site": [{"from": "2027-01-04", "to": "2027-01-05", "every_days": 7}]}],
   "systems": [{"name": "db", "size_mb": 600, "growth_mb_per_year": 100, "change_mb_per_day": 10,
     "keep_days": 3, "restore_goal_minutes": 90,
     "cycle": [{"disk": "the \"red\" one", "fulls_from": "2026-12-28", "every_nights": 7},
       {"disk": "blue"}]}]}
  `

fn planned(file: Str) -> (Site, Plan) {
  site = site_file.parse(file)
  (site, search.plan_for(site, horizon: 60, tries: 10))
}

fn saved_after(file: Str, nights: Int) -> Text {
  (site, made) = planned(file)
  text(file, site, made, site.date(nights))
}

test "a saved file has a line for each backup that's left, and keeps a given cycle as it was" {
  expect saved_after(sample, 3) == `
    {
      "start": "2027-01-14",
      "link_mbps": 8.500,
      "window_minutes": {"mon": 60, "tue": 60, "wed": 60, "thu": 60, "fri": 60, "sat": 60, "sun": 0},
      "restore_mbps": 80.000,
      "restore_minutes_per_backup": 0,
      "disks": [
        {
          "name": "the \"red\" one",
          "capacity_mb": 9000,
          "off_site": [],
          "off_site_weekdays": ["wed", "sat"],
          "fetch_minutes": 0,
          "delete_first": false,
          "backups": [
            {"system": "db", "date": "2027-01-12", "kind": "incremental", "size_mb": 11},
            {"system": "db", "date": "2027-01-11", "kind": "full", "size_mb": 600}
          ]
        },
        {
          "name": "blue",
          "capacity_mb": 9000,
          "off_site": [
            {"from": "2027-01-04", "to": "2027-01-05", "every_days": 7}
          ],
          "off_site_weekdays": [],
          "fetch_minutes": 30,
          "delete_first": true,
          "backups": [
            {"system": "db", "date": "2027-01-13", "kind": "full", "size_mb": 601}
          ]
        }
      ],
      "systems": [
        {
          "name": "db",
          "size_mb": 600,
          "measured_on": "2027-01-11",
          "growth_mb_per_year": 100,
          "change_mb_per_day": 10,
          "keep_days": 3,
          "restore_goal_minutes": 90,
          "max_gap_nights": 14,
          "cycle": [
            {"disk": "the \"red\" one", "fulls_from": "2026-12-28", "every_nights": 7},
            {"disk": "blue"}
          ]
        }
      ]
    }

    `
}

test "the date is from the start to the day after the last night that fits" {
  (file, last) =
    each((sample, 60), (sample.replace("9000", "610"), 1), (sample.replace("9000", "5"), 0))
  for nights in [0, last] { _ = saved_after(file, nights) }
  for nights in [-1, last + 1] { expect saved_after(file, nights) fails BadDate { .. } }
}

// Saves the file, checks that it carries on where it left off, and returns what was saved.
fn expect_same_nights(file: Str, choose_night: fn(Size) -> Int) -> Text {
  (site, made) = planned(file)
  night = choose_night(made.schedule.size)
  saved = text(file, site, made, site.date(night))
  (later_site, later) = planned(saved)
  expect timetable.text(site, made, night)
      + timetable.text(later_site, later, 60 - night).trim_prefix("SCHEDULE\n")
    == timetable.text(site, made, 60)
  saved
}

test "a size that was measured 50 years before the start can still be saved" {
  old_size =
    sample.replace(`"keep_days"`, `"measured_on": "1977-01-11", "keep_days"`).replace("100", "7")
  expect expect_same_nights(old_size, _ => 9).contains(`"measured_on": "1978-01-11"`)
}

test "a site whose disks are never here is saved with no cycle" {
  away = `"off_site": [{"from": "2027-01-01", "to": "2099-01-01"}]`
  file = sample.cut_text(",\n   \"cycle\"").0
      .replace(`"off_site_weekdays": ["wed", "sat"]`, away)
      .replace(`"every_days": 7`, `"every_days": 1`)
    + "}]}"
  expect not expect_same_nights(file, _ => 9).contains("cycle")
}

test "no file is made that would be refused" {
  ancient =
    sample.replace("2027-01-01", "1977-01-11").replace(`"keep_days": 3`, `"keep_days": 99999`)
  late = sample.replace("2027-01-11", "9990-01-02").replace("2027-01-01", "9990-01-01")
  file = each(ancient, late)
  _ = saved_after(file, 0)
  expect saved_after(file, 1) fails BadDate { .. }
}

// A random site's file, in which some systems are given cycles.
fn random_file(edit rng: random.Rng) -> Text {
  site = random_site(edit rng)
  cycles = random_cycles(edit rng, site)
  [mon, tue, wed, thu, fri, sat, sun] = site.windows
  json.encode(SiteEntry {
    start: site.start,
    link_mbps: 8,
    window_minutes: WindowsEntry { mon, tue, wed, thu, fri, sat, sun },
    restore_mbps: none,
    disks: List.filled_by(site.disks.size, at => DiskEntry {
      name: site.disks[at].name,
      capacity_mb: site.disks[at].capacity_mb,
      off_site: site.disks[at].trips.map(trip => TripEntry {
        from: site.date(trip.first),
        to: site.date(trip.last),
        every_days: trip.period,
      }),
      off_site_weekdays: site_file.Weekday.all.filter(_ => rng.chance(0.05)),
      delete_first: site.disks[at].delete_first,
      backups: backup_entries(site, [], at),
    }),
    systems: List.filled_by(site.systems.size, at => {
      system = site.systems[at]
      SystemEntry {
        name: system.name,
        size_mb: system.size_mb,
        measured_on: if system.measured_night == 0 {
          none
        } else {
          site.date(system.measured_night)
        },
        growth_mb_per_year: system.growth_mb_per_year,
        change_mb_per_day: system.change_mb_per_day,
        keep_days: system.keep_days,
        restore_goal_minutes: system.restore_goal_minutes,
        cycle: if rng.chance(0.5) { leg_entries(site, cycles[at]) } else { none },
      }
    }),
  })
}

test "a saved file gives the same nights as its original, and so does one saved from that" (
  seed: u64,
) {
  set_time_limit(120s)
  var rng = random.new(seed)
  var file = random_file(edit rng)
  for _ in 0..2 {
    // Systems wait for their first fulls in the first few nights.
    file = expect_same_nights(
      file,
      last => rng.between(0, if rng.chance(0.5) { min(last, 3) } else { last }),
    )
  }
}

test "the charity holds when it's saved in July: as it is, with no cycles, and with a new system" {
  set_time_limit(120s)
  original = charity.utf8_lossy()
  site = site_file.parse(original)
  made = search.plan_for(site, tries: search.usual_tries)
  saved = site_file.parse(text(original, site, made, time.Date { year: 2027, month: 7, day: 5 }))

  var open = saved, larger = saved
  for edit system in open.systems { system.given_cycle = none }
  larger.systems.push(System {
    name: "new",
    size_mb: 40_000,
    growth_mb_per_year: 0,
    change_mb_per_day: 400,
    keep_days: 28,
    restore_goal_minutes: 240,
  })

  for later in [saved, open, larger] {
    expect search.plan_for(later, tries: search.usual_tries).holds(later)
  }
}
