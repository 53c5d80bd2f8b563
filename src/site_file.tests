const sample = `
  {
    "start": "2027-01-08", "link_mbps": 2.5,
    "window_minutes": {"mon": 1, "tue": 2, "wed": 3, "thu": 4, "fri": 5, "sat": 6, "sun": 7},
    "disks": [
      {"name": "A", "capacity_mb": 500, "off_site_weekdays": ["mon", "sun"], "fetch_minutes": 30},
      {"name": "B", "capacity_mb": 600,
       "off_site": [{"from": "2027-01-02", "to": "2027-01-03", "every_days": 5}]}
    ],
    "systems": [{"name": "mail", "size_mb": 100, "growth_mb_per_year": 20,
      "change_mb_per_day": 3, "keep_days": 14, "restore_goal_minutes": 90}]
  }
  `

fn nights_away(disk: Disk) -> List<Int> {
  List.filled_by(11, night => Int(night)).filter(night => not disk.is_on_site(night))
}

fn complaint(original: Str, replacement: Str) -> Text {
  _ = parse(sample.replace(original, replacement)) catch e { return e.message }
  "accepted"
}

test "reads a site" {
  site = parse(sample)
  expect site.link_speed == 2500 and site.windows == [1, 2, 3, 4, 5, 6, 7]
  expect site.disks.map(disk => "{disk.name} {disk.capacity_mb} {disk.fetch_minutes}")
    == ["A 500 30", "B 600 0"]
  expect site.systems.size == 1 and site.systems[0].keep_days == 14
}

test "restores go over the link unless they have a speed of their own" {
  expect parse(sample).restore_speed == 2500
  site = parse(sample.replace("2.5,", `2.5, "restore_mbps": 80, "restore_minutes_per_backup": 4,`))
  expect site.restore_speed == 80_000 and site.restore_minutes_per_backup == 4
}

test "days off site are counted from the start, which is a Friday here" {
  site = parse(sample)
  expect nights_away(site.disks[0]) == [2, 3, 9, 10]
  expect nights_away(site.disks[1]) == [0, 4, 5, 9, 10]
}

test "says what's wrong, and where" {
  expect complaint("500", "0") == `"disks[0].capacity_mb": must be 1 to 1000000000`
  expect complaint("2.5", "0") == `"link_mbps": must be 0.001 to 1000000`
  expect complaint(`"sun": 7`, `"sun": 1441`) == `"window_minutes.sun": must be 0 to 1440`
  expect complaint("2027-01-03", "2027-01-01") == `"disks[1].off_site[0]": ends before it begins`
  expect complaint(`"mail"`, `"a\nb"`)
    == `"systems[0].name": can't be blank or have control characters`
  expect complaint(`"B"`, `"A"`) == `"disks": more than one is named "A"`
  expect complaint("2027-01-08", "9995-01-01")
    == `"start": must be ten years or more before the end of 9999`
}

test "a gap limit is 14 nights unless the file gives one from 0 to 3,650" {
  expect parse(sample).systems[0].max_gap_nights == 14
  limit = each(0, 3650)
  site = parse(sample.replace("90", `90, "max_gap_nights": ` + "{limit}"))
  expect site.systems[0].max_gap_nights == limit
}

test "any other gap limit is refused by name" {
  value = each("-1", "3651", "1.5", "99999999999999999999", `"7"`, "null", "true", "[]")
  expect complaint("90", `90, "max_gap_nights": ` + value)
    .starts_with(`"systems[0].max_gap_nights": `)
}

test "a disk deletes first only if its entry says so" {
  (field, is_on) =
    each(("", false), (`, "delete_first": false`, false), (`, "delete_first": true`, true))
  site = parse(sample.replace("600", "600" + field))
  expect site.disks.map(disk => disk.delete_first) == [false, is_on]
}

test "any other delete_first is refused by name" {
  value = each(`"yes"`, `"true"`, "0", "1", "null", "[]", `{}`)
  expect complaint("600", `600, "delete_first": ` + value).starts_with(`"disks[1].delete_first": `)
}

fn measured_on(date: Str) -> Text { "90, \"measured_on\": \"{date}\"" }

test "a size was measured at the start, or up to 50 years before it" {
  expect parse(sample).systems[0].measured_night == 0
  (date, night) = each(("2027-01-08", 0), ("2027-01-07", -1), ("1977-01-08", -18_262))
  expect parse(sample.replace("90", measured_on(date))).systems[0].measured_night == night
}

test "any other date of measurement is refused by name" {
  expect complaint("90", measured_on("2027-01-09"))
    == `"systems[0].measured_on": is after the start`
  expect complaint("90", measured_on("1977-01-07"))
    == `"systems[0].measured_on": is over 50 years before the start`
}

fn cycle_field(legs: Str) -> Text { "90, \"cycle\": [{legs}]" }

test "a cycle keeps the order of its disks" {
  expect parse(sample).systems[0].given_cycle is none
  legs = `{"disk": "B", "fulls_from": "2027-01-05", "every_nights": 3650}, {"disk": "A"}`
  expect parse(sample.replace("90", cycle_field(legs))).systems[0].given_cycle == Cycle {
    legs: [
      Leg { disk: 1, first_full: -3, period: 3650 },
      Leg { disk: 0, first_full: none, period: 1 },
    ],
  }
}

test "a bad cycle is refused by name" {
  half = `cycle[0]": needs both fulls_from and every_nights, or neither`
  period = `cycle[0].every_nights": must be 1 to 3650`
  (legs, message) = each(
    ("", `cycle": can't be empty`),
    (`{"disk": "a"}`, `cycle[0].disk": no disk is named "a"`),
    (`{"disk": "A"}, {"disk": "B"}, {"disk": "A"}`, `cycle[2].disk": is already in the cycle`),
    (`{"disk": "A", "every_nights": 7}`, half),
    (`{"disk": "A", "fulls_from": "2027-01-08"}`, half),
    (`{"disk": "A", "fulls_from": "2027-01-08", "every_nights": 0}`, period),
    (`{"disk": "A", "fulls_from": "2027-01-08", "every_nights": 3651}`, period),
  )

  expect complaint("90", cycle_field(legs)) == `"systems[0].` + message
}

// Each backup is a system, a date, a kind and a size.
fn with_backups(backups: [Str]) -> Text {
  entries = backups.map(backup => {
    [system, date, kind, size] = backup.words().list() else panic("a backup has four words")
    "\{\"system\": \"{system}\", \"date\": \"{date}\", \"kind\": \"{kind}\", \"size_mb\": {size}}"
  })

  "600, \"backups\": [{entries.join(", ")}]"
}

test "backups may be in any order, be 0 MB, go back 50 years and fill their disk" {
  backups = ["mail 2027-01-07 incremental 0", "mail 1977-01-08 full 599", "mail 2027-01-01 full 1"]
  site = parse(sample.replace("600", with_backups(backups)))
  expect site.first_shelf(0, 0).history.is_empty()
  expect site.first_shelf(1, 0).history == [
    Backup { night: -18_262, kind: :full, megabytes: 599 },
    Backup { night: -7, kind: :full, megabytes: 1 },
    Backup { night: -1, kind: :incremental, megabytes: 0 },
  ]
}

test "a bad backup is refused by name" {
  (backup, message) = each(
    ("wiki 2027-01-06 full 1", `[1].system": no system is named "wiki"`),
    ("mail 2027-01-08 full 1", `[1].date": must be before the start`),
    ("mail 9999-12-31 full 1", `[1].date": must be before the start`),
    ("mail 1977-01-07 full 1", `[1].date": is over 50 years before the start`),
    ("mail 2027-01-05 incremental 1", `[1].date": already has a backup of this system`),
    ("mail 2027-01-04 incremental 1", `[1]": is an incremental with no earlier full`),
    ("mail 2027-01-06 full 501", `": add up to more than capacity_mb`),
    ("mail 2027-01-06 full -1", `[1].size_mb": must be 0 to 1000000000`),
    ("mail 2027-01-06 partial 1", `[1].kind": `),
  )

  expect complaint("600", with_backups(["mail 2027-01-05 full 100", backup]))
    .starts_with(`"disks[1].backups` + message)
}

test "a misspelled trip is refused, and doesn't leave the disk on site" {
  expect complaint(`"off_site"`, `"offsite"`)
    == `"disks[1]": line 7: offsite isn't allowed here. Did you mean off_site?`
}

test "a site needs a system" {
  (before, _) = sample.cut_text(`"systems"`)
  expect parse(before + `"systems": []}`) fails InvalidSite { message: `"systems": can't be empty` }
}

fn with_names(field: Str, one: Str, other: Str) -> Text {
  if field == "disks" {
    return sample.replace(`"A"`, json.quote(one)).replace(`"B"`, json.quote(other))
  }

  first = """
    \{"name": {json.quote(one)}, "size_mb": 1, "growth_mb_per_year": 0, "change_mb_per_day": 0,
     "keep_days": 1, "restore_goal_minutes": 1},
    """
  sample.replace(`{"name": "mail"`, first + `{"name": ` + json.quote(other))
}

test "two names are the same just if they differ only in white space at either end" {
  field = each("disks", "systems")
  pads = ["", " ", "  ", "\u{a0}", "\u{2003} ", "\u{3000}"]
  for before in pads {
    for after in pads {
      one = "{after}old red"
      expect parse(with_names(field, one, "{before}old red{after}")) fails InvalidSite {
        message: "\"{field}\": more than one is named \"old red\"",
      }

      for other in ["Old red", "old  red", "oldred", "old red 2"] {
        name = "{before}{other}{after}"
        site = parse(with_names(field, one, name))
        expect name == if field == "disks" { site.disks[1].name } else { site.systems[1].name }
      }
    }
  }
}
