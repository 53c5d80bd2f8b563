import ./samples { disk, mail, office }

test "a full grows through the year, in whole megabytes" {
  growing = System { ..mail(), growth_mb_per_year: 100 }
  expect [0, 1, 4, 365].map(night => growing.full_mb(night)) == [1000, 1001, 1002, 1100]
}

test "growth is even before and after the night on which a system was measured" {
  growing = System { ..mail(), growth_mb_per_year: 100, measured_night: -10 }
  expect [-375, -14, -13, -10, -9, 0].map(night => growing.full_mb(night))
    == [900, 999, 1000, 1000, 1001, 1003]
}

fn chain_to(last_night: Int, megabytes: Int) -> Span {
  Span { first_night: last_night, last_night, count: 1, megabytes }
}

test "an incremental holds the changes and growth since the last backup, up to a full" {
  growing = System { ..mail(), growth_mb_per_year: 365 }
  expect growing.incremental_mb(chain_to(4, 1004), 5) == 11
  expect growing.incremental_mb(chain_to(4, 1004), 12) == 88
  expect growing.incremental_mb(chain_to(0, 1000), 200) == 1200
}

test "an incremental is at least what its chain lacks of tonight's full" {
  growing = System { ..mail(), growth_mb_per_year: 365 }
  expect [0, 993, 994, 995, 9000].map(held => growing.incremental_mb(chain_to(4, held), 5))
    == [1005, 12, 11, 11, 11]
}

test "a single trip includes both of its ends" {
  away = disk("A", [Trip { first: 2, last: 3, period: none }])
  expect [1, 2, 3, 4].map(night => away.is_on_site(night)) == [true, false, false, true]
}

test "a repeating trip is the same as listing each one" {
  first = each(-9, 0, 3)
  last = first + each(0..4)
  period = each(1..8)
  repeating = disk("A", [Trip { first, last, period }])
  listed = disk("A", List.filled_by(50, turn => {
    Trip { first: first + turn * period, last: last + turn * period, period: none }
  }))

  for night in 0..40 {
    expect repeating.is_on_site(night) == listed.is_on_site(night)
  }
}

test "windows follow the weekday of the start" {
  friday = time.Date { year: 2027, month: 1, day: 8 }
  site = Site { ..office([], []), start: friday, windows: [1, 2, 3, 4, 5, 6, 0] }
  expect [0, 1, 2, 3, 7].map(night => site.window_mb(night)) == [300, 360, 0, 60, 300]
}

test "a restore counts the fetch, each backup and the copying" {
  far = Disk { ..disk("A"), fetch_minutes: 45 }
  site = Site { ..office([], [far]), restore_minutes_per_backup: 2, restore_speed: 16_000 }
  expect site.restore_minutes(0, 3, 1201) == 45 + 6 + 11
}
