// Carries out the printed schedule on pretend disks, and checks the rules in NOTES.md. The audit
// reads only the site's fields and the report's text, and calls none of the planner's code.
import random
import ./plan
import ./samples { random_cycles, random_site }
import ./search
import ./site { Disk, Site, System }
import ./site_file
import ./summary
import ./timetable

const charity: [u8] = embed "../examples/charity.json"

// `base` is the night of the backup that this one builds on.
data Stored { system: Text, disk: Text, night: Int, mb: Int, base: Int? }

type Audit {
  site: Site,
  stored: List<Stored> = [],
  worst_minutes: Map<Text, Int> = Map(),
  night: Int = 0,
}

fn number(word: Str) -> Int { word.to_int() else panic("{word} isn't a number") }
fn words_of(line: Str) -> List<Text> { line.replace(",", "").words().map(word => "{word}") }
fn hours(minutes: Int) -> Text { "{minutes / 60}h {minutes % 60 / 10}{minutes % 10}m" }

fn Audit.date(self, night: Int) -> Text { "{@site.start.plus_days(night) else panic("too late")}" }

fn Audit.window(self) -> Int {
  @site.windows[(@site.start.plus_days(@night) else panic("too late")).weekday() - 1]
}

fn Audit.is_away(self, disk: Disk) -> Bool {
  disk.trips.any(trip => {
    var day = @night
    while day > trip.last and trip.period is some(period) { day -= period }
    trip.first <= day <= trip.last
  })
}

fn Audit.base_of(self, backup: Stored) -> Stored? {
  @stored.first_where(other => {
    other.night == backup.base and other.system == backup.system and other.disk == backup.disk
  })
}

fn Audit.write(edit self, disk: Disk, system: System, kind: Str, mb: Int) {
  size = system.size_mb + (system.growth_mb_per_year * @night + 364) / 365
  var backup = Stored { system: system.name, disk: disk.name, night: @night, mb, base: none }
  if kind == "full" {
    expect mb == size
  } else {
    base = @stored.last_where(other => other.system == system.name and other.disk == disk.name)
      else panic("an incremental has nothing to build on")
    grown = size - system.size_mb - (system.growth_mb_per_year * base.night + 364) / 365
    expect mb == min(size, grown + system.change_mb_per_day * (@night - base.night))
    backup.base = base.night
  }

  @stored.push(backup)

  var count = 1, total = mb
  while @base_of(backup) is some(base) {
    count += 1
    total += base.mb
    backup = base
  }

  copying = (total * 8_000_000).ceil_div(@site.restore_speed * 1000 * 60)
  minutes = disk.fetch_minutes + count * @site.restore_minutes_per_backup + copying
  edit worst = @worst_minutes.get_or_insert(system.name, 0)
  worst = max(worst, minutes)
}

// The words are those of "then delete mail 1010 MB 2 backups of 2027-01-11 to 2027-01-12".
fn Audit.delete(edit self, disk: Disk, system: System, words: [Text]) {
  gone = @stored.filter(each => {
    each.system == system.name
      and each.disk == disk.name
      and words[8] <= @date(each.night) <= words[10]
  })

  expect gone.size == number(words[5]) and gone.sum(each => each.mb) == number(words[3])
  expect gone.all(each => each.night + system.keep_days <= @night)
  @stored.retain(each => not gone.has(each))

  left = @stored.filter(each => each.system == system.name and each.disk == disk.name)
  expect left.all(each => each.base is none or @base_of(each) is not none)
  expect left.any(each => gone.all(older => older.night < each.night))
}

fn Audit.system(self, name: Str) -> System {
  @site.systems.first_where(system => system.name == name) else panic("no system is named {name}")
}

// The first line is like "red, using 1,000 MB of 2,400 MB".
fn Audit.visit_disk(edit self, part: Str) {
  lines = part.lines().map(line => words_of(line))
  disk = @site.disks.first_where(each => each.name == lines[0][0]) else panic("no such disk")
  expect not @is_away(disk)

  for words in lines {
    if words[0] == "full" or words[0] == "incremental" {
      @write(disk, @system(words[1]), words[0], number(words[2]))
    }
  }

  used = @stored.sum(each => if each.disk == disk.name { each.mb } else { 0 })
  expect used == number(lines[0][2]) and used <= disk.capacity_mb

  for words in lines {
    if words[0] == "then" { @delete(disk, @system(words[2]), words) }
  }
}

fn Audit.visit_night(edit self, entry: Str) {
  expect entry[4..].starts_with(@date(@night))
  for part in entry.split_text("\n  on ").list()[1..] { @visit_disk(part) }

  tonight = @stored.filter(each => each.night == @night)
  expect tonight.sum(each => each.mb) * 8_000_000 <= @site.link_speed * 1000 * 60 * @window()

  is_closed = @window() == 0 or @site.disks.all(disk => @is_away(disk))
  expect entry.contains("no backups, as") == is_closed
  for system in @site.systems {
    is_excused = is_closed or entry.contains("no backup of {system.name},")
    expect tonight.count(each => each.system == system.name) == if is_excused { 0 } else { 1 }
  }

  @night += 1
}

// Returns whether the plan holds.
fn audit(site: Site, top: Str, schedule: Str, horizon: Int) -> Bool {
  var entries = List<Text>()
  for line in schedule.lines()[1..] {
    if line.starts_with(" ") { entries[entries.size - 1] += "\n{line}" } else { entries.push(line) }
  }

  var state = Audit { site }
  for entry in entries {
    if entry.ends_with("the schedule stops here") {
      expect top.contains("runs out on {entry[..14]}") or top.contains("outgrown on {entry[..14]}")
    } else {
      state.visit_night(entry)
    }
  }

  var holds = state.night == horizon
  expect holds != schedule.contains("the schedule stops here")
  rows = top.lines().map(line => words_of(line).join(" "))
  for system in site.systems {
    worst = state.worst_minutes.get(system.name)
    shown = worst.map(minutes => hours(minutes)) else "-"
    expect rows.any(
      row => row.starts_with("{system.name} {hours(system.restore_goal_minutes)} {shown}")
    )

    is_missed = worst is some(minutes) and minutes > system.restore_goal_minutes
    expect top.contains("{system.name} is MISSED") == is_missed
    expect top.contains("NO BACKUP of {system.name}") == (worst is none)
    if is_missed or worst is none { holds = false }
  }

  expect top.starts_with("The plan holds") == holds
  holds
}

fn audit_plan(site: Site, made: plan.Plan) -> Bool {
  audit(site, summary.text(site, made), timetable.text(site, made, made.horizon), made.horizon)
}

// The search's cycles have no excuse for leaving out a disk that a system needs.
fn audit_search(site: Site, horizon: plan.Horizon, tries_per_system: Size) -> Bool {
  made = plan.assess(site, search.pick_cycles(site, horizon, tries_per_system), horizon)
  expect not timetable.text(site, made, horizon).contains("none of its disks")
  audit_plan(site, made)
}

test "the report keeps every rule, whatever the cycles" (seed: u64) {
  var rng = random.new(seed)
  site = random_site(edit rng)
  _ = audit_plan(site, plan.assess(site, random_cycles(edit rng, site), 90))
}

test "the report keeps every rule with the cycles that the search picks" (seed: u64) {
  var rng = random.new(seed)
  site = random_site(edit rng)
  _ = audit_search(site, 90, tries_per_system: 30)
}

test "a year of the charity's dozen systems" {
  set_time_limit(120s)
  site = site_file.parse(charity.utf8_lossy())
  expect audit_search(site, 365, tries_per_system: 1000)
}
