// Carries out the printed schedule on pretend disks, and checks the rules in NOTES.md. The audit
// reads only the site's fields and the report's text, and calls none of the planner's code.
import random
import time
import ./plan
import ./samples { charity, random_cycles, random_site }
import ./search
import ./site { Disk, Site, System }
import ./site_file
import ./summary
import ./timetable

// `base` is the night of the backup that this one builds on.
data Stored { system: Text, disk: Text, night: Int, mb: Int, base: Int? }

// What it would take to restore the backup that was made on `night`.
data Recovery { system: Text, night: Int, count: Int, minutes: Int }

// A row of the CYCLES table.
data Rhythm { system: Text, disk: Text, period: Int, first_full: Int? }

type Audit {
  site: Site,
  rhythms: List<Rhythm>,
  stored: List<Stored> = [],
  jobs: List<Stored> = [],  // all that the schedule has written, even if it's gone
  recoveries: List<Recovery> = [],
  peak_mb: Map<Text, Int> = Map(),
  waits: List<Int> = [],  // the night of each backup that was skipped for want of room
  skips: List<Int> = [],  // the same for any reason, on nights that have a window
  night: Int = 0,
}

fn number(word: Str) -> Int { word.to_int() else panic("{word} isn't a number") }
fn words_of(line: Str) -> List<Text> { line.replace(",", "").words().map(word => "{word}") }
fn hours(minutes: Int) -> Text { "{minutes / 60}h {minutes % 60 / 10}{minutes % 10}m" }

fn nights(count: Int) -> Text {
  if count == 1 { "1 night" } else { "{count} nights" }
}

// The words of each line under this title.
fn table_rows(top: Str, title: Str) -> List<List<Text>> {
  section =
    top.split_text("\n\n").first_where(each => each.starts_with(title)) else panic("no {title}")
  section.lines().map(line => words_of(line))
}

fn table_row(top: Str, title: Str, name: Str) -> List<Text> {
  table_rows(top, title).first_where(words => words[0] == name) else panic("no row for {name}")
}

// A row is like "mail red every 7 nights from Mon 2027-01-11", "mail red just one …" or
// "mail red none".
fn rhythms_of(site: Site, top: Str) -> List<Rhythm> {
  table_rows(top, "CYCLES")
    .filter(words => words.get(2) is some("every" | "just" | "none"))
    .map(words => {
      if words[2] != "every" {
        system = site.systems.find_where(each => each.name == words[0]) else panic("no such system")
        expect (words[2] == "none")
          == site.disks.any(disk => disk.name == words[1] and disk.listed.has(system))
        return Rhythm { system: words[0], disk: words[1], period: 1, first_full: none }
      }

      first = time.Date.parse(words[words.size - 1]) else panic("a cycle has no date")
      Rhythm {
        system: words[0],
        disk: words[1],
        period: if words[3] == "night" { 1 } else { number(words[3]) },
        first_full: time.days_between(site.start, first),
      }
    })
}

fn Rhythm.is_due(self, night: Int) -> Bool {
  @first_full is some(first) and night >= first and (night - first) % @period == 0
}

fn Audit.date(self, night: Int) -> Text { "{@site.start.plus_days(night) else panic("too late")}" }

fn Audit.window(self) -> Int {
  @site.windows[(@site.start.plus_days(@night) else panic("too late")).weekday() - 1]
}

fn Audit.is_away(self, disk: Disk) -> Bool {
  disk.trips.any(trip => {
    var day = @night
    while day > trip.last and trip.period is some(period) { day -= period }
    trip.first <= day <= trip.last
  })
}

fn Audit.disk(self, name: Str) -> Disk {
  @site.disks.first_where(disk => disk.name == name) else panic("no disk is named {name}")
}

fn Audit.rhythm_tonight(self, system: System) -> Rhythm? {
  @rhythms.first_where(each => each.system == system.name and not @is_away(@disk(each.disk)))
}

fn size_of(system: System, night: Int) -> Int {
  system.size_mb
    + (system.growth_mb_per_year * (night - system.measured_night) + 364).floor_div(365)
}

fn Audit.base_of(self, backup: Stored) -> Stored? {
  @stored.first_where(other => {
    other.night == backup.base and other.system == backup.system and other.disk == backup.disk
  })
}

// The backup, and all that it depends on.
fn Audit.chain_of(self, backup: Stored) -> List<Stored> {
  var chain: List<Stored> = [backup]
  while @base_of(chain[chain.size - 1]) is some(base) { chain.push(base) }
  chain
}

fn Audit.write(edit self, disk: Disk, system: System, kind: Str, mb: Int) {
  rhythm = @rhythm_tonight(system) else panic("the printed cycle has no disk for tonight")
  is_due = rhythm.is_due(@night)
  is_first = not @stored.any(other => other.system == system.name and other.disk == disk.name)
  expect rhythm.disk == disk.name and (kind == "full") == (is_due or is_first)

  size = size_of(system, @night)
  var backup = Stored { system: system.name, disk: disk.name, night: @night, mb, base: none }
  if kind == "full" {
    expect mb == size
  } else {
    base = @stored.last_where(other => other.system == system.name and other.disk == disk.name)
      else panic("an incremental has nothing to build on")
    grown = size - size_of(system, base.night)
    usual = min(size, grown + system.change_mb_per_day * (@night - base.night))
    expect mb == max(usual, size - @chain_of(base).sum(each => each.mb))
    backup.base = base.night
  }

  @jobs.push(backup)
  @store(disk, backup)

  // A restore can't give back more than was written.
  expect @chain_of(backup).sum(each => each.mb) >= size
}

// Puts on the disks what the site lists.
fn Audit.store_listed(edit self) {
  for disk in copy @site.disks {
    for index, listed in disk.listed {
      var previous: Int? = none
      for each in listed.shelf.history {
        base = if each.kind == :full { none } else { previous }
        system = @site.systems[index].name
        @store(disk, Stored {
          system,
          disk: disk.name,
          night: each.night,
          mb: each.megabytes,
          base,
        })

        previous = each.night
      }
    }
  }

  @recoveries.sort_by(each => each.night)
}

fn Audit.store(edit self, disk: Disk, made: Stored) {
  @stored.push(made)

  chain = @chain_of(made)
  count = chain.size
  copying = (chain.sum(each => each.mb) * 8_000_000).ceil_div(@site.restore_speed * 1000 * 60)
  minutes = disk.fetch_minutes + count * @site.restore_minutes_per_backup + copying
  @recoveries.push(Recovery { system: made.system, night: made.night, count, minutes })
}

// The words are those of "then delete mail 1010 MB 2 backups of 2027-01-11 to 2027-01-12".
fn Audit.delete(edit self, disk: Disk, system: System, words: [Text]) {
  gone = @stored.filter(each => {
    each.system == system.name
      and each.disk == disk.name
      and words[8] <= @date(each.night) <= words[10]
  })

  expect gone.size == number(words[5]) and gone.sum(each => each.mb) == number(words[3])
  expect gone.all(each => each.night + system.keep_days <= @night)
  @stored.retain(each => not gone.has(each))

  left = @stored.filter(each => each.system == system.name and each.disk == disk.name)
  expect left.all(each => each.base is none or @base_of(each) is not none)
  expect left.any(each => gone.all(older => older.night < each.night))

  // The line has a warning just when nothing would be left if tonight's jobs had all failed.
  is_safe = left.any(each => each.night < @night)
  expect words[11..].join(" ") == if is_safe { "" } else { "only if tonight's full succeeded" }
}

fn Audit.system(self, name: Str) -> System {
  @site.systems.first_where(system => system.name == name) else panic("no system is named {name}")
}

fn Audit.position_of(self, name: Str) -> Int {
  @site.systems.find_where(system => system.name == name) else panic("no system is named {name}")
}

// Whether some system's oldest chain has expired, and has a full after it.
fn Audit.has_expired_chain(self, disk: Disk) -> Bool {
  @site.systems.any(system => {
    own = @stored.filter(each => each.system == system.name and each.disk == disk.name)
    next_full = own.find_where(each => each.base is none and each != own[0]) else return false
    own[next_full - 1].night + system.keep_days <= @night
  })
}

// Returns what the disk holds now, and counts that toward its peak.
fn Audit.measure(edit self, disk: Disk) -> Int {
  used = @stored.sum(each => if each.disk == disk.name { each.mb } else { 0 })
  edit peak = @peak_mb.get_or_insert(disk.name, 0)
  peak = max(peak, used)
  used
}

// The first line is like "red, using 1,000 MB of 2,400 MB".
fn Audit.visit_disk(edit self, part: Str) {
  lines = part.lines().map(line => words_of(line))
  disk = @disk(lines[0][0])
  expect not @is_away(disk)

  // The lines are in the order in which they're carried out, and each kind is in the systems'
  // order.
  order = lines[1..].filter_map(words => match words[0] {
    "first" => (0, @position_of(words[2]))
    "full" | "incremental" => (1, @position_of(words[1]))
    "then" => (2, @position_of(words[2]))
    else => none
  })

  expect order.is_sorted()
  for words in lines {
    if words[0] == "first" { @delete(disk, @system(words[2]), words) }
  }

  if not disk.delete_first {
    expect not part.contains("first delete")
  } else {
    expect not @has_expired_chain(disk)
  }

  for words in lines {
    if words[0] == "full" or words[0] == "incremental" {
      @write(disk, @system(words[1]), words[0], number(words[2]))
    }
  }

  used = @measure(disk)
  expect used == number(lines[0][2]) and used <= disk.capacity_mb
  expect number(lines[0][5]) == disk.capacity_mb

  for words in lines {
    if words[0] == "then" { @delete(disk, @system(words[2]), words) }
  }

  expect not @has_expired_chain(disk)
}

fn Audit.visit_night(edit self, entry: Str) {
  expect entry[4..].starts_with(@date(@night))
  for part in entry.split_text("\n  on ").list()[1..] { @visit_disk(part) }

  // A disk that's left alone still holds its backups, which may be more than it ever does again.
  for disk in copy @site.disks {
    if @window() == 0 or @is_away(disk) { _ = @measure(disk) }
  }

  tonight = @stored.filter(each => each.night == @night)
  sent_mb = tonight.sum(each => each.mb)
  bits_a_minute = @site.link_speed * 1000 * 60
  expect sent_mb * 8_000_000 <= bits_a_minute * @window()

  is_closed = @window() == 0 or @site.disks.all(disk => @is_away(disk))
  expect entry.contains("no backups, as") == is_closed
  busy = (sent_mb * 8_000_000).ceil_div(bits_a_minute)
  expect is_closed or entry.lines()[0].ends_with(": {hours(busy)} of {hours(@window())}")

  for system in @site.systems {
    is_excused = is_closed or entry.contains("no backup of {system.name},")
    expect tonight.count(each => each.system == system.name) == if is_excused { 0 } else { 1 }
    expect entry.contains("{system.name}, as none of its disks")
      == (not is_closed and @rhythm_tonight(system) is none)
    if entry.contains("{system.name}, which is waiting for room") {
      expect (sent_mb + size_of(system, @night)) * 8_000_000 > bits_a_minute * @window()
      @waits.push(@night)
    }
  }

  if @window() > 0 { @skips.grow_by(@site.systems.size - tonight.size, @night) }
  @night += 1
}

// Returns whether the system is backed up within its goal. Its row is like
// "mail 1h 15m 1h 14m 5 Sat 2028-01-08 Sat 2028-04-15 1 night".
fn Audit.check_restores(self, top: Str, system: System) -> Bool {
  row = table_row(top, "WORST RESTORE TIMES", system.name)
  own = @recoveries.filter(each => each.system == system.name)
  missed = own.first_where(each => each.minutes > system.restore_goal_minutes)
  expect row[1..3].join(" ") == hours(system.restore_goal_minutes)
  expect top.contains("{system.name} is MISSED") == (missed is not none)
  expect top.contains("NO BACKUP of {system.name}") == own.is_empty()

  worst = own.map(each => each.minutes).max() else {
    expect row[3..6] == ["-", "-", "-"]
    return false
  }

  expect row[3..5].join(" ") == hours(worst)
  expect own.any(
    each => each.minutes == worst and each.count == number(row[5]) and @date(each.night) == row[7]
  )

  first_missed = row[row.size - 3]
  if missed is some(first) {
    expect first_missed == @date(first.night)
  } else {
    expect first_missed == "-" or first_missed >= @date(@night)
  }

  missed is none
}

// Returns whether the system never goes longer without a backup than its limit.
fn Audit.check_gaps(self, top: Str, system: System) -> Bool {
  made = @recoveries.filter(each => each.system == system.name).map(each => each.night)
  ends = [made.last_where(night => night < 0) else -1] + made.filter(night => night >= 0) + [@night]

  // A gap that ends before the first night doesn't count.
  gaps = List.filled_by(ends.size - 1, at => if ends[at + 1] > 0 {
    ends[at + 1] - ends[at] - 1
  } else {
    0
  })

  row = table_row(top, "WORST RESTORE TIMES", system.name)
  expect number(row[row.size - 2]) == gaps.max()

  opening = "There is a GAP in the backups of {system.name}: "
  lines = top.lines().filter(line => line.starts_with(opening))
  too_long = gaps.find_where(gap => gap > system.max_gap_nights)
  if too_long is some(at) and not made.is_empty() {
    expect lines.size == 1 and lines[0].starts_with("{opening}{nights(gaps[at])} from ")
    expect lines[0].ends_with(
      "{@date(ends[at] + 1)}, and the limit is {nights(system.max_gap_nights)}."
    )
  } else {
    expect lines.is_empty()
  }

  too_long is none
}

// A row is like "red 3000 MB 2771 MB Mon 2028-05-08".
fn Audit.check_storage(self, top: Str) {
  var dates = List<Text>()
  for disk in @site.disks {
    row = table_row(top, "STORAGE", disk.name)
    expect number(row[1]) == disk.capacity_mb
    expect row[3] == (@peak_mb.get(disk.name).map(peak => "{peak}") else "-")
    if row.last() is some(date) and date != "-" { dates.push(date) }
  }

  verdict = top.lines()[1]
  if dates.min() is some(first) {
    expect verdict.starts_with("Storage runs out on") and verdict.ends_with("{first}.")
    expect first >= @date(@night)
  } else {
    expect verdict.starts_with("Storage lasts beyond") and verdict.ends_with("{@date(3649)}.")
  }
}

fn Audit.check_waits(self, top: Str) {
  expect top.contains("Waiting for") == not @waits.is_empty()
  last = @waits.last() else return
  expect top.lines()
    .any(line => line.contains("skips {@waits.size} backup") and line.ends_with("{@date(last)}."))
}

// Every backup that a night with a window goes without is counted at the top, whatever the reason.
fn Audit.check_skips(self, top: Str) {
  var others = @skips
  for night in @waits {
    _ = others.remove(others.find(night) else panic("a wait is a skip"))
  }

  expect top.contains("off site skip") == not others.is_empty()
  first = others.first() else return
  expect top.lines()
    .any(line => line.contains("skip {others.size} backup") and line.ends_with("{@date(first)}."))
}

// If the CYCLES table promises fulls on a disk that's in use, one of them is made, or the top says
// that none is.
fn Audit.check_due_fulls(self, top: Str) {
  unkept = @rhythms.filter_map(rhythm => {
    jobs = @jobs.filter(job => job.system == rhythm.system and job.disk == rhythm.disk)
    if jobs.is_empty() or jobs.any(job => job.base is none and rhythm.is_due(job.night)) {
      return none
    }

    first = try List.filled_by(@night, night => rhythm.is_due(night)).find(true)
    (rhythm, first)
  })

  lines = top.lines().filter(line => line.starts_with("Every full"))
  expect lines.size == unkept.size
  for at, (rhythm, first) in unkept {
    opening = "Every full of {rhythm.system} that's due on {rhythm.disk} is skipped, the first on "
    expect lines[at].starts_with(opening) and lines[at].ends_with("{@date(first)}.")
  }
}

// Returns whether the plan holds.
fn audit(site: Site, top: Str, schedule: Str, horizon: Int) -> Bool {
  var entries = List<Text>()
  for line in schedule.lines()[1..] {
    if line.starts_with(" ") { entries[entries.size - 1] += "\n{line}" } else { entries.push(line) }
  }

  var state = Audit { site, rhythms: rhythms_of(site, top) }
  state.store_listed()
  for entry in entries {
    if entry.ends_with("the schedule stops here") {
      expect top.contains("runs out on {entry[..14]}") or top.contains("outgrown on {entry[..14]}")
    } else {
      state.visit_night(entry)
    }
  }

  var holds = state.night == horizon
  expect holds != schedule.contains("the schedule stops here")
  for system in site.systems {
    if not state.check_restores(top, system) { holds = false }
    if not state.check_gaps(top, system) { holds = false }
  }

  state.check_storage(top)
  state.check_waits(top)
  state.check_skips(top)
  state.check_due_fulls(top)
  expect top.starts_with("The plan holds") == holds
  holds
}

fn audit_plan(site: Site, made: plan.Plan) -> Bool {
  audit(site, summary.text(site, made), timetable.text(site, made, made.horizon), made.horizon)
}

// The search's cycles have no excuse for leaving out a disk that a system needs.
fn audit_search(site: Site, horizon: plan.Horizon, tries_per_system: Size) -> Bool {
  made = search.plan_for(site, horizon, tries_per_system)
  expect not timetable.text(site, made, horizon).contains("none of its disks")
  audit_plan(site, made)
}

test "the report keeps every rule, whatever the cycles" (seed: u64) {
  var rng = random.new(seed)
  site = random_site(edit rng)
  _ = audit_plan(site, plan.assess(site, random_cycles(edit rng, site), 90))
}

test "the report keeps every rule with the cycles that the search picks" (seed: u64) {
  var rng = random.new(seed)
  site = random_site(edit rng)
  _ = audit_search(site, 90, tries_per_system: 30)
}

test "the report keeps every rule, and every given cycle, if the search picks the rest" (
  seed: u64,
) {
  var rng = random.new(seed)
  var site = random_site(edit rng)
  for at, cycle in random_cycles(edit rng, site) {
    if rng.chance(0.5) { site.systems[at].given_cycle = cycle }
  }

  made = search.plan_for(site, horizon: 90, tries: 30)
  _ = audit_plan(site, made)
  for at, system in site.systems {
    if system.given_cycle is some(given) {
      expect made.cycles[at] == given
    } else {
      expect not timetable.text(site, made, 90).contains("{system.name}, as none of its disks")
    }
  }
}

test "a year of the charity's dozen systems" {
  set_time_limit(120s)
  site = site_file.parse(charity.utf8_lossy())
  expect audit_search(site, 365, tries_per_system: 1000)
}
