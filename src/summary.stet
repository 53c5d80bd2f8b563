// The top of the report: whether the plan holds, its cycles, its restore times and its storage.
import unicode { Align }
import ./cycle { Leg }
import ./plan { Plan, SystemOutlook }
import ./site { Site, System, forecast_nights }
import ./speed
import ./wording { day, duration, megabytes }

pub fn text(site: Site, plan: Plan) -> Text {
  [verdict(site, plan), cycles(site, plan), restores(site, plan), storage(site, plan)].join("\n")
}

// The report's first lines, in order. Each is none if it has nothing to say.
fn verdict(site: Site, plan: Plan) -> Text {
  var lines: List<Text?> = [
    outcome_line(site, plan),
    storage_line(site, plan),
    window_line(site, plan),
  ]
  for system in 0..site.systems.size { lines += system_lines(site, plan, system) }
  lines += [waiting_line(site, plan), off_site_line(site, plan)]
  lines.filter_map(line => line).join("\n") + "\n"
}

fn system_lines(site: Site, plan: Plan, index: Size) -> List<Text?> {
  system = site.systems[index]
  outlook = plan.systems[index]
  lines: List<Text?> = [
    no_backup_line(system, outlook),
    missed_goal_line(system, outlook),
    gap_line(site, system, outlook),
    too_large_line(site, plan, system),
  ]
  lines + plan.cycles[index].legs.map(leg => skipped_fulls_line(site, plan, index, leg))
}

fn outcome_line(site: Site, plan: Plan) -> Text {
  outcome = if plan.holds(site) { "holds" } else { "DOES NOT HOLD" }
  "The plan {outcome} from {day(site.start)} to {day(site.date(plan.horizon - 1))}."
}

fn storage_line(site: Site, plan: Plan) -> Text {
  night = plan.storage_runs_out()
    else return "Storage lasts beyond {day(site.date(forecast_nights - 1))}."
  "Storage runs out on {day(site.date(night))}."
}

fn window_line(site: Site, plan: Plan) -> Text {
  overflow = plan.window_outgrown
    else return "The window lasts beyond {day(site.date(forecast_nights - 1))}."
  needed = duration(speed.minutes_for(overflow.needed_mb, site.link_speed))
  window = duration(site.window_minutes(overflow.night))
  "The window is outgrown on {day(site.date(overflow.night))}, which needs {needed} and has {window}."
}

fn no_backup_line(system: System, outlook: SystemOutlook) -> Text? {
  if outlook.has_backup() { return none }
  "There is NO BACKUP of {system.name}."
}

fn missed_goal_line(system: System, outlook: SystemOutlook) -> Text? {
  worst = try outlook.worst_restore
  if system.meets_goal(worst.minutes) { return none }
  "The restore goal of {system.name} is MISSED."
}

// For a system with no backup at all, this would only repeat the line that says so.
fn gap_line(site: Site, system: System, outlook: SystemOutlook) -> Text? {
  if not outlook.has_backup() { return none }

  gap = try outlook.first_long_gap
  span = "{gap.count.with_noun("night")} from {day(site.date(gap.first_night))}"
  limit = system.max_gap_nights.with_noun("night")
  "There is a GAP in the backups of {system.name}: {span}, and the limit is {limit}."
}

// The search puts such a full off for as long as it can, so the window's date hides the cause.
fn too_large_line(site: Site, plan: Plan, system: System) -> Text? {
  night = try site.first_night_too_large(system, plan.horizon)
  "From {day(site.date(night))}, a full of {system.name} is too large for any window."
}

// Without this, the CYCLES table would promise fulls that are never made.
fn skipped_fulls_line(site: Site, plan: Plan, system: Size, leg: Leg) -> Text? {
  first = try plan.all_fulls_skipped_from(system, leg)
  subject = "Every full of {site.systems[system].name} that's due on {site.disks[leg.disk].name}"
  "{subject} is skipped, the first on {day(site.date(first))}."
}

fn waiting_line(site: Site, plan: Plan) -> Text? {
  skips = try plan.waiting_skips()
  backups = skips.count.with_noun("backup")
  "Waiting for each disk's first fulls skips {backups}, the last on {day(site.date(skips.last_night))}."
}

fn off_site_line(site: Site, plan: Plan) -> Text? {
  skips = try plan.off_site_skips(site)
  backups = skips.count.with_noun("backup")
  "Disks that are off site skip {backups}, the first on {day(site.date(skips.first_night))}."
}

fn cycles(site: Site, plan: Plan) -> Text {
  var rows: List<List<Text>> = [["System", "Disk", "Fulls"]]
  for index, system in site.systems {
    legs = plan.cycles[index].legs
    if legs.is_empty() {
      rows.push([system.name, "-", "no disk is ever here during a window"])
    }

    for leg in legs {
      rows.push([system.name, site.disks[leg.disk].name, rhythm(site, index, leg)])
    }
  }

  section("CYCLES", rows, [])
    + "A system uses the first of its disks that's on site. It gets a full on that disk's nights\n"
    + "above, and an incremental on the others.\n"
}

fn rhythm(site: Site, system: Size, leg: Leg) -> Text {
  first = leg.first_due() else {
    if site.disks[leg.disk].lists_backup_of(system) { return "none" }
    return "just one, on the first night that has room"
  }

  period = if leg.period == 1 { "night" } else { "{leg.period} nights" }
  "every {period} from {day(site.date(first))}"
}

fn restores(site: Site, plan: Plan) -> Text {
  var rows: List<List<Text>> = [
    ["System", "Goal", "Worst", "Backups", "Restoring to", "Goal first missed", "Longest gap"],
  ]
  for index, system in site.systems {
    outlook = plan.systems[index]
    var row: List<Text> = [system.name, duration(system.restore_goal_minutes)]
    if outlook.worst_restore is some(worst) {
      row += [
        duration(worst.minutes),
        "{worst.chain.count}",
        day(site.date(worst.chain.last_night)),
      ]
    } else {
      row += ["-", "-", "-"]
    }

    row.push(day_or_dash(site, outlook.first_missed_goal))
    row.push(outlook.longest_gap.with_noun("night"))
    rows.push(row)
  }

  section("WORST RESTORE TIMES", rows, [:left, :right, :right, :right])
}

fn storage(site: Site, plan: Plan) -> Text {
  var rows: List<List<Text>> = [["Disk", "Capacity", "Peak use", "Runs out"]]
  for index, disk in site.disks {
    outlook = plan.disks[index]
    peak = outlook.peak_mb.map(amount => megabytes(amount)) else "-"
    rows.push([
      disk.name,
      megabytes(disk.capacity_mb),
      peak,
      day_or_dash(site, outlook.runs_out?.night),
    ])
  }

  section("STORAGE", rows, [:left, :right, :right])
}

fn day_or_dash(site: Site, night: Int?) -> Text {
  night.map(number => day(site.date(number))) else "-"
}

fn section(title: Str, rows: [List<Text>], alignments: [Align]) -> Text {
  "{title}\n{unicode.format_table(rows, alignments)}"
}
