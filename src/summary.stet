// The top of the report: whether the plan holds, its cycles, its restore times and its storage.
import unicode { Align }
import ./cycle { Leg }
import ./plan { Gap, Plan }
import ./site { Site, System, forecast_nights }
import ./speed
import ./wording { day, duration, megabytes }

pub fn text(site: Site, plan: Plan) -> Text {
  [verdict(site, plan), cycles(site, plan), restores(site, plan), storage(site, plan)].join("\n")
}

fn verdict(site: Site, plan: Plan) -> Text {
  outcome = if plan.holds(site) { "holds" } else { "DOES NOT HOLD" }
  var lines: List<Text> = [
    "The plan {outcome} from {day(site.start)} to {day(site.date(plan.horizon - 1))}.",
    storage_verdict(site, plan),
    window_verdict(site, plan),
  ]

  for index, system in site.systems {
    if plan.systems[index].worst_restore is some(worst) {
      if not system.meets_goal(worst.minutes) {
        lines.push("The restore goal of {system.name} is MISSED.")
      }

      if plan.systems[index].first_long_gap is some(gap) {
        lines.push(gap_verdict(site, system, gap))
      }
    } else {
      lines.push("There is NO BACKUP of {system.name}.")
    }

    // The search puts such a full off for as long as it can, so the window's date hides the cause.
    if site.first_night_too_large(system, plan.horizon) is some(night) {
      lines.push(
        "From {day(site.date(night))}, a full of {system.name} is too large for any window."
      )
    }

    lines += plan.cycles[index].legs.filter_map(
      leg => skipped_fulls_verdict(site, plan, index, leg)
    )
  }

  if plan.schedule.find_last_where(night => not night.waiting.is_empty()) is some(last) {
    skipped = plan.schedule.sum(night => night.waiting.size).with_noun("backup")
    lines.push(
      "Waiting for each disk's first fulls skips {skipped}, the last on {day(site.date(last))}."
    )
  }

  if off_site_verdict(site, plan) is some(line) { lines.push(line) }

  lines.join("\n") + "\n"
}

fn gap_verdict(site: Site, system: System, gap: Gap) -> Text {
  span = "{gap.count.with_noun("night")} from {day(site.date(gap.first_night))}"
  limit = system.max_gap_nights.with_noun("night")
  "There is a GAP in the backups of {system.name}: {span}, and the limit is {limit}."
}

// The leg's disk gets backups of the system, but none of the fulls that the CYCLES table promises.
fn skipped_fulls_verdict(site: Site, plan: Plan, system: Size, leg: Leg) -> Text? {
  first = try leg.first_due()
  jobs = plan.schedule.filter_map(
    night => night.disks[leg.disk].jobs.first_where(job => job.system == system)
  )
  if first >= plan.schedule.size or jobs.is_empty() { return none }
  if jobs.any(job => leg.is_full_due(job.backup.night)) { return none }

  subject = "Every full of {site.systems[system].name} that's due on {site.disks[leg.disk].name}"
  "{subject} is skipped, the first on {day(site.date(first))}."
}

// A night with no window isn't counted, since no backup was meant to be made.
fn off_site_verdict(site: Site, plan: Plan) -> Text? {
  skips = List.filled_by(plan.schedule.size, number => {
    if site.window_minutes(number) > 0 { plan.schedule[number].diskless.size } else { 0 }
  })

  first = try skips.find_where(count => count > 0)
  skipped = skips.sum().with_noun("backup")
  "Disks that are off site skip {skipped}, the first on {day(site.date(first))}."
}

fn storage_verdict(site: Site, plan: Plan) -> Text {
  night = plan.storage_runs_out()
    else return "Storage lasts beyond {day(site.date(forecast_nights - 1))}."
  "Storage runs out on {day(site.date(night))}."
}

fn window_verdict(site: Site, plan: Plan) -> Text {
  overflow = plan.window_outgrown
    else return "The window lasts beyond {day(site.date(forecast_nights - 1))}."
  needed = duration(speed.minutes_for(overflow.needed_mb, site.link_speed))
  window = duration(site.window_minutes(overflow.night))
  "The window is outgrown on {day(site.date(overflow.night))}, which needs {needed} and has {window}."
}

fn cycles(site: Site, plan: Plan) -> Text {
  var rows: List<List<Text>> = [["System", "Disk", "Fulls"]]
  for index, system in site.systems {
    legs = plan.cycles[index].legs
    if legs.is_empty() {
      rows.push([system.name, "-", "no disk is ever here during a window"])
    }

    for leg in legs {
      rows.push([system.name, site.disks[leg.disk].name, rhythm(site, index, leg)])
    }
  }

  section("CYCLES", rows, [])
    + "A system uses the first of its disks that's on site. It gets a full on that disk's nights\n"
    + "above, and an incremental on the others.\n"
}

fn rhythm(site: Site, system: Size, leg: Leg) -> Text {
  first = leg.first_due() else {
    if site.disks[leg.disk].lists_backup_of(system) { return "none" }
    return "just one, on the first night that has room"
  }

  period = if leg.period == 1 { "night" } else { "{leg.period} nights" }
  "every {period} from {day(site.date(first))}"
}

fn restores(site: Site, plan: Plan) -> Text {
  var rows: List<List<Text>> = [
    ["System", "Goal", "Worst", "Backups", "Restoring to", "Goal first missed", "Longest gap"],
  ]
  for index, system in site.systems {
    outlook = plan.systems[index]
    var row: List<Text> = [system.name, duration(system.restore_goal_minutes)]
    if outlook.worst_restore is some(worst) {
      row += [
        duration(worst.minutes),
        "{worst.chain.count}",
        day(site.date(worst.chain.last_night)),
      ]
    } else {
      row += ["-", "-", "-"]
    }

    row.push(day_or_dash(site, outlook.first_missed_goal))
    row.push(outlook.longest_gap.with_noun("night"))
    rows.push(row)
  }

  section("WORST RESTORE TIMES", rows, [:left, :right, :right, :right])
}

fn storage(site: Site, plan: Plan) -> Text {
  var rows: List<List<Text>> = [["Disk", "Capacity", "Peak use", "Runs out"]]
  for index, disk in site.disks {
    outlook = plan.disks[index]
    peak = outlook.peak_mb.map(amount => megabytes(amount)) else "-"
    rows.push([
      disk.name,
      megabytes(disk.capacity_mb),
      peak,
      day_or_dash(site, outlook.runs_out?.night),
    ])
  }

  section("STORAGE", rows, [:left, :right, :right])
}

fn day_or_dash(site: Site, night: Int?) -> Text {
  night.map(number => day(site.date(number))) else "-"
}

fn section(title: Str, rows: [List<Text>], alignments: [Align]) -> Text {
  "{title}\n{unicode.format_table(rows, alignments)}"
}
