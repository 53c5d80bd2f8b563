// Writes the site file for a later start: the original's fields, with the plan's cycles and the
// backups that it has by then.
import json
import time
import ./cycle { Cycle }
import ./drive { Deletion }
import ./forecast { Night }
import ./plan { Plan }
import ./rules
import ./shelf { Backup }
import ./site { PositiveMegabytes, Site }
import ./site_file { BackupEntry, LegEntry, SiteEntry, SystemEntry }

pub data BadDate { reason: Text }

// `original` is the text that the site was read from. The file is as things stand before the jobs
// and deletions of `date`.
pub fn text(original: Str, site: Site, plan: Plan, date: time.Date) -> Text {
  night = time.days_between(site.start, date)
  if not (0 <= night <= plan.schedule.size) {
    fail BadDate { reason: "must be from {site.start} to {site.date(plan.schedule.size)}" }
  }

  var entry = json.decode_strict<SiteEntry>(original) catch _ { panic("it has been read before") }
  entry.start = date
  for disk in 0..site.disks.size {
    entry.disks[disk].backups = backup_entries(site, plan.schedule[..night], disk)
  }

  for system, cycle in plan.cycles {
    edit saved = entry.systems[system]
    saved.cycle = saved.cycle else leg_entries(site, cycle)
    set_measured_on(edit saved, saved.measured_on else site.start, date)
  }

  saved = json.parse(json.encode(entry)) catch _ { panic("it has just been encoded") }
  output = laid_out(saved.root(), "") + "\n"

  // A later start can put a backup over 50 years back, or itself too near the calendar's end.
  _ = site_file.parse(output) catch e {
    fail BadDate { reason: "would give a file that can't be read: {e.message}" }
  }

  output
}

// The system's backups that are left on the disk once these nights have been carried out.
fn kept_backups(site: Site, nights: [Night], disk: Size, system: Size) -> List<Backup> {
  claim result == rules.history_of(site, nights, disk, system)
    .filter(backup => not rules.is_deleted(rules.log_of(nights, disk), system, backup))

  log = nights.map(night => night.disks[disk])
  written =
    log.flat_map(night => night.jobs.filter(job => job.system == system).map(job => job.backup))
  deletions = log.flat_map(
    night => (night.deletions_before + night.deletions_after).filter(
      deletion => deletion.system == system
    )
  )
  prove log == rules.log_of(nights, disk)
  prove written == rules.written(log, system)
  prove every backup: Backup {
    is_covered(deletions, backup) == rules.is_deleted(log, system, backup)
  }

  (site.first_shelf(disk, system).history + written).filter(
    backup => not is_covered(deletions, backup)
  )
}

fn is_covered(deletions: [Deletion], backup: Backup) -> Bool {
  deletions.any(each => each.span.first_night <= backup.night <= each.span.last_night)
}

// The newest come first. A list's last line can't be struck out without mending a comma, and it's
// a recent job that's likely to have failed.
fn backup_entries(site: Site, nights: [Night], disk: Size) -> List<BackupEntry> {
  var entries = List<BackupEntry>()
  for index, system in site.systems {
    entries += kept_backups(site, nights, disk, index).map(backup => BackupEntry {
      system: system.name,
      date: site.date(backup.night),
      kind: backup.kind,
      size_mb: backup.megabytes,
    })
  }

  entries.sorted_by(entry => -entry.date.day_number())
}

// A file can't give an empty cycle, which the search picks if no disk can ever be used.
fn leg_entries(site: Site, cycle: Cycle) -> List<LegEntry>? {
  if cycle.legs.is_empty() { return none }

  cycle.legs.map(leg => LegEntry {
    disk: site.disks[leg.disk].name,
    fulls_from: leg.first_full.map(night => site.date(night)),
    every_nights: if leg.first_full is none { none } else { leg.period },
  })
}

// A measurement that's too old for the new start moves on by whole years, which changes no size.
fn set_measured_on(edit system: SystemEntry, measured_on: time.Date, start: time.Date) {
  var date = measured_on
  while site_file.is_too_old(date, start) {
    system.size_mb = PositiveMegabytes.of(system.size_mb + system.growth_mb_per_year) else break
    date = date.plus_days(365) else panic("it's long before the start")
  }

  system.measured_on = date
}

// Each object in a list gets a line of its own, as does each field of an object that has a list.
fn laid_out(node: json.Node, indent: Str) -> Text {
  inner = "{indent}  "
  (opening, parts, closing, is_tall) = match node.value() {
    :list(items) =>
      ("[", items.map(item => laid_out(item, inner)), "]", node.item(0).value() is :object(_))
    :object(members) => {
      fields = members.list()
      (
        "\{",
        fields.map(field => "{json.quote(field.name)}: {laid_out(field.value, inner)}"),
        "}",
        fields.any(field => field.value.value() is :list(_)),
      )
    }
    else => return node.json()
  }

  if not is_tall { return "{opening}{parts.join(", ")}{closing}" }
  "{opening}\n{inner}{parts.join(",\n{inner}")}\n{indent}{closing}"
}
