// The nightly schedule, as the administrator reads it.
import ./drive { Deletion, DiskNight }
import ./forecast { Night }
import ./plan { Plan }
import ./site { Disk, Site }
import ./speed
import ./wording { day, duration, megabytes }

pub fn text(site: Site, plan: Plan, night_count: Size) -> Text {
  require night_count <= plan.horizon

  var output = "SCHEDULE\n"
  for number, night in plan.schedule.first_items(night_count) {
    output += night_text(site, number, night)
  }

  if plan.schedule.size < night_count {
    output += "{day(site.date(plan.schedule.size))}: the jobs don't fit, so the schedule stops here\n"
  }

  output
}

fn night_text(site: Site, number: Int, night: Night) -> Text {
  date = day(site.date(number))
  window = site.window_minutes(number)
  if window == 0 { return "{date}: no backups, as there's no window\n" }
  if not site.disks.any(disk => disk.is_on_site(number)) {
    return "{date}: no backups, as every disk is off site\n"
  }

  busy = speed.minutes_for(night.sent_mb(), site.link_speed)
  var output = "{date}: {duration(busy)} of {duration(window)}\n"
  for index, disk in site.disks {
    if disk.is_on_site(number) { output += disk_text(site, disk, night.disks[index]) }
  }

  for system in night.waiting {
    output += "  no backup of {site.systems[system].name}, which is waiting for room for a full\n"
  }

  for system in night.diskless {
    output += "  no backup of {site.systems[system].name}, as none of its disks is on site\n"
  }

  output
}

fn disk_text(site: Site, disk: Disk, night: DiskNight) -> Text {
  var output =
    "  on {disk.name}, using {megabytes(night.peak_mb)} of {megabytes(disk.capacity_mb)}\n"
  for deletion in night.deletions_before { output += deletion_text(site, "first", deletion) }

  for job in night.jobs {
    name = site.systems[job.system].name
    output += "    {job.backup.kind.name.pad_end(11)} {name}, {megabytes(job.backup.megabytes)}\n"
  }

  for deletion in night.deletions_after { output += deletion_text(site, "then", deletion) }

  output
}

fn deletion_text(site: Site, when: Str, deletion: Deletion) -> Text {
  span = deletion.span
  name = site.systems[deletion.system].name
  dates = "{site.date(span.first_night)} to {site.date(span.last_night)}"
  backups = "{span.count.with_noun("backup")} of {dates}"
  warning = if deletion.needs_tonights_full { ", only if tonight's full succeeded" } else { "" }
  "    {when} delete {name}, {megabytes(span.megabytes)}, {backups}{warning}\n"
}
