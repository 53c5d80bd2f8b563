// The rules of NOTES.md, as they apply to a finished schedule. They read only what the schedule
// lists, and call none of the code that made it. Nothing here is built into the program.
import ./cycle { Cycle, leg_for }
import ./drive { job_count }
import ./forecast { Night }
import ./site { Site }

// The system gets one job, on the first of its disks that can be used, or the night says why not.
pub spec fn accounts_for(
  site: Site,
  cycle: Cycle,
  system: Size,
  number: Int,
  night: Night,
) -> Bool {
  leg = leg_for(site, cycle, number)
  is_due = leg is not none and not night.waiting.has(system)
  night.diskless.has(system) == (leg is none)
    and (if leg is some(found) {
      found.disk < night.disks.size
    } else {
      not night.waiting.has(system)
    })
    and every index, disk in night.disks {
      job_count(disk.jobs, system) == if is_due and leg?.disk == index { 1 } else { 0 }
    }
}

pub spec fn accounts_for_all(site: Site, cycles: [Cycle], number: Int, night: Night) -> Bool {
  every system, cycle in cycles { accounts_for(site, cycle, system, number, night) }
}
