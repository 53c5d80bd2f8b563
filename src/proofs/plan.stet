// Why what a Plan works out from its outlooks is also true of its nights.
part of plan

proof fn verdict_is_right(site: Site, plan: Plan, nights: [Night]) {
  require nights.size == plan.horizon, plan.schedule.is_prefix_of(nights)
  require every number, night in plan.schedule { fits(site, number, night) }
  require plan.schedule.size == nights.size
    or not fits(site, plan.schedule.size, nights[plan.schedule.size])
  require plan.systems.size == site.systems.size
  require every at, outlook in plan.systems { is_worst(outlook.worst_restore, plan.schedule, at) }
  claim meets_all_goals(site, plan) == should_hold(site, nights)

  if plan.schedule.size == nights.size {
    prove plan.schedule == nights
    prove every at, system in site.systems {
      is_protected(nights, at, system.restore_goal_minutes)
        == (plan.systems[at].worst_restore is some(worst)
          and worst.minutes <= system.restore_goal_minutes)
    }
  }
}

proof fn earliest_overflow_is_first(
  site: Site,
  disks: [DiskOutlook],
  nights: [Night],
  earliest: Size?,
) {
  require disks.size == site.disks.size, is_earliest(earliest, disks)
  require every disk, outlook in disks {
    outlook.runs_out?.night == nights.find_where(night => overflows(site, night, disk))
  }

  claim earliest == nights.find_where(night => overflows_any_disk(site, night))

  prove if earliest is some(first) {
    first < nights.size and overflows_any_disk(site, nights[first])
  }

  prove every number in 0..(earliest else nights.size) {
    not overflows_any_disk(site, nights[number])
  }
}
