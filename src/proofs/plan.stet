// Why what a Plan works out from its outlooks is also true of its nights.
part of plan

proof fn verdict_is_right(site: Site, plan: Plan, nights: [Night]) {
  require nights.size == plan.horizon, plan.schedule.is_prefix_of(nights)
  require every number, night in plan.schedule { rules.fits(site, number, night) }
  require plan.schedule.size == nights.size
    or not rules.fits(site, plan.schedule.size, nights[plan.schedule.size])
  require plan.systems.size == site.systems.size
  require every at, outlook in plan.systems {
    rules.is_worst(outlook.worst_restore, outlook.listed_restores, plan.schedule, at)
  }

  require every at, system in site.systems {
    rules.is_first_long_gap(
      plan.systems[at].first_long_gap,
      plan.schedule,
      at,
      gaps_from(site, at),
      system.max_gap_nights,
    )
  }

  claim rules.meets_all_goals(site, plan) == rules.should_hold(site, plan.systems, nights)

  if plan.schedule.size == nights.size {
    prove every at, system in site.systems {
      (plan.systems[at].worst_restore is some(worst)
          and worst.minutes <= system.restore_goal_minutes)
        == rules.is_protected(
          plan.systems[at].listed_restores,
          nights,
          at,
          system.restore_goal_minutes,
        )
    }

    prove every at, system in site.systems {
      (plan.systems[at].first_long_gap is none)
        == rules.keeps_gap_limit(nights, at, gaps_from(site, at), system.max_gap_nights)
    } by {
      long_gap_decides_limit(
        plan.systems[at].first_long_gap,
        nights,
        at,
        gaps_from(site, at),
        system.max_gap_nights,
      )
    }
  }
}

proof fn first_long_gap_is_found(gaps: [Gap], nights: [Night], system: Int, from: Int, limit: Int) {
  require rules.are_all_gaps(gaps, nights, system, from), from <= 0, limit >= 0
  claim rules.is_first_long_gap(
    gaps.first_where(gap => gap.count > limit),
    nights,
    system,
    from,
    limit,
  )

  // The gap that has the last night of a long stretch has all of it.
  prove every first in from..nights.size {
    if rules.goes_without(nights, system, first, limit + 1) {
      any gap in gaps { gap.first_night <= first and gap.count > limit }
    }
  }
}

proof fn long_gap_decides_limit(found: Gap?, nights: [Night], system: Int, from: Int, limit: Int) {
  require rules.is_first_long_gap(found, nights, system, from, limit), from <= 0, limit >= 0
  claim (found is none) == rules.keeps_gap_limit(nights, system, from, limit)

  // Its last nights are enough to break the limit, and they reach into the schedule.
  if found is some(gap) {
    prove rules.goes_without(nights, system, gap.first_night + gap.count - limit - 1, limit + 1)
  }
}

proof fn earliest_overflow_is_first(
  site: Site,
  disks: [DiskOutlook],
  nights: [Night],
  earliest: Size?,
) {
  require disks.size == site.disks.size, rules.is_earliest(earliest, disks)
  require every disk, outlook in disks {
    outlook.runs_out?.night == nights.find_where(night => rules.overflows(site, night, disk))
  }

  claim earliest == nights.find_where(night => rules.overflows_any_disk(site, night))
}

proof fn kept_limits_give_recent_jobs(site: Site, cycles: [Cycle], nights: [Night]) {
  require rules.hold_every_night(site, cycles, nights)
  claim if rules.keeps_gap_limits(site, nights) { rules.backups_are_recent(site, nights) }

  prove every at, system in site.systems {
    every last in 0..nights.size {
      rules.goes_without(nights, at, last - system.max_gap_nights, system.max_gap_nights + 1)
        or rules.has_recent_job(nights, at, last, system.max_gap_nights)
    }
  }
}
