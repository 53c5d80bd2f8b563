// Makes up cycles for the search to try, and small changes to them.
import random
import ./calendar { Calendar }
import ./cycle { Cycle, Leg }
import ./periods
import ./site { Days, Site, forecast_nights }

// The most nights of a plan that a system may spend on disks where none of its fulls is due. With
// no limit, the search could spare the window by leaving a system to wait for good.
const most_nights_put_off = 28

pub type Proposer {
  rng: random.Rng,
  open_systems: List<Size>,  // those whose cycles may be changed
  periods: List<Days>,
  horizon: Size,
  // A disk that's here for only a few nights of the plan may not have room for every first full.
  // This lets some be put off until after the plan.
  pub may_put_off: Bool = false,
  // A first full that comes soon enough saves the disk from holding an early one as well.
  favors_first_turns: Bool = false,
}

pub data Change { system: Size, cycle: Cycle }

// The seed is fixed, so that a site always gets the same plan.
pub fn Proposer.new(site: Site, horizon: Size) -> Proposer {
  Proposer {
    rng: random.new(1),
    open_systems: open_systems(site),
    periods: periods.usual(site),
    horizon,
  }
}

// The systems that weren't given a cycle.
pub fn open_systems(site: Site) -> List<Size> {
  systems: List<Size> = List.filled_by(site.systems.size, system => system)
  systems.filter(system => site.systems[system].given_cycle is none)
}

pub fn Proposer.with_seed(self, seed: u64) -> Proposer {
  Proposer { ..self, rng: random.new(seed) }
}

// A copy that offers this period most of the time, and otherwise one that keeps step with it.
pub fn Proposer.around(self, base: Days) -> Proposer {
  Proposer { ..self, periods: periods.around(base) }
}

// A copy for a second look, which offers every period up to `longest`.
pub fn Proposer.widened(self, site: Site, longest: Days) -> Proposer {
  Proposer { ..self, periods: periods.widened(site, longest), favors_first_turns: true }
}

pub fn Proposer.new_cycle(edit self, calendar: Calendar) -> Cycle {
  var order: List<Size> = List.filled_by(calendar.disk_count(), disk => disk)
  @rng.shuffle(edit order)
  period = @any_period()
  Cycle { legs: order.filter_map(disk => @any_leg(Turns { calendar, order, disk }, period)) }
}

// A change to one system's cycle, or a trade between two, which helps when no night is free.
pub fn Proposer.changes(edit self, calendar: Calendar, cycles: [Cycle]) -> List<Change> {
  system = @any_system()
  other = @any_system()
  changes = if system != other and @rng.chance(0.2) {
    @trade(cycles, system, other)
  } else {
    [Change { system, cycle: @vary(calendar, cycles[system]) }]
  }

  changes.filter(change => @nights_put_off(calendar, change.cycle) <= most_nights_put_off)
}

fn Proposer.nights_put_off(self, calendar: Calendar, cycle: Cycle) -> Int {
  order = cycle.disks()
  cycle.legs
    .filter(leg => not leg.has_begun(@horizon - 1))
    .sum(leg => Turns { calendar, order, disk: leg.disk }.between(0, @horizon).size)
}

fn Proposer.vary(edit self, calendar: Calendar, take cycle: Cycle) -> Cycle {
  if cycle.legs.is_empty() or @rng.chance(0.2) { return @new_cycle(calendar) }

  order = cycle.disks()
  period = @any_period()
  if @rng.chance(0.2) {
    legs = cycle.legs.map(leg => {
      first = leg.first_full else return leg
      Turns { calendar, order, disk: leg.disk }.leg_through(first, period)
    })

    return Cycle { legs }
  }

  edit leg = cycle.legs[@rng.below(order.size)]
  turns = Turns { calendar, order, disk: leg.disk }
  leg_period = if @rng.chance(0.3) { period } else { leg.period }
  leg = if @may_put_off and @rng.chance(0.2) {
    @later_leg(turns, leg_period)
  } else {
    @any_leg(turns, leg_period) else panic("a disk only has a leg if it has a turn")
  }

  cycle
}

// Trades one leg if the two use the same disks in the same order, and otherwise whole cycles.
fn Proposer.trade(edit self, cycles: [Cycle], one: Size, other: Size) -> List<Change> {
  var first = cycles[one], second = cycles[other]
  if first.disks() == second.disks() and not first.legs.is_empty() {
    at = @rng.below(first.legs.size)
    swap(edit first.legs[at], edit second.legs[at])
  } else {
    swap(edit first, edit second)
  }

  [Change { system: one, cycle: first }, Change { system: other, cycle: second }]
}

fn Proposer.any_system(edit self) -> Size { @open_systems[@rng.below(@open_systems.size)] }

fn Proposer.any_period(edit self) -> Days { @periods[@rng.below(@periods.size)] }

// Puts a full within the horizon if the disk has a turn there. Returns none for a disk that never
// has a turn.
fn Proposer.any_leg(edit self, turns: Turns, period: Days) -> Leg? {
  var nights = turns.between(0, @horizon)
  if @favors_first_turns and @rng.chance(0.5) { nights.truncate(14) }

  night = try (@rng.choice(nights) else @rng.choice(turns.between(@horizon, forecast_nights)))
  turns.leg_through(night, period)
}

// Puts a full after the horizon, or has none if the disk's turns are over by then.
fn Proposer.later_leg(edit self, turns: Turns, period: Days) -> Leg {
  night = @rng.choice(turns.between(@horizon, forecast_nights))
    else return Leg { disk: turns.disk, first_full: none, period }
  turns.leg_through(night, period)
}

// The nights on which a system uses `disk`, if it prefers the disks in this order.
type Turns { calendar: read Calendar, order: [Size], disk: Size }

fn Turns.has(self, night: Int) -> Bool {
  @order.first_where(disk => @calendar.can_use(disk, night)) == @disk
}

fn Turns.between(self, from: Int, to: Int, step: Days = 1) -> List<Int> {
  var nights = List<Int>()
  for night in from..to by step {
    if @has(night) { nights.push(night) }
  }

  nights
}

// The leg that has a full on this turn. It's given the period that the fulls really have: on a disk
// that's here every other week, a full every 7 nights is one every 14.
fn Turns.leg_through(self, turn: Int, period: Days) -> Leg {
  fulls = @between(turn % period, forecast_nights, period)
  var spacing = 0
  for night in fulls {
    spacing = spacing.gcd(night - fulls[0])
    if spacing == period { break }
  }

  Leg { disk: @disk, first_full: fulls[0], period: if fulls.size == 1 { period } else { spacing } }
}
