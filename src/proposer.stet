// Makes up cycles for the search to try, and small changes to them.
import random { Rng }
import ./calendar { Calendar }
import ./cycle { Cycle, Leg }
import ./site { Days, forecast_nights }

// The most nights of a plan that a system may spend on disks where none of its fulls is due. With
// no limit, the search could spare the window by leaving a system to wait for good.
const most_nights_put_off = 28

// How many of a disk's turns count as soon. Two weeks of them usually have each weekday's window.
const soon_turns = 14

// Where a disk's first full may fall.
pub type FirstFulls =
  // On any of the disk's turns within the plan.
  | within_plan
  // That, or after the plan. A disk that's here for only a few of its nights may not have room for
  // every first full.
  | may_be_put_off
  // Either of those, but half of the time on a turn that comes soon, which can save the disk from
  // holding an early full as well.
  | often_soon

pub data Proposer {
  calendar: read Calendar,
  open_systems: List<Size>,  // those whose cycles may be changed
  horizon: Size,
  periods: [Days],
  first_fulls: FirstFulls,
}

pub data Change { system: Size, cycle: Cycle }

pub fn Proposer.new_cycle(self, edit rng: Rng) -> Cycle {
  var order: List<Size> = List.filled_by(@calendar.disk_count(), disk => disk)
  rng.shuffle(edit order)
  period = @any_period(edit rng)
  Cycle { legs: order.filter_map(disk => @any_leg(@turns(order, disk), period, edit rng)) }
}

// A change to one system's cycle, or a trade between two, which helps when no night is free.
pub fn Proposer.changes(self, cycles: [Cycle], edit rng: Rng) -> List<Change> {
  system = @any_system(edit rng)
  other = @any_system(edit rng)
  changes = if system != other and rng.chance(0.2) {
    trade(cycles, system, other, edit rng)
  } else {
    [Change { system, cycle: @vary(cycles[system], edit rng) }]
  }

  changes.filter(change => @nights_put_off(change.cycle) <= most_nights_put_off)
}

fn Proposer.nights_put_off(self, cycle: Cycle) -> Int {
  order = cycle.disks()
  cycle.legs
    .filter(leg => not leg.has_begun(@horizon - 1))
    .sum(leg => @turns(order, leg.disk).between(0, @horizon).size)
}

fn Proposer.vary(self, take cycle: Cycle, edit rng: Rng) -> Cycle {
  if cycle.legs.is_empty() or rng.chance(0.2) { return @new_cycle(edit rng) }

  order = cycle.disks()
  period = @any_period(edit rng)
  if rng.chance(0.2) {
    legs = cycle.legs.map(leg => {
      first = leg.first_full else return leg
      @turns(order, leg.disk).leg_through(first, period)
    })

    return Cycle { legs }
  }

  edit leg = cycle.legs[rng.below(order.size)]
  turns = @turns(order, leg.disk)
  leg_period = if rng.chance(0.3) { period } else { leg.period }
  leg = if @first_fulls is not :within_plan and rng.chance(0.2) {
    @later_leg(turns, leg_period, edit rng)
  } else {
    @any_leg(turns, leg_period, edit rng) else panic("a disk only has a leg if it has a turn")
  }

  cycle
}

// Trades one leg if the two use the same disks in the same order, and otherwise whole cycles.
fn trade(cycles: [Cycle], one: Size, other: Size, edit rng: Rng) -> List<Change> {
  var first = cycles[one], second = cycles[other]
  if first.disks() == second.disks() and not first.legs.is_empty() {
    at = rng.below(first.legs.size)
    swap(edit first.legs[at], edit second.legs[at])
  } else {
    swap(edit first, edit second)
  }

  [Change { system: one, cycle: first }, Change { system: other, cycle: second }]
}

fn Proposer.any_system(self, edit rng: Rng) -> Size { @open_systems[rng.below(@open_systems.size)] }

fn Proposer.any_period(self, edit rng: Rng) -> Days { @periods[rng.below(@periods.size)] }

// Puts a full within the horizon if the disk has a turn there. Returns none for a disk that never
// has a turn.
fn Proposer.any_leg(self, turns: Turns, period: Days, edit rng: Rng) -> Leg? {
  var nights = turns.between(0, @horizon)
  if @first_fulls is :often_soon and rng.chance(0.5) { nights.truncate(soon_turns) }

  night = try (rng.choice(nights) else rng.choice(turns.between(@horizon, forecast_nights)))
  turns.leg_through(night, period)
}

// Puts a full after the horizon, or has none if the disk's turns are over by then.
fn Proposer.later_leg(self, turns: Turns, period: Days, edit rng: Rng) -> Leg {
  night = rng.choice(turns.between(@horizon, forecast_nights))
    else return Leg { disk: turns.disk, first_full: none, period }
  turns.leg_through(night, period)
}

fn Proposer.turns(self, order: [Size], disk: Size) -> Turns {
  Turns { calendar: @calendar, order, disk }
}

// The nights on which a system uses `disk`, if it prefers the disks in this order.
type Turns { calendar: read Calendar, order: [Size], disk: Size }

fn Turns.has(self, night: Int) -> Bool {
  @order.first_where(disk => @calendar.can_use(disk, night)) == @disk
}

fn Turns.between(self, from: Int, to: Int, step: Days = 1) -> List<Int> {
  var nights = List<Int>()
  for night in from..to by step {
    if @has(night) { nights.push(night) }
  }

  nights
}

// The leg that has a full on this turn. It's given the period that the fulls really have: on a disk
// that's here every other week, a full every 7 nights is one every 14.
fn Turns.leg_through(self, turn: Int, period: Days) -> Leg {
  fulls = @between(turn % period, forecast_nights, period)
  var spacing = 0
  for night in fulls {
    spacing = spacing.gcd(night - fulls[0])
    if spacing == period { break }
  }

  Leg { disk: @disk, first_full: fulls[0], period: if fulls.size == 1 { period } else { spacing } }
}
