// A *walk* improves a choice of cycles by trying small changes to it. The search is made of them.
import random { Rng }
import ./calendar { Calendar }
import ./cycle { Cycle }
import ./footprint { Footprint }
import ./load { Load, Score }
import ./proposer { FirstFulls, Proposer }
import ./scoring { Scoring }
import ./site { Days, Disk, Site }

pub data Choice { cycles: List<Cycle>, score: Score }

// A walk's settings, which stay the same for all of it.
pub data Walk {
  site: read Site,
  calendar: read Calendar,
  horizon: Size,
  scoring: Scoring,
  aim: Aim,
  tries: Size,  // how many changes it may try
  periods: List<Days>,
  first_fulls: FirstFulls,
}

pub type Aim = fit_everything | squeeze_in | last_longest

// Lower is better, and earlier parts matter more.
fn Aim.cost(self, score: Score) -> (Int, Int, Int, F64, F64) {
  match self {
    :fit_everything => (0, 0, 0, score.excess, score.strain)
    // Until all fits, room to spare is ignored, since one system's may be just what another needs.
    :squeeze_in => (0, 0, 0, score.excess, if score.excess > 0 { 0 } else { score.strain })
    :last_longest =>
      (score.nights_unmet, score.nights_unscheduled, score.goals_missed, score.excess, score.strain)
  }
}

fn is_better(score: Score, other: Score) -> Bool {
  Aim.last_longest.cost(score) < Aim.last_longest.cost(other)
}

pub fn best_of(choices: [Choice]) -> Choice {
  choices.min_by(choice => Aim.last_longest.cost(choice.score)) else panic("there's always a walk")
}

// Whether it keeps every limit, as far as its score can tell.
pub fn Choice.fits(self) -> Bool { @score.excess == 0 }

// A walk remembers one earlier cost for this many tries. With a much longer memory, it runs out of
// tries before it settles.
const tries_per_remembered_cost = 400

// In a long queue for early fulls, one change moves many waits, and so costs many tries' time. A
// walk ends early once it has reworked this many footprints for each try that it was given.
const reworks_per_try = 2

// These cycles as they are, with the score that this walk would give them.
pub fn Walk.judge(self, cycles: [Cycle]) -> Choice {
  var load = @load(cycles)
  Choice { cycles, score: @score(edit load).0 }
}

pub fn Walk.run_afresh(self, edit rng: Rng) -> Choice {
  proposer = @proposer()
  cycles = @site.systems.map(system => system.given_cycle else proposer.new_cycle(edit rng))
  @run_from(cycles, edit rng)
}

// Late acceptance hill climbing: a change is kept if it's no worse than the present cycles, or than
// those of a while ago. That lets the walk back out of a dead end. Returns the best that it passed.
pub fn Walk.run_from(self, take cycles: List<Cycle>, edit rng: Rng) -> Choice {
  // A walk looks at each night many thousands of times, so it can't afford to read the trips.
  claim Disk.is_on_site never called

  proposer = @proposer()
  var load = @load(cycles)
  (first_score, first_reworks) = @score(edit load)
  var best = Choice { cycles, score: first_score }, cost = @aim.cost(first_score)
  var earlier_costs = List.filled(1 + @tries / tries_per_remembered_cost, cost)
  var reworks_left = reworks_per_try * @tries - first_reworks
  for attempt in 0..@tries {
    if reworks_left < 0 { break }

    changes = proposer.changes(cycles, edit rng)
    replaced = changes.map(change => {
      (change.system, load.exchange(change.system, @footprint(change.system, change.cycle)))
    })

    (score, reworks) = @score(edit load)
    reworks_left -= reworks
    edit earlier_cost = earlier_costs[attempt % earlier_costs.size]
    if @aim.cost(score) <= cost or @aim.cost(score) <= earlier_cost {
      cost = @aim.cost(score)
      for change in changes { cycles[change.system] = change.cycle }
      if is_better(score, best.score) { best = Choice { cycles, score } }
    } else {
      for (system, footprint) in take replaced { _ = load.exchange(system, footprint) }
    }

    earlier_cost = cost
  }

  best
}

fn Walk.proposer(self) -> Proposer {
  Proposer {
    calendar: @calendar,
    open_systems: @site.open_systems(),
    horizon: @horizon,
    periods: @periods,
    first_fulls: @first_fulls,
  }
}

fn Walk.score(self, edit load: Load) -> (Score, Int) { @scoring.score(@site, @calendar, edit load) }

fn Walk.load(self, cycles: [Cycle]) -> Load {
  Load(@site, List.filled_by(cycles.size, at => @footprint(at, cycles[at])), @horizon)
}

fn Walk.footprint(self, system: Size, cycle: Cycle) -> Footprint {
  Footprint(@site, @calendar, system, cycle, @horizon)
}
