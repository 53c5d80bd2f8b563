// Picks a cycle for every system that wasn't given one. Packing fulls into nights is too hard to
// solve exactly, so this is a local search, which can miss a plan that exists. The plan module
// judges whatever it picks.
import parallel
import ./calendar { Calendar }
import ./cycle { Cycle }
import ./footprint { Footprint }
import ./load { Load, Score }
import ./periods
import ./proposer { Proposer }
import ./scoring { Scoring }
import ./site { Days, Disk, Site }

type Choice { cycles: List<Cycle>, score: Score }

type Search {
  site: read Site,
  calendar: Calendar,
  horizon: Size,
  tries: Size,
  proposer: Proposer,
  scoring: Scoring = :quick,
}

type Aim = fit_everything | squeeze_in | last_longest

// Lower is better, and earlier parts matter more.
fn Aim.cost(self, score: Score) -> (Int, Int, Int, F64, F64) {
  match self {
    :fit_everything => (0, 0, 0, score.excess, score.strain)
    // Until all fits, room to spare is ignored, since one system's may be just what another needs.
    :squeeze_in => (0, 0, 0, score.excess, if score.excess > 0 { 0 } else { score.strain })
    :last_longest =>
      (score.nights_unmet, score.nights_unscheduled, score.goals_missed, score.excess, score.strain)
  }
}

fn is_better(score: Score, other: Score) -> Bool {
  Aim.last_longest.cost(score) < Aim.last_longest.cost(other)
}

// The schedule has to be longer too, since a missed goal can be put off just by making its system
// wait for a first backup.
fn outlasts(score: Score, other: Score) -> Bool {
  score.nights_unmet < other.nights_unmet and score.nights_unscheduled < other.nights_unscheduled
}

fn best_of(choices: [Choice]) -> Choice {
  choices.min_by(choice => Aim.last_longest.cost(choice.score)) else panic("there's always a walk")
}

// Looks for cycles that keep every limit up to the horizon, with the most room to spare. Failing
// that, it looks for those that keep every limit the longest.
pub fn pick_cycles(site: Site, horizon: Size, tries_per_system: Size = 4000) -> List<Cycle> {
  claim every at, system in site.systems {
    if system.given_cycle is some(given) { result.get(at) == given }
  }

  tries = tries_per_system * proposer.open_systems(site).size
  var search = Search {
    site,
    calendar: Calendar(site),
    horizon,
    tries,
    proposer: Proposer(site, horizon),
  }

  // Following the gaps slows a walk, and most cycles keep the gap limits anyway. So the search only
  // minds them if it has first found cycles that don't.
  var best = search.run()
  load = search.load(best.cycles)
  score = load.score(site, load.delays(site))
  if score.excess > best.score.excess {
    search.scoring = :gaps
    best = best_of([Choice { ..best, score }, search.run()])
  }

  if best.score.excess > 0 { best = search.look_again(best.cycles) }

  List.filled_by(
    site.systems.size,
    at => site.systems[at].given_cycle else best.cycles[at].tidied(site),
  )
}

fn Search.run(edit self) -> Choice {
  // Putting first fulls off can cost backups, so the first walk doesn't.
  @proposer.may_put_off = false
  var best = @walk_afresh(:fit_everything)

  @proposer.may_put_off = true
  if best.score.excess > 0 { best = best_of([best] + @restarts()) }
  if best.score.excess > 0 { best = best_of([best] + @walks_around_each_period()) }
  if best.score.excess > 0 { best = @walk(best.cycles, :last_longest) }
  best
}

// The quicker scores count early fulls that may never be made, so they can rule out a good plan.
// This goes by the exact score, and offers the long periods only if the usual ones still fail.
// These cycles stay if they do hold, or if nothing that it finds outlasts them.
fn Search.look_again(edit self, cycles: [Cycle]) -> Choice {
  @scoring = :exact
  var load = @load(cycles)
  var best = Choice { cycles, score: @scoring.score(@site, @calendar, edit load).0 }
  for longest in [periods.longest_usual, periods.longest_of_all] {
    if best.score.excess == 0 { break }

    found = best_of(@short_walks(best.cycles, @proposer.widened(@site, longest)))
    if found.score.excess == 0 or outlasts(found.score, best.score) { best = found }
  }

  best
}

// Two walks start from these cycles, and two afresh. An exact score takes longer with each system,
// so the tries are cut to match, which keeps a search that fails from taking much longer.
fn Search.short_walks(self, cycles: [Cycle], offers: Proposer) -> List<Choice> {
  tries = @tries * 6 / (24 + @site.systems.size)
  parallel.filled_by(4, at => {
    var search = Search { ..copy self, tries, proposer: offers.with_seed(u64(5 + at)) }
    if at < 2 { search.walk(cycles, :fit_everything) } else { search.walk_afresh(:fit_everything) }
  })
}

// On very tight sites, about one walk in six ends without a plan, so the search starts afresh.
fn Search.restarts(self) -> List<Choice> {
  parallel.filled_by(3, at => {
    var search = Search { ..self, proposer: @proposer.with_seed(u64(2 + at)) }
    search.walk_afresh(:fit_everything)
  })
}

// Fulls with unrelated periods are bound to collide, so one walk can't mix them all. Each period
// gets a short walk of its own, and the few that come closest to fitting get a whole one.
fn Search.walks_around_each_period(self) -> List<Choice> {
  trials = parallel.map(periods.bases(@site), period => {
    (period, @walk_around(period, @tries / 16).score)
  })

  ranked = trials.sorted_by(((_, score)) => score.excess)
  parallel.map(ranked.first_items(4), ((period, _)) => @walk_around(period, @tries))
}

fn Search.walk_around(self, period: Days, tries: Size) -> Choice {
  var search = Search { ..self, tries, proposer: @proposer.around(period) }
  search.walk_afresh(:squeeze_in)
}

fn Search.walk_afresh(edit self, aim: Aim) -> Choice {
  cycles = @site.systems.map(system => system.given_cycle else @proposer.new_cycle(@calendar))
  @walk(cycles, aim)
}

// Late acceptance hill climbing: a change is kept if it's no worse than the present cycles, or than
// those of a while ago. That lets the walk back out of a dead end. Returns the best that it passed.
fn Search.walk(edit self, take cycles: List<Cycle>, aim: Aim) -> Choice {
  // A walk looks at each night many thousands of times, so it can't afford to read the trips.
  claim Disk.is_on_site never called

  var load = @load(cycles)
  (first_score, first_reworked) = @scoring.score(@site, @calendar, edit load)
  var best = Choice { cycles, score: first_score }, reworks_left = 2 * @tries - first_reworked
  var cost = aim.cost(best.score)

  // With a much longer memory than this, the walk runs out of tries before it settles.
  var earlier_costs = List.filled(1 + @tries / 400, cost)
  for attempt in 0..@tries {
    // In a long queue for early fulls, one change moves many waits, and so costs many tries' time.
    if reworks_left < 0 { break }

    changes = @proposer.changes(@calendar, cycles)
    replaced = changes.map(change => {
      (change.system, load.exchange(change.system, @footprint(change.system, change.cycle)))
    })

    (score, reworked) = @scoring.score(@site, @calendar, edit load)
    reworks_left -= reworked
    edit earlier_cost = earlier_costs[attempt % earlier_costs.size]
    if aim.cost(score) <= cost or aim.cost(score) <= earlier_cost {
      cost = aim.cost(score)
      for change in changes { cycles[change.system] = change.cycle }
      if is_better(score, best.score) { best = Choice { cycles, score } }
    } else {
      for (system, footprint) in take replaced { _ = load.exchange(system, footprint) }
    }

    earlier_cost = cost
  }

  best
}

fn Search.load(self, cycles: [Cycle]) -> Load {
  Load(@site, List.filled_by(cycles.size, at => @footprint(at, cycles[at])), @horizon)
}

fn Search.footprint(self, system: Size, cycle: Cycle) -> Footprint {
  Footprint(@site, @calendar, system, cycle, @horizon)
}
