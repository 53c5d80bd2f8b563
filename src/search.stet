// Picks a cycle for every system that wasn't given one. Packing fulls into nights is too hard to
// solve exactly, so this is a local search, which can miss a plan that exists. The plan module
// judges whatever it picks.
//
// There are three stages: the quick stage, the gap stage and the exact stage. They follow
// `pick_cycles` in that order, each with its reason and its budget. Budgets are in *whole walks*.
import parallel
import random { Rng }
import ./calendar { Calendar }
import ./cycle { Cycle }
import ./load { Score }
import ./periods
import ./site { Days, Site }
import ./walk { Choice, Walk, best_of }

// The seeds are fixed, so that a site always gets the same cycles, on any number of cores. They
// only have to differ from each other, but changing one changes the cycles that people already
// follow.
const main_seed: u64 = 1
const restart_seeds: [u64; 3] = [2, 3, 4]
const exact_seeds: [u64; 4] = [5, 6, 7, 8]

// A whole walk has this many tries for each system whose cycle is open. A dozen then take a second.
pub const usual_tries = 4000

// Looks for cycles that keep every limit up to the horizon, with the most room to spare. Failing
// that, it looks for those that keep every limit the longest.
pub fn pick_cycles(site: Site, horizon: Size, tries_per_system: Size = usual_tries) -> List<Cycle> {
  claim every at, system in site.systems {
    if system.given_cycle is some(given) { result.get(at) == given }
  }

  calendar = Calendar(site)
  whole = whole_walk(site, calendar, horizon, tries_per_system)
  var rng = random.new(main_seed)

  var best = quick_stage(whole, edit rng)
  best = gap_stage(whole, best, edit rng)
  best = exact_stage(whole, best)

  List.filled_by(
    site.systems.size,
    at => site.systems[at].given_cycle else best.cycles[at].tidied(site),
  )
}

// The walk that each stage starts from, and changes as it needs.
fn whole_walk(site: Site, calendar: Calendar, horizon: Size, tries_per_system: Size) -> Walk {
  Walk {
    site,
    calendar,
    horizon,
    scoring: :quick,
    aim: :fit_everything,
    tries: tries_per_system * site.open_systems().size,
    periods: periods.usual(site),
    first_fulls: :may_be_put_off,
  }
}

// The quick stage is all that most sites need. It saves time by leaving out the queue for early
// fulls, and with it the gap limits, which most cycles keep anyway.
//
// Its budget is one whole walk if that fits, and about a dozen if none does.
fn quick_stage(whole: Walk, edit rng: Rng) -> Choice {
  walk_until_it_fits(Walk { ..whole, scoring: :quick }, edit rng)
}

// The gap stage is for cycles that leave a system waiting for longer than its gap limit. It takes
// the quick stage's walks again, and minds those limits.
//
// Its budget is the same as the quick stage's, though each try is slower.
fn gap_stage(whole: Walk, best: Choice, edit rng: Rng) -> Choice {
  with_gaps = Walk { ..whole, scoring: :gaps }
  judged = with_gaps.judge(best.cycles)
  if judged.score.excess <= best.score.excess { return best }

  best_of([judged, walk_until_it_fits(with_gaps, edit rng)])
}

// The exact stage is for cycles that still don't fit. The earlier stages count early fulls that may
// never be made, and try only some periods, so they can rule out a good plan. This one counts each
// wait, and has two rounds: one with every period up to half a year, and one up to a year. The
// cycles stay if they do hold after all, or if nothing that it finds outlasts them.
//
// Its budget is four short walks a round.
fn exact_stage(whole: Walk, earlier: Choice) -> Choice {
  if earlier.fits() { return earlier }

  short = Walk { ..whole, scoring: :exact, tries: exact_tries(whole), first_fulls: :often_soon }
  var best = short.judge(earlier.cycles)
  for longest in [periods.longest_usual, periods.longest_of_all] {
    if best.fits() { break }

    found =
      exact_round(Walk { ..short, periods: periods.widened(whole.site, longest) }, best.cycles)
    if found.fits() or outlasts(found.score, best.score) { best = found }
  }

  best
}

// An exact try takes longer with each system, so a short walk has about a quarter of a whole one's
// tries for one system, and a sixth for a dozen. That keeps a search that fails from taking twice
// as long as it would without this stage.
fn exact_tries(whole: Walk) -> Size { whole.tries * 6 / (24 + whole.site.systems.size) }

// Half of the walks start from these cycles, and half afresh.
fn exact_round(short: Walk, cycles: [Cycle]) -> Choice {
  best_of(parallel.filled_by(exact_seeds.size, at => {
    var rng = random.new(exact_seeds[at])
    if at < exact_seeds.size / 2 {
      short.run_from(cycles, edit rng)
    } else {
      short.run_afresh(edit rng)
    }
  }))
}

// The schedule has to be longer too, since a missed goal can be put off just by making its system
// wait for a first backup.
fn outlasts(score: Score, other: Score) -> Bool {
  score.nights_unmet < other.nights_unmet and score.nights_unscheduled < other.nights_unscheduled
}

// The walks of the quick stage and the gap stage. If none fits, the last makes the best last
// longer.
fn walk_until_it_fits(whole: Walk, edit rng: Rng) -> Choice {
  // Putting first fulls off can cost backups, so the first walk doesn't.
  var best = Walk { ..whole, first_fulls: :within_plan }.run_afresh(edit rng)
  if not best.fits() { best = best_of([best] + restarts(whole)) }
  if not best.fits() {
    best = best_of([best] + walks_around_each_period(whole, rng))
  }

  if not best.fits() {
    best = Walk { ..whole, aim: :last_longest }.run_from(best.cycles, edit rng)
  }

  best
}

// On very tight sites, about one walk in six ends without a plan, so the search starts afresh.
fn restarts(whole: Walk) -> List<Choice> {
  parallel.map(restart_seeds, seed => {
    var rng = random.new(seed)
    whole.run_afresh(edit rng)
  })
}

// There are over 50 periods to try, so at this rate their trials cost three or four whole walks.
const trials_per_whole_walk = 16
const finalists = 4

// Fulls with unrelated periods are bound to collide, so one walk can't mix them all. Each period
// gets a trial of its own, and the few that come closest to fitting get a whole walk.
fn walks_around_each_period(whole: Walk, rng: Rng) -> List<Choice> {
  trial = Walk { ..whole, tries: whole.tries / trials_per_whole_walk }
  scores = parallel.map(periods.bases(whole.site), period => {
    (period, walk_around(trial, period, rng).score)
  })

  ranked = scores.sorted_by(((_, score)) => score.excess)
  parallel.map(ranked.first_items(finalists), ((period, _)) => walk_around(whole, period, rng))
}

// These walks run side by side, so each has its own copy of the random numbers.
fn walk_around(walk: Walk, period: Days, rng: Rng) -> Choice {
  var own_rng = copy rng
  Walk { ..walk, aim: :squeeze_in, periods: periods.around(period) }.run_afresh(edit own_rng)
}
