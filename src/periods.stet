// The periods between fulls that the search tries. A walk draws from one of these lists, so a
// period that's in it more than once is tried more often.
import ./site { Days, Site }

// Such a cycle comes round at least twice in a year's plan, so that the plan shows what it costs.
pub const longest_usual = 182

// Periods of up to a year are a last resort.
pub const longest_of_all = 365

// These all divide one span of at most a year, in which the week and the disks' rotations also
// repeat. So fulls that miss each other in the first year don't collide in a later one.
pub fn usual(site: Site) -> List<Days> {
  rotations = rotations_of(site)
  var span = 7
  for rotation in rotations {
    common = span * rotation / span.gcd(rotation)
    if common <= 2 * longest_usual { span = common }
  }

  for factor in [2, 2, 3, 2] {
    if span * factor <= 2 * longest_usual { span *= factor }
  }

  // A rotation that didn't fit in the span is offered too.
  up_to(longest_usual).filter(period => {
    (span % period == 0 and is_natural(period, rotations)) or rotations.has(period)
  })
}

// The periods to build a plan `around`. Past a month, the next whole week is near enough, unless
// there's a given cycle to keep step with.
pub fn bases(site: Site) -> List<Days> {
  rotations = rotations_of(site)
  given = site.systems
    .filter_map(system => system.given_cycle)
    .flat_map(cycle => cycle.legs.map(leg => leg.period))
  up_to(longest_usual)
    .filter(period => period <= 31 or is_natural(period, rotations) or given.has(period))
}

// Mostly this period, and otherwise those that keep step with it.
pub fn around(base: Days) -> List<Days> {
  in_step = up_to(longest_usual).filter(period => base % period == 0 or period % base == 0)
  in_step + List.filled(2 * in_step.size, base)
}

// Every period up to `longest`. It gives equal odds to the usual periods, the natural ones, any at
// all, and the longest, which need the least storage.
pub fn widened(site: Site, longest: Days) -> List<Days> {
  rotations = rotations_of(site)
  offered = up_to(longest)
  natural = offered.filter(period => is_natural(period, rotations))
  kinds: List<List<Days>> = [
    usual(site),
    natural,
    offered,
    natural.last_items(1) + offered.last_items(1),
  ]
  kinds.flat_map(kind => List.filled_by(offered.size, at => kind[at % kind.size]))
}

fn up_to(longest: Days) -> List<Days> { List.filled_by(longest, at => at + 1) }

fn rotations_of(site: Site) -> List<Days> {
  site.disks.flat_map(disk => disk.trips.filter_map(trip => trip.period))
}

fn is_natural(period: Days, rotations: [Days]) -> Bool {
  period < 7 or period % 7 == 0 or rotations.any(rotation => period % rotation == 0)
}
