// The ways of scoring a choice of cycles, which differ in how far they follow the queue for early
// fulls. Each is slower than the one before, and each stage of the search has its own.
import ./calendar { Calendar }
import ./load { Load, Score }
import ./site { Site }

pub type Scoring =
  | quick  // leaves out the gap limits, and counts early fulls that may never be made
  | gaps   // adds the gap limits
  | exact  // also counts each system's waits, and so finds no excess in a plan that holds

// Returns the score, and how many footprints had to be given other waits for it.
pub fn Scoring.score(self, site: Site, calendar: Calendar, edit load: Load) -> (Score, Int) {
  match self {
    :quick => (load.score(site), 0)
    :gaps => (load.score(site, load.delays(site)), 0)
    :exact => {
      delays = load.delays(site)
      reworked = load.set_waits(site, calendar, delays)
      (load.score(site, delays), reworked)
    }
  }
}
