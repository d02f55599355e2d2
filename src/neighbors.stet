// What the points that have been visited suggest about one sample's limit at the next.
//
// Only harsher neighbors are asked. A sample carries at least as much here as it did there, while a
// milder neighbor's limit may be far above this one's, and starting near it could be unsafe.
import ./bracket { Bracket }
import ./plan { Grid }
import ./units { Current, Setting }

// The sample carried this current at this setting.
pub data Evidence { current: Current, setting: Setting }

// For each visited setting, the best evidence from there or from anywhere harsher. That carries a
// suggestion across the points that were skipped.
pub type Neighbors { pub readonly best: Map<Setting, Evidence> }
  claim every setting, evidence in @best { plan.is_as_harsh(evidence.setting, setting) }

pub spec fn Neighbors.knows(self, evidence: Evidence) -> Bool {
  any _, kept in @best { kept == evidence }
}

pub fn Neighbors.new() -> Neighbors { Neighbors { best: Map() } }

pub fn Neighbors.suggestion(self, grid: Grid, setting: Setting) -> Evidence? {
  claim if result is some(evidence) {
    @knows(evidence) and plan.is_as_harsh(evidence.setting, setting)
  }

  grid.harsher_neighbors(setting)
    .filter_map(neighbor => @best.get(neighbor))
    .max_by(evidence => evidence.current)
}

// For a point that was skipped, pass a new Bracket.
pub fn Neighbors.record(edit self, grid: Grid, setting: Setting, bracket: Bracket) {
  claim every evidence: Evidence {
    if @knows(evidence) {
      (old self).knows(evidence) or evidence == Evidence { current: bracket.low, setting }
    }
  }

  // With no high end, it keeps the most that was carried here or at a harsher neighbor.
  claim @best.get(setting) is some(kept)
    and kept.current >= bracket.low
    and every neighbor in grid.harsher_neighbors(setting) {
      if bracket.high is none and (old @best).get(neighbor) is some(evidence) {
        kept.current >= evidence.current
      }
    }

  // An earlier suggestion is passed on if it's higher, unless this bracket has shown it to be
  // wrong.
  @best[setting] = if @suggestion(grid, setting) is some(earlier)
      and bracket.surrounds(earlier.current) {
    earlier
  } else {
    Evidence { current: bracket.low, setting }
  }
}
