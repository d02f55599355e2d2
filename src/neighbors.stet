// What the points that have been visited suggest about one sample's limit at the next.
//
// Only harsher neighbors are asked. A sample carries at least as much here as it did there, while a
// milder neighbor's limit may be far above this one's, and starting near it could be unsafe.
import ./bracket { Bracket }
import ./plan { Grid }
import ./units { Current, Setting }

// The sample carried this current at this setting.
pub data Evidence { current: Current, setting: Setting }

// For each visited setting, the best evidence from there or from anywhere harsher. That carries a
// suggestion across the points that were skipped.
pub type Neighbors { pub readonly best: Map<Setting, Evidence> }
  claim every setting, evidence in @best { plan.is_as_harsh(evidence.setting, setting) }

pub spec fn Neighbors.knows(self, evidence: Evidence) -> Bool {
  any _, kept in @best { kept == evidence }
}

pub fn Neighbors.new() -> Neighbors { Neighbors { best: Map() } }

pub fn Neighbors.suggestion(self, grid: Grid, setting: Setting) -> Evidence? {
  claim if result is some(evidence) {
    @knows(evidence) and plan.is_as_harsh(evidence.setting, setting)
  }

  grid.harsher_neighbors(setting)
    .filter_map(neighbor => @best.get(neighbor))
    .max_by(evidence => evidence.current)
}

// Keeps the most that was carried, here or at a harsher neighbor.
pub fn Neighbors.record_carried(edit self, grid: Grid, setting: Setting, current: Current) {
  claim every evidence: Evidence {
    if @knows(evidence) {
      (old self).knows(evidence) or evidence == Evidence { current, setting }
    }
  }

  claim @best.get(setting) is some(kept)
    and kept.current >= current
    and every neighbor in grid.harsher_neighbors(setting) {
      if (old @best).get(neighbor) is some(evidence) { kept.current >= evidence.current }
    }

  @best[setting] = if @suggestion(grid, setting) is some(harsher) and harsher.current > current {
    harsher
  } else {
    Evidence { current, setting }
  }
}

// The same, except that a suggestion is dropped if this bracket has shown it to be too high.
pub fn Neighbors.record_bracket(edit self, grid: Grid, setting: Setting, bracket: Bracket) {
  claim every evidence: Evidence {
    if @knows(evidence) {
      (old self).knows(evidence) or evidence == Evidence { current: bracket.low, setting }
    }
  }

  claim @best.get(setting) is some(kept)
    and kept.current >= bracket.low
    and every neighbor in grid.harsher_neighbors(setting) {
      if bracket.high is none and (old @best).get(neighbor) is some(evidence) {
        kept.current >= evidence.current
      }
    }

  @best[setting] = if @suggestion(grid, setting) is some(harsher)
      and bracket.surrounds(harsher.current) {
    harsher
  } else {
    Evidence { current: bracket.low, setting }
  }
}

// For a point that had no ramp. Its milder neighbors get the suggestion that it would have had.
pub fn Neighbors.pass_on(edit self, grid: Grid, setting: Setting) {
  claim every evidence: Evidence {
    if @knows(evidence) { (old self).knows(evidence) }
  }

  if @suggestion(grid, setting) is some(harsher) { @best[setting] = harsher }
}
