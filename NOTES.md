# Notes

## Rules that must always hold
1. The chamber changes only when every sample's current is confirmed to be zero.
2. The chamber is never sent outside its range.
3. My sample is never asked to carry more than its maximum current, and its supply is set to zero
   when its ramp ends.
4. If my sample's voltage passes the safety limit at any moment of a ramp, however briefly, that
   ramp gives it no further step.
5. If a meter shows an unsafe peak, a row or a warning tells me.
6. One sample's safety stop doesn't stop another's ramp.
7. After my sample's safety stop, its ramps in that run start only from what it has carried in that run.
8. My sample never gets current at a setting where the earlier results show its safety stop.
9. A reading that was out of tolerance never narrows a bracket, and nor does a peak.
10. Both ends of a bracket come from one ramp, and each was really read, on that side of the limit.
    The one exception is a low end of 0. An earlier table is taken at its word.
11. Every sample gets an answer at every setting that I asked for: a bracket, or the reason for none.
12. Resuming a finished map changes no row and never moves the chamber.
13. Parking never changes a row of the results.

## Other rules
These are the ones that neither SPEC.md nor README.md gives. One setting is *harsher* than another if
it's at least as warm and as strong.

### The route
- The route snakes through the grid from its harshest corner, wherever the chamber is. It sweeps the
  field at each temperature, unless sweeping the temperature at each field takes less travel time.
  That time leaves out the settings at which, by the earlier rows, no sample needs a ramp.
- Limits are assumed to fall as temperature and field rise, so a sample that carried its maximum
  current is skipped at milder settings. `out_of_range` comes ahead of that skip.
- The chamber isn't taken to a setting that no sample needs, so `plan` may list more changes than a
  run makes.
- A check for zero wants a reading of exactly zero, and a meter that doesn't answer confirms nothing.
  A current that isn't confirmed skips that setting for every sample, and the run tries again at the
  next one. The first setting needs this check even if the chamber starts there.
- The change to `park` is timed from where the chamber was last sent, or else from its start. Any run
  but that of a finished map tries to park, even one that needs no ramp.
- If the chamber's setting is already `park`, the summary says `parked`, even for a finished map or
  with a current on.

### A ramp
- A ramp starts one step below the most that its sample carried at a harsher setting, or at
  `resolution_a` if there's none, but a run with no matching earlier row may start lower after a lower
  bracket on the way, even after a safety stop.
- A ramp begins with nothing bracketed, and its currents are multiples of `resolution_a`, apart from
  `max_current_a` itself. One reading decides each current, and a bracket isn't widened for noise.
- No ramp takes a reading at zero current, so a sample that's past its limit at the smallest current
  that was tried gets a bracket from 0.
- A voltage counts by its size, whatever its sign. One that equals the criterion or the safety limit
  isn't above it, and a condition at the edge of its tolerance is inside it.
- A reading is out of tolerance if the temperature or the field was, at any moment since its current
  was set. The sample then waits at zero and tries that current again, but with no retries left, the
  ramp ends at once, with no wait. The look that ends a wait isn't counted in `readings` or `discarded`.
- An unsafe reading or peak gives `safety_stop`, ahead of `supply_fault` or `drifted`, even if it was
  out of tolerance or unsafe only through noise. That step's reading still narrows the bracket, if it
  was in tolerance and at the right current. The sample gets a new ramp at the next setting.
- Every command to a supply clears its meter's peak, even if the meter is silent, so a peak never stops
  a later ramp. Silence alone doesn't clear it.
- A sample's watch ends with the check that confirms its own current, whatever the other samples' are,
  and a warning doesn't end it. The looks go in the samples' order. No look at a peak takes time or
  draws noise.

### Resuming
- Every earlier `low_a` counts as carried from the start of the run, up to `max_current_a`, even at a
  setting that's out of the chamber's range. A row that's left out counts for nothing, so a table with
  no matching row gives the same run as no table.
- A kept `safety_stop` row doesn't count as a safety stop in this run, and nor does an earlier warning.
  After a real one, the earlier rows still decide where a step stops, and the route.
- A step, even the first, stops at the point's earlier `high_a`, rounded up to a multiple of
  `resolution_a`, until this very ramp has carried that current.
- When an earlier bracket is compared with a new one, a missing low end is 0, and a missing high end
  is endless.

### Input and output
- Rows come by sample, then by rising temperature, then by rising field. A value that the grid
  repeats is measured once.
- The experiment's file is refused for an unknown name, or for a number that's finer or larger than
  src/units.stet and src/simulation/models.stet allow, such as a temperature finer than 1 mK. If
  several samples have too much noise, the message names the first.
- The edges of the chamber's range are inside it. A `park` of `null` is the same as none.
- An earlier table is judged by itself, so a bad or repeated row is refused even if it would be left
  out. `lower_bound` doesn't fit a `low_a` of 0, which `measure` prints as `skipped`. Blank lines and
  a byte-order mark are passed over.
- A table's numbers count by their values, so 2e1 and 20.00000 are 20, and a kept row prints them in
  their usual form. They may be as fine and as large as the experiment's.
- If standard output is lost or closed early, the run prints neither its summary nor its warnings.
- Ctrl-C ends a run with no results. The equipment is simulated, so nothing is left on.

### The simulation
- Its moments are whole milliseconds, and its voltages are rounded up to 0.001 µV.
- A supply, cooler or magnet that's told to go where it's already going carries on as it was.
