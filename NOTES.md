# Notes

## Open questions
1. Should a run that resumes nothing also start from the most that was carried, after a safety stop?
   It starts lower if a bracket on the way lay below that current. The rule for stops was given for
   resuming, and the lower start is gentler, so such a run is left as it was.

## Rules that must always hold
1. The chamber changes only when every sample's current is confirmed to be zero.
2. If my sample's voltage passes the safety limit at any moment of a ramp, however briefly, that
   ramp gives it no further step.
3. A reading that was out of tolerance never narrows a bracket, and nor does a peak.
4. Each end of a bracket is a current that I can trust: it was really read, on that side of the limit.
   The one exception is a low end of 0. An earlier table is taken at its word.
5. My sample is never asked to carry more than its maximum current, and its supply is set to zero
   when its ramp ends.
6. Every sample gets an answer at every setting that I asked for: a bracket, or the reason for none.
7. One sample's safety stop doesn't stop another's ramp.
8. My sample never gets current at a setting where the earlier results show its safety stop.
9. Both ends of a bracket come from one ramp.
10. Resuming a finished map changes no row and never moves the chamber.
11. Parking never changes a row of the results.
12. The chamber is never sent outside its range.
13. After my sample's safety stop, its ramps in that run start only from what it has carried in that run.
14. If a meter shows an unsafe peak, a row or a warning tells me.

## Other rules
- A safety stop ends a sample's measurement at that setting, with no second try. The sample gets a
  new ramp at the next one.
- The route starts at the warmest, strongest corner, wherever the chamber is. It assumes that limits
  fall as temperature and field rise, and so a sample that carried its maximum current is skipped at
  every milder setting.
- A low end of 0 isn't read. No ramp takes a reading at zero current, and a sample that's past its
  limit at the smallest current that was tried gets a bracket from 0.
- The route snakes through the grid. It sweeps the field at each temperature, unless sweeping the
  temperature at each field takes less travel time.
- The chamber isn't taken to a setting that no sample needs, so `plan` may list more changes than a
  run makes. Without `park`, it stays at its last setting when the run ends.
- A ramp starts one step below the most that its sample carried at a warmer or stronger setting, or
  at `resolution_a` if there's none. It climbs until it passes the limit, and then halves the bracket.
- Currents are multiples of `resolution_a`, apart from `max_current_a` itself.
- One reading decides each current, and a bracket isn't widened for noise.
- Zero means a reading of exactly zero. A meter that doesn't answer confirms nothing.
- A current that isn't confirmed to be zero skips that setting for every sample. The run tries again
  at the next one. The first setting needs this check even if the chamber starts there.
- A simulated supply, cooler or magnet that's told to go where it's already going carries on as it
  was. The simulated voltage is rounded up to 0.001 µV.
- A voltage counts by its size, whatever its sign. One that equals the criterion or the safety limit
  isn't above it, and a condition at the edge of its tolerance is inside it.
- A reading is out of tolerance if the temperature or the field was, at any moment since its current
  was set. The sample then waits at zero until the chamber is stable, and tries that current again.
- An unsafe reading stops the ramp even if it was out of tolerance, or unsafe only through noise. If
  it was in tolerance, it also becomes the bracket's high end.
- An unsafe peak gives `safety_stop`, ahead of `supply_fault` or `drifted`. The voltage at the end of
  that step still narrows the bracket, if its reading was in tolerance and at the right current.
- Every command to a supply clears its meter's peak, so a peak never stops a later ramp. A meter that
  was silent still has its peak.
- If the meters don't answer when a wait after a drift ends, the ramp ends with `no_reading`. That
  look isn't counted in `readings` or `discarded`, and draws no noise.
- A drift with no retries left ends the ramp at once, with no wait and so no look after one.
- After a ramp that doesn't end with `safety_stop`, its sample is watched until a check for zero ends
  with its own current confirmed, whatever the other samples' are. A warning doesn't end that.
- A watched sample's peak is looked at just before a check's first command, and again when the check
  ends. The looks go in the samples' order, take no time and draw no noise. A silent meter gives no
  warning, and the check's command clears its peak all the same.
- A warning isn't in the table, so resuming neither repeats it nor treats it as a safety stop.
- If standard output is lost or closed early, the run prints neither its summary nor its warnings.
- The simulation's moments are whole milliseconds.
- Rows come by sample, then by rising temperature, then by rising field. A value that the grid
  repeats is measured once.
- The file is refused for an unknown name, or for a number that's finer or larger than
  src/units.stet and src/simulation/models.stet allow, such as a temperature finer than 1 mK.
- If several samples have too much noise, the message names the first.
- Ctrl-C ends a run with no results. The equipment is simulated, so nothing is left on.

## Other rules, with `park`
- After the last check for zero current, the chamber is sent to `park`, even if points were skipped or
  stopped. That's one more change, timed from where it was last sent, or else from its start. The run
  ends when the travel time is up, with no wait for stability.
- There's no change if the chamber's setting is already `park`, and the summary still says `parked`.
- A finished map isn't parked, by rule 10. The chamber stays at its start, even at a high field.
- Parking waits no longer than `zero_timeout_s`. If that check leaves a current unconfirmed, the chamber
  isn't sent, by rule 1.
- In those two cases the summary doesn't say `parked`, and the next line says where the chamber stays,
  and why. The exit code is the same as without `park`.
- A map is finished if every point has an earlier row that's finished, or that says `out_of_range` of
  a setting that still is. Any other run parks, even one that needs no ramp.
- `plan` lists `park` last, unless the route ends there, or is empty and starts there, or the map is
  finished. The route is chosen without regard to `park`.
- A file is refused if its `park` lacks a value, or is outside the chamber's range, whose edges are
  inside it. A `park` of `null` is the same as none.

## Other rules, with `--resume`
- Rows match by sample name, and by the values of temperature and field. They may come in any order.
  One whose sample or setting isn't in the experiment is left out, and counts for nothing. One at a
  setting that's in the experiment, but out of the chamber's range, counts like any other.
- A row that's left out is forgotten, even a safety stop, since the new table doesn't have it.
- An earlier row is finished if its reason is `safety_stop`, if its ends are at most today's
  `resolution_a` apart, or if its reason is `above_max` and an earlier `low_a` of that sample, there
  or at a setting at least as warm and as strong, is at least today's `max_current_a`. It's printed
  as it was, with numbers in their usual form, and its sample gets no current there.
- Every earlier `low_a` counts as carried from the start, up to `max_current_a`. At an unfinished
  point, a sample that carried its maximum, there or at such a setting, is skipped with `above_max`.
  As without `--resume`, `out_of_range` comes ahead of that.
- Any other point gets a new ramp, with nothing bracketed. It starts one step below the most that the
  sample carried in either run, there or at such a setting, even if a later bracket lies below that.
- After a sample's safety stop in this run, at any setting, only what it carried in this run says where
  its ramps start. A kept `safety_stop` row doesn't count as one. The earlier rows still decide what's
  kept, what's skipped with `above_max`, where a step stops, and the route.
- A step, even the first, that would pass the point's earlier `high_a`, rounded up to a multiple of
  `resolution_a`, stops there, until this ramp has carried that current. Carrying it at another
  setting, or in the earlier run, isn't enough.
- The row has the new try's reason and note. It keeps the earlier status, ends and counts if the
  earlier bracket lies within the new one and differs from it. A missing low end is 0, and a missing
  high end is endless.
- Each setting at which, by the earlier rows, no sample needs a ramp is dropped from both routes
  before their travel times are compared.
- A table with no row that matches gives the same run as no table.
- A table is judged by itself, so a bad or repeated row is refused even if it would be left out.
- `lower_bound` doesn't fit a `low_a` of 0, which `measure` prints as `skipped`.
- A table's numbers count by their values, so 2e1 and 20.00000 are 20. They may be as fine and as
  large as the experiment's. Blank lines and a byte-order mark are passed over.
