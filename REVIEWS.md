# Reviews

## 2027-01-09, after parking was added (18c6a11)
**I found no bug.** The cases below do what the documents allow, but could hurt a user.

### What I tried
- About 34,000 generated experiments with noise, drifts, stuck supplies and silent meters, in chains of
  a run and two resumes, with the grid, the limits and the samples changed in between. Each went
  through all three commands, with and without `park`. A separate script worked out the route, each
  ramp's first step, every bracket and count, the kept rows and the parking from the rules and the
  trace, and compared the brackets with the real limits. All agreed.
- `park` at the range's edges, just outside them, at the start, at the route's end, and malformed.
- Names with commas, quotes, line breaks and control characters, printed and resumed. Odd numbers
  and repeated names in the file. Tables that were cut short, empty, linked, piped in or had a second
  header. Ctrl-C, and a full disk.
- The largest and finest numbers, with no panic. A million rows take 4 s, and 5 s to resume. 10,000
  disturbances take 3 s over 400 settings. At four settings, 1,100 samples take 1.5 s, and 5,000 take 32 s.

### For the owner to decide, worst first
Each starts from this file, `one.json`, which gives `a,10,12,bracketed,56,57,35,0,,` and ends its ramp
at 65 s.

    {"temperatures_k": [10], "fields_t": [12],
     "chamber": {"start_temperature_k": 10, "start_field_t": 12, "min_temperature_k": 2,
       "max_temperature_k": 300, "max_field_t": 12, "temperature_k_per_min": 10,
       "field_t_per_min": 1, "tolerance_k": 0.1},
     "samples": [{"name": "a", "max_current_a": 200, "resolution_a": 1, "criterion_uv": 1,
       "safety_limit_uv": 100, "simulated": {"critical_current_a": 100,
       "critical_temperature_k": 90, "upper_field_t": 50}}]}

1. **A second `--resume` silently replaces the first.** Put `a,10,12,bracketed,0,1,1,0,safety_stop,x` in
   stop.csv, and a header alone in h.csv. `measure one.json --resume stop.csv --resume h.csv` gives the
   sample 35 currents at the setting of its safety stop, says `0 kept, 0 left out`, and exits with 0.
   The first file isn't even opened. That the last option wins is usual, but no document here says so,
   and someone who hopes to merge two tables loses rule 8. Should it be refused?
2. **A sample can go normal under current, and its row looks good.** Make its supply `stuck` from 64.5
   to 115 s, and add a disturbance of 85 K from 66 to 106 s. It carries 56 A in the normal state for
   40 s, which is 5.6 V against a limit of 100 µV. The row is unchanged, with no warning and exit code 0.
   So it is with a working supply and a disturbance from 65.1 to 65.9 s. You asked that nothing be
   looked at once a ramp has ended, and README.md says so. Should such a peak at least be reported?
3. **A silent meter hides a safety stop, and resuming gives that current again.** With the meters
   `silent` from 60.5 to 62 s, and 85 K from 60.1 to 60.9 s, the sample goes normal at 50 A. The row says
   `no_reading`, and the peak that the meter holds is never read. `--resume` then ramps it there again.
4. **The magnet can stay at 12 T in spite of `park`** (both open questions in NOTES.md). Park at 40 K
   and 0 T, with the meters `silent` from 65.5 to 127 s. The run gives up at 125 s, unparked, with exit
   code 1, though the current has been zero since 67 s. The two cases also meet: that table is finished,
   so resuming it with working meters doesn't park either, and exits with 0. Both runs say so.
5. **Resuming drives a weakened sample to a safety stop, for good.** Resume one.json's table with
   `resolution_a` 0.5 and `critical_current_a` 50. The first step is 50.5 A, and the row becomes 0 to
   50.5 A with `safety_stop`, which no later resume measures. A fresh run safely finds 28 to 28.5 A.
   With three temperatures, it happened at all three, so the first stop didn't make the next ramp gentler.
6. **An earlier safety stop is easily lost.** Resume stop.csv with 20 K in place of 10 K, and then
   resume that table at 10 K: the sample gets current there, as you decided. A table that's cut at the
   end of a line loses its later stops too, with no warning. `--resume old.csv > old.csv` destroys the
   table, as README.md warns.
7. **A normal sample of low resistance gets a bracket like any other.** At 100 K, which is above its
   critical temperature, and with `normal_ohms` 0.0000001, the row is 10 to 11 A with no reason. The real
   limit is 0. The readings are true to the criterion, so this may need no more than a warning.

I also changed `criterion_uv` between runs, which README.md warns of. The old row is kept with no
warning, but it's still right, since a simulated sample's limit doesn't depend on its criterion.
