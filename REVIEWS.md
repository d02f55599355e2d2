# Reviews

## 2027-01-09, after parking was added (18c6a11)
**I found no bug.** The cases below do what the documents allow, but could hurt a user.

### What I tried
- About 34,000 generated experiments with noise, drifts, stuck supplies and silent meters, in chains of
  a run and two resumes, with the grid, the limits and the samples changed in between. Each went
  through all three commands, with and without `park`. A separate script worked out the route, each
  ramp's first step, every bracket and count, the kept rows and the parking from the rules and the
  trace, and compared the brackets with the real limits. All agreed.
- `park` at the range's edges, just outside them, at the start, at the route's end, and malformed.
- Names with commas, quotes, line breaks and control characters, printed and resumed. Odd numbers
  and repeated names in the file. Tables that were cut short, empty, linked, piped in or had a second
  header. Ctrl-C, and a full disk.
- The largest and finest numbers, with no panic. A million rows take 4 s, and 5 s to resume. 10,000
  disturbances take 3 s over 400 settings. At four settings, 1,100 samples take 1.5 s, and 5,000 take 32 s.

### For the owner to decide, worst first
Each starts from this file, `one.json`, which gives `a,10,12,bracketed,56,57,35,0,,` and ends its ramp
at 65 s.

    {"temperatures_k": [10], "fields_t": [12],
     "chamber": {"start_temperature_k": 10, "start_field_t": 12, "min_temperature_k": 2,
       "max_temperature_k": 300, "max_field_t": 12, "temperature_k_per_min": 10,
       "field_t_per_min": 1, "tolerance_k": 0.1},
     "samples": [{"name": "a", "max_current_a": 200, "resolution_a": 1, "criterion_uv": 1,
       "safety_limit_uv": 100, "simulated": {"critical_current_a": 100,
       "critical_temperature_k": 90, "upper_field_t": 50}}]}

1. **A second `--resume` silently replaces the first.** Put `a,10,12,bracketed,0,1,1,0,safety_stop,x` in
   stop.csv, and a header alone in h.csv. `measure one.json --resume stop.csv --resume h.csv` gives the
   sample 35 currents at the setting of its safety stop, says `0 kept, 0 left out`, and exits with 0.
   The first file isn't even opened. That the last option wins is usual, but no document here says so,
   and someone who hopes to merge two tables loses rule 8. Should it be refused?
2. **A sample can go normal under current, and its row looks good.** Make its supply `stuck` from 64.5
   to 115 s, and add a disturbance of 85 K from 66 to 106 s. It carries 56 A in the normal state for
   40 s, which is 5.6 V against a limit of 100 µV. The row is unchanged, with no warning and exit code 0.
   So it is with a working supply and a disturbance from 65.1 to 65.9 s. You asked that nothing be
   looked at once a ramp has ended, and README.md says so. Should such a peak at least be reported?
3. **A silent meter hides a safety stop, and resuming gives that current again.** With the meters
   `silent` from 60.5 to 62 s, and 85 K from 60.1 to 60.9 s, the sample goes normal at 50 A. The row says
   `no_reading`, and the peak that the meter holds is never read. `--resume` then ramps it there again.
4. **The magnet can stay at 12 T in spite of `park`** (both open questions in NOTES.md). Park at 40 K
   and 0 T, with the meters `silent` from 65.5 to 127 s. The run gives up at 125 s, unparked, with exit
   code 1, though the current has been zero since 67 s. The two cases also meet: that table is finished,
   so resuming it with working meters doesn't park either, and exits with 0. Both runs say so.
5. **Resuming drives a weakened sample to a safety stop, for good.** Resume one.json's table with
   `resolution_a` 0.5 and `critical_current_a` 50. The first step is 50.5 A, and the row becomes 0 to
   50.5 A with `safety_stop`, which no later resume measures. A fresh run safely finds 28 to 28.5 A.
   With three temperatures, it happened at all three, so the first stop didn't make the next ramp gentler.
6. **An earlier safety stop is easily lost.** Resume stop.csv with 20 K in place of 10 K, and then
   resume that table at 10 K: the sample gets current there, as you decided. A table that's cut at the
   end of a line loses its later stops too, with no warning. `--resume old.csv > old.csv` destroys the
   table, as README.md warns.
7. **A normal sample of low resistance gets a bracket like any other.** At 100 K, which is above its
   critical temperature, and with `normal_ohms` 0.0000001, the row is 10 to 11 A with no reason. The real
   limit is 0. The readings are true to the criterion, so this may need no more than a warning.

I also changed `criterion_uv` between runs, which README.md warns of. The old row is kept with no
warning, but it's still right, since a simulated sample's limit doesn't depend on its criterion.

## 2027-01-09, a second look (63fca26)
**I found one bug, which is of speed.** I saw no wrong answer, lost data or panic.

### The bug: a map takes 8 minutes if its disturbances replay a temperature log
This gives the example 72 settings, which is the size of your own map, and a cooler that wanders by
about 25 mK. Its log has one value a second for ten hours, and the file is 2.4 MB.

    import json, random
    e = json.load(open("examples/three-samples.json"))
    e["temperatures_k"], e["fields_t"] = [4.2, 6, 8, 10, 12, 15, 20, 30], list(range(9))
    e["chamber"]["stable_s"] = 60
    random.seed(1)
    e["chamber"]["simulated"]["disturbances"] = [
        {"during": {"from_s": s, "until_s": s + 1}, "offset_k": round(random.gauss(0, 0.025), 3)}
        for s in range(36000)]
    print(json.dumps(e))

**The right answer** is the table within seconds. README.md says that "hours of cooling take no time",
and sets no limit on disturbances, which are the only way to describe a cooler that wanders. The
whole run is 42,323 simulated seconds, and has 216 rows.

**The program** works for 8 min 20 s and prints nothing meanwhile, and Ctrl-C leaves no results. It
then exits with 0, and no point is `unstable` or `drifted`.

| The same file, with | `measure` takes |
|-|-|
| no disturbances | 0.005 s |
| just the first 9,000 | 24 s |
| the default `stable_s` of 30 | 1 min 29 s |
| that default, and `tolerance_k` 0.04 in place of 0.05 | 6 min 20 s |

It needs neither a large grid nor random values. The example as it is, but for 18,000 disturbances of
0.06 K, one in every other second, takes 70 s to call its 12 reachable settings `unstable`. With 0.04 K,
which is within tolerance, it takes 2 s. The last review's 10,000 disturbances didn't show this.

### What else I tried
- The simulator itself, against a separate model that follows a trace's commands at every
  millisecond. In about 1,500 generated runs with overshoots, overlapping disturbances, stuck supplies
  and silent meters, every current, voltage, temperature and peak agreed. By that model, the chamber
  never moved under current, and no ramp stepped on after an unsafe voltage.
- Repeating `measure` and `trace`, with up to 200 samples at once. The output was the same each time.
- On 500 maps with noise: shuffling and repeating the grid's values, shuffling the samples, measuring
  one alone, and resuming a shuffled table with CRLF endings. No row changed.
- The line that a bad table's message gives, after blank lines, CRLF and cells of several lines. Tables
  in other encodings, a name of 3 MB, and numbers as a script writes them.
- Each form of the arguments, pipes that stall for a minute, closed outputs, SIGTERM and SIGHUP.
- Timeouts of a day, very slow discharges, and 200 samples with different `reading_s`. Each took under a second.

### For the owner to decide
This goes with the seven cases above, which are still open.

8. **A coarse first pass can spoil points for good.** A step is never smaller than `resolution_a`, so a
   coarse one overrides `step_percent`. Give one.json `critical_current_a` 55 and `resolution_a` 10. It
   steps from 30 to 40 A, and the row is 30 to 40 A with `safety_stop`. Resuming with `resolution_a` 1
   keeps that row, though a fresh run safely finds 31 to 32 A. The example at 20 A loses two points so.
   Mapping coarsely and then narrowing is a natural use of `--resume`, and README.md's advice for safety
   stops, to lower `step_percent`, doesn't help here. Should it warn of this, or should steps be finer?
