# icmap

A superconductor carries current without resistance only up to a limit, which is called its
*critical current*. That limit falls as the sample gets warmer or the magnetic field gets stronger.
icmap maps it over a grid of temperatures and fields, for several simulated samples that share one
magnet and one cooler.

The limit can't be read directly, so icmap finds a *bracket* around it. That's a pair of currents: a
low one that the sample carried, and a high one at which its voltage was above a small threshold,
the sample's *criterion*.

Each pair of a temperature and a field is a *setting*, and one sample at one setting is a *point*.
icmap orders the settings so that the chamber changes little, and waits at each until it's stable. It
then gives all the samples a *ramp* at once. A ramp starts from what the neighboring points suggest,
raises the current in steps until it passes the limit, and then halves the bracket until that's
narrow enough. The chamber moves on only after a check has found every current to be zero.

## Measuring a map
Run these from the project's top folder. The first builds the program, and the second measures three
samples at five temperatures and three fields.

    stet build
    tmp/main measure examples/three-samples.json

Time is simulated too, so hours of cooling take no time, and a run repeats exactly. The program prints
a CSV table with a row for each point. This is its header, and four of its 45 rows:

    sample,temperature_k,field_t,status,low_a,high_a,readings,discarded,reason,note
    REBCO tape,4.2,1,skipped,,,0,0,above_max,it carried its maximum current even at 20 K and 1 T
    REBCO tape,20,3,lower_bound,500,,4,1,above_max,it carried its maximum current
    MgB2 wire,20,3,bracketed,114.5,115,22,1,,
    Nb3Sn strand,20,3,bracketed,0,0.5,1,0,safety_stop,a voltage was above the safety limit

The third row says that at 20 K and 3 T, the wire's critical current is between 114.5 and 115 A. A
summary follows on standard error:

    icmap: 30 bracketed, 2 lower_bound, 13 skipped; 12 chamber changes in 8004.5 s of simulated time

Two other commands take the same file, and print CSV too. `plan` lists the chamber's changes in order,
and measures nothing. `trace` makes the same run as `measure`, and lists every command and reading
with its time.

    tmp/main plan examples/three-samples.json
    tmp/main trace examples/three-samples.json

The exit code is 0 even if points were skipped. It's 1 if a current wasn't confirmed to be zero at
the end, 2 for a mistake in the command or a file, and 3 if output was lost. A pipe that closes
early, as with `| head`, ends it quietly with 141.

## The experiment's file
An experiment is a JSON object with four names. `temperatures_k` and `fields_t` list the grid's values,
`chamber` describes the cooler and the magnet, and `samples` lists the samples. To write your own,
start from a copy of [the example](examples/three-samples.json). A name ends in its unit, and is
required unless a default is shown here. The names under `simulated` say how the simulated equipment
really behaves, which the measurement learns only from its readings.

| In `chamber` | Meaning |
|-|-|
| `start_temperature_k`, `start_field_t` = 0 | Where it begins |
| `min_temperature_k`, `max_temperature_k`, `max_field_t` | What it can reach |
| `temperature_k_per_min`, `field_t_per_min` | How fast it moves |
| `tolerance_k`, `tolerance_t` = 0.001 | How far it may be from a setting |
| `stable_s` = 30, `settle_timeout_s` = 1800 | How long it has to stay in tolerance, and how much longer to wait for that |
| `zero_timeout_s` = 60 | How long to wait for the currents to read zero |
| `max_retries` = 3 | How often to try one current again after a drift |
| `park` = none | Where to leave it when the run ends. It needs both `temperature_k` and `field_t` |
| `simulated`: `overshoot_k` = 0, `recovery_s` = 60 | How far the cooler overshoots, and how long it takes to come back |
| `simulated`: `disturbances` = [] | Each has a period, `during`, in which the temperature is off by `offset_k` |

| In each sample | Meaning |
|-|-|
| `name`, `max_current_a`, `resolution_a` | Its own name, the most that it may carry, and how narrow a bracket has to get |
| `criterion_uv`, `safety_limit_uv` | The voltage that marks the limit, and the one that stops a ramp |
| `step_percent` = 10, `reading_s` = 1 | The largest rise in a ramp, unless `resolution_a` is larger, and how long a reading takes. If a steep sample has safety stops, lower the first, and `resolution_a` with it |
| `simulated`: `critical_current_a`, `critical_temperature_k`, `upper_field_t` | Ic0, Tc and B0, where the limit is Ic0 · s · (1 − B / (B0 · s))², and s = 1 − (T / Tc)² |
| `simulated`: `n_value` = 25, `normal_ohms` = 0.1 | The voltage is the criterion times (I / Ic)^n, up to that of this resistance |
| `simulated`: `noise_uv` = 0, `seed` = 0 | The most that a voltage is off by, which can be up to half of `criterion_uv`, and the seed of that noise |
| `simulated`: `discharge_s` = 2 | How long its current takes to fall to zero |
| `simulated`: `stuck` = [], `silent` = [] | Periods in which its supply puts off its commands, or its meters don't answer |

A period is written `{"from_s": 100, "until_s": 160}`, in seconds since the run began. A list's periods
may overlap and come in any order, and disturbances that overlap add up. A list can replay a log: ten
hours of it, at one value a second, take less than a second to run.

**A coarse `resolution_a` can spoil points for good.** A ramp climbs in whole multiples of it, whatever
`step_percent` says. At 10 A, a sample whose limit is 31 A steps from 30 to 40 A, into a safety stop
that no resume measures again. `step_percent` holds only where `resolution_a` is at most that
percentage of the current. So even for a first pass, keep `resolution_a` at or below that percentage
of the lowest limit that you expect. At the default 10%, that's 3.1 A for a limit of 31 A.

A file is refused if any sample's `noise_uv` is more than half of its `criterion_uv`, so 0.5 against 1
runs and 0.501 doesn't. With that much noise and the default `n_value`, the real limit can still be
about 1.6% below `low_a`, or 2.8% above `high_a`. A smaller `n_value` widens that, and so does a
drift that stays within tolerance.

## Reading the results
A row's `status` is `bracketed` if it has both ends, `lower_bound` if it has only `low_a`, and
`skipped` if it has neither. The voltage was within the sample's criterion at `low_a`, unless that's 0,
and above it at `high_a`. `readings` counts the ramp's readings, and `discarded` counts those that were
out of tolerance.

A row with no `reason` is as narrow as `resolution_a`. Any other row keeps what was learned before its
ramp ended, and gives one of these reasons.

| Reason | What happened |
|-|-|
| `above_max` | The sample carried its maximum current, here or at a warmer or stronger setting |
| `safety_stop` | A reading or a peak was above the safety limit, as it usually is in the normal state |
| `drifted` | The chamber left its tolerance during the ramp, and didn't come back for long enough |
| `no_reading` | The sample's meters didn't answer |
| `supply_fault` | Its supply didn't give the current that was set |
| `out_of_range` | The chamber can't reach the setting |
| `unstable` | The chamber didn't settle there in time |
| `blocked` | The chamber couldn't go there, since a current wasn't confirmed to be zero |

### Unsafe voltages
Each sample's meter holds its peak: the largest voltage, without noise, at any moment since its
supply was last set. The peak is looked at with every reading, and when a wait after a drift ends,
whether or not the chamber came back. One that's above the safety limit stops the ramp, and none
narrows a bracket.

After a ramp, the current takes a while to fall, and a stuck supply keeps it on. So unless the ramp
ended with `safety_stop`, its sample is watched until a check for zero confirms its current. Its peak
is looked at just before each check, and again when the check ends. If it's above the safety limit,
`measure` and `trace` warn, once for that ramp:

    icmap: wire had an unsafe voltage after its ramp at 20 K and 0 T

These lines come last on standard error, in the order of the rows. A warning changes no row, time,
later ramp, parking or exit code. **It isn't in the table, and resuming doesn't repeat it,** so keep
standard error too. In `trace`, the peak is in `peak_uv`, and each look that isn't part of a reading is
a `read_peak` row.

**A silent meter can hide an unsafe voltage,** during a ramp or after one, and then there's no safety
stop and no warning. A `no_reading` point is measured again on resuming, though its sample may have
had an unsafe voltage there.

## Parking the chamber
A run leaves the chamber at its last setting, unless `chamber` says where to park it:

    "park": {"temperature_k": 40, "field_t": 0}

The chamber is sent there after the last check for zero current, even if points were skipped or
stopped, and the run ends when the travel time is up, with no wait for stability. That's one more
change in the summary, which ends like `; parked at 40 K and 0 T`. It's also the last row of `plan`
and of `trace`. There's no change if the chamber's setting is already that one. Parking changes
neither the results nor the order of the other settings. A file whose `park` is outside the chamber's
range is refused.

**In two cases the chamber isn't sent to park,** and stays where it is:
- A current isn't confirmed to be zero at the end, within `zero_timeout_s`. The exit code is 1, as it
  is without `park`.
- The run resumed a finished map, which never moves the chamber. That's a table in which every
  point's row is finished, or says `out_of_range` of a setting that still is. `plan` lists no change.

The summary then doesn't say `parked`, and the next line is like
`icmap: didn't park, since a current may be on; the chamber stays at 4.2 K and 12 T`.

## Resuming a map
To recover lost points, add settings or narrow the brackets, give the earlier results to a new run
with `--resume`, which all three commands take. This example saves a map, and then narrows the tape's
brackets from 1 A to 0.5 A:

    tmp/main measure examples/three-samples.json > tmp/old.csv
    sed 's/"resolution_a": 1,/"resolution_a": 0.5,/' examples/three-samples.json > tmp/finer.json
    tmp/main measure tmp/finer.json --resume tmp/old.csv > tmp/new.csv

The second run needs only six of the settings, as its summary shows:

    icmap: 30 bracketed, 2 lower_bound, 13 skipped; 6 chamber changes in 5522 s of simulated time; 30 kept, 0 left out

It prints the whole table, which can be resumed in turn. The limits, the clock and the chamber come
from today's file. **Print to another name,** since the shell would empty the old table before
it's read.

**A table doesn't record `criterion_uv`, so keep that the same.** If it has changed, the old rows
are kept and built on all the same, with no warning.

Rows match by sample name, temperature and field, in any order. One whose sample or setting isn't in
the experiment is left out, **even a safety stop,** so keep the old table if you may want it back. An
earlier row is *finished* if any of these holds. It's then printed as it was, and its sample gets no
current at that setting.
- Its reason is `safety_stop`, whatever today's limits are.
- Its ends are at most `resolution_a` apart.
- Its reason is `above_max`, and an earlier `low_a` of that sample, there or at a setting at least as
  warm and as strong, is at least `max_current_a`.

At any other point, each earlier `low_a` counts as carried. A sample that carried its maximum, there
or at such a setting, is skipped. Otherwise a new ramp starts one step below the most that it carried
in either run, and tries the point's earlier `high_a`, rounded up, before any larger current. The row
has the new try's reason and note. It keeps the earlier status, ends and counts only if that bracket
is narrower than the new one and lies within it, so the ends of two ramps are never mixed.

After any safety stop of a sample in this run, its ramps start one step below the most that it has
carried in this run, at a setting at least as warm and as strong, or else at `resolution_a`. Its
finished rows are still kept, and its skips for `above_max` still made. **The first stop can still
happen:** if a sample has weakened since the earlier run, nothing shows that until a ramp starts too
high, and no later resume measures that point. If you suspect damage, run without `--resume`.

The route leaves out the settings at which no sample needs a ramp. The summary counts every row, and
adds, say, `; 5 kept, 0 left out`, for the finished rows and those that matched nothing. A bad table
is refused with exit code 2, as in `icmap: the earlier table, line 3: a row needs 10 cells, and not 9`.
A header alone is accepted. A second `--resume` is refused with exit code 2, even of the same table.

## What's proved
These rules are about what the program tells the equipment to do, and what it makes of the answers.
They hold whatever those answers are, but **they don't say that the equipment obeys.** A supply that's
set to zero takes time to fall, or may be stuck, and a chamber that's sent to park isn't checked to
have arrived. The rules about results are for runs that finish.

The proofs don't say that a wait lasts its full time, or that a run finishes. They begin with the
experiment as it was read, and they trust the clock, the writing of a number as text, and Stet's CSV
writer.

### The chamber
- The chamber changes only when every sample's latest reading of its current is zero, and no supply
  has been set since. It's never sent outside its range. Both hold for parking too.
- The route has each reachable setting once, before those that no sample needs are left out.
- If there's a `park`, that's the chamber's setting when the run ends, unless a current wasn't
  confirmed to be zero or the run resumed a finished map. Parking takes one change at most, and none
  if that was the setting already. After that change, no supply is set and the chamber isn't sent on.
- A ramp starts only after the chamber was sent to its setting, and was then reported to have been
  in tolerance for the past `stable_s`. After a drift, the sample's supply is set to zero, and stays so
  until the chamber is reported to be that stable again.

### The samples
- Every step of a ramp is read before the next. After any wait, the ramp looks at the peak before it
  sets its supply.
- If a reading or a peak is above the safety limit, or is missing, the ramp sets zero at once and ends.
  That supply isn't turned on again at that setting in that run, since only a ramp turns one on, and a
  sample gets at most one ramp at a setting.
- A ramp that didn't end with a safety stop is followed by a look at its sample's peak. A check for
  zero looks at each watched sample's peak before its first command and after its last reading, and
  keeps just those watched whose currents it didn't confirm. The run notes a warning just when such a
  look shows a peak above that sample's own safety limit.
- A ramp sets and reads only its own sample, never asks for more than that sample's maximum, and
  ends by setting zero.
- A ramp never asks for more than the largest of these: `resolution_a`; one step above what it has
  carried so far; and what its sample carried at a setting that's at least as warm and as strong, in
  this run or in the earlier table. After that sample's safety stop, only this run counts.
- Once it has printed its results, `measure` exits with 0 if every current has read zero since the
  last one was set, and otherwise with 1.

### The results
These rules don't cover what a row keeps from an earlier table.
- `measure` prints one row for each sample at each setting that was asked for. If the sample had a
  ramp there, the row has that ramp's bracket and reason, and otherwise it has a reason for the skip.
- Each end of a bracket, other than a low end of 0, is a current that was read on that side of the
  criterion, with the temperature and the field reported to be in tolerance. The voltage that was
  read decides the side, and never the peak.
- A row with no reason is as narrow as was asked for. A ramp that saw an unsafe voltage or peak says
  `safety_stop`. One whose meters didn't answer at the end of a wait after a drift says `no_reading`.
- A reason is given only if what it names did happen, so one sample's safety stop is never the
  reason in another's row. `drifted` means that a reading was out of tolerance, and that the chamber
  then didn't settle, or that current had no retries left. A skip for `above_max` means that the sample
  carried its maximum, in either run, at a setting that's at least as warm and as strong.

### Resuming
These rules begin with the earlier table as it was read.
- Each point gets the table's row for its own sample and setting, and no other.
- A sample's supply is never turned on at a setting where the earlier table has its safety stop.
- A point keeps its earlier row if that's finished, and only then. The row is printed with the status,
  ends, counts, reason and note that it had, and the point gets no ramp.
- Any other row has the new try's reason. Its status, ends and counts are all the earlier row's, if that
  bracket is narrower than the new one and lies within it, and otherwise all the new try's.
- Other than to park, the chamber is only sent to a setting that has an unfinished point. A finished
  map never moves it, even to park.
- Until a ramp has carried its point's earlier `high_a`, it stays below that plus `resolution_a`.

### The file
- An experiment is accepted only if each sample's `noise_uv` is at most half of its `criterion_uv`.

## What's only tested
These things are checked by tests, on chosen and generated cases, and aren't proved.

- A run takes the settings in the intended order and makes no needless change, and each change takes
  the right time. The rows are printed in order.
- `unstable`, `blocked` and `drifted` come only after the whole wait that the file allows.
- A ramp tries the intended currents within the proved limits, and does use its neighbors'
  suggestions. A resumed ramp starts where this page says, and its step stops exactly at the rounded
  `high_a`. A sample that carried its maximum in the earlier run is skipped.
- A meter's peak really is the largest voltage. The tests compare it, and a ramp's decision to stop,
  with a reading at every millisecond.
- The looks after a ramp come in order, and the run carries the watch from one check to the next. The
  warnings are printed, and they change nothing else.
- The rows are the same with and without `park`.
- The experiment's file is read correctly. Noise within the limit is accepted, and a bad `park` is
  refused. All three commands stop, with the right message, if a sample has too much noise.
- An earlier table is read correctly and handed to the run, and a bad one is refused.
- The counts of readings, the notes, the summary and the other exit codes are right, and so is what
  `plan` and `trace` print.
- The simulation and its clock behave as this page says. The brackets hold the simulated samples' real
  limits, as nearly as their noise and the chamber's tolerance allow. **They don't if `normal_ohms` is
  so low** that a sample past its limit still reads within `criterion_uv`.

The tests in src/audit judge whole runs, with generated noise and faults and with their tasks in
different orders. The audit works out each bracket and each reason again from the commands and
readings, and checks the length of each wait. It reads the meters' peaks for itself, and wants a
safety stop or a warning for each unsafe one. It also judges whether and when a run parks, and runs
that resume another's table after the samples, the grid or the resolution have changed.

The tests in src/commands run the three commands on cases whose answers are written out. The scripts
in test/ run the built program. One tries this page's examples. Another checks 12 samples at 10,000
settings, which take about a second to measure, and parks and resumes them. The third replays
ten-hour logs, shuffled and overlapping, against a time limit.
