import json
import ./experiment { ChamberSpec, Park, Sample }
import ./fixtures { at, disturbed, small_chamber, table_of, tape, tape_model }
import ./simulation/cryostat { Cryostat }
import ./simulation/models { ChamberModel, Period, SampleModel }
import ./simulation/rack { Rack }
import ./units { Current, Microvolts }

fn simulated_run(wanted: Experiment, earlier: Earlier = Earlier()) -> Survey {
  with Chamber = Cryostat(wanted.chamber) {
    with Probes = Rack(wanted.samples) { run(wanted, earlier) }
  }
}

// The route is 3 T and then 0 T, at 50 K. The first ramps start at 210 s.
fn two_fields(samples: [Sample], spec: ChamberSpec = small_chamber()) -> Experiment {
  Experiment { temperatures_k: [50], fields_t: [0, 3], chamber: spec, samples: copy samples }
}

// One line for each setting, with each sample's bracket or the reason that it has none.
fn Survey.lines(self) -> List<Text> {
  @points.map(
    point => point.outcomes
      .map(outcome => match outcome {
        :measured(ramp) if ramp.ending is :resolved => "{ramp.finding.bracket.low.to_int(:down)}"
        :measured(ramp) => "{ramp.ending}"
        :kept(_) => "kept"
        :skipped(reason) => "{reason}"
      })
      .join(" ")
  )
}

const half = tape("half", SampleModel { ..tape_model, critical_current_a: 50 })

test "each sample gets its own bracket, in whatever order the tasks run" {
  survey = simulate(only: [], () => simulated_run(two_fields([tape(), half, tape("twin")])))
  expect survey.lines() == ["75 37 75", "48 24 48"]
  expect survey.changes == 2 and survey.live_channels.is_empty()
}

test "a bracket holds the limit however small the criterion is" {
  expect simulated_run(two_fields([Sample { ..tape(), criterion_uv: 0.001 }])).lines()
    == ["75", "48"]
}

// The margins are those in README.md, and don't grow with the noise.
test "any file that's accepted has its real limits in its brackets, or nearly" (
  criterion_nv: u16,
  noise_nv: u16,
  seed: Int,
) {
  model = SampleModel { ..tape_model, noise_uv: Microvolts.units(noise_nv), seed }
  criterion_uv = Microvolts.units(Int(criterion_nv) + 1)
  noisy = Sample { ..tape("noisy", model), criterion_uv, resolution_a: 0.1 }
  wanted = experiment.parse(json.encode(two_fields([half, noisy]))) catch _ {
    expect model.noise_uv * 2 > criterion_uv
    return
  }

  for at, point in simulated_run(wanted).points {
    real = [75.0, 48.0][at]
    expect point.outcomes[1] is :measured(ramp)
      and ramp.finding.bracket.high is some(high)
      and F64(ramp.finding.bracket.low) * (1.0 - 0.0161) <= real <= F64(high) * (1.0 + 0.0282)
  }
}

test "the samples are ramped at the same time" {
  alone = simulated_run(two_fields([tape()])).elapsed
  together = simulated_run(two_fields([tape(), half, tape("twin")])).elapsed - alone
  expect together == alone
}

test "a safety stop ends one sample's ramp, at one setting" {
  // Its first ramp steps from 50 A to 55 A, past a limit of 50.4 A, and shows 9 µV.
  model = SampleModel { ..tape_model, critical_current_a: 105 }
  touchy = Sample { ..tape("touchy", model), safety_limit_uv: 5 }
  expect simulated_run(two_fields([touchy, half])).lines() == ["78 37", "safety_stop 24"]
}

test "a peak stops only its own sample, in whatever order the tasks run" {
  // At 215.5 s each sample has 6 A, and only the first is a resistor at 90 K.
  fragile = tape("fragile", SampleModel { ..tape_model, critical_temperature_k: 80 })
  sturdy = tape("sturdy", SampleModel { ..tape_model, critical_temperature_k: 1000 })
  wanted = two_fields([fragile, sturdy], disturbed(215.5, 215.501, 40))
  expect simulate(only: [], () => simulated_run(wanted)).lines() == ["60 99", "safety_stop 72"]
}

test "a setting that's out of range is skipped without a change" {
  survey = simulated_run(two_fields([tape()], ChamberSpec { ..small_chamber(), max_field_t: 2 }))
  expect survey.lines() == ["75", "out_of_range"] and survey.changes == 1
}

test "a setting that doesn't settle is skipped, and the run goes on" {
  expect simulated_run(two_fields([tape(), half], disturbed(0, 2100, 1))).lines()
    == ["75 37", "unstable unstable"]
}

test "a cooler that's slow to recover goes on recovering while the field changes" {
  // It's back in tolerance 2,310 s after it first reaches 40 K, and one wait is 1,830 s.
  simulated = ChamberModel { overshoot_k: 1, recovery_s: 2500 }
  wanted = two_fields([tape()], ChamberSpec { ..small_chamber(), simulated })
  expect simulated_run(Experiment { ..wanted, temperatures_k: [40] }).lines() == ["84", "unstable"]
}

test "a stuck supply holds the chamber where it is" {
  stuck =
    tape("stuck", SampleModel { ..tape_model, stuck: [Period { from_s: 215, until_s: 9000 }] })
  survey = simulated_run(two_fields([half, stuck]))
  expect survey.lines() == ["blocked([1]) blocked([1])", "24 supply_fault"]
  expect survey.changes == 1 and survey.live_channels == [1]
  expect Chamber.move_to.calls.map(call => call.args.setting) == [at(50, 3)]
}

test "a supply that's slow to discharge blocks one change, and not all that follow" {
  // It needs a second longer than a change waits for it.
  slow = tape("slow", SampleModel { ..tape_model, discharge_s: 61 })
  survey = simulated_run(Experiment { ..two_fields([slow]), fields_t: [0, 1, 2, 3] })
  expect survey.lines() == ["blocked([0])", "65", "blocked([0])", "48"]
  expect survey.live_channels.is_empty()
}

test "after a blocked change, the next is timed from where the chamber really is" {
  // The supply sticks during the ramp at 6 T, and is free in time for the change to 0 T. With no
  // time to spare, the chamber only settles there if it's given the whole way from 6 T.
  stuck = tape("stuck", SampleModel { ..tape_model, stuck: [Period { from_s: 395, until_s: 480 }] })
  spec = ChamberSpec { ..small_chamber(), settle_timeout_s: 0 }
  survey = simulated_run(Experiment { ..two_fields([stuck], spec), fields_t: [0, 3, 6] })
  expect survey.lines() == ["75", "blocked([0])", "supply_fault"]
  expect survey.changes == 2 and survey.live_channels.is_empty()
}

test "a ramp starts a step below what its neighbor carried" {
  _ = simulated_run(two_fields([tape()]))
  currents = Probes.set_current.calls.map(call => call.args.current)
  ramps = currents.split_where(current => current == 0).filter(ramp => not ramp.is_empty())
  expect ramps.map(ramp => ramp[0]) == [1, 43]
}

test "a limit that's known to be above the maximum isn't measured" {
  strong = Sample { ..tape("strong"), max_current_a: 40 }
  skipped = Outcome.skipped(:above_max(at(50, 3)))

  with_company = simulated_run(two_fields([strong, half]))
  expect with_company.points[0].outcomes[0] == skipped and with_company.changes == 2

  alone = simulated_run(two_fields([strong]))
  expect alone.points[0].outcomes == [skipped] and alone.changes == 1
}

fn resumed_run(wanted: Experiment, lines: [Str]) -> Survey {
  simulated_run(wanted, Earlier.matching(wanted, table_of(lines)))
}

// The first current of each ramp so far, if there's one sample and no drift.
fn first_currents() -> List<Current> {
  currents = Probes.set_current.calls.map(call => call.args.current)
  currents.split_where(current => current == 0).filter_map(ramp => ramp.first())
}

test "a sample gets no current at its earlier safety stop, while the others are ramped" {
  survey = simulate(only: [], () => {
    resumed_run(two_fields([tape(), half]), [
      "tape,50,0,skipped,,,1,1,safety_stop,",
      "tape,50,3,bracketed,10,90,1,0,safety_stop,",
    ])
  })

  expect survey.lines() == ["kept 37", "kept 24"]
  expect Probes.set_current.calls.all(call => call.args.channel == 1 or call.args.current == 0)
}

test "a finished row is kept even where the chamber can no longer go" {
  wanted = two_fields([tape(), half], ChamberSpec { ..small_chamber(), max_field_t: 2 })
  expect resumed_run(wanted, ["tape,50,3,bracketed,48,49,1,0,,"]).lines()
    == ["75 37", "kept out_of_range"]
}

test "a ramp starts a step below the most that was carried, in either run" {
  (line, first): (Str, List<Current>) = each(
    ("tape,50,0,lower_bound,66,,1,0,drifted,", [1, 60]),
    ("tape,50,0,lower_bound,22,,1,0,drifted,", [1, 43]),
    ("tape,50,3,lower_bound,22,,1,0,drifted,", [20, 43]),
    ("tape,50,3,lower_bound,55,,1,0,drifted,", [50, 50]),
    ("tape,50,3,bracketed,44,45,1,0,,", [40]),
    ("tape,50,0,bracketed,20,30,1,0,,", [1, 30]),
  )

  _ = resumed_run(two_fields([tape()]), [line])
  expect first_currents() == first
}

test "what a resumed run carried crosses a kept row" {
  wanted = Experiment { ..two_fields([tape()]), fields_t: [0, 1, 3] }
  _ = resumed_run(wanted, ["tape,50,1,bracketed,0,1,1,0,safety_stop,"])
  expect first_currents() == [1, 43]
}

test "what a resumed run carried still counts after a lower bracket" {
  // The ramp at 1 T is 30 K too warm, which this chamber tolerates, so its first step is unsafe.
  spec = ChamberSpec { ..disturbed(380, 420, 30), tolerance_k: 30 }
  wanted = Experiment { ..two_fields([tape()], spec), fields_t: [0, 1, 3] }
  (line, last): (Str, Current) = each(("tape", 43), ("gone", 1))
  _ = resumed_run(wanted, ["{line},50,0,skipped,,,0,0,blocked,"])
  expect first_currents() == [1, 43, last]
}

test "an earlier low end at or above the maximum skips that point and the milder ones" {
  line = "tape,50,3,bracketed,{each(200, 250)},300,1,0,,"
  survey = resumed_run(two_fields([tape()]), [line])
  expect survey.points.all(point => point.outcomes == [Outcome.skipped(:above_max(at(50, 3)))])
  expect Chamber.move_to never called
}

test "the chamber takes the route that's shorter without the finished settings" {
  spec = ChamberSpec { ..small_chamber(), start_temperature_k: 10 }
  wanted = Experiment { ..two_fields([tape()], spec), temperatures_k: [10, 12], fields_t: [0, 1] }
  _ = resumed_run(wanted, ["tape,12,1,bracketed,88,89,1,0,,", "tape,10,0,bracketed,99,100,1,0,,"])
  expect Chamber.move_to.calls.map(call => call.args.setting) == [at(10, 1), at(12, 0)]
}

fn parking_at(park: Setting) -> ChamberSpec {
  ChamberSpec {
    ..small_chamber(),
    park: Park { temperature_k: park.temperature, field_t: park.field },
  }
}

fn moves() -> List<Setting> { Chamber.move_to.calls.map(call => call.args.setting) }

test "parking adds one change and its travel time, with no wait for stability" {
  // The route ends at 50 K and 0 T. The two runs share a clock, which goes on from the first.
  (park, changes, travel): (Setting, Int, Seconds) =
    each((at(40, 0), 3, 600), (at(49, 3), 3, 180), (at(50, 3), 3, 180), (at(50, 0), 2, 0))
  unparked = simulated_run(two_fields([tape(), half]))
  survey = simulated_run(two_fields([tape(), half], parking_at(park)))
  expect survey.points == unparked.points and survey.position == park and moves().last() == park
  expect survey.changes == changes and survey.elapsed == unparked.elapsed * 2 + travel
}

test "parking is timed from where the chamber was last sent, and not from the route's end" {
  // The sample carries its maximum at 3 T, so neither run measures at 0 T. They share a clock.
  strong = Sample { ..tape("strong"), max_current_a: 40 }
  unparked = simulated_run(two_fields([strong]))
  survey = simulated_run(two_fields([strong], parking_at(at(50, 0))))
  expect survey.changes == 2 and survey.elapsed == unparked.elapsed * 2 + 180
}

test "a chamber that was never sent anywhere parks from its start" {
  (park, expected, travel): (Setting, List<Setting>, Seconds) =
    each((at(40, 0), [at(40, 0)], 600), (at(50, 0), [], 0))
  survey = simulated_run(Experiment { ..two_fields([tape()], parking_at(park)), fields_t: [13] })
  expect moves() == expected and survey.changes == expected.size
  expect survey.elapsed == travel and survey.position == park
}

test "a current that isn't confirmed to be zero keeps the chamber from parking" {
  periods: List<Period> = [Period { from_s: 215, until_s: 9000 }]
  model = each(
    SampleModel { ..tape_model, stuck: periods },
    SampleModel { ..tape_model, silent: periods },
  )
  survey = simulated_run(two_fields([half, tape("faulty", model)], parking_at(at(40, 0))))
  expect moves() == [at(50, 3)] and survey.position == at(50, 3)
  expect survey.changes == 1 and survey.live_channels == [1]
}

test "a run that was blocked parks, if its currents are zero by the end" {
  slow = tape("slow", SampleModel { ..tape_model, discharge_s: 61 })
  survey = simulated_run(two_fields([slow], parking_at(at(50, 0))))
  expect survey.lines() == ["blocked([0])", "48"] and moves() == [at(50, 3), at(50, 0)]
}

test "a finished map doesn't park, but one that gains a row does, even with no ramp" {
  (fields_t, expected): (experiment.Fields, List<Setting>) = each(([3], []), ([0, 3], [at(40, 0)]))
  wanted = Experiment { ..two_fields([tape()], parking_at(at(40, 0))), fields_t }
  _ = resumed_run(wanted, ["tape,50,3,lower_bound,200,,1,0,above_max,"])
  expect moves() == expected
}
