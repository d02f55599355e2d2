// Unsafe voltages that come after a ramp has ended.
import server/scenarios
import ./harness { during, expect_measured, experiment_on, icmap, park_at, sample, warming }

with scenarios

const wire_warning = "icmap: wire had an unsafe voltage after its ramp at 20 K and 0 T"

test "an unsafe voltage under a stuck supply is reported, and changes no row" {
  stuck = sample("wire", 103, stuck: [during(45.5, 96)])
  wanted = experiment_on([stuck], warmings: [warming(47, 87, 25)])
  expect_measured(wanted, ["wire,20,0,bracketed,75,80,16,0,,"], messages: [wire_warning])
}

test "each sample that wasn't stopped is looked at as a check begins and as it ends" {
  var tape = sample("tape", 103, 90, max_a: 30, resolution_a: 10)
  tape.reading_s = 1.5
  samples = [tape, sample("wire", 103, max_a: 20, resolution_a: 20), sample("strand", 103, 18)]
  var wanted = experiment_on(samples, warmings: [warming(31.6, 31.9, 25)])
  wanted.chamber.max_retries = 0
  outcome = icmap("trace", wanted)
  expect outcome.exit_code == 0 and outcome.stderr.lines()[1..] == [wire_warning]
  expect outcome.stdout.lines()[1..] == [
    "0,set_current,tape,0,,,,,,",
    "0,set_current,wire,0,,,,,,",
    "0,set_current,strand,0,,,,,,",
    "0,read_current,tape,0,,,,,,",
    "0,read_current,wire,0,,,,,,",
    "0,read_current,strand,0,,,,,,",
    "0,move,,,,20,20,0,0,",
    "30,set_current,tape,10,,,,,,",
    "30,set_current,wire,20,,,,,,",
    "30,set_current,strand,5,,,,,,",
    "31,read_voltage,strand,5,500000,20,20,0,0,500000",
    "31,set_current,strand,0,,,,,,",
    "31,read_voltage,wire,20,0.001,20,20,0,0,0.001",
    "31,set_current,wire,0,,,,,,",
    "31.5,read_voltage,tape,10,0.001,20,20,0,0,0.001",
    "31.5,set_current,tape,20,,,,,,",
    "33,read_voltage,tape,20,0.001,20,45,0,0,0.001",
    "33,set_current,tape,0,,,,,,",
    "33,set_current,tape,0,,,,,,",
    "33,read_peak,tape,,,,,,,0.001",
    "33,read_peak,wire,,,,,,,1400000",
    "33,set_current,tape,0,,,,,,",
    "33,set_current,wire,0,,,,,,",
    "33,set_current,strand,0,,,,,,",
    "33,read_current,tape,20,,,,,,",
    "33,read_current,wire,0,,,,,,",
    "33,read_current,strand,0,,,,,,",
    "34,read_current,tape,10,,,,,,",
    "34,read_current,wire,0,,,,,,",
    "34,read_current,strand,0,,,,,,",
    "35,read_current,tape,0,,,,,,",
    "35,read_current,wire,0,,,,,,",
    "35,read_current,strand,0,,,,,,",
    "35,read_peak,tape,,,,,,,0.001",
    "35,read_peak,wire,,,,,,,0",
  ]
}

test "a sample is still watched after a check that it blocked" {
  samples = [sample("tape", 101, 90), sample("wire", 103, stuck: [during(45.5, 130)])]
  var wanted = experiment_on(samples, [10, 15, 20], warmings: [warming(115, 120, 25)])
  wanted.chamber.temperature_k_per_min = 10
  rows: List<Str> = [
    "tape,10,0,bracketed,95,100,4,0,,",
    "tape,15,0,skipped,,,0,0,blocked,zero current wasn't confirmed for wire",
    "tape,20,0,bracketed,95,100,20,0,,",
    "wire,10,0,bracketed,95,100,8,0,,",
    "wire,15,0,skipped,,,0,0,blocked,zero current wasn't confirmed for wire",
    "wire,20,0,bracketed,75,80,16,0,,",
  ]
  expect_measured(wanted, rows, messages: [wire_warning])
}

test "a meter that was silent gives its warning once it answers" {
  silent = sample("wire", 103, resolution_a: 50, silent: [during(31.5, 32.5)])
  outcome = icmap("trace", experiment_on([silent]))
  expect outcome.exit_code == 0 and outcome.stderr.lines()[1..] == [wire_warning]
  expect outcome.stdout.lines()[1..] == [
    "0,set_current,wire,0,,,,,,",
    "0,read_current,wire,0,,,,,,",
    "0,move,,,,20,20,0,0,",
    "30,set_current,wire,50,,,,,,",
    "31,read_voltage,wire,50,0.001,20,20,0,0,0.001",
    "31,set_current,wire,100,,,,,,",
    "32,read_voltage,wire,,,,,,,",
    "32,set_current,wire,0,,,,,,",
    "32,read_peak,wire,,,,,,,",
    "32,set_current,wire,0,,,,,,",
    "32,read_current,wire,,,,,,,",
    "33,read_current,wire,50,,,,,,",
    "34,read_current,wire,0,,,,,,",
    "34,read_peak,wire,,,,,,,634.656",
  ]
}

test "warnings come last, a line each, in the order of the rows" {
  // The ramps end at 104 s at 1 T, and at 202 s at 0 T.
  samples = [sample("z\nz", 103, stuck: [during(202, 999)]), sample("a", 103)]
  warmings = [warming(104.5, 104.6, 25), warming(202.5, 202.6, 25)]
  wanted = experiment_on(samples, [20], [0, 1], warmings, park_at(40, 0))
  outcome = icmap(each("measure", "trace"), wanted)
  expect outcome.exit_code == 1
  expect outcome.stderr.lines()[1..] == [
    "icmap: didn't park, since a current may be on; the chamber stays at 20 K and 0 T",
    `icmap: at the end, zero current wasn't confirmed for z\x0az`,
    `icmap: z\x0az had an unsafe voltage after its ramp at 20 K and 0 T`,
    `icmap: z\x0az had an unsafe voltage after its ramp at 20 K and 1 T`,
    "icmap: a had an unsafe voltage after its ramp at 20 K and 0 T",
    "icmap: a had an unsafe voltage after its ramp at 20 K and 1 T",
  ]
}

test "there's no warning for a peak at the safety limit, or from a silent meter" {
  var samples = [
    sample("at", 103, safety_limit_uv: 80),
    sample("over", 103, safety_limit_uv: 79.999),
    sample("mute", 103, safety_limit_uv: 79.999, silent: [during(46.5, 999)]),
  ]

  // Each carries 80 A as a resistor, which gives 80 µV.
  for edit faulty in samples {
    faulty.simulated.normal_ohms = 0.000001
    faulty.simulated.stuck = [during(45.5, 96)]
  }

  wanted = experiment_on(samples, warmings: [warming(47, 87, 25)])
  expect icmap("measure", wanted).stderr.lines()[1..] == [
    "icmap: at the end, zero current wasn't confirmed for mute",
    "icmap: over had an unsafe voltage after its ramp at 20 K and 0 T",
  ]
}
