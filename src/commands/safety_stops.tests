// Unsafe voltages during a ramp, and between its readings.
import server/scenarios
import ./harness { during, expect_measured, experiment_on, icmap, sample, stopped, warming }

with scenarios

test "a sample that goes normal between two readings gets no further step" {
  samples = [sample("wire"), sample("tape", kelvin: 92)]
  expect_measured(experiment_on(samples, warmings: [warming(35.1, 35.9, 25)]), [
    "wire,20,0,lower_bound,25,,6,1,{stopped}",
    "tape,20,0,bracketed,95,100,21,1,,",
  ])
}

test "nor does one that goes normal while its current falls after a drift" {
  var quick = sample("quick"), mute = sample("mute", silent: [during(60, 67.5)])
  quick.simulated.discharge_s = 0.5
  mute.simulated.discharge_s = 0.5
  warmings = [warming(35.1, 35.9, 0.5), warming(36.5, 37, 25)]
  expect_measured(experiment_on([sample("slow"), quick, mute], warmings: warmings), [
    "slow,20,0,lower_bound,25,,6,1,{stopped}",
    "quick,20,0,bracketed,75,80,17,1,,",
    "mute,20,0,lower_bound,25,,6,1,no_reading,its meters didn't answer",
  ])
}

test "an unsafe peak is reported even if the chamber never comes back" {
  warmings = [warming(35.1, 35.9, 0.5), warming(36.5, 200, 25)]
  var wanted = experiment_on([sample("wire")], warmings: warmings)
  wanted.chamber.settle_timeout_s = 10
  expect_measured(wanted, ["wire,20,0,lower_bound,25,,6,1,{stopped}"])
}

test "a peak narrows no bracket, and stops only its own ramp" {
  touchy = sample("wire", safety_limit_uv: 10)
  var wanted = experiment_on([touchy], [20], [1, 3], warmings: [warming(38.2, 38.8, 3)])
  wanted.chamber.start_field_t = 3
  wanted.chamber.tolerance_k = 3
  expect_measured(wanted, [
    "wire,20,1,bracketed,65,70,7,0,,",
    "wire,20,3,lower_bound,45,,9,0,{stopped}",
  ])
}

test "a peak that equals the safety limit is safe" {
  var samples = [sample("at", safety_limit_uv: 90), sample("over", safety_limit_uv: 89.999)]
  for edit resistor in samples { resistor.simulated.normal_ohms = 0.000003 }
  expect_measured(experiment_on(samples, warmings: [warming(35.1, 35.9, 25)]), [
    "at,20,0,bracketed,75,80,17,1,,",
    "over,20,0,lower_bound,25,,6,1,{stopped}",
  ])
}

test "trace shows each reading's peak, and the look after a wait" {
  warmings = [warming(31.1, 31.9, 0.5), warming(32.5, 33, 25)]
  wanted = experiment_on([sample("wire", resolution_a: 20)], warmings: warmings)
  expect icmap("trace", wanted).stdout.lines()[1..] == [
    "0,set_current,wire,0,,,,,,",
    "0,read_current,wire,0,,,,,,",
    "0,move,,,,20,20,0,0,",
    "30,set_current,wire,20,,,,,,",
    "31,read_voltage,wire,20,0.001,20,20,0,0,0.001",
    "31,set_current,wire,40,,,,,,",
    "32,read_voltage,wire,40,0.001,20,20.5,0,0,0.001",
    "32,set_current,wire,0,,,,,,",
    "63,read_peak,wire,,,,,,,3000000",
    "63,set_current,wire,0,,,,,,",
    "63,set_current,wire,0,,,,,,",
    "63,read_current,wire,0,,,,,,",
  ]
}
