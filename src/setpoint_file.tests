import ./control_text { Line, Rejection }

test "each kind of step is read" {
  expect parse("# Bisque\nramp to 100 at 60/h\nHold 1h30m  # dry out\n\njump to 0\nhold 10 min\n")
    == [:ramp(100, 60), :hold(5400), :jump(0), :hold(600)]
}

test "every ramp and hold reads back as it was written" (
  target: Degrees,
  rate: DegreesPerHour,
  minutes: u16,
) {
  expect parse("ramp to {target} at {rate}/h\nhold {minutes}m\njump to {target}")
    == [:ramp(target, rate), :hold(Int(minutes) * 60), :jump(target)]
}

test "every soak reads back as it was written, and its band is 5 unless it has one" (
  minutes: u16,
  band: Band,
) {
  expect parse("soak {minutes}m\nsoak {minutes} min within {band}\nSoak 1h30m Within 100")
    == [:soak(Int(minutes) * 60, 5), :soak(Int(minutes) * 60, band), :soak(5400, 100)]
}

test "a cone's leading 0 counts" {
  expect parse("Ramp to Cone 010 at 60/h\nramp to cone 10 at 1/h\nramp to cone 06 at 9999/h")
    == [:cone_ramp(:cone_010, 60), :cone_ramp(:cone_10, 1), :cone_ramp(:cone_06, 9999)]
}

// Returns what's wrong with a step that follows a good one.
fn problem_with(step: Str) -> control_text.Problem? {
  _ = parse("hold 1m\n{step}\n") catch rejection {
    expect rejection.line == Line { number: 2, text: step }
    return rejection.problem
  }

  none
}

test problem_with {
  "ramp to 1400 at 9999/h"          => none
  "hold 1.5h"                       => none
  "hold 2 hours 5 mins"             => none
  "rmap to 600 at 150/h"            => :unknown_step
  "ramp to 600"                     => :unknown_step
  "ramp to 600 at 150/h hold 5m"    => :unknown_step
  "jump to 1 000"                   => :unknown_step
  "600"                             => :unknown_step
  "ramp to cone 6"                  => :unknown_step
  "jump to cone 6"                  => :unknown_step
  "ramp to cone at 60/h"            => :unknown_cone
  "ramp to cone 11 at 60/h"         => :unknown_cone
  "ramp to cone 006 at 60/h"        => :unknown_cone
  "ramp to cone 023 at 60/h"        => :unknown_cone
  "ramp to cone 0 at 60/h"          => :unknown_cone
  "ramp to cone 6 at 0/h"           => :bad_rate
  "ramp to 6oo at 150/h"            => :bad_target
  "ramp to 1401 at 150/h"           => :bad_target
  "jump to -5"                      => :bad_target
  "jump to 99999999999999999999999" => :bad_target
  "ramp to 600 at 0/h"              => :bad_rate
  "ramp to 600 at 10000/h"          => :bad_rate
  "ramp to 600 at 150"              => :bad_rate
  "ramp to 600 at 2/m"              => :bad_rate
  "hold"                            => :bad_time
  "hold 30"                         => :bad_time
  "hold 30ms"                       => :bad_time
  "hold 30ns"                       => :bad_time
  "hold 1h30ns"                     => :bad_time
  "hold 0.5s"                       => :bad_time
  "hold -5m"                        => :bad_time
  "hold 99999999999999999999h"      => :bad_time
  "hold 15m within 5"               => :hold_band
  "soak"                            => :bad_time
  "soak 15"                         => :bad_time
  "soak 15ms"                       => :bad_time
  "soak within 5"                   => :bad_time
  "soak 15m within"                 => :bad_band
  "soak 15m within 0"               => :bad_band
  "soak 15m within 101"             => :bad_band
  "soak 15m within 2.5"             => :bad_band
  "soak 15m within -2"              => :bad_band
  "soak 15m within 2 5"             => :bad_band
  "soak 15m within 2 within 3"      => :bad_band
}

type Letter = u8 where 'a' <= it <= 'z'

test "a hold with a slip in its unit is rejected, unless that makes another real unit" (
  slip: Letter,
  count: u16,
) {
  unit = each("{Char(slip)}", "{Char(slip)}s", "m{Char(slip)}", "h{Char(slip)}")
  if ["s", "m", "h", "hr", "d", "w", "y"].has(unit) { return }
  expect problem_with(each("hold {count}{unit}", "hold 1h {count} {unit}")) == :bad_time
}

// The match has to cover every kind of step, so a new kind needs an example too.
fn example_of(step: Step) -> Str {
  match step {
    :ramp(_, _) => "ramp to 600 at 150/h"
    :cone_ramp(_, _) => "ramp to cone 6 at 60/h"
    :jump(_) => "jump to 500"
    :hold(_) => "hold 30m"
    :soak(_, band) => if band == 5 { "soak 15m" } else { "soak 15m within 2" }
  }
}

test "any kind of step that isn't recognized is shown an example of its kind" (step: Step) {
  example = example_of(step)
  expect parse(example) is [parsed] and example_of(parsed) == example
  expect problem_with(example[1..]) is some(problem) and problem.message.contains("'{example}'")
}

test "a band on a step that takes none is shown a soak, and no good part is blamed" (
  step: Step,
  band: Band,
) {
  if step is :soak(_, _) { return }
  expect problem_with("{example_of(step)} within {band}") is some(problem)
    and problem.message.contains("'soak 15m within 2'")
    and not problem.message.contains("has to be")
}
