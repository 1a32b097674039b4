// The PID controller. It works in exact decimals, so that its rules hold with no tolerance.
must not panic

import ./units { Celsius, Percent, Power, Temperature, TickSeconds }

// A cap is the most power that the controller may aim for.
pub type Mode = manual(Power) | automatic(cap: Power?)

pub type Factor = Decimal(3)
pub type Gain = Factor where 0 <= it <= 1000
pub type MaxStep = Percent where 0 < it <= 100

pub data Tuning {
  kp: Gain,           // percent for each °C of error
  ki: Gain,           // percent a minute for each °C of error
  kd: Gain,           // percent for each °C a minute of warming
  max_step: MaxStep,  // the most that the output may change in one tick
  tick: TickSeconds,
}

// This suits the simulated kiln, from candling to cone 10.
pub const default_tuning = Tuning { kp: 6, ki: 0.5, kd: 2, max_step: 5, tick: 10 }

// A part of the output, in percent. It has the places of a Gain times a Celsius, and more than the
// output has, so that a small error still adds up.
pub type Term = Decimal(6)
pub type Integral = Term where 0 <= it <= 100

pub type Controller {
  pub readonly tuning: Tuning,
  pub readonly output: Power,
  // There's no integral term in manual mode, so there's none to wind up.
  pub readonly integral: Integral?,
  last_measured: Temperature,
}
  claim every method {
    @tuning == old @tuning and -@tuning.max_step <= @output - old @output <= @tuning.max_step
  }

// A new controller is in manual mode, with the power off.
pub fn Controller.new(tuning: Tuning, measured: Temperature) -> Controller {
  claim result.tuning == tuning and result.output == 0 and result.integral is none
  claim result.last_measured == measured

  Controller { tuning, output: 0, integral: none, last_measured: measured }
}

// Works out the output for one tick.
pub fn Controller.update(edit self, mode: Mode, setpoint: Temperature, measured: Temperature) {
  // ---- The rules that must always hold. The power's range and its step are in the types above.

  // The switch to automatic is bumpless, even to a cap that's below the power.
  claim if mode is :automatic(_) and old @integral is none { @output == old @output }

  // The power is never turned up past a cap. If it's above one already, it comes down as fast as
  // the step allows, except at the switch.
  claim if mode is :automatic(some(cap)) and @output > cap {
    @output == (if old @integral is none { old @output } else { old @output - @tuning.max_step })
  }

  // The integral term is frozen while the output is at the limit that it pushes toward. A cap is
  // such a limit, so nothing winds up while the load falls behind.
  claim if mode is :automatic(cap) and old @integral is not none {
    if (measured < setpoint and @output >= (cap else 100))
        or (measured > setpoint and @output == 0) {
      @integral == old @integral
    }
  }

  // ---- The exact law

  // There's an integral term just in automatic mode.
  claim (@integral is not none) == (mode is :automatic(_))

  // In either mode, the next tick's derivative term starts from this temperature.
  claim @last_measured == measured

  // A manual power is reached as fast as the step allows, and is never overshot.
  claim if mode is :manual(power) {
    @output == power
      or (@output < power and @output == old @output + @tuning.max_step)
      or (@output > power and @output == old @output - @tuning.max_step)
  }

  // At the switch, the integral term is the least that keeps the output level. If the kiln is too
  // hot for any to do that, it's the manual power.
  claim if old @integral is none and @integral is some(after) {
    manual_power = @output.units * millionths_per_hundredth
    needed = manual_power - (old self).feedback(setpoint, measured)
    if @output == 0 or needed < 0 {
      after == 0
    } else {
      after.units == (if needed <= full_term { needed } else { manual_power })
    }
  }

  // After that, the output is as near to the sum of the three terms as the limits and step allow.
  claim if old @integral is some(before) and mode is :automatic(_) {
    in_range = nearest((old self).demand(before, setpoint, measured), 0, top_output(mode))
    (last, step) = (old @output.units, @tuning.max_step.units)
    @output.units == nearest(in_range, last - step, last + step)
  }

  // The integral term is frozen while a limit or the step holds the output back from that sum.
  // When nothing holds the output back, the term adds up the error.
  claim if old @integral is some(before) and @integral is some(after) {
    wanted = (old self).demand(before, setpoint, measured)
    if measured < setpoint and (@output.units < wanted or @output.units >= top_output(mode)) {
      after == before
    } else if measured > setpoint and (@output.units > wanted or @output == 0) {
      after == before
    } else {
      gained = @tuning.ki.units * (setpoint.units - measured.units) * @tuning.tick / 60
      after.units == nearest(before.units + gained, 0, full_term)
    }
  }

  error = setpoint - measured
  feedback = @tuning.proportional(error) + @tuning.derivative(measured - @last_measured)
  @last_measured = measured

  match (mode, @integral) {
    (:manual(power), _) => {
      @output = step_toward(@output, power, @tuning.max_step)
      @integral = none
    }
    // The output stays as it is, and the integral term starts with what the other two leave of it.
    (:automatic(_), none) => @integral = starting_integral(@output, as_term(@output) - feedback)
    (:automatic(cap), some(integral)) => {
      ceiling = cap else 100
      demand = as_percent(feedback + integral)
      @output = step_toward(@output, demand.clamp(0, ceiling), @tuning.max_step)
      if not is_held_back(@output, demand, ceiling, error) {
        @integral = limit_integral(integral + @tuning.integral_change(error))
      }
    }
  }
}

fn step_toward(output: Power, target: Power, max_step: MaxStep) -> Power {
  if target > output { min(target, output + max_step) } else { max(target, output - max_step) }
}

// Whether a limit or the step keeps the output from going the way that the error pushes it. The
// output is above the ceiling while it steps down to a new cap.
fn is_held_back(output: Power, demand: Percent, ceiling: Power, error: Celsius) -> Bool {
  if error > 0 { output >= ceiling or output < demand } else { output == 0 or output > demand }
}

// It's no use raising the integral term for an output that's off, or that will fall anyway. It
// would stay frozen there while the kiln cooled, and then overfire the next target.
fn starting_integral(output: Power, needed: Term) -> Integral {
  if output == 0 or needed > 100 { as_term(output) } else { limit_integral(needed) }
}

fn limit_integral(term: Term) -> Integral { term.clamp(0, 100) }

// The difference between two temperatures.
type Difference = Celsius where -2000 <= it <= 2000

fn Tuning.proportional(self, error: Difference) -> Term { Term.units(@kp.units * error.units) }

fn Tuning.integral_change(self, error: Difference) -> Term {
  Term.units(@ki.units * error.units * @tick / 60)
}

// This acts on the temperature and not on the error, so a jump in the setpoint gives it no kick.
fn Tuning.derivative(self, warming: Difference) -> Term {
  Term.units(-@kd.units * warming.units * 60 / @tick)
}

const term_units_per_percent_unit = 10_000

fn as_term(power: Power) -> Term { Term.units(power.units * term_units_per_percent_unit) }
fn as_percent(term: Term) -> Percent { Percent.units(term.units / term_units_per_percent_unit) }

// The rest is the PID law as the claims state it. It shares no code with the controller, so that
// one slip can't change both. Outputs are in hundredths of a percent, and terms in millionths.
const full_output = 10_000
const full_term = 100_000_000

// This converts between those units. It only happens to equal `full_output`.
const millionths_per_hundredth = 10_000

// The proportional and derivative terms together.
spec fn Controller.feedback(self, setpoint: Temperature, measured: Temperature) -> Int {
  too_cold = setpoint.units - measured.units
  warmed = measured.units - @last_measured.units
  @tuning.kp.units * too_cold - @tuning.kd.units * warmed * 60 / @tuning.tick
}

// The output that the three terms ask for, before any limit.
spec fn Controller.demand(
  self,
  integral: Integral,
  setpoint: Temperature,
  measured: Temperature,
) -> Int {
  (@feedback(setpoint, measured) + integral.units) / millionths_per_hundredth
}

// The upper limit on the output, which is full power unless there's a cap.
spec fn top_output(mode: Mode) -> Int {
  if mode is :automatic(some(cap)) { cap.units } else { full_output }
}

spec fn nearest(value: Int, low: Int, high: Int) -> Int {
  if value < low { low } else if value > high { high } else { value }
}
