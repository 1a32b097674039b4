// A firing schedule, and the setpoint that it has reached. This file runs the steps, and
// schedule_edits.stet has the rules on edits.
must not panic

part schedule_edits

import ./cones { Cone }
import ./units { Celsius, Temperature }

// These are whole numbers, as on a real kiln's keypad.
pub type Degrees = Int where 0 <= it <= 1400
pub type DegreesPerHour = Int where 1 <= it <= 9999

// How far the load may be from the setpoint, either way, for a soak's second to count.
pub type Band = Int where 1 <= it <= 100

pub type Step =
  | ramp(target: Degrees, rate: DegreesPerHour)
  | cone_ramp(cone: Cone, rate: DegreesPerHour)
  | jump(target: Degrees)
  | hold(seconds: Size)
  | soak(seconds: Size, band: Band)

// The setpoint is kept in 3600ths of a degree. In each second a ramp then moves by exactly its
// hourly rate, so it never drifts.
const parts_per_degree = 3600
type Level = Int where 0 <= it <= 1400 * parts_per_degree

pub type Schedule {
  pub readonly steps: List<Step>,
  pub readonly steps_done: Size,
  seconds_held: Size,
  level: Level,
}
  claim @steps_done <= @steps.size
  // Time that was held never carries over to some later hold.
  claim @seconds_held == 0 or @steps.get(@steps_done) is some(:hold(_) | :soak(_, _))

pub fn Schedule.new(start: Degrees) -> Schedule {
  claim result.steps.is_empty() and result.setpoint().units == start * 1000

  Schedule { steps: [], steps_done: 0, seconds_held: 0, level: start * parts_per_degree }
}

pub fn Schedule.setpoint(self) -> Temperature {
  // It's the level, rounded down to a thousandth of a degree.
  claim result.units * 3600 <= @level * 1000 < (result.units + 1) * 3600

  Celsius.units(@level * 1000 / parts_per_degree)
}

fn Schedule.has_ended(self) -> Bool { @steps_done == @steps.size }

// The number of the step that's under way, counting from 1, or none if they're all done.
pub fn Schedule.step_number(self) -> Int? {
  if @has_ended() { none } else { @steps_done + 1 }
}

// A step that has ended, numbered from 1, and where it left the setpoint.
pub data Finished { number: Int, setpoint: Temperature }

pub fn Schedule.advance_one_second(edit self, load: Temperature, heatwork: Celsius) -> Finished? {
  claim @steps == old @steps

  // A step is reported in the second that it ends, and at no other time.
  claim match result {
    some(finished) =>
      finished.number == @steps_done == old @steps_done + 1 and finished.setpoint == @setpoint()
    none => @steps_done == old @steps_done
  }

  // A ramp never passes its target or goes faster than its rate, and a hold, a soak or the end of
  // the schedule leaves the setpoint where it is.
  claim match @steps.get(old @steps_done) {
    some(:ramp(target, rate)) => is_between(@level, old @level, target * parts_per_degree)
      and -rate <= @level - old @level <= rate
    some(:cone_ramp(cone, rate)) => is_between(@level, old @level, cone.degrees * parts_per_degree)
      and -rate <= @level - old @level <= rate
    some(:jump(target)) => @level == target * parts_per_degree
    some(:hold(_) | :soak(_, _)) | none => @level == old @level
  }

  // A step ends in its last second, and the next one starts afresh. Until then, each second takes
  // exactly one off the time that it has left. A second outside a soak's band changes nothing.
  claim match @steps.get(old @steps_done) {
    some(:soak(_, band)) if not (old self).has_in_band(load, band) => self == old self
    some(step) => match (old self).seconds_left(step) {
      some(1) => @steps_done == old @steps_done + 1 and @seconds_held == 0
      some(left) => @steps_done == old @steps_done and @seconds_left(step) == left - 1
      none => @seconds_held == 0
    }
    none => self == old self
  }

  // A ramp moves at its full rate until it ends, and it ends on its target.
  claim if @steps.get(old @steps_done) is some(:ramp(target, rate)) {
    if @steps_done == old @steps_done {
      (@level - old @level).abs() == rate
    } else {
      @setpoint().units == target * 1000
    }
  }

  // A cone ramp moves at its full rate until it's at the cone's temperature. It ends in its first
  // second with the cone reached, and never before.
  claim if @steps.get(old @steps_done) is some(:cone_ramp(cone, rate)) {
    ((@level - old @level).abs() == rate or @level == cone.degrees * 3600)
      and (result is not none) == (heatwork.units >= cone.degrees * 1000)
  }

  // A soak never ends before it has had its whole time within its band.
  claim if @steps.get(old @steps_done) is some(:soak(seconds, band)) and result is not none {
    (old self).has_in_band(load, band) and old @seconds_held + 1 >= seconds
  }

  step = @steps.get(@steps_done) else return none
  if step is :soak(_, band) and (load - @setpoint()).abs() > Celsius(band) { return none }
  is_done = match step {
    :ramp(target, rate) => {
      @level = ramp_one_second(@level, target, rate)
      @level == target * parts_per_degree
    }
    :cone_ramp(cone, rate) => {
      @level = ramp_one_second(@level, cone.degrees, rate)
      cone.is_reached(heatwork)
    }
    :jump(target) => {
      @level = target * parts_per_degree
      true
    }
    :hold(seconds) | :soak(seconds, _) => @seconds_held + 1 >= seconds
  }

  @seconds_held = if step is :hold(_) | :soak(_, _) and not is_done { @seconds_held + 1 } else { 0 }
  if not is_done { return none }
  @steps_done += 1
  Finished { number: @steps_done, setpoint: @setpoint() }
}

fn ramp_one_second(level: Level, target: Degrees, rate: DegreesPerHour) -> Level {
  goal = target * parts_per_degree
  if goal > level { min(goal, level + rate) } else { max(goal, level - rate) }
}

// ---- Terms for the claims, which share no code with the steps above

spec fn is_between(level: Int, one_end: Int, other_end: Int) -> Bool {
  one_end <= level <= other_end or other_end <= level <= one_end
}

spec fn Schedule.has_in_band(self, load: Temperature, band: Int) -> Bool {
  -band * 1000 <= load.units - @setpoint().units <= band * 1000
}

// How many more seconds have to count for the step under way to end, unless it goes by a cone.
// Every step takes at least one.
spec fn Schedule.seconds_left(self, step: Step) -> Int? {
  match step {
    :ramp(target, rate) => max(1, (target * 3600 - @level).abs().ceil_div(rate))
    :cone_ramp(_, _) => none
    :jump(_) => 1
    :hold(seconds) | :soak(seconds, _) => max(1, seconds - @seconds_held)
  }
}
