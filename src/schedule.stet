// A firing schedule, and the setpoint that it has reached.
must not panic

import ./units { Celsius, Temperature }

// These are whole numbers, as on a real kiln's keypad.
pub type Degrees = Int where 0 <= it <= 1400
pub type DegreesPerHour = Int where 1 <= it <= 9999

pub type Step =
  | ramp(target: Degrees, rate: DegreesPerHour)
  | jump(target: Degrees)
  | hold(seconds: Size)

// The setpoint is kept in 3600ths of a degree. In each second a ramp then moves by exactly its
// hourly rate, so it never drifts.
const parts_per_degree = 3600
type Level = Int where 0 <= it <= 1400 * parts_per_degree

pub type Schedule {
  pub readonly steps: List<Step>,
  pub readonly steps_done: Size,
  seconds_held: Size,
  level: Level,
}
  claim @steps_done <= @steps.size
  // Time that was held never carries over to some later hold.
  claim @seconds_held == 0 or @steps.get(@steps_done) is some(:hold(_))

pub fn Schedule.new(start: Degrees) -> Schedule {
  claim result.steps.is_empty() and result.setpoint().units == start * 1000

  Schedule { steps: [], steps_done: 0, seconds_held: 0, level: start * parts_per_degree }
}

pub fn Schedule.setpoint(self) -> Temperature {
  // It's the level, rounded down to a thousandth of a degree.
  claim result.units * 3600 <= @level * 1000 < (result.units + 1) * 3600

  Celsius.units(@level * 1000 / parts_per_degree)
}

fn Schedule.has_ended(self) -> Bool { @steps_done == @steps.size }

// The number of the step that's under way, counting from 1, or none if they're all done.
pub fn Schedule.step_number(self) -> Int? {
  if @has_ended() { none } else { @steps_done + 1 }
}

// Swaps in an edited schedule. The firing keeps its place, unless a step that's already done has
// changed, and then it goes back to the first such step.
pub fn Schedule.replace_steps(edit self, take steps: List<Step>) {
  claim @steps == old steps
  claim @level == old @level and @setpoint() == (old self).setpoint()

  // No step counts as done unless it really was.
  claim @steps_done <= old @steps_done
  claim every i in 0..@steps_done { @steps[i] == (old @steps)[i] }

  // The firing only goes back to a step that was changed or deleted.
  claim if @steps_done < old @steps_done {
    @steps.get(@steps_done) != (old @steps).get(@steps_done)
  }

  // The time held counts if the firing keeps its place at a hold, and otherwise it's forgotten.
  claim if @steps_done == old @steps_done and @steps.get(@steps_done) is some(:hold(_)) {
    @seconds_held == old @seconds_held
  } else {
    @seconds_held == 0
  }

  // Altering or deleting steps above the current move leaves the rest of a running firing as it
  // was, unless that adds or removes a copy of the move.
  claim every from in 0..(old @steps).size {
    every to in 0..=min(from, @steps.size) {
      if not (old self).has_ended()
          and (old self).is_current_move(from)
          and @steps[to..] == (old @steps)[from..]
          and copies(@steps[..to], (old @steps)[from])
            == copies((old @steps)[..from], (old @steps)[from]) {
        @has_same_future(old self)
      }
    }
  }

  // Saving the same schedule again changes nothing.
  claim if old steps == old @steps { self == old self }

  var kept = 0
  while kept < @steps_done and kept < steps.size and steps[kept] == @steps[kept] { kept += 1 }
  if kept < @steps_done or steps.get(kept) is not some(:hold(_)) { @seconds_held = 0 }
  @steps_done = kept
  @steps = steps
}

pub fn Schedule.advance_one_second(edit self) {
  claim @steps == old @steps

  // A ramp never passes its target or goes faster than its rate, and a hold or the end of the
  // schedule leaves the setpoint where it is.
  claim match @steps.get(old @steps_done) {
    some(:ramp(target, rate)) => is_between(@level, old @level, target * parts_per_degree)
      and -rate <= @level - old @level <= rate
    some(:jump(target)) => @level == target * parts_per_degree
    some(:hold(_)) | none => @level == old @level
  }

  // A step ends in its last second, and the next one starts afresh. Until then, each second takes
  // exactly one off the time that it has left.
  claim match @steps.get(old @steps_done) {
    some(step) => if (old self).seconds_left(step) == 1 {
      @steps_done == old @steps_done + 1 and @seconds_held == 0
    } else {
      @steps_done == old @steps_done and @seconds_left(step) == (old self).seconds_left(step) - 1
    }
    none => self == old self
  }

  // A ramp moves at its full rate until it ends, and it ends on its target.
  claim if @steps.get(old @steps_done) is some(:ramp(target, rate)) {
    if @steps_done == old @steps_done {
      (@level - old @level).abs() == rate
    } else {
      @setpoint().units == target * 1000
    }
  }

  step = @steps.get(@steps_done) else return
  is_done = match step {
    :ramp(target, rate) => {
      goal = target * parts_per_degree
      @level = if goal > @level { min(goal, @level + rate) } else { max(goal, @level - rate) }
      @level == goal
    }
    :jump(target) => {
      @level = target * parts_per_degree
      true
    }
    :hold(seconds) => @seconds_held + 1 >= seconds
  }

  @seconds_held = if step is :hold(_) and not is_done { @seconds_held + 1 } else { 0 }
  if is_done { @steps_done += 1 }
}

// A move is a ramp or a jump. The current one is under way, or else is the last that was finished.
spec fn Schedule.is_current_move(self, at: Int) -> Bool {
  at <= @steps_done
    and @steps.get(at) is some(:ramp(_, _) | :jump(_))
    and every later in at + 1..=@steps_done { @steps.get(later) is none | some(:hold(_)) }
}

spec fn copies(steps: [Step], step: Step) -> Int { steps.count(other => other == step) }

// Whether two schedules are at the same setpoint, with the same left to do.
spec fn Schedule.has_same_future(self, other: Schedule) -> Bool {
  @level == other.level
    and @seconds_held == other.seconds_held
    and @steps[@steps_done..] == other.steps[other.steps_done..]
}

// Schedules with the same future give the same setpoint a second later, and so at every second.
pub fn futures_stay_the_same(take one: Schedule, take other: Schedule) -> ProofOnly<Bool> {
  claim result

  spec were_same = one.has_same_future(other)
  one.advance_one_second()
  other.advance_one_second()
  proof_only(
    if were_same {
      one.has_same_future(other) and one.setpoint() == other.setpoint()
    }
  )
}

spec fn is_between(level: Int, one_end: Int, other_end: Int) -> Bool {
  one_end <= level <= other_end or other_end <= level <= one_end
}

// How long the step that's under way has still to run. Every step takes at least a second.
spec fn Schedule.seconds_left(self, step: Step) -> Int {
  match step {
    :ramp(target, rate) => max(1, (target * 3600 - @level).abs().ceil_div(rate))
    :jump(_) => 1
    :hold(seconds) => max(1, seconds - @seconds_held)
  }
}
