// The closed loop: a kiln, its controller, and the schedule and mode that are in force. It lasts as
// long as the program, through any number of firings, and `ware` has the figures of the one that's
// under way. It uses no files and no clock.
must only panic explicitly

import ./kiln { Kiln, Readings }
import ./mode_file
import ./pid { Controller, Integral, Mode, Tuning }
import ./schedule { Finished, Schedule }
import ./setpoint_file
import ./units { Power, Temperature }
import ./ware { Ware }

// The names of the cases are the names of the files.
pub type ControlFile = setpoint | mode

pub type Simulation {
  pub readonly elapsed: Duration,
  pub readonly mode: Mode,
  pub readonly schedule: Schedule,
  pub readonly ware: Ware,
  controller: Controller,
  kiln: Kiln,
}
  // Nothing that happens to a simulation moves the power by more than the step.
  claim every method {
    @controller.tuning == old @controller.tuning
      and (@controller.output - old @controller.output).abs() <= @controller.tuning.max_step
  }

// What one tick measured and decided.
pub data Report {
  readings: Readings,
  setpoint: Temperature,
  output: Power,
  integral: Integral?,
  finished: List<Finished> = [],
}

// A simulation starts cold, in manual mode with the power off, until its files say otherwise.
pub fn Simulation.new(tuning: Tuning) -> Simulation {
  claim result.controller.tuning == tuning and result.controller.output == 0
  claim result.mode == :manual(0) and result.controller.integral is none
  claim result.controller == Controller.new(tuning, result.kiln.readings().load)

  cold = Kiln.new()
  Simulation {
    elapsed: 0s,
    mode: :manual(0),
    schedule: Schedule.new(kiln.room_celsius),
    ware: Ware.new(cold.readings().load),
    controller: Controller.new(tuning, cold.readings().load),
    kiln: cold,
  }
}

// Puts a file's contents in force for the next tick, or fails with the reason not to. If that
// starts a new firing, it returns the ware from the last one.
pub fn Simulation.apply(edit self, file: ControlFile, contents: [u8]) -> Ware? {
  // A file that doesn't parse is rejected, and a rejected file changes nothing at all.
  claim if succeeds and file is :mode { @mode == mode_file.parse(contents) }
  claim if succeeds and file is :setpoint { @schedule.steps == setpoint_file.parse(contents) }
  claim if fails { identical(self, old self) }

  // A file that parses is never refused, and changes only what it's about.
  claim if file is :mode and mode_file.parse(contents) returns mode {
    succeeds and identical(self, Simulation { ..old self, mode })
  }

  claim if file is :setpoint and setpoint_file.parse(contents) returns steps {
    succeeds
      and @schedule.steps == steps
      and identical(self, Simulation { ..old self, schedule: @schedule, ware: @ware })
  }

  // The ware is new just when an edit sends a schedule that has ended or is cooling off back to
  // step 1. No other edit touches it, so within a firing no edit takes heatwork away.
  claim if succeeds {
    if (old @schedule.steps_done == old @schedule.steps.size > 0
          or (old @schedule).is_cooling_off())
        and @schedule.steps_done == 0 {
      result is some(fired)
        and identical(fired, old @ware)
        and identical(@ware, Ware.new(@kiln.readings().load))
    } else {
      result is none and identical(@ware, old @ware)
    }
  }

  // A schedule that begins differently is fired in full in a cooling kiln, with no heatwork yet.
  claim if (old @schedule).is_cooling_off()
      and @schedule.steps.get(0) != (old @schedule).steps.get(0) {
    @schedule.steps_done == 0 and @ware.heatwork == 0
  }

  // The new steps go into the schedule that's running, so its rules on edits hold here too.
  claim if succeeds and file is :setpoint { Schedule.replace_steps.calls.size == 1 }
  claim before Schedule.replace_steps(running, _) { running == old @schedule }
  claim every Schedule.replace_steps(edited, _) returned _ { edited == @schedule }

  match file {
    :mode => @mode = mode_file.parse(contents)
    :setpoint => {
      starts_new_firing = @schedule.replace_steps(setpoint_file.parse(contents))
      if starts_new_firing { return replace(edit @ware, Ware.new(@kiln.readings().load)) }
    }
  }

  none
}

// Lets one tick go by at the last output, and then chooses the next. The thermocouple that the
// controller follows is in the load.
pub fn Simulation.tick(edit self) -> Report {
  claim result.output == @controller.output and result.integral == @controller.integral
  claim result.readings == @kiln.readings() and result.setpoint == @schedule.setpoint()
  claim @mode == old @mode and (result.integral is not none) == (@mode is :automatic(_))

  // The controller's rules hold of the numbers that are reported.
  claim if @mode is :automatic(_) and old @controller.integral is none {
    result.output == old @controller.output
  }

  claim if @mode is :automatic(some(cap)) { result.output <= max(cap, old @controller.output) }

  claim if old @controller.integral is some(before) and result.integral is some(after) {
    if (result.output == 100 and result.readings.load < result.setpoint)
        or (result.output == 0 and result.readings.load > result.setpoint) {
      after == before
    }
  }

  // The controller runs once, on the mode that's in force and the numbers that are reported. So all
  // of its claims hold here too.
  claim Controller.update.calls.size == 1
  claim before Controller.update(controller) { controller == old @controller }
  claim every Controller.update(controller, mode, setpoint, measured) returned _ {
    controller == @controller
      and mode == @mode
      and setpoint == result.setpoint
      and measured == result.readings.load
  }

  // In either mode, the clock, the schedule and the kiln all move on by one tick.
  claim @elapsed == old @elapsed + Duration.from_seconds(@controller.tuning.tick)
  claim Schedule.advance_one_second.calls.size == @controller.tuning.tick
  claim last Schedule.advance_one_second(advanced) returned _ and advanced == @schedule
  claim before Schedule.advance_one_second(running) {
    if Schedule.advance_one_second called {
      last Schedule.advance_one_second(advanced) returned _ and advanced == running
    } else {
      running == old @schedule
    }
  }

  claim @schedule.steps == old @schedule.steps and Kiln.heat.calls.size == 1
  claim before Kiln.heat(_, power, length) {
    power == old @controller.output and length == old @controller.tuning.tick
  }

  // The ware gets the whole tick at the load that's reported, and never loses heatwork.
  claim @ware.heatwork >= old @ware.heatwork and Ware.add_tick.calls.size == 1
  claim every Ware.add_tick(_, load, length, drawn) returned _ {
    load == result.readings.load
      and length == @controller.tuning.tick
      and drawn == kiln.energy_drawn(old @controller.output, length)
  }

  // Each of the schedule's seconds goes by that load too, and by the heatwork that it led to.
  claim every Schedule.advance_one_second(_, load, heatwork) returned _ {
    load == result.readings.load and heatwork == @ware.heatwork
  }

  // The steps that ended are all reported, once each and in order.
  claim result.finished.size == @schedule.steps_done - old @schedule.steps_done
  claim every at, step in result.finished { step.number == old @schedule.steps_done + at + 1 }

  seconds = @controller.tuning.tick
  @kiln.heat(@controller.output, seconds)
  readings = @kiln.readings()
  @ware.add_tick(readings.load, seconds, kiln.energy_drawn(@controller.output, seconds))

  var finished = List<Finished>()
  for second in 0..seconds {
    invariant second == 0
      or (last Schedule.advance_one_second(advanced) returned _ and advanced == @schedule)

    if @schedule.advance_one_second(readings.load, @ware.heatwork) is some(step) {
      finished.push(step)
    }
  }

  @elapsed += Duration.from_seconds(seconds)

  setpoint = @schedule.setpoint()
  @controller.update(@mode, setpoint, readings.load)
  Report {
    readings,
    setpoint,
    output: @controller.output,
    integral: @controller.integral,
    finished,
  }
}
