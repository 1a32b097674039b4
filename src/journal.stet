// The lines of the log.
must only panic explicitly

import io
import logging
import system
import tasks
import ./cones
import ./control_text { Rejection }
import ./simulation { ControlFile, Simulation, Report }
import ./pid { Integral, Mode, Tuning }
import ./schedule { Schedule }
import ./units { Celsius, Joules, Percent }
import ./ware { Ware }

// The log is all that a simulation makes, so the program ends if it can't be written. The usual log
// would drop the line. There's nowhere to say why, so only the exit code does.
pub data WriteOrQuit {}

pub WriteOrQuit is Log {
  forward is_enabled
  fn record(self, record: system.LogRecord) { @line(record.text()) }

  fn line(self, line: LogLine) {
    match Stderr.write(concat([line.unquoted(), "\n"])) {
      :done => {}
      :failed(:closed) => tasks.quit(141)  // A shell expects this code for a closed pipe.
      :failed(_) => tasks.quit(1)
    }
  }
}

pub fn started(folder: Path, tuning: Tuning) {
  logging.info("started", [
    ("folder", "{folder.display()}"),
    ("tick", "{tuning.tick}s"),
    ("max_step", "{tuning.max_step}"),
    ("kp", "{tuning.kp}"),
    ("ki", "{tuning.ki}"),
    ("kd", "{tuning.kd}"),
  ])
}

pub fn applied(file: ControlFile, simulation: Simulation) {
  var fields: List<(LogLine, LogLine)> = [("file", file_name(file))]
  match file {
    :setpoint => {
      fields.push(("steps", "{simulation.schedule.steps.size}"))
      fields.push(("step", current_step(simulation.schedule)))
    }
    :mode => {
      fields.push(("mode", mode_name(simulation.mode)))
      if simulation.mode is :manual(power) { fields.push(("power", "{power}")) }
      if simulation.mode is :automatic(some(cap)) { fields.push(("cap", "{cap}")) }
    }
  }

  logging.info("applied", fields)
}

pub fn rejected(file: ControlFile, rejection: Rejection) {
  var fields: List<(LogLine, LogLine)> = [("file", file_name(file))]
  if rejection.line is some(line) {
    fields.push(("line", "{line.number}"))
    fields.push(("text", "{line.text}"))
  }

  fields.push(("reason", "{rejection.problem.message}"))
  logging.warn("rejected", fields)
}

pub fn unreadable(file: ControlFile, error: io.Error) {
  reason: Text = "{error.reason}"
  logging.warn("rejected", [("file", file_name(file)), ("reason", "{reason}")])
}

pub fn waiting(file: ControlFile) {
  reason: Text = "it's open for writing, or keeps being saved"
  logging.warn("waiting", [("file", file_name(file)), ("reason", "{reason}")])
}

pub fn ticked(simulation: Simulation, report: Report) {
  for step in report.finished {
    logging.info("finished", [
      ("step", "{step.number}"),
      ("time", clock_time(simulation.elapsed)),
      ("setpoint", degrees(step.setpoint)),
      ("load", degrees(report.readings.load)),
    ])
  }

  var fields: List<(LogLine, LogLine)> = [
    ("time", clock_time(simulation.elapsed)),
    ("mode", mode_name(simulation.mode)),
    ("step", current_step(simulation.schedule)),
    ("setpoint", degrees(report.setpoint)),
    ("load", degrees(report.readings.load)),
    ("walls", degrees(report.readings.walls)),
    ("elements", degrees(report.readings.elements)),
    ("output", "{report.output}"),
  ]

  if report.integral is some(term) { fields.push(("integral", percent(term))) }
  logging.info("tick", fields + cone_fields(simulation.ware))
}

pub fn summary(ware: Ware) {
  fields: List<(LogLine, LogLine)> = [
    ("time", clock_time(ware.time_fired)),
    ("peak", degrees(ware.peak)),
    ("kwh", kilowatt_hours(ware.energy)),
  ]

  logging.info("summary", fields + cone_fields(ware))
}

pub fn stopped(simulation: Simulation) {
  logging.info("stopped", [("time", clock_time(simulation.elapsed))])
}

fn file_name(file: ControlFile) -> LogLine {
  match file {
    :setpoint => "setpoint"
    :mode => "mode"
  }
}

fn mode_name(mode: Mode) -> LogLine {
  match mode {
    :manual(_) => "manual"
    :automatic(_) => "auto"
  }
}

fn current_step(schedule: Schedule) -> LogLine {
  if schedule.step_number() is some(number) { "{number}" } else { "none" }
}

fn cone_fields(ware: Ware) -> List<(LogLine, LogLine)> {
  cone = cones.hottest_reached(ware.heatwork) else return []
  [("heatwork", degrees(ware.heatwork)), ("cone", cone.label)]
}

type Tenths = Decimal(1)

fn degrees(temperature: Celsius) -> LogLine {
  "{Tenths.from_decimal(temperature, :half_up) else panic("it has fewer digits")}"
}

fn percent(term: Integral) -> LogLine {
  "{Percent.from_decimal(term, :half_up) else panic("it has fewer digits")}"
}

type Hundredths = Decimal(2)

fn kilowatt_hours(energy: Joules) -> LogLine {
  per_kwh = Joules(3_600_000)
  "{Hundredths.from_ratio(energy.units, per_kwh.units, :half_up) else panic("it has fewer digits")}"
}

fn clock_time(elapsed: Duration) -> LogLine {
  seconds = elapsed.seconds()
  "{seconds / 3600}:{(seconds / 60 % 60).zero_pad(2)}:{(seconds % 60).zero_pad(2)}"
}

expect clock_time(3599s).unquoted() == "0:59:59"
expect clock_time(100h + 61s).unquoted() == "100:01:01"
