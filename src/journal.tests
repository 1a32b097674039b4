import system { FakeLog }
import ./kiln { Readings }

with Log = FakeLog.new()

fn logged_tick(report: Report) -> Text {
  var simulation = Simulation.new(pid.default_tuning)
  _ = simulation.apply(:setpoint, "jump to 600\nhold 1h")
  _ = simulation.apply(:mode, if report.integral is none { "manual 0" } else { "auto" })
  _ = simulation.tick()
  ticked(simulation, report)
  Log.lines.last() else ""
}

test "each of a tick's numbers is logged under its own name" {
  readings = Readings { elements: 640.05, walls: 587.449, load: 598.96 }
  expect logged_tick(Report { readings, setpoint: 600.25, output: 43.21, integral: 37.125 })
    == "info: tick time=0:00:10 mode=auto step=2 setpoint=600.3 load=599.0 walls=587.4 "
      + "elements=640.1 output=43.21 integral=37.13"
}

// Reads a field back from a line, if the line has it.
fn field(line: Str, name: Str) -> pid.Term? {
  rest = try line.cut_text(" {name}=").1
  pid.Term.read(rest.cut(' ').0)
}

fn is_near(logged: pid.Term?, exact: F64, rounding: F64) -> Bool {
  logged is some(number) and (F64(number) - exact).abs() <= rounding + 1e-9
}

test "any tick's numbers read back from the log, to the nearest last digit" (report: Report) {
  line = logged_tick(report)
  expect is_near(field(line, "setpoint"), F64(report.setpoint), 0.05)
  expect is_near(field(line, "load"), F64(report.readings.load), 0.05)
  expect is_near(field(line, "walls"), F64(report.readings.walls), 0.05)
  expect is_near(field(line, "elements"), F64(report.readings.elements), 0.05)
  expect is_near(field(line, "output"), F64(report.output), 0.0)
  expect match report.integral {
    some(term) => is_near(field(line, "integral"), F64(term), 0.005)
    none => not line.contains("integral")
  }
}

test "an applied schedule is logged with its size, and the step that the firing goes on from" {
  var simulation = Simulation.new(pid.default_tuning)
  _ = simulation.apply(:setpoint, "jump to 600\nhold 1h")
  _ = simulation.tick()
  for steps in ["jump to 600\nhold 1h\njump to 20", "jump to 600"] {
    _ = simulation.apply(:setpoint, steps)
    applied(:setpoint, simulation)
  }

  expect Log.lines == [
    "info: applied file=setpoint steps=3 step=2",
    "info: applied file=setpoint steps=1 step=none",
  ]
}

test "an applied mode is logged with its cap, just if the file gave one" {
  var simulation = Simulation.new(pid.default_tuning)
  for mode in ["auto up to 60", "auto", "auto up to 100", "manual 40"] {
    _ = simulation.apply(:mode, mode)
    applied(:mode, simulation)
  }

  expect Log.lines == [
    "info: applied file=mode mode=auto cap=60.00",
    "info: applied file=mode mode=auto",
    "info: applied file=mode mode=auto cap=100.00",
    "info: applied file=mode mode=manual power=40.00",
  ]
}

test "a rejection is logged with its line's number and text" {
  instruction = control_text.Instruction { line_number: 137, text: "Hold 30" }
  rejected(:setpoint, instruction.rejection(:bad_time))
  expect Log.lines == [
    `warn: rejected file=setpoint line=137 text="Hold 30" `
      + `reason="the time has to be whole seconds, with units as in 90s, 30m or 1h30m"`,
  ]
}
