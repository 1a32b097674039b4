import ./control_text
import ./units { Celsius }

fn automatic(steps: Str, tuning: Tuning = pid.default_tuning) -> Simulation {
  var simulation = Simulation.new(tuning)
  _ = simulation.apply(:setpoint, steps)
  _ = simulation.apply(:mode, "auto")
  simulation
}

fn Simulation.run_for(edit self, time: Duration) -> List<Report> {
  end = @elapsed + time
  var reports = List<Report>()
  while @elapsed < end { reports.push(@tick()) }
  reports
}

// How far the load is above the setpoint.
fn Report.excess(self) -> Celsius { @readings.load - @setpoint }

test "the load follows a bisque firing to within 8 °C" {
  var simulation = automatic("ramp to 100 at 60/h\nhold 1h\nramp to 1060 at 150/h\nhold 30m")
  reports = simulation.run_for(10h)
  expect reports.all(report => report.excess().abs() < 8)
  expect reports.last() is some(last) and last.setpoint == 1060 and last.excess().abs() < 0.1
}

test "hours at full power wind nothing up, so the load doesn't overshoot" {
  var simulation = automatic("jump to 1200")
  reports = simulation.run_for(8h)
  expect reports.count(report => report.output == 100) > 4 * 360
  expect reports.all(report => report.excess() < 1)
  expect simulation.tick().excess().abs() < 0.1
}

test "hours at a cap wind nothing up either" {
  var simulation = automatic("jump to 800")
  _ = simulation.apply(:mode, "auto up to 60")
  reports = simulation.run_for(8h)
  expect reports.count(report => report.output == 60) > 4 * 360
  expect reports.all(report => report.output <= 60 and report.excess() < 1)
  expect simulation.tick().excess().abs() < 0.1
}

test "the default gains settle at any tick" {
  var simulation = automatic("jump to 600", Tuning { ..pid.default_tuning, tick: each(1, 10, 60) })
  _ = simulation.run_for(5h)
  expect simulation.run_for(30m).all(report => report.excess().abs() < 0.1)
}

test "taking over far above the setpoint doesn't overfire the next target" {
  var simulation = Simulation.new(pid.default_tuning)
  _ = simulation.apply(:mode, "manual 100")
  _ = simulation.run_for(3h)
  _ = simulation.apply(:mode, "auto")
  expect simulation.tick().output == 100
  _ = simulation.apply(:setpoint, "jump to 1000")
  expect simulation.run_for(3h).all(report => report.excess() < 8)
}

test "taking over a warm kiln doesn't boil the ware that's then candled at 90 °C" {
  var simulation = Simulation.new(pid.default_tuning)
  _ = simulation.apply(:mode, "manual 30")
  _ = simulation.run_for(20m)
  _ = simulation.apply(:mode, each("manual 0", "manual 10"))
  _ = simulation.run_for(10m)

  // The setpoint is still at 20 °C, which is some 40 °C below the load.
  _ = simulation.apply(:mode, "auto")
  _ = simulation.run_for(1m)
  _ = simulation.apply(:setpoint, "jump to 90")
  expect simulation.run_for(2h).all(report => report.excess() < 8)
}

test "a typo in the last line keeps the whole of the old schedule" {
  var simulation = automatic("ramp to 600 at 360/h")
  expect simulation.apply(:setpoint, "jump to 900\nhlod 5m") fails control_text.Rejection { .. }
  expect simulation.tick().setpoint == 21
}

type Ticks = Int where 1 <= it <= 50

type Action =
  | manual(Power)
  | auto
  | auto_up_to(Power)
  | jump(schedule.Degrees)
  | typo(ControlFile)
  | wait(Ticks)

test "the rules hold for any tuning, whatever the operator does" (
  tuning: Tuning,
  actions: List<Action>,
) {
  // The twin gets the same files, apart from those with typos.
  var simulation = Simulation.new(tuning), twin = Simulation.new(tuning), last = simulation.tick()
  _ = twin.tick()
  var limit: Power = 100
  for action in actions {
    if action is :manual(_) | :auto { limit = 100 }
    if action is :auto_up_to(cap) { limit = cap }

    save: (ControlFile, Text)? = match action {
      :manual(power) => (:mode, "manual {power}")
      :auto => (:mode, "auto")
      :auto_up_to(cap) => (:mode, "auto up to {cap}")
      :jump(target) => (:setpoint, "jump to {target}")
      :typo(_) | :wait(_) => none
    }

    if save is some((file, text)) {
      _ = simulation.apply(file, text)
      _ = twin.apply(file, text)
    }

    if action is :typo(file) {
      expect simulation.apply(file, "jump to 900\nmanual 50") fails control_text.Rejection { .. }
    }

    ticks = if action is :wait(count) { count } else { 1 }
    for _ in 0..ticks {
      report = simulation.tick()
      expect report == twin.tick()
      expect_rules(last, report, tuning.max_step, limit)
      last = report
    }
  }
}

fn expect_rules(last: Report, report: Report, max_step: pid.MaxStep, limit: Power) {
  expect (report.output - last.output).abs() <= max_step
  expect report.output <= max(limit, last.output)
  if report.integral is none { return }
  if last.integral is none {
    expect report.output == last.output
  } else if (if report.excess() < 0 { report.output >= limit } else { report.output == 0 }) {
    expect report.integral == last.integral
  }
}

const bisque = """
  ramp to 100 at 60/h
  hold 1h
  ramp to 600 at 100/h
  ramp to 1060 at 150/h
  hold 10m
  jump to 20
  """

// Fires a schedule, and saves an edited one just after the tick at `time`.
fn edited_at(time: Duration, steps: Str, edited: Str) -> Simulation {
  var simulation = automatic(steps)
  _ = simulation.run_for(time)
  _ = simulation.apply(:setpoint, edited)
  simulation
}

// The `steps` and `step` that the log gives for an applied schedule.
fn Simulation.place(self) -> (Int, Int?) { (@schedule.steps.size, @schedule.step_number()) }

// Runs on, and returns the time of the first tick with no step.
fn Simulation.run_to_end(edit self) -> Duration {
  while @schedule.step_number() is not none { _ = @tick() }
  @elapsed
}

test "slowing the first ramp at 850 °C doesn't disturb the firing" {
  var simulation = edited_at(9h, bisque, bisque.replace("at 60/h", "at 50/h"))
  expect simulation.place() == (6, 4)

  var unedited = automatic(bisque)
  _ = unedited.run_for(9h)
  expect simulation.run_for(94m) == unedited.run_for(94m)
  expect simulation.run_to_end() == 10h + 34m + 10s
}

test "of two holds that are lengthened in one save, only the one that's to come counts" {
  edited = bisque.replace("hold 1h", "hold 2h").replace("hold 10m", "hold 20m")
  var simulation = edited_at(9h, bisque, edited)
  expect simulation.place() == (6, 4) and simulation.run_to_end() == 10h + 44m + 10s
}

test "the time held counts when a step above the last move is deleted or added" {
  (edited, place): (Text, (Int, Int?)) = each(
    (bisque.replace("hold 1h\n", ""), (5, 4)),
    (bisque.replace("ramp to 1060", "hold 30m\nramp to 1060"), (7, 6)),
  )

  var simulation = edited_at(10h + 30m, bisque, edited)
  expect simulation.place() == place and simulation.run_to_end() == 10h + 34m + 10s
}

test "raising the temperature of a hold goes back to its ramp" {
  var simulation = edited_at(3h, "ramp to 500 at 240/h\nhold 2h", "ramp to 520 at 240/h\nhold 2h")
  expect simulation.place() == (2, 1) and simulation.run_to_end() == 5h + 5m
}

test "replacing everything with one jump ends the firing" {
  var simulation = edited_at(9h, bisque, "jump to 20")
  expect simulation.place() == (1, 1) and simulation.tick().setpoint == 20
}

test "the second copy of a move stays the second, unless the number of copies changes" {
  start = "jump to 100\nhold 10m\njump to 200\nhold 10m\n"
  steps = "{start}jump to 100\nhold 10m"
  var simulation = edited_at(25m, steps, "hold 5m\n{steps}")
  expect simulation.place() == (7, 7) and simulation.run_to_end() == 30m + 10s

  simulation = edited_at(25m, steps, "{start}jump to 110\nhold 10m")
  expect simulation.place() == (6, 5) and simulation.run_to_end() == 35m + 10s
}

test "changing both an early step and the current move goes back to the early one" {
  edited = bisque.replace("hold 1h", "hold 2h").replace("to 1060", "to 1040")
  expect edited_at(9h, bisque, edited).place() == (6, 2)
}

test "a glaze schedule that's saved after a bisque firing dries its ware too" {
  glaze = "ramp to 100 at 60/h\nhold 1h\nramp to 1222 at 150/h\njump to 20"
  var simulation = edited_at(12h, bisque, glaze)
  expect simulation.place() == (4, 1)
  expect simulation.run_for(140m).all(report => report.setpoint <= 100)
}

test "an ended schedule isn't fired again for a new last step or a comment" {
  expect edited_at(12h, bisque, "{bisque}\nramp to 90 at 60/h").place() == (7, 7)
  expect edited_at(12h, bisque, "{bisque}\n# It went well.").place() == (6, none)
}

test "raising the last ramp of an ended schedule goes on from that ramp" {
  steps = "ramp to 100 at 60/h\nhold 1h\nramp to 600 at 100/h"
  var simulation = edited_at(8h, steps, steps.replace("600", "650"))
  expect simulation.place() == (3, 3) and simulation.run_to_end() == 8h + 30m
}

table Early | text: Str {
  ramp      | "ramp to 40 at 1200/h"
  jump      | "jump to 60"
  hold      | "hold 45s"
  soak      | "soak 45s within 100"
  deleted   | ""
}

type EarlySteps = List<(Early, Early)> where it.size <= 4

test "altering or deleting steps above the current move changes no later setpoint or output" (
  early: EarlySteps,
  ticks: Ticks,
) {
  // The edit comes in the second copy of this move, or in one of the holds or soaks after it.
  move = "ramp to 90 at 1800/h"
  rest =
    each("hold 3m\nhold 320s\njump to 20", "soak 3m within 40\nsoak 320s within 60\njump to 20")
  before = early.map(((step, _)) => step.text).join("\n")
  after = early.map(((step, edited)) => if step is :deleted { "" } else { edited.text }).join("\n")

  var unedited = automatic("{move}\n{before}\njump to 30\n{move}\n{rest}")
  while unedited.schedule.steps_done < unedited.schedule.steps.size - 4 { _ = unedited.tick() }
  for _ in 1..ticks { _ = unedited.tick() }

  var simulation = copy unedited
  _ = simulation.apply(:setpoint, "{move}\n{after}\n{move}\n{rest}")

  // The steps that finish are the same too, under their new numbers.
  deleted = unedited.schedule.steps.size - simulation.schedule.steps.size
  var expected = unedited.run_for(15m)
  for edit report in expected {
    for edit step in report.finished { step.number -= deleted }
  }

  expect simulation.run_for(15m) == expected
}

test "the ware is new whenever an edit sends an ended schedule back to step 1" {
  (steps, edited): (Str, Str) = each(
    ("jump to 700\nhold 3h\njump to 20", "jump to 700\nhold 2h\njump to 20"),
    ("jump to 700\nhold 3h", "jump to 710\nhold 3h"),
  )

  var simulation = automatic(steps)
  last = simulation.run_for(4h)[4 * 360 - 1]
  before = copy simulation.ware
  expect before.heatwork > 700 and simulation.apply(:setpoint, edited) == before
  expect simulation.ware == Ware.new(last.readings.load) and simulation.elapsed == 4h
}

test "the ware stays if a running schedule goes back to step 1, or an ended one to a later step" {
  steps = "jump to 700\nhold 3h"
  (time, edited, step): (Duration, Str, Int?) = each(
    (2h, "jump to 20", 1),
    (4h, "jump to 700\nhold 2h", 2),
    (4h, "jump to 700\nhold 3h\njump to 20", 3),
    (4h, steps, none),
  )

  var simulation = automatic(steps)
  _ = simulation.run_for(time)
  before = copy simulation.ware
  expect simulation.apply(:setpoint, edited) is none and simulation.schedule.step_number() == step
  expect simulation.ware == before
}

test "the first schedule doesn't start a new firing, however late it comes" {
  var simulation = Simulation.new(pid.default_tuning)
  _ = simulation.apply(:mode, "manual 100")
  _ = simulation.run_for(2h)
  expect simulation.apply(:setpoint, "hold 1h") is none and simulation.ware.time_fired == 2h
}

test "a new firing keeps the integral term, unless it's cleared by way of manual 0" {
  (is_cleared, peak): (Bool, Int) = each((false, 110), (true, 96))
  var simulation = automatic(
    "ramp to 100 at 100/h\nsoak 15m\nramp to 1100 at 150/h\nramp to cone 6 at 60/h\njump to 20"
  )

  _ = simulation.run_for(26h)
  if is_cleared {
    _ = simulation.apply(:mode, "manual 0")
    expect simulation.tick().output == 0
    _ = simulation.apply(:mode, "auto")
  }

  expect simulation.apply(:setpoint, "jump to 95\nhold 2h") is not none
  expect simulation.tick().integral is some(term)
    and if is_cleared { term == 0 } else { 85 < term < 95 }
  _ = simulation.run_for(2h)
  expect (simulation.ware.peak - Celsius(peak)).abs() < 0.5
}
