// These tests run whole firings through the real main, on a simulated machine, and read the log.
import server/scenarios
import ./log_readers { end_of, end_times, logged, outputs, tick_at }
import ./main { fire }
import ./units

// ---- Schedules and helpers

const example: [u8] = embed "../example/setpoint"
const example_summary = "summary time=12:00:00 peak=1064.7 kwh=33.65 heatwork=1065.3 cone=04"

const glaze =
  "ramp to 100 at 100/h\nsoak 15m\nramp to 1100 at 150/h\nramp to cone 6 at 60/h\njump to 20"

// Two hours of `jump to 1000` with `auto up to 40` end in this.
const summary_at_40 = "summary time=2:00:00 peak=305.2 kwh=5.56"

// Changes the first step, during a last hold at this temperature.
fn edited_in_hold_at(degrees: Int) -> List<Text> {
  rest = "hold 10m\njump to {degrees}\nhold 2h"
  fire("jump to 300\n{rest}", 3, (1h, "jump to 400\n{rest}"))
}

// Saves a mode just after the tick at 0:30:00, in a firing that's been held to 40%.
fn capped_then(mode: Str, second_edit: Str? = none) -> List<Text> {
  fire("jump to 1000", 2, (30m, mode), "auto up to 40", "mode", second_edit)
}

// The outputs of a firing that starts in automatic mode, and rises by the step to `cap`.
fn rise_to(cap: units.Power, ticks: Int) -> List<Text> {
  List.filled_by(ticks, tick => "{min(units.Percent(5 * tick), cap)}")
}

// ---- Finished steps and the summary

test "the example's firing says when each step ended, and what the ware got" with scenarios {
  log = fire(example, 12)
  expect end_times(log) == "1:20:00 2:20:00 7:20:00 10:24:00 10:34:00 10:34:10"
  expect log.has("finished step=4 time=10:24:00 setpoint=1060.0 load=1059.6")
  expect log.first_where(line => line.contains("cone") or line.contains("heatwork"))
    == tick_at(log, "7:18:20")
  expect tick_at(log, "7:18:20").ends_with(" heatwork=586.1 cone=022")
  expect tick_at(log, "10:34:10").ends_with(" heatwork=1059.1 cone=05")
  expect logged(log, "summary").size == 1
  expect log.last_items(2) == [example_summary, "stopped time=12:00:00"]
}

test "steps that end in one tick are logged in order before it, each with its own setpoint"
    with scenarios {
  log = fire(
    "jump to 300\nramp to 301 at 3600/h\nhold 0m\njump to 50\nhold 1h",
    1,
    mode: "manual 0",
  )
  expect log[3..8] == [
    "finished step=1 time=0:00:10 setpoint=300.0 load=20.0",
    "finished step=2 time=0:00:10 setpoint=301.0 load=20.0",
    "finished step=3 time=0:00:10 setpoint=301.0 load=20.0",
    "finished step=4 time=0:00:10 setpoint=50.0 load=20.0",
    "tick time=0:00:10 mode=manual step=5 setpoint=50.0 load=20.0 walls=20.0 elements=20.0 "
      + "output=0.00",
  ]
}

// ---- Soaks

test "a soak waits for a load that lags, where a hold doesn't" with scenarios {
  steps = "ramp to 1285 at 200/h\nsoak 15m\njump to 20"
  log = fire(steps, 10)
  expect end_of(log, 1) == "time=6:19:30 setpoint=1285.0 load=1205.0"
  expect end_of(log, 2) == "time=7:21:50 setpoint=1285.0 load=1286.7"
  expect logged(log, "summary")
    == ["summary time=10:00:00 peak=1287.3 kwh=41.96 heatwork=1294.0 cone=10"]

  expect logged(fire(steps.replace("soak", "hold"), 10), "summary") is [held]
    and held.contains(" peak=1232.3 ")
    and held.ends_with(" heatwork=1227.8 cone=6")
}

test "a soak waits for the load to cool" with scenarios {
  start = "ramp to 805 at 220/h\njump to 482"
  log = fire("{start}\nsoak 1h", 8)
  expect end_times(log) == "3:34:10 3:34:10 6:59:30"
  expect end_of(log, 1).contains(" setpoint=805.0 ") and end_of(log, 2).contains(" setpoint=482.0 ")
  expect end_of(fire("{start}\nsoak 0m within 50", 6), 3)
    == "time=5:30:20 setpoint=482.0 load=531.9"
}

test "a soak pauses while the load overshoots" with scenarios {
  expect end_times(fire("ramp to 200 at 180/h\nsoak 1h", 3)) == "1:00:00 2:04:00"
}

test "a soak counts in manual mode, and can wait for ever" with scenarios {
  log = fire("jump to 25\nsoak 1m\njump to 26\nsoak 0m", 1, mode: "manual 0")
  expect end_times(log) == "0:00:10 0:01:10 0:01:10"
  expect logged(log, "summary") == ["summary time=1:00:00 peak=20.0 kwh=0.00"]
}

// ---- Cones

test "a cone ramp waits at its temperature for a load that lags" with scenarios {
  log = fire("ramp to 1100 at 315/h\nramp to cone 6 at 110/h\njump to 20", 8)
  expect end_of(log, 2) == "time=5:15:00 setpoint=1222.0 load=1224.7"
  expect logged(log, "summary") is [only] and only.ends_with(" heatwork=1227.2 cone=6")
}

test "a slow cone ramp ends short of its temperature" with scenarios {
  log = fire("ramp to 900 at 200/h\nramp to cone 06 at 15/h\njump to 20", 10)
  expect end_of(log, 2) == "time=8:59:20 setpoint=968.8 load=968.8"
}

test "README.md's glaze firing reaches cone 6" with scenarios {
  log = fire(glaze, 12)
  expect end_of(log, 4) == "time=9:45:10 setpoint=1222.0 load=1222.0"
  expect logged(log, "summary")
    == ["summary time=12:00:00 peak=1222.3 kwh=44.56 heatwork=1227.1 cone=6"]
}

test "the glaze firing reaches cone 6 with an odd tick and a small step" with scenarios {
  log = fire(glaze, 12, options: "--tick 47 --max-step 2.5")
  expect end_times(log) == "0:48:34 1:09:43 7:50:00 9:51:25 9:51:25"
  expect end_of(log, 4) == "time=9:51:25 setpoint=1221.4 load=1222.0"
  expect logged(log, "summary")
    == ["summary time=12:00:40 peak=1223.7 kwh=45.85 heatwork=1234.9 cone=6"]
}

// ---- Edits within a firing

test "a schedule of only holds goes back to one that changed, on the same ware" with scenarios {
  log = fire("hold 10m\nhold 10m", 1, (15m, "hold 12m\nhold 10m"))
  expect logged(log, "applied").last() == "applied file=setpoint steps=2 step=1"
  expect logged(log, "finished").map(line => copy line.cut_text(" setpoint=").0) == [
    "finished step=1 time=0:10:00",
    "finished step=1 time=0:27:00",
    "finished step=2 time=0:37:00",
  ]

  expect logged(log, "summary") == ["summary time=1:00:00 peak=20.0 kwh=0.00"]
}

test "a step that's added directly above the move under way is run" with scenarios {
  ramp = "ramp to 400 at 300/h"
  log = fire("jump to 100\n{ramp}", 2, (30m, "jump to 100\nhold 10m\n{ramp}"))
  expect logged(log, "applied").last() == "applied file=setpoint steps=3 step=2"
  expect end_of(log, 2) == "time=0:40:00 setpoint=249.9 load=249.4"
  expect end_of(log, 3).starts_with("time=1:10:10 ")
}

test "a step that an edit skips isn't logged as finished" with scenarios {
  steps = "jump to 30\nramp to 60 at 60/h"
  log = fire(steps, 1, (10m, "hold 1m\n{steps}"), mode: "manual 0")
  expect logged(log, "finished") == [
    "finished step=1 time=0:00:10 setpoint=30.0 load=20.0",
    "finished step=3 time=0:30:10 setpoint=60.0 load=20.0",
  ]
}

test "time carries over an edit only to a step that counts it the same way" with scenarios {
  (step, edited, end): (Str, Str, Str) = each(
    ("soak 1h", "soak 2h", "3:04:00"),
    ("soak 1h", "soak 1h within 5", "2:04:00"),
    ("soak 1h", "soak 1h within 4", "2:30:00"),
    ("soak 1h", "hold 1h", "2:30:00"),
    ("hold 1h", "soak 1h", "2:30:00"),
  )

  ramp = "ramp to 200 at 180/h"
  expect end_times(fire("{ramp}\n{step}", 4, (90m, "{ramp}\n{edited}"))) == "1:00:00 {end}"
}

test "a schedule that's cooling off keeps its place if no finished step changes" with scenarios {
  log = fire("{glaze}\nhold 24h", 36, (24h, "{glaze}\nhold 20h"))
  expect log.has("applied file=setpoint steps=6 step=6")
  expect end_of(log, 6).starts_with("time=29:45:10 ")
  expect logged(log, "summary")
    == ["summary time=36:00:00 peak=1222.3 kwh=44.56 heatwork=1227.1 cone=6"]
}

// ---- Edits that start a new firing

test "a new firing's summary has only its own figures, from a kiln that is still hot"
    with scenarios {
  log = fire(example, 13, (12h, "jump to 0"))
  at = log.find("applied file=setpoint steps=1 step=1") else panic("the edit is applied")
  expect log[at - 1].starts_with("tick time=12:00:00 ") and log[at + 1] == example_summary
  expect log[at - 1].contains(" load=761.9 ")
  expect log.last_items(2)
    == ["summary time=1:00:00 peak=761.9 kwh=0.00 heatwork=739.6 cone=017", "stopped time=13:00:00"]
}

test "new ware has to reach its cone, though the last ware got past it" with scenarios {
  log = fire(example, 18, (12h, "ramp to cone 06 at 300/h\njump to 20"))
  at = log.find("applied file=setpoint steps=2 step=1") else panic("the edit is applied")
  expect log[at + 1] == example_summary
  expect tick_at(log, "12:00:10").ends_with(" heatwork=656.1 cone=020")
  expect end_of(log[at..], 1).starts_with("time=15:49:30 ")
  expect logged(log, "summary")
    == [example_summary, "summary time=6:00:00 peak=1002.2 kwh=14.27 heatwork=1004.2 cone=06"]
}

test "a new schedule in a cooling kiln is fired from step 1, on new ware" with scenarios {
  bisque = "ramp to 600 at 150/h\nramp to cone 04 at 150/h\njump to {each(20, 25)}"
  log = fire("{glaze}\nhold 24h", 36, (24h, bisque))
  at = log.find("applied file=setpoint steps=3 step=1") else panic("the edit is applied")
  expect log[at + 1] == "summary time=24:00:00 peak=1222.3 kwh=44.56 heatwork=1227.1 cone=6"
  expect end_of(log[at..], 2) == "time=31:08:10 setpoint=1063.0 load=1066.6"
  expect logged(log[at + 2..], "summary")
    == ["summary time=12:00:00 peak=1067.7 kwh=30.73 heatwork=1068.9 cone=04"]
}

test "cooling off goes by the setpoint, however hot the load still is" with scenarios {
  steps = "{glaze}\nhold 24h"
  log = fire(steps, 11, (10h, steps.replace("at 100/h", "at 80/h")))
  expect tick_at(log, "10:00:00").contains(" load=1153.9 ")
  at = log.find_last_where(line => line.starts_with("applied")) else panic("the edit is applied")
  expect log[at..at + 2] == [
    "applied file=setpoint steps=6 step=1",
    "summary time=10:00:00 peak=1222.3 kwh=44.56 heatwork=1226.9 cone=6",
  ]

  expect logged(log[at + 2..], "summary")
    == ["summary time=1:00:00 peak=1153.9 kwh=0.00 heatwork=1119.5 cone=01"]
}

test "a last hold at 50 °C is cooling off, and one at 51 °C is still running" with scenarios {
  cooling = edited_in_hold_at(50)
  expect logged(cooling, "applied").last() == "applied file=setpoint steps=4 step=1"
  expect logged(cooling, "summary")
    == ["summary time=1:00:00 peak=100.5 kwh=1.15", "summary time=2:00:00 peak=158.1 kwh=1.17"]

  running = edited_in_hold_at(51)
  expect logged(running, "applied").last() == "applied file=setpoint steps=4 step=4"
  expect end_of(running, 4).starts_with("time=2:10:10 ")
  expect logged(running, "summary") == ["summary time=3:00:00 peak=100.5 kwh=1.15"]
}

// ---- Modes and caps

test "with no gains, automatic mode keeps the manual power" with scenarios {
  no_gains = "--kp 0 --ki 0 --kd 0"
  log = fire("jump to 600", 1, (10m, "auto"), "manual 40", edited_file: "mode", options: no_gains)
  for time in ["0:10:10", "1:00:00"] {
    expect tick_at(log, time).ends_with(" output=40.00 integral=40.00")
  }

  expect logged(log, "summary") == ["summary time=1:00:00 peak=179.9 kwh=2.77"]
}

test "the power rises to the cap and stays there, and the load falls behind" with scenarios {
  log = fire("jump to 1000", 2, mode: "auto up to 40")
  expect log.has("applied file=mode mode=auto cap=40.00")
  expect outputs(log) == rise_to(40, 720) and logged(log, "summary") == [summary_at_40]
  expect tick_at(log, "0:01:30").starts_with("tick time=0:01:30 mode=auto step=none ")
  expect tick_at(log, "0:01:30").ends_with(" output=40.00 integral=0.00")
}

test "a cap can be between two steps, or be zero" with scenarios {
  log = fire("jump to 1000", 1, mode: "Automatic Up To 12.5%")
  expect log.has("applied file=mode mode=auto cap=12.50") and outputs(log) == rise_to(12.5, 360)
  expect logged(log, "summary") == ["summary time=1:00:00 peak=70.5 kwh=0.87"]
  expect outputs(fire("jump to 1000", 1, mode: "auto up to 0")) == rise_to(0, 360)
}

test "a cap lasts until the mode is next applied, and the power goes on from it" with scenarios {
  (mode, applied, power, load): (Str, Str, units.Power, Str) = each(
    ("auto up to 45", "mode=auto cap=45.00", 45, "190.2"),
    ("auto", "mode=auto", 100, "302.9"),
    ("manual 70", "mode=manual power=70.00", 70, "242.5"),
  )

  log = capped_then(mode)
  expect logged(log, "applied file=mode").last() == "applied file=mode {applied}"
  expect outputs(log)[..180] == rise_to(40, 180)
  expect outputs(log)[180..360] == rise_to(power, 189)[9..]  // These start at 45%.
  expect tick_at(log, "1:00:00").contains(" load={load} ")
}

test "a cap that's lowered in mid-firing is reached a step at a time" with scenarios {
  expect outputs(capped_then("auto up to 27"))[179..184]
    == ["40.00", "35.00", "30.00", "27.00", "27.00"]
}

test "a wrong cap is rejected with its line, and the old cap stays" with scenarios {
  bad_cap = "the cap has to be one number from 0 to 100, with at most two decimals"
  (mode, reason): (Str, Str) = each(
    ("auto up to", bad_cap),
    ("auto up to 101", bad_cap),
    ("auto up to -1", bad_cap),
    ("auto up to 60.125", bad_cap),
    ("auto up to 6o", bad_cap),
    ("auto up to 60 70", bad_cap),
    ("auto 60", "expected a mode such as 'auto', 'auto up to 60' or 'manual 40'"),
    ("manual 40 up to 60", "only 'auto' can have a cap, as in 'auto up to 60'"),
  )

  log = capped_then(mode)
  expect logged(log, "warn:")
    == ["warn: rejected file=mode line=1 text=\"{mode}\" reason=\"{reason}\""]
  expect outputs(log) == rise_to(40, 720) and logged(log, "summary") == [summary_at_40]
}

test "of two saves in one tick only the last counts, even if it's a typo" with scenarios {
  log = capped_then("auto up to 20", second_edit: "atuo")
  expect logged(log, "warn:") is [only]
    and only.starts_with(`warn: rejected file=mode line=1 text="atuo" `)
  expect logged(log, "applied file=mode") == ["applied file=mode mode=auto cap=40.00"]
  expect outputs(log) == rise_to(40, 720) and logged(log, "summary") == [summary_at_40]
}

test "a cone ramp takes longer under a cap, and never ends if that's too low" with scenarios {
  steps = "ramp to cone 6 at 9999/h"
  expect end_of(fire(steps, 9, mode: "auto up to 80"), 1)
    == "time=8:35:20 setpoint=1222.0 load=1207.8"

  log = fire(steps, 12, mode: "auto up to 50")
  expect logged(log, "finished").is_empty()
  expect logged(log, "summary")
    == ["summary time=12:00:00 peak=876.8 kwh=41.94 heatwork=908.7 cone=010"]
}

test "a cap that's never reached changes no tick" with scenarios {
  uncapped = fire(example, 12)
  expect outputs(uncapped).filter_map(output => units.Percent.read(output)).max() == 96.71
  for cap in [97, 100] {
    log = fire(example, 12, mode: "auto up to {cap}")
    expect log.has("applied file=mode mode=auto cap={cap}.00")
    expect logged(log, "tick") == logged(uncapped, "tick")
  }
}
