// What a tick does with a save, and when it comes. The helpers are in runner.fakes.
import io

with runner

test "a save is applied at the next tick, and is logged before the output that it causes" {
  fire_while(() => io.save("control/mode", "manual 22"))
  expect column("output") == "5 10 10 15 20 22 22 22 22 22"
  expect before Log.line(line) {
    if line.unquoted().contains("output=15.00") {
      Log.line("info: applied file=mode mode=manual power=22.00") called
    }
  }
}

test "a new schedule is logged before the setpoint that it causes" {
  fire_while(() => io.save("control/setpoint", "ramp to 200 at 360/h\nhold 1h"))
  expect column("setpoint") == "100 100 100 101 102 103 104 105 106 107"
  expect before Log.line(line) {
    if line.unquoted().contains("setpoint=101.0") {
      Log.line("info: applied file=setpoint steps=2 step=1") called
    }
  }
}

test "the switch to automatic is bumpless, even when both files are saved at once" {
  fire_while(() => {
    _ = tasks.all(
      () => io.save("control/mode", "auto"),
      () => io.save("control/setpoint", "jump to 900"),
    )
  })

  expect column("mode") == "manual manual manual auto auto auto auto auto auto auto"
  expect column("setpoint") == "100 100 100 900 900 900 900 900 900 900"
  expect column("output") == "5 10 10 10 15 20 25 30 35 40"
}

test "a typo is logged once and changes nothing, and the mended file is applied" {
  fire_while(() => {
    io.save("control/mode", "manual 4o")
    _ = tasks.sleep(4s)
    io.save("control/mode", "manual 40")
  })

  expect column("output") == "5 10 10 10 10 10 10 15 20 25"
  expect warnings() is [only]
    and only.starts_with(`warn: rejected file=mode line=1 text="manual 4o"`)
}

test "a tick that's a little late doesn't shift the ones after it" {
  last = Clock.monotonic()
  expect tick_after(last, 1s, last + each(0ms, 1ms, 999ms)) == last + 1s
}
