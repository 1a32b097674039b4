// When a file is logged as waiting. The helpers are in runner.fakes.
import io
import sim
import tasks
import unix { Watch }
import ./runner {
  Speed, column, fire_while, hide_writers, just_after_read, lose_events, mode_waits, rewrite,
  save_held_open, save_unreported, ticks_with, touch_mode, warnings,
}

with runner

// ---- What is logged

test "a save that another program holds up is logged as waiting once, a real second later" {
  io.save("control/mode", "auto")
  fire_while(speed: 100, duration: 20m, () => {
    holder = io.open_to_write("control/mode")
    _ = tasks.sleep(2050ms)
    rewrite("control/mode", "manual 0")
    _ = tasks.sleep(3s)
    holder.close()
    _ = tasks.sleep(1s)
    rewrite("control/mode", "manual 10")
  })

  // There are ten ticks a second. The save was at 5.55s, and the close at 8.55s.
  expect warnings() == [mode_waits] and ticks_with(mode_waits) == [66]
  expect ticks_with("info: applied file=mode") == [1, 86, 96]
  expect column("mode") == "auto ".repeat(85) + "manual ".repeat(35).trim_end()
}

test "a file that keeps being saved is logged as waiting once, even if its old text comes back" {
  sim.set_max_delay(0ms)
  fire_while(
    () => for text in ["manual 20", "manual 10", "manual 30"] {
      // One save comes between the ticks, and another just as the next tick reads the file.
      rewrite("control/mode", text)
      Watch.after(just_after_read, :closed_after_write, "control/mode")
      _ = tasks.sleep(1s)
    }
  )

  expect warnings() == [mode_waits] and ticks_with(mode_waits) == [5]
  expect column("output") == "5 10 10 10 10 10 15 20 25 30"
}

test "with slow ticks, the first one that passes over a save says so if it has waited a second" {
  // The ticks come at 10s, 20s and 30s. An ordinary save comes first, and isn't held up.
  (pause, expected): (Duration, List<Int>) = each((4s, [1]), (6s, []))
  fire_while(speed: 1, duration: 30s, () => {
    rewrite("control/mode", "manual 20")
    _ = tasks.sleep(pause)
    save_held_open("control/mode", "manual 30", 7s - pause)
  })

  expect ticks_with("warn:") == expected and ticks_with("info: applied file=mode") == [2]
}

test "a file can be logged as waiting again once it has been applied or rejected" {
  first = each("manual 20", "manual 2o")
  fire_while(() => {
    save_held_open("control/mode", first, 2s)
    _ = tasks.sleep(1s)
    save_held_open("control/mode", "manual 30", 3s)
  })

  expect ticks_with(mode_waits) == [5, 8]
}

test "each file has its own wait" {
  fire_while(() => {
    _ = tasks.all(
      () => save_held_open("control/mode", "manual 20", 5s),
      () => {
        _ = tasks.sleep(1s)
        save_held_open("control/setpoint", "jump to 200", 2s)
      },
    )
  })

  expect ticks_with(mode_waits) == [5] and ticks_with("warn: waiting file=setpoint reason=") == [6]
  expect warnings().size == 2 and ticks_with("info: applied") == [1, 1, 7, 9]
}

// ---- What isn't

test "a wait of less than a second isn't logged, however many ticks it lasts" {
  fire_while(speed: 200, duration: 20m, () => save_held_open("control/mode", "manual 0", 990ms))
  expect warnings().is_empty() and ticks_with("info: applied file=mode") == [1, 90]
}

test "a file that's open but unchanged isn't waiting, and a later save gets its whole second" {
  stir = each("nothing", "touch", "same text", "lost events")
  fire_while(() => {
    holder = io.open_to_write("control/mode")
    match stir {
      "touch" => touch_mode()
      "same text" => rewrite("control/mode", "manual 10")
      "lost events" => lose_events()
      else => {}
    }

    _ = tasks.sleep(3s)
    rewrite("control/mode", "manual 0")
    _ = tasks.sleep(3s)
    holder.close()
  })

  expect ticks_with("warn:") == [8] and column("output") == "5 10 10 10 10 10 10 10 10 5"
}

test "the second that a save with no event has to be still for isn't logged as a wait" {
  hide_writers()
  speed: Speed = each(10, 100)
  fire_while(
    speed: speed,
    duration: 10s * speed,
    () => save_unreported("control/mode", "manual 20"),
  )
  expect warnings().is_empty() and ticks_with("info: applied file=mode").size == 2
}
