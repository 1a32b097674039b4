// Half of a save is never applied. The helpers are in runner.fakes.
import io
import sim
import tasks
import unix { FileInfo, Watch }
import ./runner {
  column, fire_while, hide_writers, just_after_read, lose_events, mode_waits, rewrite,
  save_unreported, touch_mode, warnings, write_slowly,
}

with runner

// ---- A file that's still open

test "a file that's being written isn't applied until it's closed" {
  if each(false, true) { hide_writers() }
  fire_while(() => write_slowly("control/mode", empty_for: 1s, () => {}))
  expect column("output") == "5 10 10 10 10 10 15 20 25 25" and warnings() == [mode_waits]
}

test "half a file isn't applied when another program closes it, as touch does" {
  fire_while(() => write_slowly("control/mode", () => touch_mode()))
  expect column("output") == "5 10 10 10 10 15 20 25 25 25" and warnings() == [mode_waits]
}

test "half a file isn't applied when it's renamed into place while it's open" {
  draft: Path = each("control/draft", "draft")
  fire_while(() => write_slowly(draft, () => io.rename(draft, "control/mode")))
  expect column("output") == "5 10 10 10 10 15 20 25 25 25" and warnings() == [mode_waits]
}

test "half a file isn't applied when the system loses events" {
  fire_while(() => write_slowly("control/mode", () => lose_events()))
  expect column("output") == "5 10 10 10 10 15 20 25 25 25" and warnings() == [mode_waits]
}

test "a file that's half written at the start waits, and doesn't hold up the other" {
  _ = tasks.all(
    () => write_slowly("control/mode", () => { _ = tasks.sleep(2s) }),
    () => {
      _ = tasks.sleep(0.5s)
      fire_while(() => {})
    },
  )

  expect column("output") == "0 0 0 5 10 15 20 25 25 25" and warnings() == [mode_waits]
  expect column("setpoint") == "100 100 100 100 100 100 100 100 100 100"
}

// ---- A save that races with a tick

test "a file that gains a writer as it's read is read again at the next tick" {
  fire_while(() => {
    io.save("control/mode", "manual 20")
    FileInfo.has_writer_in.answer_next(:no)
    FileInfo.has_writer_in.answer_next(:yes)
  })

  expect column("output") == "5 10 10 10 15 20 20 20 20 20"
}

test "a save that begins just as the last one is read isn't applied by half" {
  sim.set_max_delay(0ms)  // The write has to fall between two calls of one tick.
  hide_writers()
  fire_while(() => {
    rewrite("control/mode", "manual 20")  // Replacing the file would make it this user's again.

    // This write isn't reported until after the fourth tick has read the file.
    save_unreported("control/mode", "manual 2")
    Watch.after(just_after_read, :written, "control/mode")
    _ = tasks.sleep(2s)
    io.save("control/mode", "manual 25")
  })

  expect column("output") == "5 10 10 10 10 15 20 25 25 25"
}

test "a save that begins and ends during one read isn't applied by half" {
  sim.set_max_delay(0ms)
  are_events_lost = each(false, true)
  fire_while(() => {
    io.save("control/mode", "manual 20")

    // The fourth tick reads half of the next save, and finds no writer before or after.
    save_unreported("control/mode", "manual 2")
    Watch.after(
      just_after_read,
      if are_events_lost { :events_lost } else { :closed_after_write },
      "control/mode",
    )
    _ = tasks.sleep(600ms)
    save_unreported("control/mode", "manual 25")
  })

  expect column("output") == "5 10 10 10 15 20 25 25 25 25"
}

test "a quick save isn't applied by half, wherever it falls in a tick's reading" {
  sim.set_max_delay(0ms)
  if each(false, true) { hide_writers() }
  start = 1ms * each(495..505)
  fire_while(() => {
    touch_mode()  // This makes the fourth tick read the file.
    _ = tasks.sleep(start)
    write_slowly("control/mode", pause: 1ms, () => {})
  })

  expect ["5 10 10 15 20 25 25 25 25 25", "5 10 10 10 15 20 25 25 25 25"].has(column("output"))
  expect warnings().is_empty()
}
