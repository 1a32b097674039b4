// Saves that Linux doesn't report, and touches that it reports as writes. The helpers are in
// runner.fakes.
import file_details
import io
import sim
import tasks
import unix { Watch }
import ./runner {
  NearbyPower, column, deny_mode, fire_while, hide_writers, last_mode_line, mode_waits, rewrite,
  save_mode_by_link, save_unreported, ticks_with, touch_mode_with_no_close, warnings, write_slowly,
}

with runner

// ---- A save with no event

test "a save with no event waits for its writer" {
  file_details.make_hard_link("control/mode", "library")
  fire_while(() => {
    file = io.open_to_write("library")
    save_unreported("control/mode", "manual 2")
    _ = tasks.sleep(2s)
    save_unreported("control/mode", "manual 25")
    drop(file)
  })

  expect column("output") == "5 10 10 10 10 15 20 25 25 25" and warnings() == [mode_waits]
}

test "a quick save with no event isn't applied by half, wherever it falls in a tick's reading" {
  sim.set_max_delay(0ms)
  start = 500us * each(990..1010)
  fire_while(() => {
    save_unreported("control/mode", "manual 20")
    _ = tasks.sleep(start)
    save_unreported("control/mode", "manual 2")
    _ = tasks.sleep(600us)
    save_unreported("control/mode", "manual 25")
  })

  expect ["5 10 10 15 20 25 25 25 25 25", "5 10 10 10 15 20 25 25 25 25"].has(column("output"))
}

test "a save with no event has to be still for a second, if Linux won't say whether it's open" {
  sim.set_max_delay(0ms)
  hide_writers()
  fire_while(() => {
    save_unreported("control/mode", "manual 2")
    _ = tasks.sleep(1s)
    save_unreported("control/mode", "manual 25")
  })

  expect column("output") == "5 10 10 10 10 15 20 25 25 25" and warnings() == [mode_waits]
}

test "half a save that's seen before it's reported isn't applied once it's readable again" {
  hide_writers()
  fire_while(() => {
    save_unreported("control/mode", "manual 2")
    Watch.after(600ms, :written, "control/mode")
    for is_denied in [false, true, false] {
      deny_mode(is_denied)
      _ = tasks.sleep(1s)
    }
  })

  expect column("output") == "5 10 10 10 10 10 10 10 10 10"
}

// ---- A touch with no close

test "a save isn't lost if a change with no close follows it, as from touch -cm" {
  fire_while(() => {
    io.save("control/mode", "manual 20")
    touch_mode_with_no_close(100ms)
  })

  expect column("output") == "5 10 10 15 20 20 20 20 20 20"
}

test "after a touch, a save with no event is applied once it has been still for a second" {
  sim.set_max_delay(0ms)
  hide_writers()
  fire_while(() => {
    touch_mode_with_no_close()
    _ = tasks.sleep(3s)
    save_unreported("control/mode", "manual 0")
  })

  expect column("output") == "5 10 10 10 10 10 10 5 0 0" and warnings().is_empty()
}

test "after a touch, a file that becomes unreadable is rejected" {
  hide_writers()
  fire_while(() => {
    touch_mode_with_no_close()
    _ = tasks.sleep(3s)
    deny_mode(true)
  })

  expect warnings() == [`warn: rejected file=mode reason="access is denied"`]
}

test "a touch doesn't hold up a save that's made while the file is unreadable" {
  hide_writers()
  fire_while(() => {
    deny_mode(true)
    touch_mode_with_no_close()
    _ = tasks.sleep(2s)
    save_mode_by_link("manual 20")
    deny_mode(false)
  })

  expect column("output").ends_with(" 20")
}

test "with slow ticks, a touch neither holds up a later save nor starts its wait" {
  // The ticks come every 10s, and the touch at 13.5s.
  (pause, tick): (Duration, Int) = each((3s, 2), (6s, 3), (9s, 3))
  hide_writers()
  fire_while(speed: 1, duration: 40s, () => {
    _ = tasks.sleep(10s)
    touch_mode_with_no_close()
    _ = tasks.sleep(pause)
    save_unreported("control/mode", "manual 0")
  })

  expect ticks_with("info: applied file=mode") == [1, tick] and warnings().is_empty()
}

test "a save that's touched before it can be applied looks unfinished, until the next one" {
  hide_writers()
  fire_while(duration: 150s, () => {
    deny_mode(true)
    save_mode_by_link("manual 20")
    touch_mode_with_no_close()
    _ = tasks.sleep(2s)
    deny_mode(false)
    _ = tasks.sleep(4s)
    expect last_mode_line() == mode_waits
    save_mode_by_link("manual 0")
  })

  expect column("output").ends_with(" 0 0") and not column("output").contains("15")
}

// ---- Any mix of saves, touches and permissions

type Stir =
  | touch
  | save_by_link(NearbyPower)
  | save_by_name(NearbyPower)
  | save_slowly(NearbyPower, is_denied_meanwhile: Bool)
  | deny(Bool)

type Stirs = List<Stir> where it.size <= 5

test "whatever came before, another user's file is followed once it's whole and still" (
  stirs: Stirs,
) {
  hide_writers()
  fire_while(duration: 500s, () => {
    var power = 10, in_force = 10, is_denied = false
    for stir in stirs {
      // No program could tell this touch from half of a save. The last test of touches has that
      // case.
      if stir is :touch and power != in_force { continue }
      if stir is :save_by_name(_) | :save_slowly(_, _) { is_denied = false }
      if stir is :deny(now_denied) { is_denied = now_denied }
      if stir is :save_by_link(saved) | :save_by_name(saved) | :save_slowly(saved, _) {
        power = saved
      }

      deny_mode(is_denied)
      match stir {
        :touch => touch_mode_with_no_close()
        :save_by_link(_) => save_mode_by_link("manual {power}")
        :save_by_name(_) => rewrite("control/mode", "manual {power}")
        :save_slowly(_, is_denied_meanwhile) => {
          write_slowly("control/mode", halves: ("manual 1", "{power - 10}"), pause: 3s, () => {
            _ = tasks.sleep(1s)
            deny_mode(is_denied_meanwhile)
            _ = tasks.sleep(2s)
            deny_mode(false)
          })
        }
        :deny(_) => {}
      }

      _ = tasks.sleep(3s)
      if not is_denied { in_force = power }
      expect last_mode_line()
        == if is_denied {
          `warn: rejected file=mode reason="access is denied"`
        } else {
          "info: applied file=mode mode=manual power={power}.00"
        }
    }
  })

  expect not Log.lines.has("info: applied file=mode mode=manual power=1.00")
}
