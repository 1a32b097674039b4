// These tests edit the files on a fake disk while a firing runs. A tick comes every second.
import file_details
import io
import sim
import unix { FileInfo }

with runner

test "a save is applied at the next tick, and is logged before the output that it causes" {
  fire_while(() => io.save("control/mode", "manual 22"))
  expect column("output") == "5 10 10 15 20 22 22 22 22 22"
  expect before Log.line(line) {
    if line.unquoted().contains("output=15.00") {
      Log.line("info: applied file=mode mode=manual power=22.00") called
    }
  }
}

test "a new schedule is logged before the setpoint that it causes" {
  fire_while(() => io.save("control/setpoint", "ramp to 200 at 360/h\nhold 1h"))
  expect column("setpoint") == "100 100 100 101 102 103 104 105 106 107"
  expect before Log.line(line) {
    if line.unquoted().contains("setpoint=101.0") {
      Log.line("info: applied file=setpoint steps=2 step=1") called
    }
  }
}

test "the switch to automatic is bumpless, even when both files are saved at once" {
  fire_while(() => {
    _ = tasks.all(
      () => io.save("control/mode", "auto"),
      () => io.save("control/setpoint", "jump to 900"),
    )
  })

  expect column("mode") == "manual manual manual auto auto auto auto auto auto auto"
  expect column("setpoint") == "100 100 100 900 900 900 900 900 900 900"
  expect column("output") == "5 10 10 10 15 20 25 30 35 40"
}

test "a typo is logged once and changes nothing, and the mended file is applied" {
  fire_while(() => {
    io.save("control/mode", "manual 4o")
    _ = tasks.sleep(4s)
    io.save("control/mode", "manual 40")
  })

  expect column("output") == "5 10 10 10 10 10 10 15 20 25"
  expect warnings() is [only]
    and only.starts_with(`warn: rejected file=mode line=1 text="manual 4o"`)
}

test "a file that's being written isn't applied until it's closed" {
  if each(false, true) { hide_writers() }
  fire_while(() => write_slowly("control/mode", empty_for: 1s, () => {}))
  expect column("output") == "5 10 10 10 10 10 15 20 25 25" and warnings() == [mode_waits]
}

test "half a file isn't applied when another program closes it, as touch does" {
  fire_while(() => write_slowly("control/mode", () => touch_mode()))
  expect column("output") == "5 10 10 10 10 15 20 25 25 25" and warnings() == [mode_waits]
}

test "half a file isn't applied when it's renamed into place while it's open" {
  draft: Path = each("control/draft", "draft")
  fire_while(() => write_slowly(draft, () => io.rename(draft, "control/mode")))
  expect column("output") == "5 10 10 10 10 15 20 25 25 25" and warnings() == [mode_waits]
}

test "half a file isn't applied when the system loses events" {
  fire_while(() => write_slowly("control/mode", () => lose_events()))
  expect column("output") == "5 10 10 10 10 15 20 25 25 25" and warnings() == [mode_waits]
}

test "a file that's half written at the start waits, and doesn't hold up the other" {
  _ = tasks.all(
    () => write_slowly("control/mode", () => { _ = tasks.sleep(2s) }),
    () => {
      _ = tasks.sleep(0.5s)
      fire_while(() => {})
    },
  )

  expect column("output") == "0 0 0 5 10 15 20 25 25 25" and warnings() == [mode_waits]
  expect column("setpoint") == "100 100 100 100 100 100 100 100 100 100"
}

test "a file that gains a writer as it's read is read again at the next tick" {
  fire_while(() => {
    io.save("control/mode", "manual 20")
    FileInfo.has_writer_in.answer_next(:no)
    FileInfo.has_writer_in.answer_next(:yes)
  })

  expect column("output") == "5 10 10 10 15 20 20 20 20 20"
}

test "a save that begins just as the last one is read isn't applied by half" {
  sim.set_max_delay(0ms)  // The write has to fall between two calls of one tick.
  hide_writers()
  fire_while(() => {
    rewrite("control/mode", "manual 20")  // Replacing the file would make it this user's again.

    // This write isn't reported until after the fourth tick has read the file.
    save_unreported("control/mode", "manual 2")
    Watch.after(just_after_read, :written, "control/mode")
    _ = tasks.sleep(2s)
    io.save("control/mode", "manual 25")
  })

  expect column("output") == "5 10 10 10 10 15 20 25 25 25"
}

test "a save that begins and ends during one read isn't applied by half" {
  sim.set_max_delay(0ms)
  are_events_lost = each(false, true)
  fire_while(() => {
    io.save("control/mode", "manual 20")

    // The fourth tick reads half of the next save, and finds no writer before or after.
    save_unreported("control/mode", "manual 2")
    Watch.after(
      just_after_read,
      if are_events_lost { :events_lost } else { :closed_after_write },
      "control/mode",
    )
    _ = tasks.sleep(600ms)
    save_unreported("control/mode", "manual 25")
  })

  expect column("output") == "5 10 10 10 15 20 25 25 25 25"
}

test "a quick save isn't applied by half, wherever it falls in a tick's reading" {
  sim.set_max_delay(0ms)
  if each(false, true) { hide_writers() }
  start = 1ms * each(495..505)
  fire_while(() => {
    touch_mode()  // This makes the fourth tick read the file.
    _ = tasks.sleep(start)
    write_slowly("control/mode", pause: 1ms, () => {})
  })

  expect ["5 10 10 15 20 25 25 25 25 25", "5 10 10 10 15 20 25 25 25 25"].has(column("output"))
  expect warnings().is_empty()
}

test "a save isn't lost if a change with no close follows it, as from touch -cm" {
  fire_while(() => {
    io.save("control/mode", "manual 20")
    touch_mode_with_no_close(100ms)
  })

  expect column("output") == "5 10 10 15 20 20 20 20 20 20"
}

test "an editor may move the old file aside, and keep files of its own" {
  fire_while(() => {
    io.save("control/.mode.swp", "manual 100")
    io.rename("control/mode", "control/mode~")
    io.open_to_write("control/mode").add("manual 0")
    io.remove("control/mode~")
  })

  expect column("output") == "5 10 10 5 0 0 0 0 0 0" and warnings().is_empty()
  expect Log.lines.count(line => line.starts_with("info: applied")) == 3
}

test "a file that's removed keeps its value" {
  fire_while(() => io.remove("control/mode"))
  expect column("output") == "5 10 10 10 10 10 10 10 10 10"
  expect warnings() == [`warn: rejected file=mode reason="no such file or folder"`]
}

test "a file that's moved away keeps its value, and the log says that it's missing" {
  fire_while(() => io.rename("control/mode", each("control/mode~", "elsewhere")))
  expect column("output") == "5 10 10 10 10 10 10 10 10 10"
  expect warnings() == [`warn: rejected file=mode reason="no such file or folder"`]
}

// Making a link causes one event, which says that it was created. There's no write or close.
test "a file that arrives as a hard link is applied" {
  io.rename("control/mode", "elsewhere")
  fire_while(() => file_details.make_hard_link("elsewhere", "control/mode"))
  expect column("output") == "0 0 0 5 10 10 10 10 10 10" and warnings().size == 1
}

test "a symbolic link or a folder that takes a missing file's name is rejected" {
  io.rename("control/mode", "control/other")
  is_link = each(true, false)
  fire_while(() => if is_link {
    file_details.make_symlink("other", "control/mode")
  } else {
    io.make_folders("control/mode")
  })

  reason = if is_link { "it's a symbolic link, which isn't followed" } else { "it's a folder" }
  expect column("output") == "0 0 0 0 0 0 0 0 0 0"
  expect warnings() is [_, second] and second == "warn: rejected file=mode reason=\"{reason}\""
}

test "the kiln stays off until it has a mode file" {
  io.remove("control/mode")
  fire_while(() => io.save("control/mode", "manual 10"))
  expect column("output") == "0 0 0 5 10 10 10 10 10 10" and warnings().size == 1
}

test "both files are read again if the system loses events" {
  fire_while(() => {
    save_unreported("control/mode", "manual 0")
    save_unreported("control/setpoint", "jump to 50")
    lose_events()
  })

  expect column("output") == "5 10 10 5 0 0 0 0 0 0"
  expect column("setpoint") == "100 100 100 50 50 50 50 50 50 50"
}

type Way = replace | rewrite | unreported

type Edits = List<(Way, NearbyPower)?> where it.size <= 6

test "however the files are saved, each tick follows them and logs each save once" (edits: Edits) {
  var power = 10, powers: List<Int> = [10, 10, 10], saves = 0
  for tick in 0..7 {
    if edits.get(tick) is some(some((way, saved))) {
      if way is not :unreported or saved != power { saves += 1 }
      power = saved
    }

    powers.push(power)
  }

  fire_while(
    () => for edit_made in edits {
      if edit_made is some((way, saved)) {
        for (name, text) in [("mode", "manual {saved}"), ("setpoint", "jump to {saved}0")] {
          match way {
            :replace => io.save("control/{name}", text)
            :rewrite => rewrite("control/{name}", text)
            :unreported => save_unreported("control/{name}", text)
          }
        }
      }

      _ = tasks.sleep(1s)
    }
  )

  expect column("output") == "5 " + powers[1..].map(n => "{n}").join(" ")
  expect column("setpoint") == powers.map(n => "{n}0").join(" ")
  expect Log.lines.count(line => line.starts_with("info: applied")) == 2 + 2 * saves
  expect warnings().is_empty()
}

test "a save with no event waits for its writer" {
  file_details.make_hard_link("control/mode", "library")
  fire_while(() => {
    file = io.open_to_write("library")
    save_unreported("control/mode", "manual 2")
    _ = tasks.sleep(2s)
    save_unreported("control/mode", "manual 25")
    drop(file)
  })

  expect column("output") == "5 10 10 10 10 15 20 25 25 25" and warnings() == [mode_waits]
}

test "a quick save with no event isn't applied by half, wherever it falls in a tick's reading" {
  sim.set_max_delay(0ms)
  start = 500us * each(990..1010)
  fire_while(() => {
    save_unreported("control/mode", "manual 20")
    _ = tasks.sleep(start)
    save_unreported("control/mode", "manual 2")
    _ = tasks.sleep(600us)
    save_unreported("control/mode", "manual 25")
  })

  expect ["5 10 10 15 20 25 25 25 25 25", "5 10 10 10 15 20 25 25 25 25"].has(column("output"))
}

test "a save with no event has to be still for a second, if Linux won't say whether it's open" {
  sim.set_max_delay(0ms)
  hide_writers()
  fire_while(() => {
    save_unreported("control/mode", "manual 2")
    _ = tasks.sleep(1s)
    save_unreported("control/mode", "manual 25")
  })

  expect column("output") == "5 10 10 10 10 15 20 25 25 25" and warnings() == [mode_waits]
}

test "a save that couldn't be read is applied once it can be" {
  fire_while(() => {
    io.save("control/mode", "manual 20")
    file_details.chmod("control/mode", 0o200)
    _ = tasks.sleep(2s)
    file_details.chmod("control/mode", 0o600)
  })

  expect column("output") == "5 10 10 10 10 15 20 20 20 20"
  expect warnings() == [`warn: rejected file=mode reason="access is denied"`]
}

test "a save that another program holds up is logged as waiting once, a real second later" {
  io.save("control/mode", "auto")
  fire_while(speed: 100, duration: 20m, () => {
    holder = io.open_to_write("control/mode")
    _ = tasks.sleep(2050ms)
    rewrite("control/mode", "manual 0")
    _ = tasks.sleep(3s)
    holder.close()
    _ = tasks.sleep(1s)
    rewrite("control/mode", "manual 10")
  })

  // There are ten ticks a second. The save was at 5.55s, and the close at 8.55s.
  expect warnings() == [mode_waits] and ticks_with(mode_waits) == [66]
  expect ticks_with("info: applied file=mode") == [1, 86, 96]
  expect column("mode") == "auto ".repeat(85) + "manual ".repeat(35).trim_end()
}

test "a wait of less than a second isn't logged, however many ticks it lasts" {
  fire_while(speed: 200, duration: 20m, () => save_held_open("control/mode", "manual 0", 990ms))
  expect warnings().is_empty() and ticks_with("info: applied file=mode") == [1, 90]
}

test "a file that's open but unchanged isn't waiting, and a later save gets its whole second" {
  stir = each("nothing", "touch", "same text", "lost events")
  fire_while(() => {
    holder = io.open_to_write("control/mode")
    match stir {
      "touch" => touch_mode()
      "same text" => rewrite("control/mode", "manual 10")
      "lost events" => lose_events()
      else => {}
    }

    _ = tasks.sleep(3s)
    rewrite("control/mode", "manual 0")
    _ = tasks.sleep(3s)
    holder.close()
  })

  expect ticks_with("warn:") == [8] and column("output") == "5 10 10 10 10 10 10 10 10 5"
}

test "a file can be logged as waiting again once it has been applied or rejected" {
  first = each("manual 20", "manual 2o")
  fire_while(() => {
    save_held_open("control/mode", first, 2s)
    _ = tasks.sleep(1s)
    save_held_open("control/mode", "manual 30", 3s)
  })

  expect ticks_with(mode_waits) == [5, 8]
}

test "each file has its own wait" {
  fire_while(() => {
    _ = tasks.all(
      () => save_held_open("control/mode", "manual 20", 5s),
      () => {
        _ = tasks.sleep(1s)
        save_held_open("control/setpoint", "jump to 200", 2s)
      },
    )
  })

  expect ticks_with(mode_waits) == [5] and ticks_with("warn: waiting file=setpoint reason=") == [6]
  expect warnings().size == 2 and ticks_with("info: applied") == [1, 1, 7, 9]
}

test "a file that keeps being saved is logged as waiting once, even if its old text comes back" {
  sim.set_max_delay(0ms)
  fire_while(
    () => for text in ["manual 20", "manual 10", "manual 30"] {
      // One save comes between the ticks, and another just as the next tick reads the file.
      rewrite("control/mode", text)
      Watch.after(just_after_read, :closed_after_write, "control/mode")
      _ = tasks.sleep(1s)
    }
  )

  expect warnings() == [mode_waits] and ticks_with(mode_waits) == [5]
  expect column("output") == "5 10 10 10 10 10 15 20 25 30"
}

test "with slow ticks, the first one that passes over a save says so if it has waited a second" {
  // The ticks come at 10s, 20s and 30s. An ordinary save comes first, and isn't held up.
  (pause, expected): (Duration, List<Int>) = each((4s, [1]), (6s, []))
  fire_while(speed: 1, duration: 30s, () => {
    rewrite("control/mode", "manual 20")
    _ = tasks.sleep(pause)
    save_held_open("control/mode", "manual 30", 7s - pause)
  })

  expect ticks_with("warn:") == expected and ticks_with("info: applied file=mode") == [2]
}

test "the second that a save with no event has to be still for isn't logged as a wait" {
  hide_writers()
  speed: Speed = each(10, 100)
  fire_while(
    speed: speed,
    duration: 10s * speed,
    () => save_unreported("control/mode", "manual 20"),
  )
  expect warnings().is_empty() and ticks_with("info: applied file=mode").size == 2
}

test "after a touch, a save with no event is applied once it has been still for a second" {
  sim.set_max_delay(0ms)
  hide_writers()
  fire_while(() => {
    touch_mode_with_no_close()
    _ = tasks.sleep(3s)
    save_unreported("control/mode", "manual 0")
  })

  expect column("output") == "5 10 10 10 10 10 10 5 0 0" and warnings().is_empty()
}

test "after a touch, a file that becomes unreadable is rejected" {
  hide_writers()
  fire_while(() => {
    touch_mode_with_no_close()
    _ = tasks.sleep(3s)
    deny_mode(true)
  })

  expect warnings() == [`warn: rejected file=mode reason="access is denied"`]
}

test "a touch doesn't hold up a save that's made while the file is unreadable" {
  hide_writers()
  fire_while(() => {
    deny_mode(true)
    touch_mode_with_no_close()
    _ = tasks.sleep(2s)
    save_mode_by_link("manual 20")
    deny_mode(false)
  })

  expect column("output").ends_with(" 20")
}

test "a save that's touched before it can be applied looks unfinished, until the next one" {
  hide_writers()
  fire_while(duration: 150s, () => {
    deny_mode(true)
    save_mode_by_link("manual 20")
    touch_mode_with_no_close()
    _ = tasks.sleep(2s)
    deny_mode(false)
    _ = tasks.sleep(4s)
    expect last_mode_line() == mode_waits
    save_mode_by_link("manual 0")
  })

  expect column("output").ends_with(" 0 0") and not column("output").contains("15")
}

type Stir =
  | touch
  | save_by_link(NearbyPower)
  | save_by_name(NearbyPower)
  | save_slowly(NearbyPower, is_denied_meanwhile: Bool)
  | deny(Bool)

type Stirs = List<Stir> where it.size <= 5

test "whatever came before, another user's file is followed once it's whole and still" (
  stirs: Stirs,
) {
  hide_writers()
  fire_while(duration: 500s, () => {
    var power = 10, in_force = 10, is_denied = false
    for stir in stirs {
      // No program could tell this touch from half of a save. The test above has that case.
      if stir is :touch and power != in_force { continue }
      if stir is :save_by_name(_) | :save_slowly(_, _) { is_denied = false }
      if stir is :deny(now_denied) { is_denied = now_denied }
      if stir is :save_by_link(saved) | :save_by_name(saved) | :save_slowly(saved, _) {
        power = saved
      }

      deny_mode(is_denied)
      match stir {
        :touch => touch_mode_with_no_close()
        :save_by_link(_) => save_mode_by_link("manual {power}")
        :save_by_name(_) => rewrite("control/mode", "manual {power}")
        :save_slowly(_, is_denied_meanwhile) => {
          write_slowly("control/mode", halves: ("manual 1", "{power - 10}"), pause: 3s, () => {
            _ = tasks.sleep(1s)
            deny_mode(is_denied_meanwhile)
            _ = tasks.sleep(2s)
            deny_mode(false)
          })
        }
        :deny(_) => {}
      }

      _ = tasks.sleep(3s)
      if not is_denied { in_force = power }
      expect last_mode_line()
        == if is_denied {
          `warn: rejected file=mode reason="access is denied"`
        } else {
          "info: applied file=mode mode=manual power={power}.00"
        }
    }
  })

  expect not Log.lines.has("info: applied file=mode mode=manual power=1.00")
}

test "half a save that's seen before it's reported isn't applied once it's readable again" {
  hide_writers()
  fire_while(() => {
    save_unreported("control/mode", "manual 2")
    Watch.after(600ms, :written, "control/mode")
    for is_denied in [false, true, false] {
      deny_mode(is_denied)
      _ = tasks.sleep(1s)
    }
  })

  expect column("output") == "5 10 10 10 10 10 10 10 10 10"
}

test "with slow ticks, a touch neither holds up a later save nor starts its wait" {
  // The ticks come every 10s, and the touch at 13.5s.
  (pause, tick): (Duration, Int) = each((3s, 2), (6s, 3), (9s, 3))
  hide_writers()
  fire_while(speed: 1, duration: 40s, () => {
    _ = tasks.sleep(10s)
    touch_mode_with_no_close()
    _ = tasks.sleep(pause)
    save_unreported("control/mode", "manual 0")
  })

  expect ticks_with("info: applied file=mode") == [1, tick] and warnings().is_empty()
}

test "while the folder's permissions hide its files, they're rejected, and the firing goes on" {
  fire_while(() => {
    file_details.chmod("control", each(0o644, 0o000))
    _ = tasks.sleep(2s)
    file_details.chmod("control", 0o755)
    _ = tasks.sleep(2s)
    io.save("control/mode", "manual 20")
  })

  expect warnings() == [
    `warn: rejected file=setpoint reason="access is denied"`,
    `warn: rejected file=mode reason="access is denied"`,
  ]

  expect ticks_with("warn:") == [4, 4] and ticks_with("info: applied") == [1, 1, 6, 6, 8]
  expect column("output") == "5 10 10 10 10 10 10 15 20 20"
}

test "a folder that's unreadable only between two ticks changes nothing" {
  fire_while(() => {
    file_details.chmod("control", 0o000)
    _ = tasks.sleep(each(0ms, 100ms))
    file_details.chmod("control", 0o755)
  })

  expect column("output") == "5 10 10 10 10 10 10 10 10 10" and warnings().is_empty()
}

test "a folder that can't be listed is still followed, until it's moved" {
  expect fire_while(() => {
    file_details.chmod("control", 0o311)
    _ = tasks.sleep(1s)
    rewrite("control/mode", "manual 20")
    _ = tasks.sleep(2s)
    io.rename("control", "elsewhere")
  }) fails io.Error { reason: :missing, .. }

  expect column("output") == "5 10 10 10 15 20" and warnings().is_empty()
  expect Log.lines.last() is some(last) and last.starts_with("info: summary time=0:01:00 ")
}

type Place = above | folder | file

type OwnersRights = Int where 0 <= it <= 7

type Slips = List<(Place, OwnersRights, NearbyPower)> where it.size <= 5

test "whatever the permissions, the firing goes on, and follows a file just while it can be read" (
  slips: Slips,
) {
  io.make_folders("studio")
  io.rename("control", "studio/control")
  fire_while(folder: "studio/control", duration: 200s, () => {
    var rights = [7, 7, 6], power = 10, was_readable = true, rejections = 0
    for (place, changed_to, saved) in slips {
      rights[Int(place)] = changed_to
      set_rights(rights)
      save_unreported("studio/control/mode", "manual {saved}")
      _ = tasks.sleep(3s)

      is_readable = rights[0] & 1 != 0 and rights[1] & 1 != 0 and rights[2] & 4 != 0
      if is_readable { power = saved } else if was_readable { rejections += 1 }
      was_readable = is_readable
      expect column("output").ends_with(" {power}")
      expect ticks_with("warn: rejected file=mode").size == rejections
    }
  })

  expect Log.lines.last() == "info: stopped time=0:03:20" and ticks_with("warn: waiting").is_empty()
}

test "a save isn't lost if its file is out of reach for just one of a tick's calls" {
  calls_before = each(0..60)
  fire_while(() => {
    io.save("control/mode", "manual 20")
    Fs.failing_calls = [calls_before]
  })

  expect column("output").ends_with(" 20 20")
}

test "a folder that's unreadable at the start is refused" {
  file_details.chmod("control", each(0o000, 0o111, 0o311, 0o644))
  expect fire_while(() => {}) fails io.Error { reason: :denied, .. }
  expect Log.lines.is_empty()
}

test "the firing stops if its folder is removed" {
  expect fire_while(() => io.remove_tree("control")) fails io.Error { reason: :missing, .. }
  expect column("output") == "5 10 10"
  expect Log.lines.last() == "info: summary time=0:00:30 peak=20.0 kwh=0.00"
}

test "the firing stops once its path doesn't lead to its folder, whichever part was moved" {
  io.make_folders("studio/kilns")
  io.rename("control", "studio/kilns/control")
  file_details.make_symlink("kilns", "studio/current")

  moved: Path = each("studio", "studio/current", "studio/kilns", "studio/kilns/control")
  afterward = each("gone", "replaced")
  expect fire_while(folder: "studio/current/control", () => {
    io.rename(moved, "aside")
    if afterward == "replaced" {
      if not io.exists("studio/kilns") { io.make_folders("studio/kilns") }
      io.make_folders("studio/current/control")
    }
  }) fails io.Error { reason: :missing, .. }

  expect column("output") == "5 10 10" and warnings().is_empty()
}

test "a tick that's a little late doesn't shift the ones after it" {
  last = Clock.monotonic()
  expect tick_after(last, 1s, last + each(0ms, 1ms, 999ms)) == last + 1s
}
