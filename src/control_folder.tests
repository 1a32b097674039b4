// Files that come and go, and a folder that goes. The helpers are in runner.fakes.
import ./runner { NearbyPower, column, fire_while, lose_events, rewrite, save_unreported, warnings }

with runner

// ---- Every way to save

type Way = replace | rewrite | unreported
type Edits = List<(Way, NearbyPower)?> where it.size <= 6

test "however the files are saved, each tick follows them and logs each save once" (edits: Edits) {
  var power = 10, powers: List<Int> = [10, 10, 10], saves = 0
  for tick in 0..7 {
    if edits.get(tick) is some(some((way, saved))) {
      if way is not :unreported or saved != power { saves += 1 }
      power = saved
    }

    powers.push(power)
  }

  fire_while(
    () => for edit_made in edits {
      if edit_made is some((way, saved)) {
        for (name, text) in [("mode", "manual {saved}"), ("setpoint", "jump to {saved}0")] {
          match way {
            :replace => io.save("control/{name}", text)
            :rewrite => rewrite("control/{name}", text)
            :unreported => save_unreported("control/{name}", text)
          }
        }
      }

      _ = tasks.sleep(1s)
    }
  )

  expect column("output") == "5 " + powers[1..].map(n => "{n}").join(" ")
  expect column("setpoint") == powers.map(n => "{n}0").join(" ")
  expect Log.lines.count(line => line.starts_with("info: applied")) == 2 + 2 * saves
  expect warnings().is_empty()
}

test "an editor may move the old file aside, and keep files of its own" {
  fire_while(() => {
    io.save("control/.mode.swp", "manual 100")
    io.rename("control/mode", "control/mode~")
    io.open_to_write("control/mode").add("manual 0")
    io.remove("control/mode~")
  })

  expect column("output") == "5 10 10 5 0 0 0 0 0 0" and warnings().is_empty()
  expect Log.lines.count(line => line.starts_with("info: applied")) == 3
}

test "both files are read again if the system loses events" {
  fire_while(() => {
    save_unreported("control/mode", "manual 0")
    save_unreported("control/setpoint", "jump to 50")
    lose_events()
  })

  expect column("output") == "5 10 10 5 0 0 0 0 0 0"
  expect column("setpoint") == "100 100 100 50 50 50 50 50 50 50"
}

// ---- Files that come and go

test "the kiln stays off until it has a mode file" {
  io.remove("control/mode")
  fire_while(() => io.save("control/mode", "manual 10"))
  expect column("output") == "0 0 0 5 10 10 10 10 10 10" and warnings().size == 1
}

test "a file that's removed keeps its value" {
  fire_while(() => io.remove("control/mode"))
  expect column("output") == "5 10 10 10 10 10 10 10 10 10"
  expect warnings() == [`warn: rejected file=mode reason="no such file or folder"`]
}

test "a file that's moved away keeps its value, and the log says that it's missing" {
  fire_while(() => io.rename("control/mode", each("control/mode~", "elsewhere")))
  expect column("output") == "5 10 10 10 10 10 10 10 10 10"
  expect warnings() == [`warn: rejected file=mode reason="no such file or folder"`]
}

// Making a link causes one event, which says that it was created. There's no write or close.
test "a file that arrives as a hard link is applied" {
  io.rename("control/mode", "elsewhere")
  fire_while(() => file_details.make_hard_link("elsewhere", "control/mode"))
  expect column("output") == "0 0 0 5 10 10 10 10 10 10" and warnings().size == 1
}

test "a symbolic link or a folder that takes a missing file's name is rejected" {
  io.rename("control/mode", "control/other")
  is_link = each(true, false)
  fire_while(() => if is_link {
    file_details.make_symlink("other", "control/mode")
  } else {
    io.make_folders("control/mode")
  })

  reason = if is_link { "it's a symbolic link, which isn't followed" } else { "it's a folder" }
  expect column("output") == "0 0 0 0 0 0 0 0 0 0"
  expect warnings() is [_, second] and second == "warn: rejected file=mode reason=\"{reason}\""
}

// ---- A folder that goes

test "the firing stops if its folder is removed" {
  expect fire_while(() => io.remove_tree("control")) fails io.Error { reason: :missing, .. }
  expect column("output") == "5 10 10"
  expect Log.lines.last() == "info: summary time=0:00:30 peak=20.0 kwh=0.00"
}

test "the firing stops once its path doesn't lead to its folder, whichever part was moved" {
  io.make_folders("studio/kilns")
  io.rename("control", "studio/kilns/control")
  file_details.make_symlink("kilns", "studio/current")

  moved: Path = each("studio", "studio/current", "studio/kilns", "studio/kilns/control")
  afterward = each("gone", "replaced")
  expect fire_while(folder: "studio/current/control", () => {
    io.rename(moved, "aside")
    if afterward == "replaced" {
      if not io.exists("studio/kilns") { io.make_folders("studio/kilns") }
      io.make_folders("studio/current/control")
    }
  }) fails io.Error { reason: :missing, .. }

  expect column("output") == "5 10 10" and warnings().is_empty()
}
