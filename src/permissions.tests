// Files and folders that can't be read. The helpers are in runner.fakes.
import file_details
import io
import tasks
import ./runner {
  NearbyPower, column, fire_while, rewrite, save_unreported, set_rights, ticks_with, warnings,
}

with runner

// ---- A file

test "a save that couldn't be read is applied once it can be" {
  fire_while(() => {
    io.save("control/mode", "manual 20")
    file_details.chmod("control/mode", 0o200)
    _ = tasks.sleep(2s)
    file_details.chmod("control/mode", 0o600)
  })

  expect column("output") == "5 10 10 10 10 15 20 20 20 20"
  expect warnings() == [`warn: rejected file=mode reason="access is denied"`]
}

test "a save isn't lost if its file is out of reach for just one of a tick's calls" {
  calls_before = each(0..60)
  fire_while(() => {
    io.save("control/mode", "manual 20")
    Fs.failing_calls = [calls_before]
  })

  expect column("output").ends_with(" 20 20")
}

// ---- The folder

test "a folder that's unreadable at the start is refused" {
  file_details.chmod("control", each(0o000, 0o111, 0o311, 0o644))
  expect fire_while(() => {}) fails io.Error { reason: :denied, .. }
  expect Log.lines.is_empty()
}

test "while the folder's permissions hide its files, they're rejected, and the firing goes on" {
  fire_while(() => {
    file_details.chmod("control", each(0o644, 0o000))
    _ = tasks.sleep(2s)
    file_details.chmod("control", 0o755)
    _ = tasks.sleep(2s)
    io.save("control/mode", "manual 20")
  })

  expect warnings() == [
    `warn: rejected file=setpoint reason="access is denied"`,
    `warn: rejected file=mode reason="access is denied"`,
  ]

  expect ticks_with("warn:") == [4, 4] and ticks_with("info: applied") == [1, 1, 6, 6, 8]
  expect column("output") == "5 10 10 10 10 10 10 15 20 20"
}

test "a folder that's unreadable only between two ticks changes nothing" {
  fire_while(() => {
    file_details.chmod("control", 0o000)
    _ = tasks.sleep(each(0ms, 100ms))
    file_details.chmod("control", 0o755)
  })

  expect column("output") == "5 10 10 10 10 10 10 10 10 10" and warnings().is_empty()
}

test "a folder that can't be listed is still followed, until it's moved" {
  expect fire_while(() => {
    file_details.chmod("control", 0o311)
    _ = tasks.sleep(1s)
    rewrite("control/mode", "manual 20")
    _ = tasks.sleep(2s)
    io.rename("control", "elsewhere")
  }) fails io.Error { reason: :missing, .. }

  expect column("output") == "5 10 10 10 15 20" and warnings().is_empty()
  expect Log.lines.last() is some(last) and last.starts_with("info: summary time=0:01:00 ")
}

// ---- Any permissions, at any level

type Place = above | folder | file
type OwnersRights = Int where 0 <= it <= 7
type Slips = List<(Place, OwnersRights, NearbyPower)> where it.size <= 5

test "whatever the permissions, the firing goes on, and follows a file just while it can be read" (
  slips: Slips,
) {
  io.make_folders("studio")
  io.rename("control", "studio/control")
  fire_while(folder: "studio/control", duration: 200s, () => {
    var rights = [7, 7, 6], power = 10, was_readable = true, rejections = 0
    for (place, changed_to, saved) in slips {
      rights[Int(place)] = changed_to
      set_rights(rights)
      save_unreported("studio/control/mode", "manual {saved}")
      _ = tasks.sleep(3s)

      is_readable = rights[0] & 1 != 0 and rights[1] & 1 != 0 and rights[2] & 4 != 0
      if is_readable { power = saved } else if was_readable { rejections += 1 }
      was_readable = is_readable
      expect column("output").ends_with(" {power}")
      expect ticks_with("warn: rejected file=mode").size == rejections
    }
  })

  expect Log.lines.last() == "info: stopped time=0:03:20" and ticks_with("warn: waiting").is_empty()
}
