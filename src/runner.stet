// Runs a firing against the clock and the control folder.
must only panic explicitly

import io
import tasks
import ./firing { ControlFile, Firing }
import ./journal
import ./pid { Tuning }

// Seconds of kiln time for each real second.
pub type Speed = Int where 1 <= it <= 10_000

// Runs until `duration` of kiln time has gone by, or the task is canceled.
pub fn run(folder: Path, tuning: Tuning, speed: Speed, duration: Duration) {
  control = io.Folder.open_to_read(folder)
  var firing = Firing.new(tuning)
  journal.started(folder, tuning)
  for file in ControlFile.all { apply(edit firing, file, control) }

  period = Duration.from_seconds(tuning.tick) / speed
  var next_tick = Clock.monotonic()
  while firing.elapsed < duration {
    // After a pause, such as Ctrl-Z, the firing goes on at its usual speed and doesn't catch up.
    next_tick = max(next_tick + period, Clock.monotonic())
    _ = tasks.sleep(next_tick - Clock.monotonic())
    if tasks.is_canceled() { break }

    report = firing.tick()
    journal.ticked(firing, report)
  }

  journal.stopped(firing)
}

fn apply(edit firing: Firing, file: ControlFile, control: io.Folder) {
  contents = control.read(file.name) catch error { return journal.unreadable(file, error) }
  firing.apply(file, contents) catch rejection { return journal.rejected(file, rejection) }
  journal.applied(file, firing)
}
