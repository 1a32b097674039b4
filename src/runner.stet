// Runs a firing against the clock and the control folder.
must only panic explicitly

import tasks
import ./control_folder { ControlFolder, Save }
import ./firing { Firing }
import ./journal
import ./pid { Tuning }

// Seconds of kiln time for each real second.
pub type Speed = Int where 1 <= it <= 10_000

// Runs until `duration` of kiln time has gone by, or the task is canceled.
pub fn run(folder: Path, tuning: Tuning, speed: Speed, duration: Duration) {
  var control = ControlFolder.watch(folder)
  var firing = Firing.new(tuning)
  journal.started(folder, tuning)

  period = Duration.from_seconds(tuning.tick) / speed
  var next_tick = Clock.monotonic()
  while firing.elapsed < duration {
    next_tick = tick_after(next_tick, period, Clock.monotonic())
    saves = control.saves_until(next_tick)
    if tasks.is_canceled() { break }

    for save in saves { apply(edit firing, save) }
    report = firing.tick()
    journal.ticked(firing, report)
  }

  journal.stopped(firing)
}

// Ticks keep to their beat even if one is a little late. After a pause, such as Ctrl-Z, the beat
// starts again from now, so the firing doesn't catch up.
fn tick_after(last: MonotonicTime, period: Duration, now: MonotonicTime) -> MonotonicTime {
  if now < last + period { last + period } else { now + period }
}

fn apply(edit firing: Firing, save: Save) {
  match save.contents {
    :read(bytes) => {
      firing.apply(save.file, bytes) catch rejection {
        return journal.rejected(save.file, rejection)
      }

      journal.applied(save.file, firing)
    }
    :unreadable(error) => journal.unreadable(save.file, error)
  }
}
