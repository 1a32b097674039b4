// Runs a firing against the clock and the control folder.
must only panic explicitly

import tasks
import ./control_folder { ControlFolder, Save }
import ./firing { Firing }
import ./journal
import ./pid { Tuning }

// Seconds of kiln time for each real second.
pub type Speed = Int where 1 <= it <= 10_000

// Runs until `duration` of kiln time has gone by, or the task is canceled.
pub fn run(folder: Path, tuning: Tuning, speed: Speed, duration: Duration) {
  // There's one firing, with the tuning that was asked for, and only `run_tick` moves it on.
  claim Firing.new.calls.size <= 1
  claim before Firing.new(used) { used == tuning }
  claim never uses Firing.tick except [run_tick]
  claim never uses Firing.apply except [run_tick]

  // A tick gets the saves that were just found.
  claim before run_tick(_, saves) {
    last ControlFolder.saves_until returned found and identical(found, saves)
  }

  // No saves are passed over: each lot has had its tick before the next is looked for.
  claim before ControlFolder.saves_until(_, _) {
    run_tick.calls.size == ControlFolder.saves_until.calls.size
  }

  var control = ControlFolder.watch(folder)
  var firing = Firing.new(tuning)
  journal.started(folder, tuning)

  period = Duration.from_seconds(tuning.tick) / speed
  var next_tick = Clock.monotonic()
  while firing.elapsed < duration {
    next_tick = tick_after(next_tick, period, Clock.monotonic())
    saves = control.saves_until(next_tick) catch e {
      journal.summary(firing.ware)
      fail e
    }

    if tasks.is_canceled() { break }
    run_tick(edit firing, saves)
  }

  journal.summary(firing.ware)
  journal.stopped(firing)
}

// Ticks keep to their beat even if one is a little late. After a pause, such as Ctrl-Z, the beat
// starts again from now, so the firing doesn't catch up.
fn tick_after(last: MonotonicTime, period: Duration, now: MonotonicTime) -> MonotonicTime {
  if now < last + period { last + period } else { now + period }
}

fn run_tick(edit firing: Firing, saves: [Save]) {
  // Every save is logged as applied, rejected or waiting before the output is chosen.
  claim before Firing.tick(_) {
    every save in saves {
      any apply(_, done) returned _ { identical(done, save) }
    }
  }

  // One output is chosen, and that's the one that's logged.
  claim Firing.tick.calls.size == 1 and journal.ticked.calls.size == 1
  claim before journal.ticked(_, logged) { last Firing.tick returned report and logged == report }

  for save in saves { apply(edit firing, save) }
  report = firing.tick()
  journal.ticked(firing, report)
}

fn apply(edit firing: Firing, save: Save) {
  // The log says that a file was applied if it was. If not, it says why, and nothing has changed.
  claim match save.outcome {
    :finished(:read(bytes)) => Firing.apply(_, save.file, bytes) called
    :finished(:unreadable(_)) => journal.unreadable(save.file) called
    :waiting => journal.waiting(save.file) called
  }

  claim after Firing.apply(_, file, _) returned _ { journal.applied(file) called }
  claim after Firing.apply(_, file, _) failed reason { journal.rejected(file, reason) called }
  claim before journal.applied(file, _) { Firing.apply(_, file) returned _ }
  claim every Firing.apply(changed) returned _ { identical(changed, firing) }
  claim journal.applied called or identical(firing, old firing)

  // An edit that ends a firing is followed by that firing's summary, and no other edit is.
  claim after Firing.apply(_) returned some(_) { journal.summary called }
  claim before journal.summary(logged) {
    journal.applied called and last Firing.apply returned some(ware) and identical(ware, logged)
  }

  match save.outcome {
    :finished(:read(bytes)) => {
      unloaded = firing.apply(save.file, bytes) catch rejection {
        return journal.rejected(save.file, rejection)
      }

      journal.applied(save.file, firing)
      if unloaded is some(ware) { journal.summary(ware) }
    }
    :finished(:unreadable(error)) => journal.unreadable(save.file, error)
    :waiting => journal.waiting(save.file)
  }
}
