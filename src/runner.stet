// Runs the simulation against the clock and the control folder.
must only panic explicitly

import tasks
import ./control_folder { ControlFolder, Save }
import ./simulation { Simulation }
import ./journal
import ./pid { Tuning }

// Seconds of kiln time for each real second.
pub type Speed = Int where 1 <= it <= 10_000

// Runs until `duration` of kiln time has gone by, or the task is canceled.
pub fn run(folder: Path, tuning: Tuning, speed: Speed, duration: Duration) {
  // There's one simulation, with the tuning that was asked for, and only `run_tick` moves it on.
  claim Simulation.new.calls.size <= 1
  claim before Simulation.new(used) { used == tuning }
  claim never uses Simulation.tick except [run_tick]
  claim never uses Simulation.apply except [run_tick]

  // A tick gets the saves that were just found.
  claim before run_tick(_, saves) {
    last ControlFolder.saves_until returned found and identical(found, saves)
  }

  // No saves are passed over: each lot has had its tick before the next is looked for.
  claim before ControlFolder.saves_until(_, _) {
    run_tick.calls.size == ControlFolder.saves_until.calls.size
  }

  var control = ControlFolder.watch(folder)
  var simulation = Simulation.new(tuning)
  journal.started(folder, tuning)

  period = Duration.from_seconds(tuning.tick) / speed
  var next_tick = Clock.monotonic()
  while simulation.elapsed < duration {
    next_tick = tick_after(next_tick, period, Clock.monotonic())
    saves = control.saves_until(next_tick) catch e {
      journal.summary(simulation.ware)
      fail e
    }

    if tasks.is_canceled() { break }
    run_tick(edit simulation, saves)
  }

  journal.summary(simulation.ware)
  journal.stopped(simulation)
}

// Ticks keep to their beat even if one is a little late. After a pause, such as Ctrl-Z, the beat
// starts again from now, so the simulation doesn't catch up.
fn tick_after(last: MonotonicTime, period: Duration, now: MonotonicTime) -> MonotonicTime {
  if now < last + period { last + period } else { now + period }
}

fn run_tick(edit simulation: Simulation, saves: [Save]) {
  // Every save is logged as applied, rejected or waiting before the output is chosen.
  claim before Simulation.tick(_) {
    every save in saves {
      any apply(_, done) returned _ { identical(done, save) }
    }
  }

  // One output is chosen, and that's the one that's logged.
  claim Simulation.tick.calls.size == 1 and journal.ticked.calls.size == 1
  claim before journal.ticked(_, logged) {
    last Simulation.tick returned report and logged == report
  }

  for save in saves { apply(edit simulation, save) }
  report = simulation.tick()
  journal.ticked(simulation, report)
}

fn apply(edit simulation: Simulation, save: Save) {
  // The log says that a file was applied if it was. If not, it says why, and nothing has changed.
  claim match save.outcome {
    :finished(:read(bytes)) => Simulation.apply(_, save.file, bytes) called
    :finished(:unreadable(_)) => journal.unreadable(save.file) called
    :waiting => journal.waiting(save.file) called
  }

  claim after Simulation.apply(_, file, _) returned _ { journal.applied(file) called }
  claim after Simulation.apply(_, file, _) failed reason { journal.rejected(file, reason) called }
  claim before journal.applied(file, _) { Simulation.apply(_, file) returned _ }
  claim every Simulation.apply(changed) returned _ { identical(changed, simulation) }
  claim journal.applied called or identical(simulation, old simulation)

  // An edit that ends a firing is followed by that firing's summary, and no other edit is.
  claim after Simulation.apply(_) returned some(_) { journal.summary called }
  claim before journal.summary(logged) {
    journal.applied called and last Simulation.apply returned some(ware) and identical(ware, logged)
  }

  match save.outcome {
    :finished(:read(bytes)) => {
      unloaded = simulation.apply(save.file, bytes) catch rejection {
        return journal.rejected(save.file, rejection)
      }

      journal.applied(save.file, simulation)
      if unloaded is some(ware) { journal.summary(ware) }
    }
    :finished(:unreadable(error)) => journal.unreadable(save.file, error)
    :waiting => journal.waiting(save.file)
  }
}
