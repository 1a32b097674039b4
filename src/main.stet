// kiln FOLDER [OPTIONS]
//
// Fires a simulated kiln as FOLDER/setpoint and FOLDER/mode say, and logs each tick.
must only panic explicitly

import cli
import io
import sockets
import ./journal
import ./pid { Gain, MaxStep, Tuning, default_tuning }
import ./runner { Speed }
import ./units { TickSeconds }

// Fires a simulated kiln as the files FOLDER/setpoint and FOLDER/mode say.
data Options {
  folder: cli.File,                             // the control folder
  speed: Speed = 10,                            // how many times faster than a real kiln to run
  duration: RunTime?,                           // stop after this much kiln time, as in 12h
  tick: TickSeconds = default_tuning.tick,      // seconds of kiln time in each tick
  max_step: MaxStep = default_tuning.max_step,  // the most that the power changes in a tick
  kp: Gain = default_tuning.kp,                 // percent for each °C of error
  ki: Gain = default_tuning.ki,                 // percent a minute for each °C of error
  kd: Gain = default_tuning.kd,                 // percent for each °C a minute of warming
}

Options is cli.Cli {
  folder as "FOLDER"
  duration as "--duration TIME"
  tick as "--tick SECONDS"
  max_step as "--max-step PERCENT"
}

type RunTime = Duration where it > 0s, "has to be more than zero"

fn main() -> u8 {
  options = cli.read<Options>("kiln") catch e { return cli.report(e) }
  Options { folder, speed, duration, tick, max_step, kp, ki, kd } = options
  tuning = Tuning { kp, ki, kd, max_step, tick }

  (exit_code, received) = sockets.until_signal([:int, :term, :hup], 5s, () => {
    with Log = journal.WriteOrQuit {} {
      runner.run(folder.path(), tuning, speed, duration else forever) catch e {
        return io.report(1, "kiln: {e}")
      }
    }

    0
  })

  if received is some(signal) { Signals.exit_with_signal(signal) }
  exit_code
}
