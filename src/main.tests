// These tests run the real main on a simulated machine. Those of whole firings are in
// whole_firings.tests, which uses `fire` from here.
import unix
import server/scenarios { CommandResult, run_command, start_command, wait, write_file }

// ---- Helpers that run the program

fn with_files(setpoint: [u8], mode: Str, scene: fn()) {
  files: [(Str, [u8])] = [("control/setpoint", setpoint), ("control/mode", mode)]
  scenarios.run(main, autostart: false, files: files, scene)
}

// Fires a schedule, and returns the log's lines. The edit, if there is one, is saved just after the
// tick at its time, and is followed at once by any `second_edit`.
pub fn fire(
  steps: [u8],
  hours: Int,
  edit_made: (Duration, Str)? = none,
  mode: Str = "auto",
  edited_file: Str = "setpoint",
  second_edit: Str? = none,
  options: Str = "",
) -> List<Text> {
  var log = ""
  with_files(steps, mode, () => {
    kiln = start_command("control --speed 10 --duration {hours}h {options}")
    if edit_made is some((time, edited)) {
      wait((time + 5s) / 10, jumps: time.seconds())  // With too few jumps, it would miss ticks.
      write_file("control/{edited_file}", edited)
      if second_edit is some(text) { write_file("control/{edited_file}", text) }
    }

    expect kiln.wait_for_exit(1h * hours) == 0
    log = kiln.stderr()
  })

  log.lines().map(line => copy line.trim_prefix("info: "))
}

// Returns the warning for a file's contents, from its line on.
fn warning_for(file: Str, contents: [u8]) -> Text {
  var log = ""
  with_files("hold 1h", "auto", () => {
    write_file("control/{file}", contents)
    log = run_command("control --duration 10s").stderr
  })

  expect not log.contains("applied file={file}")
  log.lines().filter_map(line => line.strip_prefix("warn: rejected file={file} ")).join("\n")
}

// ---- The log

test "the whole log of a short firing" with scenarios {
  with_files("ramp to 600 at 360/h\n", "auto\n", () => {
    expect run_command("control --duration 30s") == CommandResult {
      stderr: """
        info: started folder="control" tick=10s max_step=5.00 kp=6.000 ki=0.500 kd=2.000
        info: applied file=setpoint steps=1 step=1
        info: applied file=mode mode=auto
        info: tick time=0:00:10 mode=auto step=1 setpoint=21.0 load=20.0 walls=20.0 elements=20.0 output=0.00 integral=0.00
        info: tick time=0:00:20 mode=auto step=1 setpoint=22.0 load=20.0 walls=20.0 elements=20.0 output=5.00 integral=0.00
        info: tick time=0:00:30 mode=auto step=1 setpoint=23.0 load=20.0 walls=20.0 elements=20.8 output=10.00 integral=0.00
        info: summary time=0:00:30 peak=20.0 kwh=0.00
        info: stopped time=0:00:30

        """,
    }
  })
}

// These numbers were also worked out apart from the program, from the model's equations.
test "the log of a hot kiln, whose numbers all differ" with scenarios {
  with_files("ramp to 600 at 300/h\nhold 1h\n", "auto\n", () => {
    log = run_command("control --speed 1000 --duration 2h").stderr
    expect log.lines().filter(line => line.contains(":00:00 mode=")) == [
      "info: tick time=1:00:00 mode=auto step=1 setpoint=320.0 load=319.4 walls=296.4 "
        + "elements=393.5 output=84.67 integral=90.95",
      "info: tick time=2:00:00 mode=auto step=2 setpoint=600.0 load=608.0 walls=593.3 "
        + "elements=635.2 output=41.76 integral=89.79",
    ]
  })
}

// ---- The command line

test "the options set the tuning" with scenarios {
  with_files("hold 1h", "manual 50", () => {
    log = run_command("control --duration 2m --tick 60 --max-step 12.5 --kp 1 --ki 2 --kd 3").stderr
    expect log.contains("tick=60s max_step=12.50 kp=1.000 ki=2.000 kd=3.000\n")
    expect log.count("info: tick") == 2
      and log.ends_with(
        "output=25.00\ninfo: summary time=0:02:00 peak=20.4 kwh=0.01\ninfo: stopped time=0:02:00\n"
      )
  })
}

test "the duration is rounded up to a whole tick" with scenarios {
  with_files("hold 1h", "auto", () => {
    result = run_command("control --duration 21s")
    expect result.exit_code == 0 and result.stderr.ends_with("info: stopped time=0:00:30\n")
  })
}

test "a missing folder or a wrong option is refused" with scenarios {
  with_files("hold 1h", "auto", () => {
    expect run_command("nowhere")
      == CommandResult { exit_code: 1, stderr: "kiln: \"nowhere\": no such file or folder\n" }
    for option in [
      "--tick 0", "--tick 61", "--max-step 0", "--speed 0", "--kp -1", "--duration 0s",
    ] {
      expect run_command("control {option}").exit_code == 2
    }
  })
}

test "a file that's given as the folder is refused" with scenarios {
  with_files("hold 1h", "auto", () => {
    expect run_command("control/mode")
      == CommandResult { exit_code: 1, stderr: "kiln: \"control/mode\": it isn't a folder\n" }
  })
}

// ---- Rejected files

test "with typos in both files, the kiln stays off and the log says why" with scenarios {
  with_files("# glaze\nramp to 6oo at 150/h\n", "", () => {
    expect run_command("control --duration 10s").stderr.lines()[1..4] == [
      `warn: rejected file=setpoint line=2 text="ramp to 6oo at 150/h" `
        + `reason="the temperature has to be a whole number from 0 to 1400"`,
      `warn: rejected file=mode reason="it has no instructions"`,
      "info: tick time=0:00:10 mode=manual step=none setpoint=20.0 load=20.0 walls=20.0 "
        + "elements=20.0 output=0.00",
    ]
  })
}

test "a rejection's reason shows the form that was meant" with scenarios {
  (file, text, shown): (Str, Str, Str) = each(
    ("setpoint", "hold 15m within 5", "only a soak takes 'within'"),
    ("setpoint", "ramp to cone 6", "'ramp to cone 6 at 60/h'"),
    ("setpoint", "saok 15m", "'soak 15m'"),
    ("mode", "auto 60", "'auto up to 60'"),
    ("mode", "auto upto 60", "'auto up to 60'"),
  )

  expect warning_for(file, text).cut_text(" reason=").1 is some(reason)
    and reason.contains(shown)
    and not reason.contains("time")
}

test "a Latin-1 byte in a comment is rejected with its line" with scenarios {
  end = each("\n", "\r\n", "\r")
  steps = concat(["ramp to 100 at 60/h{end}hold 1h # dry at 100", [0xb0], "C{end}"])
  expect warning_for("setpoint", steps)
    == "line=2 text=\"hold 1h # dry at 100\u{fffd}C\" reason=\"it isn't UTF-8 text\""
}

// ---- The pace, and signals

test "ticks keep to the speed, until a signal stops them" with scenarios {
  (signal, exit_code): (unix.SignalKind, Int) = each((:term, 143), (:int, 130), (:hup, 129))
  with_files("hold 1h", "auto", () => {
    kiln = start_command("control --speed 5")
    wait(61s)
    kiln.signal(signal)
    expect kiln.wait_for_exit(1s) == exit_code
    expect kiln.stderr()
      .ends_with("info: summary time=0:05:00 peak=20.0 kwh=0.00\ninfo: stopped time=0:05:00\n")
  })
}

test "a longer tick comes less often, at the same speed" with scenarios {
  with_files("hold 1h", "auto", () => {
    kiln = start_command("control --speed 5 --tick 30")
    wait(61s)
    expect kiln.stderr().count("info: tick") == 10
  })
}

test "the time that's lost to a suspend isn't made up" with scenarios {
  with_files("hold 1h", "auto", () => {
    kiln = start_command("control --speed 10")
    wait(3.5s)
    kiln.signal(:stop)
    wait(10m)
    expect kiln.stderr().count("info: tick") == 3

    // The tick that's overdue comes at once, and then there's one a second.
    kiln.signal(:cont)
    wait(0.5s)
    for ticks in 4..10 {
      expect kiln.stderr().count("info: tick") == ticks
      wait(1s)
    }
  })
}
