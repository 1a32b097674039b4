// The helpers are in schedule.tests.

test "an edit to the ramp that's under way goes on from the setpoint" {
  var schedule = started(candling)
  _ = schedule.after(30m)
  expect not schedule.replace_steps([:ramp(200, 600)])
  expect schedule.after(1m) == (60, 1)
}

test "an edit to the hold that's under way counts the time already held" {
  var schedule = started(candling)
  _ = schedule.after(80m)
  expect not schedule.replace_steps([:ramp(80, 60), :hold(2700)])
  expect schedule.after(24m) == (80, 2)
  expect schedule.after(1m) == (80, none)
}

test "an edit to a later step doesn't disturb this one" {
  var schedule = started(candling)
  _ = schedule.after(80m)
  expect not schedule.replace_steps([:ramp(80, 60), :hold(1800), :ramp(600, 60)])
  expect schedule.after(11m) == (81, 3)
}

test "an edit to a step that's done goes back to it, and later holds start over" {
  var schedule = started(candling)
  _ = schedule.after(80m)
  expect not schedule.replace_steps([:ramp(90, 60), :hold(1800)])
  expect schedule.after(5m) == (85, 1)
  expect schedule.after(34m) == (90, 2)
}

test "a step that's added to a finished schedule runs" {
  var schedule = started(candling)
  _ = schedule.after(3h)
  expect not schedule.replace_steps(candling + [:ramp(100, 60)])
  expect schedule.after(1m) == (51, 4)
}

test "a hold that's deleted while it's under way doesn't shorten one that's added later" {
  var schedule = started(candling)
  _ = schedule.after(80m)
  expect not schedule.replace_steps([:ramp(80, 60)])
  expect schedule.after(1h) == (80, none)
  expect not schedule.replace_steps([:ramp(80, 60), :hold(600)])
  expect schedule.after(599s) == (80, 2)
  expect schedule.after(1s) == (80, none)
}

test "a soak that's shortened to less than it has counted still ends in a second that counts" {
  var schedule = started([:soak(600, 5)])
  _ = schedule.after(5m)
  expect not schedule.replace_steps([:soak(60, 5)])
  expect schedule.after(1h, load: 26) == (20, 1)
  expect schedule.after(1s) == (20, none)
}

test "a soak keeps its time when a step above the last move is deleted" {
  var schedule = started([:hold(1), :jump(52), :soak(600, 5)])
  _ = schedule.after(302s, load: 50)
  expect not schedule.replace_steps([:jump(52), :soak(600, 5)])
  expect schedule.after(299s, load: 50) == (52, 2)
  expect schedule.after(1s, load: 50) == (52, none)
}

test "a cone ramp is a move, so an edit above it isn't run" {
  var schedule = started([:jump(500), :cone_ramp(:cone_06, 60)])
  _ = schedule.after(61s)
  expect not schedule.replace_steps([:jump(400), :soak(60, 5), :cone_ramp(:cone_06, 60)])
  expect schedule.after(1m) == (502, 3)
}

test "a schedule is cooling off with a move behind it, none ahead and a setpoint of 50 °C or less" {
  (steps, is_cooling): (List<Step>, Bool) = each(
    ([:jump(50), :hold(600), :soak(60, 5)], true),
    ([:ramp(0, 9999), :soak(600, 100)], true),
    ([:jump(51), :hold(600)], false),
    ([:jump(20), :hold(600), :jump(20)], false),
    ([:jump(40), :ramp(20, 1), :hold(600)], false),
    ([:hold(1), :hold(600)], false),
  )

  var schedule = started(steps)
  _ = schedule.after(1m)
  expect schedule.step_number() == 2 and schedule.counts_as_ended() == is_cooling
}

test "a new firing's first hold gets none of the time spent cooling off" {
  var schedule = started([:hold(600), :jump(20), :hold(3600)])
  _ = schedule.after(15m)
  expect schedule.replace_steps([:hold(900), :jump(20), :hold(3600)])
  expect schedule.after(899s) == (20, 1)
  expect schedule.after(1s) == (20, 2)
}
