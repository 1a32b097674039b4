fn started(steps: List<Step>) -> Schedule {
  var schedule = Schedule.new(20)
  expect not schedule.replace_steps(steps)
  schedule
}

// Runs the schedule on, and returns its setpoint and step.
fn Schedule.after(
  edit self,
  time: Duration,
  load: Temperature = 20,
  heatwork: Celsius = 0,
) -> (Temperature, Int?) {
  for _ in 0..time.seconds() { _ = @advance_one_second(load, heatwork) }
  (@setpoint(), @step_number())
}

const candling: List<Step> = [:ramp(80, 60), :hold(1800), :ramp(50, 120)]

test "the setpoint ramps up, holds, ramps down and then stays" {
  var schedule = started(candling)
  expect schedule.after(30s) == (20.5, 1)
  expect schedule.after(3570s) == (80, 2)
  expect schedule.after(1799s) == (80, 2)
  expect schedule.after(1s) == (80, 3)
  expect schedule.after(10m) == (60, 3)
  expect schedule.after(5m) == (50, none)
  expect schedule.after(1h) == (50, none)
}

test "a ramp covers exactly its rate in an hour" (rate: DegreesPerHour) {
  var schedule = started([:ramp(1400, rate)])
  expect schedule.after(1h).0 == Celsius(min(20 + rate, 1400))
}

test "a jump takes one second" {
  var schedule = started([:jump(500), :hold(60)])
  expect schedule.after(1s) == (500, 2)
}

test "a soak counts the seconds within its band, edges included, and pauses outside it" {
  (inside, outside): (Temperature, Temperature) = each((95, 94.999), (105, 105.001))
  var schedule = started([:jump(100), :soak(60, 5)])
  expect schedule.after(1h, outside) == (100, 2)
  expect schedule.after(59s, inside) == (100, 2)
  expect schedule.after(1h, outside) == (100, 2)
  expect schedule.after(1s, inside) == (100, none)
}

test "a cone ramp waits at its cone's temperature, from either side, until the cone is reached" {
  var schedule = started([:jump(each(1100, 1300)), :cone_ramp(:cone_6, 60)])
  expect schedule.after(5h, heatwork: 1221.999) == (1222, 2)
  expect schedule.after(1s, heatwork: 1222) == (1222, none)
}

test "a cone ramp whose cone is already reached moves for one second" {
  var schedule = started([:cone_ramp(:cone_06, 3600)])
  expect schedule.after(1m, heatwork: 1000) == (21, none)
}
