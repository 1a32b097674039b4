const usual = Tuning { kp: 2, ki: 0.5, kd: 0, max_step: 5, tick: 60 }

// Returns a controller that has just taken over from a manual power, at its setpoint of 500 °C.
fn settled_at(power: Power, tuning: Tuning = usual) -> Controller {
  var controller = Controller.new(tuning, 500)
  while controller.output != power { controller.update(:manual(power), 500, 500) }
  controller.update(:automatic(none), 500, 500)
  controller
}

test "a manual power is reached a step at a time" {
  var controller = Controller.new(usual, 20), outputs = List<Power>()
  powers: List<Power> = [12, 12, 12, 12, 0, 0, 0]
  for power in powers {
    controller.update(:manual(power), 20, 20)
    outputs.push(controller.output)
  }

  expect outputs == [5, 10, 12, 12, 7, 2, 0]
}

test "the output is the sum of the three terms" {
  var controller = settled_at(40, Tuning { kp: 2, ki: 0.5, kd: 3, max_step: 100, tick: 30 })

  // The error is 4 °C, and the kiln is warming by 2 °C a minute.
  controller.update(:automatic(none), 505, 501)
  expect controller.output == 42 and controller.integral == 41
  controller.update(:automatic(none), 505, 501)
  expect controller.output == 49 and controller.integral == 42
  controller.update(:automatic(none), 499, 501)
  expect controller.output == 38 and controller.integral == 41.5
}

test "the integral term is frozen on the way to a limit, and at it" {
  (setpoint, limit): (Temperature, Power) = each((600, 100), (400, 0))
  var controller = settled_at(40)
  for _ in 0..100 { controller.update(:automatic(none), setpoint, 500) }
  expect controller.output == limit and controller.integral == 40
}

test "the integral term moves at a limit that it pushes away from" {
  var controller = settled_at(100, Tuning { ..usual, kd: 10 })

  // The kiln is too hot, but is cooling so fast that the output stays at full.
  controller.last_measured = 510
  controller.update(:automatic(none), 500, 502)
  expect controller.output == 100 and controller.integral == 99
}

test "the switch to automatic keeps the output, and not the power that was asked for" {
  var controller = Controller.new(usual, 20)
  for _ in 0..3 { controller.update(:manual(80), 900, 20) }
  controller.update(:automatic(none), 900, 20)
  expect controller.output == 15 and controller.integral == 0
  controller.update(:automatic(none), 900, 20)
  expect controller.output == 20
}

test "above the setpoint, the integral term only starts high if that keeps the elements steady" {
  (power, setpoint, integral): (Power, Temperature, Integral) =
    each((40, 490, 60), (40, 470, 100), (40, 469, 40), (0, 490, 0))
  var controller = settled_at(power)
  controller.update(:manual(power), setpoint, 500)
  controller.update(:automatic(none), setpoint, 500)
  expect controller.output == power and controller.integral == integral
}

test "near the setpoint, the tick after the switch has no bump either" {
  var controller = settled_at(40)
  controller.update(:manual(40), 510, 500)
  for _ in 0..2 {
    controller.update(:automatic(none), 510, 500)
    expect controller.output == 40
  }
}

test "a switch while the kiln is warming counts only the last tick's warming" {
  var controller = Controller.new(Tuning { ..usual, kd: 3, max_step: 100 }, 20)
  for degrees in 21..=500 { controller.update(:manual(40), 500, Celsius(degrees)) }

  // At 1 °C a minute the derivative term is -3%, so the integral term has to be 43%.
  controller.update(:automatic(none), 501, 501)
  expect controller.output == 40 and controller.integral == 43
  controller.update(:automatic(none), 502, 502)
  expect controller.output == 40
}

test "the integral term is frozen until the output has caught up, short of any limit" {
  // An error of 10 °C asks for 20% more or less, which takes four steps.
  (setpoint, caught_up, moved): (Temperature, Power, Integral) = each((510, 60, 45), (490, 20, 35))
  var controller = settled_at(40)
  for _ in 0..3 { controller.update(:automatic(none), setpoint, 500) }
  expect controller.integral == 40
  controller.update(:automatic(none), setpoint, 500)
  expect controller.output == caught_up and controller.integral == moved
}

// Returns the outputs of some ticks with the load at 500 °C.
fn Controller.outputs(edit self, mode: Mode, setpoint: Temperature, ticks: Int) -> List<Power> {
  var outputs = List<Power>()
  for _ in 0..ticks {
    @update(mode, setpoint, 500)
    outputs.push(@output)
  }

  outputs
}

test "the output rises to a cap and stays there, with the integral term frozen" {
  var controller = settled_at(40)
  expect controller.outputs(:automatic(52.5), 600, 5) == [45, 50, 52.5, 52.5, 52.5]
  expect controller.integral == 40
}

test "the integral term is frozen at a cap that's just what the three terms ask for" {
  var controller = settled_at(40)
  expect controller.outputs(:automatic(44), 502, 3) == [44, 44, 44] and controller.integral == 40
}

test "the output comes down to a lower cap a step at a time, and winds nothing up on the way" {
  // At first the three terms ask for 82%, and the output is above both that and the cap.
  var controller = settled_at(80)
  controller.output = 100
  expect controller.outputs(:automatic(78), 501, 6) == [95, 90, 85, 80, 78, 78]
  expect controller.integral == 80
}

test "the switch to automatic is bumpless, even to a cap below the manual power" {
  var controller = Controller.new(usual, 500)
  _ = controller.outputs(:manual(72), 900, 20)
  expect controller.outputs(:automatic(60), 900, 5) == [72, 67, 62, 60, 60]
}

test "the integral term falls at a cap while the load is too hot, and the output then follows it" {
  var controller = settled_at(50)
  expect controller.outputs(:automatic(44), 498, 5) == [45, 44, 44, 43, 42]
  expect controller.integral == 45
}

test "adding, changing or removing a cap doesn't restart the controller" {
  var controller = settled_at(40)
  caps: List<Power?> = [90, 70, none]
  var outputs = List<Power>()
  for cap in caps { outputs += controller.outputs(:automatic(cap), 502, 1) }
  expect outputs == [44, 45, 46] and controller.integral == 43
}
