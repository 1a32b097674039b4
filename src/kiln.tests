fn after_hours(power: Power, hours: Int, take kiln: Kiln = Kiln.new()) -> Kiln {
  for _ in 0..hours * 60 { kiln.heat(power, 60) }
  kiln
}

fn Kiln.stored_joules(self) -> F64 {
  @elements * elements_capacity + @walls * walls_capacity + @load * load_capacity
}

test "a kiln with no power stays at room temperature" {
  expect after_hours(0, 1).readings() == Readings { elements: 20, walls: 20, load: 20 }
}

test "the elements heat first, and the load keeps warming after they're switched off" {
  var kiln = Kiln.new()
  for _ in 0..5 { kiln.heat(100, 60) }
  before = kiln.readings()
  expect before.elements > before.load + 50

  kiln.heat(0, 60)
  expect kiln.readings().elements < before.elements and kiln.readings().load > before.load
}

test "a cold kiln stores nearly all the energy of its first minute, and no more" {
  var kiln = Kiln.new()
  kiln.heat(50, 60)
  expect 209_900.0 < kiln.stored_joules() - Kiln.new().stored_joules() <= 210_000.0
}

test energy_drawn {
  0, 60   => 0
  0.01, 1 => 0.7
  100, 60 => 420_000
}

test "full power reaches cone 10 in a working day, and levels off above 1400 °C" {
  expect after_hours(100, 3).readings().load < 1285 < after_hours(100, 8).readings().load
  hottest = after_hours(100, 100).readings()
  expect 1400 < hottest.load < hottest.elements < 1500
}

test "a fired kiln is still too hot to open after 5 hours, and is cool in a day" {
  fired = after_hours(100, 6)
  expect after_hours(0, 5, fired).readings().load > 300
  expect 20 < after_hours(0, 24, fired).readings().load < 40
}

test "no pattern of power takes a part out of range" (
  starts_hot: Bool,
  ticks: List<(Power, TickSeconds)>,
) {
  var kiln = after_hours(100, if starts_hot { 12 } else { 0 })
  for (power, seconds) in ticks {
    kiln.heat(power, seconds)
    Readings { elements, walls, load } = kiln.readings()
    expect [elements, walls, load].all(reading => 20 <= reading < 1500)
  }
}
