test "a steady 60/h ramp has the heatwork of the temperature that it ends on" {
  end = each(586, 998, 1285)
  var ware = Ware.new(20)
  for second in 20 * 60..=end * 60 { ware.add_tick(Celsius(second).div(60, :half_up), 1, 0) }
  expect (ware.heatwork - Celsius(end)).abs() < 0.02
}

test "twice the time at one temperature is worth 15 °C" {
  var ware = Ware.new(20)
  for expected in [1200, 1215] {
    for _ in 0..22 { ware.add_tick(1200, 59, 0) }
    expect ware.heatwork == Celsius(expected)
  }
}

test "the heatwork follows its formula for any ticks" (ticks: List<(Temperature, TickSeconds)>) {
  var ware = Ware.new(20), sum = 0.0
  for (load, seconds) in ticks {
    ware.add_tick(load, seconds, 0)
    sum += F64(seconds) * F64(2).pow(F64(load) / 15.0)
    expected = max(0.0, 15.0 * (sum / 1298.0).ln() / F64(2).ln())
    expect -1e-9 <= expected - F64(ware.heatwork) <= 0.001 + 1e-9
  }
}
