// What the ware in the kiln has been through in one firing.
must only panic explicitly

import ./units { Celsius, Joules, Temperature, TickSeconds }

// Heat works twice as fast for each 15 °C.
const doubling_degrees = 15.0

// A steady 60/h ramp does as much as this many seconds at the temperature that it ends on.
const ramp_seconds = 1298.0

pub type Ware {
  pub readonly time_fired: Duration,
  pub readonly peak: Temperature,
  pub readonly energy: Joules,
  // The temperature at which that ramp would have done as much, or 0 until it's more than that.
  pub readonly heatwork: Celsius,
  heat_sum: F64,
}
  claim every method { @heatwork >= old @heatwork }

pub fn Ware.new(load: Temperature) -> Ware {
  claim result.time_fired == 0s and result.peak == load and result.energy == 0
  claim result.heatwork == 0 and result.heat_sum == 0.0

  Ware { time_fired: 0s, peak: load, energy: 0, heatwork: 0, heat_sum: 0.0 }
}

// Adds a tick, whose load stands for all of its seconds.
pub fn Ware.add_tick(edit self, load: Temperature, seconds: TickSeconds, drawn: Joules) {
  claim @time_fired == old @time_fired + Duration.from_seconds(seconds)
  claim @peak == max(old @peak, load) and @energy == old @energy + drawn

  @time_fired += Duration.from_seconds(seconds)
  @peak = max(@peak, load)
  @energy = @energy.checked_add(drawn) else panic("that takes millions of years at full power")

  @heat_sum += F64(seconds) * (F64(load) / doubling_degrees).exp2()
  exact = doubling_degrees * (@heat_sum / ramp_seconds).log2()

  // Rounding down reaches a cone just when the exact figure does.
  rounded = Celsius.from_float(exact, :floor) else panic("the sum is positive and finite")

  // The sum only grows, but `log2` doesn't promise to keep its last bit in order.
  @heatwork = max(@heatwork, rounded)
}
