// A thermal model of a 7 kW studio kiln, as three bodies that trade heat: the elements, the walls
// and the load. Only the elements are heated, and only the walls lose heat to the room.
import ./units { Celsius, Joules, Power, Temperature, TickSeconds }

pub const room_celsius = 20

const full_watts = 7000

// Heat capacities, in joules for each degree.
const elements_capacity = 4_000.0
const walls_capacity = 40_000.0
const load_capacity = 15_000.0

// A way for heat to flow between two bodies. Radiation takes over as the kiln begins to glow.
type HeatPath { watts_per_degree: F64, radiating_square_meters: F64 }

const elements_to_walls = HeatPath { watts_per_degree: 30.0, radiating_square_meters: 0.15 }
const elements_to_load = HeatPath { watts_per_degree: 20.0, radiating_square_meters: 0.10 }
const walls_to_load = HeatPath { watts_per_degree: 15.0, radiating_square_meters: 0.30 }
const walls_to_room = HeatPath { watts_per_degree: 3.5, radiating_square_meters: 0.004 }

const stefan_boltzmann = 5.67e-8

fn HeatPath.watts(self, from: F64, to: F64) -> F64 {
  radiated = stefan_boltzmann * (kelvin(from).powi(4) - kelvin(to).powi(4))
  @watts_per_degree * (from - to) + @radiating_square_meters * radiated
}

fn kelvin(celsius: F64) -> F64 { celsius + 273.15 }

// The temperatures, in °C.
pub type Kiln { elements: F64, walls: F64, load: F64 }

pub data Readings { elements: Temperature, walls: Temperature, load: Temperature }

pub fn Kiln.new() -> Kiln {
  room = F64(room_celsius)
  Kiln { elements: room, walls: room, load: room }
}

// The model moves a second at a time, so it's stable and gives the same result for any tick.
pub fn Kiln.heat(edit self, power: Power, seconds: TickSeconds) {
  supplied = F64(full_watts) * F64(power) / 100.0
  for _ in 0..seconds {
    into_walls = elements_to_walls.watts(@elements, @walls)
    into_load = elements_to_load.watts(@elements, @load)
    across = walls_to_load.watts(@walls, @load)
    lost = walls_to_room.watts(@walls, F64(room_celsius))

    @elements += (supplied - into_walls - into_load) / elements_capacity
    @walls += (into_walls - across - lost) / walls_capacity
    @load += (into_load + across) / load_capacity
  }
}

// What the elements draw in one tick.
pub fn energy_drawn(power: Power, seconds: TickSeconds) -> Joules {
  Joules.units(full_watts * power.units * seconds / 1000)
}

pub fn Kiln.readings(self) -> Readings {
  Readings { elements: measure(@elements), walls: measure(@walls), load: measure(@load) }
}

fn measure(celsius: F64) -> Temperature {
  rounded = Celsius.from_float(celsius, :half_even) else panic("the model's numbers are finite")
  Temperature.of(rounded) else panic("full power levels off well below 2000 °C")
}
