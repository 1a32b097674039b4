// The quantities that the controller, the schedule and the kiln pass to each other.

pub type Celsius = Decimal(3)

// What the thermocouple can read.
pub type Temperature = Celsius where 0 <= it <= 2000

pub type Percent = Decimal(2)

// A share of the elements' full power.
pub type Power = Percent where 0 <= it <= 100

pub type Joules = Decimal(1)

// The length of one tick, in seconds of kiln time.
pub type TickSeconds = Int where 1 <= it <= 60
