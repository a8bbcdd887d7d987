// The quantities that the rest of the library works in.

pub type Degrees = Decimal(3)

// An air temperature. The range holds every one that has been measured on Earth, so a number
// outside it comes from a broken sensor or another unit.
pub type Celsius = Degrees where -90 <= it <= 60
