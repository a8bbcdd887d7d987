// The two-stage dynamic model of Fishman, Erez and Couvillon (1987), in steps of one hour.
//
// In the first stage, cold builds up a precursor and warmth destroys it. In the second, once
// there's a whole unit of precursor, a share of it is banked as chill portions, which nothing can
// undo.

import ./units { Celsius }

// The published constants, whose usual names are A0, E0, A1, E1, slope and Tf.
const formation_rate = 1.395e5
const formation_energy = 4153.5
const destruction_rate = 2.567e18
const destruction_energy = 12888.8
const transition_slope = 1.6
const transition_kelvin = 277.0

// The constants were fitted with 273, so 273.15 would give totals that differ from published ones.
const freezing_kelvin = 273.0

type Share = F64 where 0.0 <= it <= 1.0

pub type Model { precursor: F64 = 0.0, pub readonly portions: F64 = 0.0 }
  claim @portions >= 0.0
  // **Never decreases.**
  claim every method { @portions >= old @portions }

pub fn Model.new() -> Model { Model {} }

// Runs the model for one hour at this temperature.
pub fn Model.add_hour(edit self, celsius: Celsius) {
  kelvin = F64(celsius.units) / 1000.0 + freezing_kelvin
  @precursor = precursor_after_hour(@precursor, kelvin)
  if @precursor >= 1.0 { @bank(banked_share(kelvin)) }
}

// Forgets the first stage, after hours whose temperatures aren't known.
pub fn Model.interrupt(edit self) {
  claim @portions == old @portions

  @precursor = 0.0
}

fn Model.bank(edit self, share: Share) {
  require @precursor >= 1.0, @precursor.is_finite()

  banked = @precursor * share
  @precursor -= banked
  @portions += banked
}

fn precursor_after_hour(precursor: F64, kelvin: F64) -> F64 {
  formation = formation_rate * (-formation_energy / kelvin).exp()
  destruction = destruction_rate * (-destruction_energy / kelvin).exp()
  equilibrium = formation / destruction
  equilibrium - (equilibrium - precursor) * (-destruction).exp()
}

// Returns how much of the precursor is banked: nearly all of it above 6 °C, and little below 2 °C.
fn banked_share(kelvin: F64) -> Share {
  odds = (transition_slope * transition_kelvin * (kelvin - transition_kelvin) / kelvin).exp()
  odds / (1.0 + odds)
}
