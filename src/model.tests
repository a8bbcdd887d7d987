import ./units { Degrees }

fn portions_after(temperatures: [Celsius]) -> F64 {
  var model = Model.new()
  for celsius in temperatures { model.add_hour(celsius) }
  model.portions
}

fn steady(celsius: Celsius, hours: Size) -> List<Celsius> { List.filled(hours, celsius) }

// Returns the portions from 30 days that each have 16 hours at 6 °C and 8 at `afternoon`.
fn month_with_afternoons(afternoon: Celsius) -> F64 {
  portions_after(List.filled_by(720, hour => if hour % 24 < 16 { Celsius(6) } else { afternoon }))
}

// The exact totals here come from a separate calculation of the published equations.
test "a month at a steady temperature gives the model's totals" {
  expect portions_after(steady(-5, 720)).is_near(0.0011891277278634, 1e-9)
  expect portions_after(steady(0, 720)).is_near(3.3327551946802774, 1e-9)
  expect portions_after(steady(2, 720)).is_near(18.758689000510255, 1e-9)
  expect portions_after(steady(6, 720)).is_near(24.432564407894958, 1e-9)
  expect portions_after(steady(12, 720)).is_near(18.00111161200028, 1e-9)
  expect portions_after(steady(14, 720)) == 0.0
}

test "warm afternoons undo the night's chill" {
  expect month_with_afternoons(15).is_near(21.39767141736488, 1e-9)
  expect month_with_afternoons(20).is_near(14.644474865071313, 1e-9)
  expect month_with_afternoons(24) == 0.0
}

test "the first portion takes 29 hours at 6 °C" {
  expect portions_after(steady(6, 28)) == 0.0
  expect portions_after(steady(6, 29)).is_near(1.0, 0.05)
}

test "heat can't undo a banked portion" {
  expect portions_after(steady(6, 29) + steady(40, 100)) == portions_after(steady(6, 29))
}

test "an interruption loses the first stage" {
  var model = Model.new()
  for _ in 0..28 { model.add_hour(6) }
  model.interrupt()
  for _ in 0..28 { model.add_hour(6) }
  expect model.portions == 0.0
}

// The prover can't follow `exp`, so this tries the run-time checks on every possible temperature.
test "every temperature keeps the first stage in range" {
  // The precursor moves toward an equilibrium, which is highest at -90 °C, and just under this.
  ceiling = 3e7
  for units in -90_000..=60_000 {
    for precursor in [0.0, 1.0, ceiling] {
      var model = Model { precursor }
      model.add_hour(Degrees.units(units))
      expect 0.0 <= model.precursor <= ceiling
    }
  }
}
