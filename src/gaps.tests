fn at(hour: HourNumber, celsius: Celsius) -> Reading { Reading { hour, celsius } }

fn gap(first: HourNumber, hours: Int) -> RefusedGap {
  RefusedGap { first: Hour.from_number(first), hours }
}

test "a gap of six hours is filled along a straight line" {
  series = fill(Record { first: 1, last: 8, readings: [at(1, -2), at(8, 5)] })
  expect series.temperatures
    == [at(1, -2), at(2, -1), at(3, 0), at(4, 1), at(5, 2), at(6, 3), at(7, 4), at(8, 5)]
  expect series.filled == [
    FilledGap {
      first: Hour.from_number(2),
      before: -2,
      after: 5,
      temperatures: [-1, 0, 1, 2, 3, 4],
    },
  ]
  expect series.refused == []
}

test "a gap of seven hours is refused whole" {
  readings = [at(1, -2), at(9, 5)]
  expect fill(Record { first: 1, last: 9, readings })
    == Series { temperatures: readings, refused: [gap(2, 7)] }
}

test "a falling temperature is interpolated to a thousandth of a degree" {
  series = fill(Record { first: 0, last: 3, readings: [at(0, 1), at(3, 0)] })
  expect series.filled[0].temperatures == [0.667, 0.334]
}

test "even a short gap is refused if it has no reading on one side" {
  readings = [at(2, 4), at(3, 5)]
  expect fill(Record { first: 0, last: 4, readings })
    == Series { temperatures: readings, refused: [gap(0, 2), gap(4, 1)] }
}

test "a record with no readings is one gap" {
  expect fill(Record { first: 5, last: 7, readings: [] }) == Series { refused: [gap(5, 3)] }
}
