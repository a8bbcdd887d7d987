fn at(hour: HourNumber, celsius: Celsius) -> Reading { Reading { hour, celsius } }

fn gap(first: HourNumber, hours: Int) -> RefusedGap {
  RefusedGap { first: Hour.from_number(first), hours }
}

test "a gap of six hours is filled along a straight line" {
  series = fill(Record { first: 1, last: 8, readings: [at(1, -2), at(8, 5)] })
  expect series.temperatures
    == [at(1, -2), at(2, -1), at(3, 0), at(4, 1), at(5, 2), at(6, 3), at(7, 4), at(8, 5)]
  expect series.filled == [
    FilledGap {
      first: Hour.from_number(2),
      before: -2,
      after: 5,
      temperatures: [-1, 0, 1, 2, 3, 4],
    },
  ]
  expect series.refused == []
}

test "a gap of seven hours is refused whole" {
  readings = [at(1, -2), at(9, 5)]
  expect fill(Record { first: 1, last: 9, readings })
    == Series { temperatures: readings, refused: [gap(2, 7)] }
}

test "a falling temperature is interpolated to a thousandth of a degree" {
  series = fill(Record { first: 0, last: 3, readings: [at(0, 1), at(3, 0)] })
  expect series.filled[0].temperatures == [0.667, 0.334]
}

test "even a short gap is refused if it has no reading on one side" {
  readings = [at(2, 4), at(3, 5)]
  expect fill(Record { first: 0, last: 4, readings })
    == Series { temperatures: readings, refused: [gap(0, 2), gap(4, 1)] }
}

test "a record with no readings is one gap" {
  expect fill(Record { first: 5, last: 7, readings: [] }) == Series { refused: [gap(5, 3)] }
}

test "a filled gap is listed whole if any of its hours is inside, and only those count" {
  series = fill(Record { first: 0, last: 6, readings: [at(0, 0), at(1, 1), at(5, 5), at(6, 6)] })
  expect series.within(0, 1) == Series { temperatures: [at(0, 0), at(1, 1)] }
  expect series.within(1, 2) == Series { temperatures: [at(1, 1), at(2, 2)], filled: series.filled }
  expect series.within(4, 5) == Series { temperatures: [at(4, 4), at(5, 5)], filled: series.filled }
  expect series.within(5, 6) == Series { temperatures: [at(5, 5), at(6, 6)] }
}

test "cutting a long gap doesn't make it short" {
  series = fill(Record { first: 1, last: 9, readings: [at(1, -2), at(9, 5)] })
  expect series.within(1, 3) == Series { temperatures: [at(1, -2)], refused: [gap(2, 2)] }
  expect series.within(8, 9) == Series { temperatures: [at(9, 5)], refused: [gap(8, 1)] }
}

test "hours outside the record are refused, in one gap with any blank rows beside them" {
  readings = [at(2, 4), at(3, 5)]
  series = fill(Record { first: each(1, 2), last: each(3, 4), readings })
  expect series.within(0, 5) == Series { temperatures: readings, refused: [gap(0, 2), gap(4, 2)] }
  expect series.within(7, 9) == Series { refused: [gap(7, 3)] }
}
