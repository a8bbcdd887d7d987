// Hours 10 to 16, of which 10, 13 and 16 are missing.
const hourly: List<Total> = [
  Total { hour: 11, portions: 0.0 },
  Total { hour: 12, portions: 1.0 },
  Total { hour: 14, portions: 1.0 },
  Total { hour: 15, portions: 2.0 },
]

test "a requirement is met at the first hour that reaches it, with no rounding" {
  expect judge(each(5e-324, 1.0), hourly, 10, 16) == :met(Hour.from_number(12), 1)
  expect judge(each(1.0 + F64.epsilon(), 2.0), hourly, 10, 16) == :met(Hour.from_number(15), 2)
  expect judge(2.0 + 2.0 * F64.epsilon(), hourly, 10, 16) == :unsure(2.0 * F64.epsilon(), 3)
}

test "one missing hour turns short into unsure" {
  expect judge(1.5, hourly[..2], 11, 12) == :short(0.5)
  expect judge(1.5, hourly[..2], 10, 12) == :unsure(0.5, 1)
  expect judge(1.5, hourly[..2], 11, 13) == :unsure(0.5, 1)
}
