data Counted { value: i8, extra: u8 }

test "percentiles agree with repeating each value as often as its weight" (
  rest: List<Counted>,
  percent: u8,
) {
  // The largest weight is a power of two, so that nothing is rounded.
  counted = rest + [Counted { value: 0, extra: 255 }]
  var repeated = List<F64>()
  for item in counted { repeated.grow_by(1 + Int(item.extra), F64(item.value)) }
  repeated.sort()
  whole = Int(percent) % 101
  rank = max((whole * repeated.size).ceil_div(100), 1)

  items = counted.map(item => Weighted { value: F64(item.value), weight: 1.0 + F64(item.extra) })
  expect percentiles(items, [F64(whole)]) == [repeated[rank - 1]]
}

test "equal weights give the ordinary percentiles, whatever their rounding" {
  count = each(100, 1000, 3000, 10_000)
  items = List.filled_by(count, i => Weighted { value: F64(count - i), weight: 1.0 / F64(count) })
  found = percentiles(items, List.filled_by(10_001, hundredths => F64(hundredths) / 100.0))
  for hundredths, value in found {
    expect value == F64(max((hundredths * count).ceil_div(10_000), 1))
  }
}

test "the ends are the least and greatest values, however small their weights" {
  items = [
    Weighted { value: 9.0, weight: 1e-300 },
    Weighted { value: 5.0, weight: 1.0 },
    Weighted { value: 1.0, weight: 1e-300 },
  ]

  expect percentiles(items, [100.0, 0.0, 50.0]) == [9.0, 1.0, 5.0]
}

test "a mean stays between its values, though the weights' total is rounded" {
  value = each(1.0, -1.0)
  weight = each(0.5 - F64.epsilon(), 0.5 + F64.epsilon())
  expect mean(List.filled(2, Weighted { value, weight })) == value
}

test "16.1 percent of 1,000 draws is 161 of them" {
  items = List.filled_by(1000, i => Weighted { value: F64(i + 1), weight: 0.001 })
  expect percentiles(items, [16.1]) == [161.0]
}
