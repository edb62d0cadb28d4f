test "each position is picked within two of its share" (rest: List<u8>, count: u8, seed: Int) {
  weights = (rest + [1, 0]).map(weight => F64(weight))
  picks = pick(weights, Int(count), seed)
  expect picks.size == Int(count)
  total = F64(rest.sum(weight => Int(weight)) + 1)
  for at, weight in weights {
    times = picks.count(picked => picked == at)
    expect (F64(times) - F64(count) * weight / total).abs() < 2.0
    expect weight > 0.0 or times == 0
  }
}

test "over many seeds, even the first pick follows the weights" {
  weights: List<F64> = [0.1, 0.0, 0.6, 0.3]
  count = each(1, 7)
  firsts = List.filled_by(4000, seed => pick(weights, count, seed)[0])
  for at, weight in weights {
    expect (F64(firsts.count(first => first == at)) / 4000.0).is_near(weight, 0.025)
  }
}

test "two interleaved chains are both picked from" {
  picks = pick(List.filled(1000, 0.001), 500, 1)
  expect 200 < picks.count(at => at % 2 == 0) < 300
}
