// A percentile is the least value that has its share of the weight, even if that's exactly its
// share.
import random
import reweight { Percent, Sample }
import ./helpers { indicator, weighed }

// The odd draws are a tenth likelier.
fn alternating(count: Size) -> Sample<F64> {
  weighed(List.filled_by(count, i => F64(i % 2) * 1.1.ln()))
}

test "the median of a balanced grid is the last value of its lower half" {
  sample = alternating(400)
  expect sample.percentiles([50.0, 95.0, 50.0000001], x => x).trusted() == [199.0, 379.0, 200.0]
  expect sample.percentile_interval(50.0, x => x).trusted().value == 199.0
  expect sample.percentile(50.0, x => 1000.0 * indicator(x >= 200.0)).trusted() == 0.0
  expect alternating(4000).percentiles([50.0, 95.0], x => x).trusted() == [1999.0, 3799.0]
  expect alternating(40_000).percentiles([50.0, 95.0], x => x).trusted() == [19_999.0, 37_999.0]
}

test "any weights that repeat in blocks have their percentiles at the blocks' ends" (seed: Int) {
  var rng = random.new(seed)
  block = List.filled_by(Size(2 + rng.below(4)), _ => rng.normal())
  blocks = each(100, 1000, 20_000)
  sample = weighed(List.filled_by(Size(blocks * block.size), i => block[i % block.size]))

  // A share that's short by over one part in 10^12 isn't enough.
  exact = sample.percentiles(List.filled_by(99, i => Percent(F64(i + 1))), x => x)
  over = sample.percentiles(List.filled_by(99, i => Percent(F64(i + 1) * (1.0 + 1.01e-12))), x => x)
  ends = List.filled_by(99, i => F64((i + 1) * blocks / 100 * block.size))
  expect exact.regardless() == ends.map(end => end - 1.0)
  expect over.regardless() == ends
}
