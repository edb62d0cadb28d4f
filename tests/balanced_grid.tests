// A percentile is the least value that has its share of the weight, even if that's exactly its
// share.
import reweight { Sample }
import ./helpers { indicator, weighed }

// The odd draws are a tenth likelier.
fn alternating(count: Size) -> Sample<F64> {
  weighed(List.filled_by(count, i => F64(i % 2) * 1.1.ln()))
}

test "the median of a balanced grid is the last value of its lower half" {
  sample = alternating(400)
  expect sample.percentiles([50.0, 95.0, 50.0000001], x => x).trusted() == [199.0, 379.0, 200.0]
  expect sample.percentile_interval(50.0, x => x).trusted().value == 199.0
  expect sample.percentile(50.0, x => 1000.0 * indicator(x >= 200.0)).trusted() == 0.0
  expect alternating(4000).percentiles([50.0, 95.0], x => x).trusted() == [1999.0, 3799.0]
  expect alternating(40_000).percentiles([50.0, 95.0], x => x).trusted() == [19_999.0, 37_999.0]
}
