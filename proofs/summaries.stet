part of summaries

pub proof fn percentiles_are_in_order(ranking: Ranking, lower: Percent, higher: Percent) {
  require ranking.is_ordered(), lower <= higher
  claim if ranking.percentile(lower) returns low and ranking.percentile(higher) returns high {
    low <= high
  }

  spec totals = ranking.totals
  spec last = totals.size - 1
  prove lower * enough <= higher * enough
  prove every i in 0..last {
    every j in 0..=i {
      if totals[i] * 100.0 / totals[last] < lower * enough {
        totals[j] * 100.0 / totals[last] < higher * enough
      }
    }
  } by {
    shares_are_in_order(totals[j], totals[i], totals[last], lower * enough)
  }
}

proof fn shares_are_in_order(a: F64, b: F64, total: F64, percent: F64) {
  require 0.0 <= a <= b <= total, b * 100.0 / total < percent
  claim a * 100.0 / total < percent

  prove 0.0 <= a * 100.0 <= b * 100.0
}
