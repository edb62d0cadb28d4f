// Turns a confidence level into a number of standard errors.

// A confidence level, in percent.
pub type Confidence = F64 where 0.0 < it < 100.0

// Returns z, where `level` percent of a normal distribution is within z deviations of its mean.
pub fn normal_value(level: Confidence) -> F64 {
  claim 0.0 < result <= 9.0

  // The highest level that a float can hold needs about 8.3.
  var low = 0.0, high = 9.0
  loop {
    invariant 0.0 <= low < high <= 9.0

    middle = (low + high) / 2.0
    if not (low < middle < high) { return high }
    if covers(middle, level) { high = middle } else { low = middle }
  }
}

// The smaller of the shares inside and outside is compared, since the larger is rounded more.
fn covers(z: F64, level: Confidence) -> Bool {
  x = z / 2.0.sqrt()
  if level < 50.0 { 100.0 * x.erf() >= level } else { 100.0 * x.erfc() <= 100.0 - level }
}
