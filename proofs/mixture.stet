part of mixture

proof fn one_density_per_draw<T: Owned>(runs: [Run<T>]) {
  require every run in runs { run.log_new.size == run.draws.size }
  claim runs.flat_map(run => run.log_new).size == runs.flat_map(run => run.draws).size

  if runs.size > 0 { one_density_per_draw(runs[..runs.size - 1]) }
}
