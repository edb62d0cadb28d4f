import math
import system { FakeLog, FakeStdout }

test "reweighting gives what simulating again would" {
  quiet = simulate_days(4.0, 1)
  sample = reweight.from_run(quiet, log_densities(quiet, 4.0), log_densities(quiet, 4.5))
  again = simulate_days(4.5, 9)
  direct = math.sum_of(again, day => day.longest_wait_minutes) / F64(again.size)
  expect sample.mean(day => day.longest_wait_minutes).trusted().is_near(direct, 2.0)
}

test "a busy day is out of reach until a second run is added" {
  var stdout = FakeStdout.new()
  code = with Console = edit stdout, Log = FakeLog.new() { main() }
  expect code == 0
  printed = stdout.out.utf8_lossy()
  expect printed.contains("7 patients an hour, from a run at 4\n  can't say")
  expect printed.contains("from runs at 4 and 8\n  longest wait: mean 237 min")
}

test "the change in the wait is shown with its interval" {
  var stdout = FakeStdout.new()
  _ = with Console = edit stdout, Log = FakeLog.new() { main() }
  printed = stdout.out.utf8_lossy()
  expect printed.contains("from 4 an hour: can't say: no draw shows how far off")
  expect printed.contains("from 4 an hour: 16.4 min, 95% interval 15.0 to 17.7\n")
  expect printed.contains("from 4 an hour: 161.0 min, 95% interval 158.3 to 163.6\n")
}
