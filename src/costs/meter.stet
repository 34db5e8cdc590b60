// Measures what the process has used.

import unix

// Processor time is added up over the cores, and other programs hardly affect it.
pub data Time { elapsed: Duration, processor: Duration }

// Returns the average of some runs. Other threads' processor time is only counted every few
// milliseconds, so together the runs should take much longer than that.
pub fn time<E>(runs: Int, work: fn() fails E) -> Time fails E {
  (start, before) = (Clock.monotonic(), processor_time())
  for _ in 0..runs { work() }
  Time {
    elapsed: (Clock.monotonic() - start) / runs,
    processor: (processor_time() - before) / runs,
  }
}

pub fn best(times: [Time]) -> Time {
  times.min_by(each => each.processor) else panic("something was timed")
}

Time is Shown {
  fn text(self) -> LogLine {
    "{@elapsed.round_up(100us)} ({@processor.round_up(100us)} of processor time)"
  }
}

fn processor_time() -> Duration {
  :ok(user, system, _) = Process.resource_usage() else panic("can't read the process's usage")
  1us * (user + system)
}

pub fn peak_megabytes() -> Int {
  :ok(_, _, bytes) = Process.resource_usage() else panic("can't read the process's usage")
  bytes / 1_000_000
}
