// Times calls, for the benchmarks and the checks of speed.

pub fn time_of<E>(job: fn() fails E) -> Duration fails E {
  start = Clock.monotonic()
  job()
  Clock.monotonic() - start
}

pub data Times { count: Int, total: Duration, slowest: Duration }

// Calls `job` with each number below `count`.
pub fn times_of<E>(count: Int, job: fn(Int) fails E) -> Times fails E {
  var total = 0s, slowest = 0s
  for number in 0..count {
    time = time_of(() => job(number))
    (total, slowest) = (total + time, max(slowest, time))
  }

  Times { count, total, slowest }
}

// A Duration has only whole microseconds, which is too coarse for the mean of quick calls.
pub fn mean_micros(total: Duration, count: Int) -> F64 { F64(total.micros()) / F64(count) }

pub fn Times.mean_micros(self) -> F64 { mean_micros(@total, @count) }

pub data TooSlow { what: Text, time: Duration, limit: Duration }

TooSlow is Shown {
  fn text(self) -> Text { "{@what} took {@time}, and should take under {@limit}" }
}

// Fails unless `job` takes less than `factor` times as long as `yardstick`, which works on a slow
// machine too. It gets three tries, since the machine may be busy.
pub fn compare<E>(what: Str, factor: Int, yardstick: fn() fails E, job: fn() fails E)
    fails TooSlow | E {
  for tries_left in reverse 0..3 {
    (limit, time) = (time_of(yardstick) * factor, time_of(job))
    Console.print("{what}: {time.ms()} ms, of {limit.ms()} allowed")
    if time < limit { return }
    if tries_left == 0 { fail TooSlow { what, time, limit } }
  }
}
