// Compares the times of two jobs, which works on a slow machine too.

pub data TooSlow { what: Text, time: Duration, limit: Duration }

TooSlow is Shown {
  fn text(self) -> Text { "{@what} took {@time}, and should take under {@limit}" }
}

fn time_of<E>(job: fn() fails E) -> Duration fails E {
  start = Clock.monotonic()
  job()
  Clock.monotonic() - start
}

// Fails unless `job` takes less than `factor` times as long as `yardstick`. It gets three tries,
// since the machine may be busy.
pub fn compare<E>(what: Str, factor: Int, yardstick: fn() fails E, job: fn() fails E)
    fails TooSlow | E {
  for tries_left in reverse 0..3 {
    (limit, time) = (time_of(yardstick) * factor, time_of(job))
    Console.print("{what}: {time.ms()} ms, of {limit.ms()} allowed")
    if time < limit { return }
    if tries_left == 0 { fail TooSlow { what, time, limit } }
  }
}
