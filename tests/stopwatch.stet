// Compares the times of two jobs, for scripts that mustn't depend on the machine's speed.

// Panics if `job` takes over `factor` times as long as `base`. A busy machine only makes a run
// slower, so this goes by the best times so far, and tries again for up to a minute.
pub fn expect_within<E>(name: Str, factor: Int, base: fn() fails E, job: fn() fails E) fails E {
  start = Clock.monotonic()
  var base_time = F64.infinity(), job_time = F64.infinity()
  loop {
    base_time = min(base_time, seconds_for(base))
    job_time = min(job_time, seconds_for(job))
    if job_time <= F64(factor) * base_time or Clock.monotonic() - start > 1m { break }
  }

  Log.line("{name}: {(job_time / base_time).to_fixed(1)} times as long, and {factor} is allowed")
  if job_time > F64(factor) * base_time { panic("that's too slow") }
}

fn seconds_for<E>(job: fn() fails E) -> F64 fails E {
  start = Clock.monotonic()
  job()
  (Clock.monotonic() - start).float_seconds()
}
