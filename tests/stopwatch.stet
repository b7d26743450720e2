// Times jobs, for the scripts in test/.

// Panics if `job` takes longer than the limit.
pub fn expect_under<E>(name: Str, limit: Duration, job: fn() fails E) fails E {
  elapsed = time_of(job)
  if elapsed > limit { panic("{name} took {elapsed}") }
}

// How long to keep trying a job that seems too slow.
pub type Patience = a_minute | rounds(fewest: Int, most: Int)

// Panics if `job` takes over `factor` times as long as `base`, so it doesn't depend on the
// machine's speed. A busy machine only makes a run slower, so this goes by the best times so far,
// and tries again.
pub fn expect_within<E>(
  name: Str,
  factor: Int,
  base: fn() fails E,
  job: fn() fails E,
  patience: Patience = :a_minute,
) fails E {
  start = Clock.monotonic()
  var base_time = F64.infinity(), job_time = F64.infinity(), rounds = 0
  loop {
    base_time = min(base_time, time_of(base).float_seconds())
    job_time = min(job_time, time_of(job).float_seconds())
    rounds += 1
    is_quick = job_time <= F64(factor) * base_time
    is_done = match patience {
      :a_minute => is_quick or Clock.monotonic() - start > 1m
      :rounds(fewest, most) => (is_quick and rounds >= fewest) or rounds >= most
    }

    if is_done { break }
  }

  Log.line("{name}: {(job_time / base_time).to_fixed(1)} times as long, and {factor} is allowed")
  if job_time > F64(factor) * base_time { panic("that's too slow") }
}

fn time_of<E>(job: fn() fails E) -> Duration fails E {
  start = Clock.monotonic()
  job()
  Clock.monotonic() - start
}
