// The clock by which quotas, rounds and searches are timed. Setting the machine's clock during a
// run doesn't move it, and it never goes back between runs.
import tasks

pub type SteadyClock { started_at: Moment, started_monotonic: MonotonicTime }

// `now` has to carry on from the last run's clock, whose time is saved with the quotas.
pub fn SteadyClock.new(now: Moment) -> SteadyClock {
  SteadyClock { started_at: now, started_monotonic: Clock.monotonic() }
}

pub fn SteadyClock.now(self) -> Moment { @started_at + (Clock.monotonic() - @started_monotonic) }

// Returns false if the task is canceled.
pub fn SteadyClock.sleep_until(self, due: Moment) -> Bool {
  while @now() < due {
    if tasks.sleep(due - @now()) is not :woke { return false }
  }

  not tasks.is_canceled()
}
