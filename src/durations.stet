// The lengths of time that the options set, and that the stages wait for.

pub type SliceDuration = Duration where it >= 1ms, "has to be at least 1ms"

pub type Delay = Duration where it >= 0s, "can't be negative"

pub fn time_until(deadline: MonotonicTime) -> Duration { max(deadline - Clock.monotonic(), 0s) }
