// The end of a wait that's spent in several rounds.
pub type Deadline { began: MonotonicTime, wait: Duration }

pub fn Deadline.after(wait: Duration) -> Deadline { Deadline { began: Clock.monotonic(), wait } }

// It's negative once the deadline has passed.
pub fn Deadline.time_left(self) -> Duration { @wait - (Clock.monotonic() - @began) }
