// The times that the manager sends, for a new load, a hold or an overrun. Each must lie ahead.
import error
import json { Json }

const max_days_ahead = 3_650

pub fn check(field: Literal, time: Moment, now: Moment) {
  error.check(
    now < time <= now + max_days_ahead * 24h,
    "{field} must be in the future, and within {max_days_ahead} days",
  )
}

// The body of a hold or an overrun. `until` is checked inside the change, so that a retry gets the
// first reply even once it has passed.
pub data Report is Json { until: Moment }
