// When a load's cooling starts. Until it has, that's a forecast, by the rule in README.md.
import time
import zone { Zone }
import ../share/oven { Setup }
import ./load { Load }
import ./studio_clock

pub fn start_of(load: Load, setup: Setup, now: Moment, zone: Zone) -> Moment {
  load.run?.started.at else expected_start(setup.usual_start, now, zone)
}

// For this long after an oven's usual start, the technician is taken to be running late.
const lateness_limit = 6h

// The next usual start, or if the technician is running late, the next quarter of an hour. It's
// also that on the last day of the year 9999, once the calendar has no usual start left.
pub fn expected_start(usual: time.TimeOfDay, now: Moment, zone: Zone) -> Moment {
  claim result >= now

  // Other claims call this, so a panic here would be an exception to each of them.
  claim never panics

  today = studio_clock.date(now, zone)
  starts =
    [-1, 0, 1].filter_map(days => { studio_clock.moment(try today.plus_days(days), usual, zone) })

  is_running_late = starts.any(start => start < now < start + lateness_limit)
  if not is_running_late and starts.first_where(start => now <= start) is some(next) { return next }
  now.round_up(15m)
}
