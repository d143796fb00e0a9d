// Dates and times as the clock on the studio's wall shows them.
import time
import zone { LocalTime, Zone }

pub fn date(now: Moment, zone: Zone) -> time.Date { zone.to_local(now).date }

// When the clocks change, a time that they repeat is taken the first time, and one that they skip
// moves forward.
pub fn moment(day: time.Date, of_day: time.TimeOfDay, zone: Zone) -> Moment {
  match zone.to_moment(LocalTime { date: day, time: of_day }) {
    :unique(at) | :ambiguous(at, _) | :skipped(_, at) => at
  }
}
