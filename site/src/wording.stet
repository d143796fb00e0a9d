// Phrases that several screens use, so that they all say a thing the same way.
import locale
import time
import unicode
import ../../share/cycles { Cycle }
import ../../share/sheet { Line }
import ../../share/units

// As in "tomorrow at 10:00 AM".
pub fn when(at: Moment, now: Moment) -> Text { "{day(at, now)} at {clock(at)}" }

// As in "10:00 AM", which is kept on one line.
pub fn clock(at: Moment) -> Text { locale.moment_time(at).replace(" ", "\u{a0}") }

// A weekday's name is only used for the days ahead, where it can't be taken for last week's.
pub fn day(at: Moment, now: Moment) -> Text {
  (date, today) = (local_date(at), local_date(now))
  match time.days_between(today, date) {
    -1 => "yesterday"
    0 => "today"
    1 => "tomorrow"
    2..=6 => locale.date(date, :weekday)
    else => locale.date(date, if date.year == today.year { :month_and_day } else { :medium })
  }
}

pub fn local_date(at: Moment) -> time.Date { locale.local_date(at) else time.date(at) }

// As in "Priya Nair's Seafoam vase", or "your Seafoam vase".
pub fn whose(line: Line) -> Text { owned(line.piece.title, line.written.name, line.is_mine) }

pub fn owned(title: Str, blower: Str, is_mine: Bool) -> Text {
  owner = if is_mine { "your" } else { "{blower}'s" }
  "{owner} {title}"
}

// As in "Ann's Tumbler, promised for tomorrow at 3:00 AM", or none if it hasn't been promised.
pub fn promise(line: Line, now: Moment) -> Text? {
  "{whose(line)}, promised for {when(try line.promise, now)}"
}

// As in "1 1/4 in", which is kept on one line.
pub fn reading(typed: Str) -> Text { unicode.words(typed).list().join("\u{a0}") }

// As in "cycle C, 16 h".
pub fn cycle(cycle: Cycle) -> Text { "cycle {cycle.label}, {units.hours(cycle.hours())}" }

// As in "5 h 20 min". Part of a minute counts as a whole one.
pub fn length(duration: Duration) -> Text {
  all_minutes = duration.round_up(1m) / 1m
  (hours, minutes) = (all_minutes / 60, all_minutes % 60)
  if hours == 0 {
    units.minutes(minutes)
  } else if minutes == 0 {
    units.hours(hours)
  } else {
    "{units.hours(hours)} {units.minutes(minutes)}"
  }
}

expect [20m, 1h, 30h + 61s].map(length) == ["20\u{a0}min", "1\u{a0}h", "30\u{a0}h 2\u{a0}min"]
