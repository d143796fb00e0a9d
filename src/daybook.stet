// The book read by the day: all that was written on one date, in every oven.
import calls
import time
import server/backend { Now, ServerZone, User }
import ../share/sheet { Line, Sheet, Signed, SignedNote }
import ./access
import ./sheets
import ./state { State }
import ./studio_clock

pub type Happening =
  | logged(Line)
  | started(Signed)
  | opened(Signed)
  | noted(title: Text, blower: Text, note: SignedNote)

pub data Event { key id: Text, at: Moment, load_id: Text, oven: Text, what: Happening }

pub data Page { now: Moment, today: time.Date, day: time.Date, events: List<Event> }

// With no `day`, this gives today's page.
export query page(user: User, db: State, now: Now, zone: ServerZone, day: time.Date?) -> Page {
  today = studio_clock.date(now, zone)
  shown_day = day else today
  next_day = shown_day.plus_days(1) else fail calls.not_found("The book has no such day.")
  (start, end) = (zone.start_of_day(shown_day), zone.start_of_day(next_day))

  var events = List<Event>()
  for id in access.loads_written_in(db, user, start, end) {
    events += events_of(sheets.sheet_of(db, user, id, now, zone))
  }

  events.retain(event => start <= event.at < end)
  events.sort_by(event => event.at)
  Page { now: now.round_down(1m), today, day: shown_day, events }
}

fn events_of(sheet: Sheet) -> List<Event> {
  var events =
    sheet.lines.map(line => event(sheet, "{line.position}", line.written.at, :logged(line)))
  if sheet.started is some(by) { events.push(event(sheet, "started", by.at, :started(by))) }
  if sheet.opened is some(by) { events.push(event(sheet, "opened", by.at, :opened(by))) }
  for line in sheet.lines {
    for i, note in line.notes {
      what = Happening.noted(line.piece.title, line.written.name, note)
      events.push(event(sheet, "{line.position} note {i}", note.written.at, what))
    }
  }

  events
}

fn event(sheet: Sheet, name: Str, at: Moment, what: Happening) -> Event {
  Event { id: "{sheet.id} {name}", at, load_id: sheet.id, oven: sheet.oven, what }
}
