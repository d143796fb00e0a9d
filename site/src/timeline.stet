// A drawing of the days ahead: a bar for the time that each oven is shut, and a mark for each
// promised pickup. The ovens' cards say all of it in words too.
import locale
import time
import ../../share/sheet { Schedule, Sheet, is_late }
import ./wording

// The whole days that are drawn, from today until the last oven opens.
data Span { days: List<time.Date>, start: Moment, end: Moment }

fn span_for(sheets: [Sheet], now: Moment) -> Span {
  last_opening = sheets.filter_map(sheet => sheet.schedule?.ready_at).max() else now
  (today, last_day) = (wording.local_date(now), wording.local_date(max(last_opening, now + 24h)))
  Span {
    days: today.through(last_day),
    start: midnight(today),
    end: midnight(last_day.plus_days(1) else last_day),
  }
}

fn midnight(day: time.Date) -> Moment {
  locale.moment_at(day, time.TimeOfDay.from_ms_since_midnight(0)) else day.start_of_day()
}

// How far across the drawing a moment is, in percent. One from before today is at its edge.
fn Span.across(self, at: Moment) -> F64 {
  elapsed = max(at, @start) - @start
  (100.0 * elapsed.float_seconds() / (@end - @start).float_seconds()).round_to(1)
}

pub view Timeline(sheets: [Sheet], now: Moment) {
  live span = span_for(sheets, now)

  <figure class="card timeline">
    <figcaption>
      <h2>"The days ahead"</h2>
      <Key label="not started">
        <rect class="forecast" x="1" y="2" width="14" height="12" rx="4"/>
      </Key>
      <Key label="cooling"><rect class="shut" x="1" y="2" width="14" height="12" rx="4"/></Key>
      <Key label="pickup"><circle class="pickup" cx="8" cy="8" r="5"/></Key>
      <Key label="late pickup"><circle class="late" cx="8" cy="8" r="6"/></Key>
      <Key label="now"><line class="now" x1="8" x2="8" y1="0" y2="16"/></Key>
    </figcaption>
    <div class="lanes" aria-hidden="true">
      <span></span>
      <svg class="lane">
        for day in @span.days {
          <text class="day" x="{@span.across(midnight(day))}%" dx="5" y="70%">
            {locale.date(day, :short_weekday)}
          </text>
        }
      </svg>
      for sheet in sheets {
        <span class="name">{sheet.oven}</span>
        <svg class="lane">
          for day in @span.days {
            <Upright class="midnight" x={@span.across(midnight(day))}/>
          }
          if sheet.schedule is some(schedule) {
            <Cooling sheet={sheet} schedule={schedule} span={@span} now={now}/>
          }
          <Upright class="now" x={@span.across(now)}/>
        </svg>
      }
    </div>
  </figure>
}

view Key(label: Str, children: view()) {
  <span class="key"><svg width="16" height="16" aria-hidden="true">children()</svg>{label}</span>
}

view Upright(x: F64, ...line) {<line x1="{x}%" x2="{x}%" y1="0" y2="100%" .../>}

view Cooling(sheet: Sheet, schedule: Schedule, span: Span, now: Moment) {
  live left = span.across(sheet.starts_at)
  live width = (span.across(schedule.ready_at) - @left).round_to(1)

  <rect
    class={if sheet.stage is :loading { "forecast" } else { "shut" }}
    x="{@left}%"
    y="25%"
    width="{@width}%"
    height="50%"
    rx="5"
    data-tip="Opens {wording.when(schedule.ready_at, now)}"
  />
  for line in sheet.standing() {
    pickup = line.promise else continue
    if pickup >= span.end { continue }
    is_missed = is_late(pickup, schedule.ready_at)
    <circle
      class={if is_missed { "late" } else { "pickup" }}
      cx="{span.across(pickup)}%"
      cy="50%"
      r={if is_missed { 6 } else { 5 }}
      data-tip={wording.promise(line, now)}
    />
  }
}
