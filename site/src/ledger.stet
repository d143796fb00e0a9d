// The book's ruled lines, with the time in the margin.
import locale
import time
import ../../share/sheet { Line, Struck }
import ../../share/units
import ./wording

pub view Ledger(children: view(), ...ol) {<ol class="ledger" ...>children()</ol>}

// The margin also has the date, if that isn't `page_day`.
pub view LedgerRow(at: Moment, page_day: time.Date, children: view()) {
  <li>
    <span class="margin">
      {wording.clock(at)}
      if wording.local_date(at) != page_day {
        <small>{locale.moment_date(at, :month_and_day)}</small>
      }
    </span>
    <div class="writing">children()</div>
  </li>
}

// An entry's words. `children` follows them, for badges and buttons.
pub view EntryRow(line: Line, page_day: time.Date, now: Moment, children: view()) {
  <LedgerRow at={line.written.at} page_day={page_day}>
    <p class="words">
      if line.struck is some(struck) {
        <del><EntryWords line={line} now={now}/></del>
        " "
        <small class="note">{strike_note(struck, line.written.at)}</small>
      } else {
        <EntryWords line={line} now={now}/>
      }
    </p>
    children()
  </LedgerRow>
}

view EntryWords(line: Line, now: Moment) {
  live piece = line.piece

  <span class="pen">
    <bdi>{@piece.title}</bdi> ", " <b>"{units.mm(@piece.thickness.nearest_mm())}"</b>
    if @piece.thickness.remark() is some(typed) { " ({wording.reading(typed)})" }
  </span>
  " "
  <span class="details">
    "by {line.written.name}, {@piece.footprint.name}"
    if @piece.pickup is some(pickup) { ", promised for {wording.when(pickup, now)}" }
  </span>
}

// The day is only named if it isn't the one on which the entry was written.
fn strike_note(struck: Struck, written_at: Moment) -> Text {
  is_same_day = wording.local_date(struck.at) == wording.local_date(written_at)
  day = if is_same_day { "" } else { " on {locale.moment_date(struck.at, :month_and_day)}" }
  when = "{day} at {wording.clock(struck.at)}"
  match struck.fate {
    :withdrawn => "struck out{when}"
    :corrected => "corrected{when}"
    :moved(oven) => "moved to {oven}{when}"
    :taken_out(by, why) => "taken out by {by}{when}: {why}"
  }
}
