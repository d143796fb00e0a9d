// The book's ruled lines, with the time in the margin.
import locale
import ../../share/sheet { Line, Struck }
import ./wording

pub view Ledger(children: view(), ...ol) {<ol class="ledger" ...>children()</ol>}

pub view LedgerRow(at: Moment, children: view()) {
  <li>
    <span class="margin">{locale.moment_time(at)}</span>
    <div class="writing">children()</div>
  </li>
}

// An entry's words. `children` follows them, for badges and buttons.
pub view EntryRow(line: Line, now: Moment, children: view()) {
  <LedgerRow at={line.written.at}>
    <p class="words">
      if line.struck is some(struck) {
        <del><EntryWords line={line} now={now}/></del>
        " "
        <small class="note">{strike_note(struck, line.written.at)}</small>
      } else {
        <EntryWords line={line} now={now}/>
      }
    </p>
    children()
  </LedgerRow>
}

view EntryWords(line: Line, now: Moment) {
  live piece = line.piece

  <span class="pen">"{@piece.title}, " <b>"{@piece.thickness} mm"</b></span>
  " "
  <span class="details">
    "by {line.written.name}, {@piece.footprint.name}"
    if @piece.pickup is some(pickup) { ", promised for {wording.when(pickup, now)}" }
  </span>
}

// The day is only named if it isn't the one on which the entry was written.
fn strike_note(struck: Struck, written_at: Moment) -> Text {
  is_same_day = wording.local_date(struck.at) == wording.local_date(written_at)
  day = if is_same_day { "" } else { " on {locale.moment_date(struck.at, :month_and_day)}" }
  time = "{day} at {locale.moment_time(struck.at)}"
  match struck.fate {
    :withdrawn => "struck out{time}"
    :corrected => "corrected{time}"
    :moved(oven) => "moved to {oven}{time}"
  }
}
