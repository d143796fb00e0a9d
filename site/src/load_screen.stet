// One load's page of the book, with every entry that has been written for it.
import widgets/dialog
import ../../share/sheet { EntryId, Line, NotesSoFar, Sheet, is_late }
import ../../share/stamp
import ../../src/account
import ../../src/entries
import ../../src/sheets
import ./cooling_curve { CoolingCurve }
import ./layout { Shell }
import ./ledger { EntryRow, Ledger, LedgerRow }
import ./load_facts { CycleSetter, LatePickups, Opening, Stamped }
import ./note_forms { Begun, NoteButtons, NoteDialog, Subject }
import ./note_words { NotesBeneath }
import ./run_buttons { RunButton }
import ./shelf { Shelf }
import ./take_out { TakeOut }
import ./wording

view LoadScreen(id: Text) at "/loads/{id}" in Shell {
  live page = await Server.sheets.one(id)
  live is_technician = await Server.account.is_technician()
  live sheet = @page.sheet
  var begun: Begun? = none

  <title>"{@sheet.oven}, load {@sheet.number}"</title>
  <header>
    <div class="row title">
      <h1>"{@sheet.oven}, load {@sheet.number}"</h1>
      <Stamped stamp={stamp.of_stage(@sheet.stage)}/>
    </div>
    if @is_technician { <RunButton sheet={@sheet} now={@page.now}/> }
    if @sheet.stage is :loading {
      <a class="button primary" href="/log?load={id}">"Log a piece here"</a>
    }
  </header>
  <div class="spread">
    <Entries sheet={@sheet} now={@page.now} begun={edit @begun}/>
    <Facts sheet={@sheet} now={@page.now}/>
  </div>
  <NoteDialog begun={edit @begun} now={@page.now}/>
}

view Entries(sheet: Sheet, now: Moment, edit begun: Begun?) {
  live today = wording.local_date(now)

  if sheet.lines.is_empty() {
    <p class="card empty">"Nothing has been logged for this load yet."</p>
  } else {
    <Ledger aria-label="Entries">
      for line in sheet.lines {
        <EntryRow line={line} page_day={@today} now={now}>
          if line.struck is none { <Remarks sheet={sheet} line={line}/> }
          if line.may_correct() { <OwnButtons load_id={sheet.id} line={line}/> }
          <TakeOut sheet={sheet} line={line}/>
          <NotesBeneath notes={line.notes} now={now}/>
          <NoteButtons subject={subject_of(sheet, line)} kinds={line.may_note} begun={edit @begun}/>
        </EntryRow>
      }
      if sheet.started is some(started) {
        <LedgerRow at={started.at} page_day={@today}>
          <b>"{started.name} started the cooling, which closed this page."</b>
        </LedgerRow>
      }
      if sheet.opened is some(opened) {
        <LedgerRow at={opened.at} page_day={@today}>
          <b>"{opened.name} opened the oven."</b>
        </LedgerRow>
      }
    </Ledger>
  }
}

fn subject_of(sheet: Sheet, line: Line) -> Subject {
  id = EntryId { load_id: sheet.id, position: line.position }
  Subject {
    seen: NotesSoFar { id, count: line.notes.size },
    name: wording.whose(line),
    ready_at: sheet.schedule?.ready_at,
  }
}

view Remarks(sheet: Sheet, line: Line) {
  if sheet.thickest()?.position == line.position {
    <span class="badge warning">"Sets the cycle"</span>
  }
  if sheet.schedule is some(schedule) and is_late(line.promise, schedule.ready_at) {
    <span class="badge danger">"Late for pickup"</span>
  }
  if stamp.of_place(line.place) is some(own) { <Stamped stamp={own}/> }
}

view OwnButtons(load_id: Text, line: Line) {
  live title = line.piece.title

  <a href="/loads/{load_id}/entries/{line.position}" aria-label="Correct {@title}">"Correct"</a>
  <button
    class="link"
    aria-label="Strike out {@title}"
    on.click={
      detail =
        "Do this if it isn't in the oven any more. Its words will stay on the page, struck through."
      if await dialog.confirm(
        "Strike out {@title}?",
        detail: detail,
        accept: "Strike out",
        is_destructive: true,
      ) {
        await Server.entries.strike_out(EntryId { load_id, position: line.position })
      }
    }
  >
    "Strike out"
  </button>
}

view Facts(sheet: Sheet, now: Moment) {
  <aside class="card stack">
    <Opening sheet={sheet} now={now}/>
    <Shelf sheet={sheet}/>
    <CycleSetter sheet={sheet}/>
    <LatePickups sheet={sheet} now={now}/>
    if sheet.schedule is some(schedule) {
      elapsed = if sheet.stage is :cooling { some(max(0s, now - sheet.starts_at)) } else { none }
      <CoolingCurve cycle={schedule.cycle} elapsed={elapsed}/>
    }
  </aside>
}
