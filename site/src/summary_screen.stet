// The first screen: how full each oven is, whose piece sets its cycle, and when it can be opened.
import icons { Icon }
import locale
import widgets/dialog
import ../../share/sheet { Sheet }
import ../../share/stamp
import ../../src/account
import ../../src/sample_day
import ../../src/sheets
import ./layout { Shell }
import ./load_facts { CycleSetter, LatePickups, Opening, Stamped }
import ./run_buttons { RunButton }
import ./shelf { Shelf }
import ./timeline { Timeline }
import ./wording

view SummaryScreen() at "/" in Shell {
  live summary = await Server.sheets.summary()
  live is_technician = await Server.account.is_technician()

  <header>
    <hgroup>
      <h1>"The ovens"</h1>
      <p>"{locale.moment_date(@summary.now, :full)}, {wording.clock(@summary.now)}"</p>
    </hgroup>
    if not @summary.sheets.is_empty() {
      <a class="button primary" href="/log"><Icon name={icons.pen_line}/>"Log a piece"</a>
    }
  </header>
  if @summary.sheets.is_empty() {
    <BlankBook is_technician={@is_technician}/>
  } else {
    <div class="ovens">
      for sheet in @summary.sheets {
        <OvenCard sheet={sheet} now={@summary.now} is_technician={@is_technician}/>
      }
    </div>
    <Timeline sheets={@summary.sheets} now={@summary.now}/>
  }
}

view OvenCard(sheet: Sheet, now: Moment, is_technician: Bool) {
  <article class="card oven" aria-label={sheet.oven}>
    <header>
      <h2><a href="/loads/{sheet.id}">{sheet.oven}</a></h2>
      <span class="muted">"Load {sheet.number}"</span>
      <div class="end"><Stamped stamp={stamp.of_stage(sheet.stage)}/></div>
    </header>
    <Opening sheet={sheet} now={now}/>
    <Shelf sheet={sheet}/>
    <CycleSetter sheet={sheet}/>
    <LatePickups sheet={sheet} now={now}/>
    <footer class="row">
      <a href="/loads/{sheet.id}" aria-label="Read {sheet.oven}'s entries">"Read the entries"</a>
      if sheet.stage is :loading {
        <a class="button" href="/log?load={sheet.id}" aria-label="Log a piece in {sheet.oven}">
          "Log a piece here"
        </a>
      }
      if is_technician { <RunButton sheet={sheet} now={now}/> }
    </footer>
  </article>
}

view BlankBook(is_technician: Bool) {
  action load_sample() {
    skip if running

    detail = "It has four ovens and six made-up blowers. Nothing in the book can be erased, so its entries will stay."
    if await dialog.confirm("Load the sample day?", detail: detail, accept: "Load it") {
      await Server.sample_day.fill()
    }
  }

  <div class="card empty">
    <h2>"The book is blank"</h2>
    if is_technician {
      <p>"Add the studio's ovens, or try the book with a made-up busy day."</p>
      <div class="row">
        <a class="button primary" href="/setup">"Set up the ovens"</a>
        <button on.click={load_sample()}>"Load a sample day"</button>
      </div>
    } else {
      <p>"The technician hasn't set up any ovens yet."</p>
    }
  </div>
}
