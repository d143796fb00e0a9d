// Logging a piece, and correcting an entry.
import calls
import editing { Draft }
import locale
import router
import widgets/dialog
import widgets/toasts
import ../../share/advice
import ../../share/piece { Footprint, Piece }
import ../../share/sheet { EntryId }
import ../../src/entries { Placing }
import ../../src/sheets
import ./layout { Field, Shell }
import ./oven_choices { OvenChoices }
import ./wording

view LogScreen(load: Text = "") at "/log" in Shell {
  live summary = await Server.sheets.summary()

  fn log(chosen_id: Text, piece: Piece) {
    to = await agree_placing(@summary, chosen_id, piece, none) else return
    await Server.entries.log(to, piece)
    toasts.show("{piece.title} is in the book.", kind: :success)
    router.push("/loads/{to.load_id}")
  }

  <title>"Log a piece"</title>
  <h1>"Log a piece"</h1>
  <EntryForm
    summary={@summary}
    load_id={load}
    button="Write it in the book"
    on.write={await log(value.0, value.1)}
    on.cancel={router.push("/")}
  />
}

view CorrectionScreen(id: Text, position: Size) at "/loads/{id}/entries/{position}" in Shell {
  live page = await Server.sheets.one(id)
  live summary = await Server.sheets.summary()
  live line = @page.sheet.lines.first_where(it => it.position == position)

  // This is here, and not in the form, since the form goes as soon as the entry is struck through.
  action correct(chosen_id: Text, piece: Piece) {
    skip if running

    entry_id = EntryId { load_id: id, position }
    to = await agree_placing(@summary, chosen_id, piece, entry_id) else return
    await Server.entries.correct(entry_id, to, piece)
    toasts.show("The entry is corrected.", kind: :success)
    router.push("/loads/{to.load_id}")
  }

  <title>"Correct an entry"</title>
  <h1>"Correct an entry"</h1>
  if @line is some(line) and (line.may_correct() or correct.running) {
    <p class="muted">"The old wording will stay on the page, struck through."</p>
    <EntryForm
      summary={@summary}
      load_id={id}
      correcting={EntryId { load_id: id, position }}
      was={line.piece}
      button="Write the correction"
      on.write={correct(value.0, value.1)}
      on.cancel={router.push("/loads/{id}")}
    />
  } else {
    <p class="caution">{@line?.refusal else "There's no such entry."}</p>
    <p><a href="/loads/{id}">"Back to {@page.sheet.oven}"</a></p>
  }
}

// `load_id` is the load that's ticked at first, and `on.write` is given the one that's ticked in
// the end. A correction adds an entry and never overwrites one, so `was` is only a starting point.
view EntryForm(
  summary: sheets.Summary,
  load_id: Text,
  correcting: EntryId? = none,
  was: Piece? = none,
  button: Str,
  on.write: (Text, Piece),
  on.cancel,
) {
  var draft = Draft<Piece>.blank().preset((edit new) => if was is some(piece) { new.set(piece) })
  var chosen_id = load_id

  fn send(piece: Piece, oven: Text = "") {
    piece.thickness.check_short()

    // A correction outlasts its form, so that doesn't wait, and its refusal goes in the notice.
    if correcting is none { await on.write((oven, piece)) } else { on.write((oven, piece)) }
  }

  <form class="entry-form" edits={edit @draft} key={1} on.submit={await send(form)}>
    <PieceFields piece={edit @draft}/>
    <div class="stack">
      <OvenChoices
        sheets={summary.sheets}
        piece={so_far(@draft)}
        correcting={correcting}
        now={summary.now}
        chosen_id={edit @chosen_id}
      />
      <div class="row">
        <button class="primary">{button}</button>
        <button type="button" class="ghost" on.click={on.cancel()}>"Cancel"</button>
      </div>
    </div>
  </form>
}

view PieceFields(edit piece: Draft<Piece>) {
  <div class="card stack">
    <Field
      label="What is it?"
      value={edit @piece.title}
      placeholder="Cobalt tumbler"
      required
      autocomplete="off"
    />
    // This has no inputmode, since a phone's number pads have no slash, space or letters.
    <Field
      label="Thickest part"
      hint="In millimetres, unless you add \"in\" for inches."
      value={edit @piece.thickness}
      placeholder="9.5 mm or 3/8 in"
      required
      autocomplete="off"
      autocapitalize="none"
      autocorrect="off"
      spellcheck="false"
    />
    <fieldset>
      <legend>"How much shelf?"</legend>
      for footprint in Footprint.all {
        <label>
          <input
            type="radio"
            aria-label={footprint.label}
            value={footprint}
            checked={edit @piece.footprint}
          />
          <span>
            "{footprint.label}, like {footprint.example} "
            <small>"({footprint.places.with_noun("place", "places")})"</small>
          </span>
        </label>
      }
    </fieldset>
    <Field
      label="Promised pickup, if there is one"
      type="datetime-local"
      value={edit @piece.pickup}
    />
  </div>
}

// Enough of the piece to forecast with, as soon as its thickness has been typed.
fn so_far(draft: Draft<Piece>) -> Piece? {
  Piece {
    title: "This piece",
    thickness: try draft.thickness.value(),
    footprint: draft.footprint.value() else :small,
    pickup: draft.pickup.value(),
  }
}

// Asks the blower first if they have to agree to any delays. It's none if they think better of it.
fn agree_placing(
  summary: sheets.Summary,
  chosen_id: Str,
  piece: Piece,
  correcting: EntryId?,
) -> Placing? {
  sheet =
    summary.sheets.first_where(it => it.id == chosen_id) else fail calls.invalid("Choose an oven.")
  placing = Placing { load_id: sheet.id }
  replacing = sheet.position_of(correcting)

  // The server will say why it can't go in, so there's nothing to ask.
  if advice.obstacle(sheet, piece, replacing) is not none { return placing }

  to_agree_to = advice.to_agree_to(sheet, piece, replacing)
  if to_agree_to.is_empty() { return placing }

  ready_at = advice.effect_on(sheet, piece, replacing).schedule.ready_at
  is_agreed = await dialog.confirm(
    "Delay {to_agree_to.size.with_noun("pickup", "pickups")}?",
    detail: "{sheet.oven} would open {wording.when(ready_at, summary.now)}, which is too late for {locale.list(to_agree_to.map(wording.whose))}.",
    accept: "Log it anyway",
    decline: "Go back",
    is_destructive: true,
  )
  if is_agreed {
    Placing { ..placing, warned_of: to_agree_to.map(line => line.position) }
  } else {
    none
  }
}
