// The ovens to choose from, each with what the piece would do to it.
import icons { Icon }
import ../../share/advice { Choice, Effect }
import ../../share/piece { Piece, places_taken }
import ../../share/sheet { EntryId, Sheet }
import ./load_facts { PickupList }
import ./wording

// `piece` is none until its thickness has been typed.
pub view OvenChoices(
  sheets: [Sheet],
  piece: Piece?,
  correcting: EntryId?,
  now: Moment,
  edit chosen_id: Text,
) {
  live choices = if piece is some(known) { advice.open_to(known, sheets, correcting) } else { [] }
  live better = advice.better_choice(@choices, @chosen_id)

  <fieldset class="choices">
    <legend>"Which oven?"</legend>
    for sheet in sheets {
      <div class="choice" class.closed={sheet.stage is not :loading}>
        <label>
          <input
            type="radio"
            name="oven"
            aria-label={sheet.oven}
            value={sheet.id}
            checked={@chosen_id == sheet.id}
            on.change={@chosen_id = sheet.id}
            disabled={sheet.stage is not :loading}
          />
          <b>{sheet.oven}</b>
          if @better is some(best) and best.load_id == sheet.id {
            <span class="badge" class.success={best.effect.delayed.is_empty()}>
              "Suits it best"
            </span>
          }
          <small>"{places_taken(sheet.pieces())} of {sheet.limits.places} places taken"</small>
        </label>
        <Outlook sheet={sheet} piece={piece} replacing={sheet.position_of(correcting)} now={now}/>
      </div>
    }
  </fieldset>
  <div role="status">
    if @better is some(best) and sheets.any(sheet => sheet.id == @chosen_id) {
      <p class="suggestion">
        <Icon name={icons.lightbulb}/>
        <span>"{best.oven} suits it better: {advantage(best.effect, @choices, @chosen_id)}."</span>
        <button type="button" class="small" on.click={@chosen_id = best.load_id}>
          "Use {best.oven}"
        </button>
      </p>
    }
  </div>
}

// The first thing that makes one oven better than the chosen one, in the order that `advice` weighs
// them.
fn advantage(best: Effect, choices: [Choice], chosen_id: Str) -> Text {
  chosen = choices.first_where(it => it.load_id == chosen_id) else return "it can take this piece"
  other = chosen.effect
  if best.delayed.size < other.delayed.size {
    if best.delayed.is_empty() {
      "no pickup would be delayed"
    } else {
      "fewer pickups would be delayed"
    }
  } else if best.misses_own_pickup != other.misses_own_pickup {
    "it would be cool in time for its own pickup"
  } else if best.added_wait < other.added_wait {
    if best.added_wait == 0s {
      "no other piece would wait longer"
    } else {
      "it would hold up other pieces less"
    }
  } else {
    "it would be out {wording.length(other.schedule.ready_at - best.schedule.ready_at)} sooner"
  }
}

view Outlook(sheet: Sheet, piece: Piece?, replacing: Size?, now: Moment) {
  <div class="outlook">
    if advice.why_closed(sheet.stage) is some(reason) {
      <p>{reason}</p>
    } else if piece is some(known) {
      if advice.obstacle(sheet, known, replacing) is some(reason) {
        <p class="danger">{reason}</p>
      } else {
        <Forecast effect={advice.effect_on(sheet, known, replacing)} now={now}/>
      }
    } else if sheet.schedule is some(schedule) {
      <p>
        "So far on {wording.cycle(schedule.cycle)}, to open {wording.when(schedule.ready_at, now)}."
      </p>
    } else {
      <p>"Empty so far."</p>
    }
  </div>
}

view Forecast(effect: Effect, now: Moment) {
  live schedule = effect.schedule

  <p>
    "Would open {wording.when(@schedule.ready_at, now)}, on {wording.cycle(@schedule.cycle)}."
    if effect.added_wait > 0s {
      <b>" Everything in it would wait {wording.length(effect.added_wait)} longer."</b>
    }
    if effect.misses_own_pickup {
      <b class="danger">" That's after this piece's own pickup."</b>
    }
  </p>
  if not effect.delayed.is_empty() {
    <div class="caution">
      <p>
        <Icon name={icons.triangle_alert}/>
        "Would delay {effect.delayed.size.with_noun("pickup", "pickups")}"
      </p>
      <PickupList lines={effect.delayed} now={now}/>
    </div>
  }
}
