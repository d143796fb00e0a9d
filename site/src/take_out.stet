// How a technician takes someone else's piece out: they give a reason, and are then asked.
import widgets/dialog
import ../../share/advice
import ../../share/piece { Reason }
import ../../share/sheet { EntryId, Line, Sheet }
import ../../src/entries
import ./layout { Field }
import ./wording

pub view TakeOut(sheet: Sheet, line: Line) {
  var is_giving_reason = false

  action take_out(why: Reason) {
    skip if running

    if await dialog.confirm(
      "Take out {wording.whose(line)}?",
      detail: what_taking_out_does(sheet, line),
      accept: "Take out",
      is_destructive: true,
    ) {
      await Server.entries.take_out(EntryId { load_id: sheet.id, position: line.position }, why)
    }
  }

  // The question would go with the form, so that stays until it's answered. A technician who has
  // been overtaken by a correction or a start is then told that they're refused.
  if take_out.running or (line.may_take_out and @is_giving_reason) {
    <form class="reason-form" on.submit={take_out(form)}>
      <Field label="Why is it coming out?" name="why" required autofocus autocomplete="off"/>
      <div class="row">
        <button>"Take it out"</button>
        <button type="button" class="ghost" on.click={@is_giving_reason = false}>
          "Leave it in"
        </button>
      </div>
    </form>
  } else if line.may_take_out {
    <button
      class="link"
      aria-label="Take out {wording.whose(line)}"
      on.click={@is_giving_reason = true}
    >
      "Take out"
    </button>
  }
}

fn what_taking_out_does(sheet: Sheet, line: Line) -> Text {
  outcome = match advice.cycle_without(sheet, line.position) {
    some(cycle) => "The load will then need {wording.cycle(cycle)}."
    none => "The oven will then be empty."
  }

  "The piece must really leave the oven. {outcome} "
    + "Its words will stay on the page, struck through, with your name and your reason."
}
