// The technician's button for a load, which starts its cooling or marks it as opened.
import calls { Seen }
import widgets/dialog
import widgets/toasts
import ../../share/cycles { Cycle }
import ../../share/sheet { Sheet }
import ../../src/runs
import ./wording

pub view RunButton(sheet: Sheet, now: Moment) {
  if sheet.stage is :loading and sheet.schedule is some(schedule) {
    <button
      aria-label="Start cooling {sheet.oven}"
      on.click={
        // allow(unchecked-edit): The question names the cycle, so only a later change matters.
        seen = Seen.of(sheet.contents())
        if await dialog.confirm(
          "Start cooling {sheet.oven}?",
          detail: what_starting_does(sheet, schedule.cycle, now),
          accept: "Start cooling",
        ) {
          await Server.runs.start(seen)
          toasts.show("{sheet.oven} is cooling.", kind: :success)
        }
      }
    >
      "Start cooling"
    </button>
  } else if sheet.stage is :cooled {
    <button
      aria-label="Mark {sheet.oven} as opened"
      on.click={
        if await dialog.confirm(
          "Is {sheet.oven} open and empty?",
          detail: "Blowers can then log pieces for its next load.",
          accept: "Mark as opened",
        ) {
          await Server.runs.open(sheet.id)
          toasts.show("{sheet.oven} is ready for its next load.", kind: :success)
        }
      }
    >
      "Mark as opened"
    </button>
  }
}

// The sheet's forecast is for the usual start time, so this works out its own from now.
fn what_starting_does(sheet: Sheet, cycle: Cycle, now: Moment) -> Text {
  ready_at = cycle.ends_from_minute(now)
  late = sheet.late_for(ready_at).filter_map(line => wording.promise(line, now))
  ending = if late.is_empty() {
    ". "
  } else {
    ", too late for {late.size.with_noun("pickup", "pickups")}:\n• {late.join("\n• ")}\n"
  }

  "Set the controller to {wording.cycle(cycle)}. "
    + "If you start it now, it will open {wording.when(ready_at, now)}{ending}"
    + "Nobody can add or correct an entry after this, and it can't be undone."
}
