// What the summary and a load's own page both say about it.
import icons { Icon }
import ../../share/cycles
import ../../share/sheet { Line, Schedule, Sheet }
import ../../share/stamp { Stamp }
import ../../share/units
import ./wording

pub view Stamped(stamp: Stamp) {
  <span class="stamp stamp-{stamp.name}">{stamp.label}</span>
}

// When the oven can be opened, and what that rests on.
pub view Opening(sheet: Sheet, now: Moment) {
  <div class="opening">
    if sheet.schedule is some(schedule) {
      <p class="headline">{headline(sheet, schedule, now)}</p>
      <p class="basis muted">{basis(sheet, schedule, now)}</p>
    } else if sheet.stage is :out_of_service {
      <p class="headline">"Not taking pieces"</p>
    } else {
      <p class="headline">"Empty"</p>
      <p class="basis muted">"Due to start {wording.when(sheet.starts_at, now)}."</p>
    }
  </div>
}

fn headline(sheet: Sheet, schedule: Schedule, now: Moment) -> Text {
  if sheet.opened is some(opened) { return "Opened {wording.when(opened.at, now)}" }
  if sheet.stage is :cooled { return "Can be opened now" }
  "Opens {wording.when(schedule.ready_at, now)}"
}

fn basis(sheet: Sheet, schedule: Schedule, now: Moment) -> Text {
  start = wording.when(sheet.starts_at, now)
  match sheet.stage {
    :loading | :out_of_service => "If it's started {start}."
    :cooling => "Started {start}, with {wording.length(schedule.ready_at - now)} to go."
    :cooled | :opened => "Started {start}, and cool since {wording.when(schedule.ready_at, now)}."
  }
}

pub view CycleSetter(sheet: Sheet) {
  if (sheet.thickest(), sheet.schedule) is (some(line), some(schedule)) {
    reading = line.piece.thickness
    shown = reading.nearest_mm()
    <p class="setter">
      "At {units.mm(shown)}, "
      <strong>{wording.whose(line)}</strong>
      " sets {wording.cycle(schedule.cycle)}."

      // Without this, it would look like the wrong row of the cooling table.
      if not reading.is_within(cycles.for_thickness(shown).up_to) {
        " Its reading, {wording.reading("{reading}")}, is just over {units.mm(shown)}."
      }
    </p>
  }
}

pub view LatePickups(sheet: Sheet, now: Moment) {
  live late = sheet.late()

  if not @late.is_empty() and sheet.stage is not :opened {
    <div class="caution late-pickups">
      <p>
        <Icon name={icons.triangle_alert}/>
        "Not cool in time for {@late.size.with_noun("pickup", "pickups")}"
      </p>
      <PickupList lines={@late} now={now}/>
    </div>
  }
}

pub view PickupList(lines: [Line], now: Moment) {
  <ul>
    for line in lines {
      promise = wording.promise(line, now) else continue
      <li class="sentence">{promise}</li>
    }
  </ul>
}
