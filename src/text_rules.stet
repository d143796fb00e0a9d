// What a change may save of the text that members type. These only look at what's new, since an old
// book may hold text that would be refused today.
import ./hidden_characters { reorders_text }
import ./load { Load }
import ./load_rules
import ./state { State }

pub fn adds_legible_titles_and_reasons(before: Load, after: Load) -> Bool {
  titles = every i in before.entries.size..after.entries.size {
    not reorders_text(after.entries[i].piece.title)
  }

  take_outs = every i in 0..after.entries.size {
    if load_rules.new_strike(before, after, i)?.reason is some(:taken_out(_, why)) {
      not reorders_text(why)
    } else {
      true
    }
  }

  cracks = every i in before.notes.size..after.notes.size {
    if after.notes[i].news is :cracked(why) { not reorders_text(why) } else { true }
  }

  titles and take_outs and cracks
}

pub fn adds_legible_names(before: State, after: State) -> Bool {
  ovens = after.ovens.all_changes(before.ovens, (_, old_oven, new_oven) => {
    oven = new_oven else return true
    old_oven?.setup.name == oven.setup.name or not reorders_text(oven.setup.name)
  })

  people = after.names.all_changes(before.names, (_, old_name, new_name) => {
    name = new_name else return true
    old_name == name or not reorders_text(name)
  })

  ovens and people
}

// Any other text that's saved has its greatest length in its type.
pub fn adds_short_readings(before: Load, after: Load) -> Bool {
  every i in before.entries.size..after.entries.size { after.entries[i].piece.thickness.is_short() }
}
