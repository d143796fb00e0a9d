// How a load's notes may change. rules.stet asks these as it does those in load_rules.stet.
import ./load { Load, Signature }
import ./load_rules

// Every note is still there, in the same words and the same order.
pub fn keeps_notes(before: Load, after: Load) -> Bool {
  every i in 0..before.notes.size { after.notes.get(i) == before.notes[i] }
}

// Each new note has this name and time, and is on this person's piece unless they're a technician.
pub fn are_signed(before: Load, after: Load, signature: Signature, is_technician: Bool) -> Bool {
  every i in before.notes.size..after.notes.size {
    after.notes[i].written == signature
      and (is_technician or after.entries.get(after.notes[i].position)?.written.by == signature.by)
  }
}

// Each new note is one that its piece could take as it was, and no piece gets two at once.
pub fn suit_their_pieces(before: Load, after: Load) -> Bool {
  every i in before.notes.size..after.notes.size {
    before.note_refusal(after.notes[i].position, after.notes[i].news) is none
      and every j in before.notes.size..i { after.notes[j].position != after.notes[i].position }
  }
}

// Whatever the table of notes allows, nobody is told that a piece has gone while its oven is shut.
pub fn wait_for_opening(before: Load, after: Load) -> Bool {
  after.run?.opened is not none or every i in before.notes.size..after.notes.size {
    after.notes[i].news is not :collected | :cracked(_)
  }
}

pub fn change_nothing_else(before: Load, after: Load) -> Bool {
  after.notes.size == before.notes.size
    or (after.entries, after.run) == (before.entries, before.run)
}

// No customer is forgotten. Whatever a change does within the rules, be it a take-out, a start or
// an opening, a promise only leaves Pickups for one of three reasons.
pub proof fn no_promise_is_lost(before: Load, after: Load, signature: Signature, position: Size) {
  require load_rules.keeps_wording(before, after)
    and load_rules.is_closed_once_started(before, after)
  require load_rules.runs_to_its_end(before, after, signature)
    and load_rules.is_racked_as_opened(before, after)
  require keeps_notes(before, after) and wait_for_opening(load_rules.blank_like(before), before)

  spec is_ended_by_note = any i in before.notes.size..after.notes.size {
    after.notes[i].position == position and after.notes[i].news is :collected | :dropped
  }

  spec is_struck_by_blower = before.run is none
    and after.entries.get(position)?.strike?.reason is some(:withdrawn | :corrected | :moved(_))
  claim if before.pickup_of(position) is not none and after.pickup_of(position) is none {
    is_ended_by_note or is_struck_by_blower
  }
}
