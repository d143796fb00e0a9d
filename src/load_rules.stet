// How a load may change. rules.stet asks these about every load that a change touches. A load
// that's new is compared with a blank one.
import ./load { Entry, Load, Person, Run, Signature, Strike }

pub fn blank_like(load: Load) -> Load {
  Load { oven_id: load.oven_id, number: load.number, limits: load.limits }
}

// It keeps its oven and its number, and once it has started, the limits that it was filled under.
pub fn keeps_heading(before: Load, after: Load) -> Bool {
  after.oven_id == before.oven_id
    and after.number == before.number
    and (before.run is none or after.limits == before.limits)
}

// Every entry is still there, in the same words. One that was standing may have been struck
// through.
pub fn keeps_wording(before: Load, after: Load) -> Bool {
  every i in 0..before.entries.size {
    after.entries.get(i) is some(entry)
      and (entry == before.entries[i] or Entry { ..entry, strike: none } == before.entries[i])
  }
}

// So the wording is kept over any number of changes.
pub proof fn wording_lasts(first: Load, second: Load, third: Load) {
  claim if keeps_wording(first, second) and keeps_wording(second, third) {
    keeps_wording(first, third)
  }
}

// Each entry that's new or has changed is in this person's name, unless it has just been taken out.
pub fn only_touches_own(before: Load, after: Load, person: Person) -> Bool {
  every i in 0..after.entries.size {
    before.entries.get(i) == after.entries[i]
      or after.entries[i].written.by == person
      or (i < before.entries.size
        and new_strike(before, after, i)?.reason is some(:taken_out(_, _)))
  }
}

// Each entry that has just been taken out is someone else's, and names this person as the one who
// did it. They have to be a technician.
pub fn takes_out_in_own_name(
  before: Load,
  after: Load,
  person: Person,
  is_technician: Bool,
) -> Bool {
  every i in 0..after.entries.size {
    if new_strike(before, after, i)?.reason is some(:taken_out(by, _)) {
      is_technician and by == person and after.entries[i].written.by != person
    } else {
      true
    }
  }
}

// The strike that this change has given the entry at `position`, if any.
pub fn new_strike(before: Load, after: Load, position: Int) -> Strike? {
  if before.entries.get(position)?.strike is none {
    after.entries.get(position)?.strike
  } else {
    none
  }
}

pub fn is_dated_now(before: Load, after: Load, now: Moment) -> Bool {
  every i in 0..after.entries.size {
    (i < before.entries.size or after.entries[i].written.at == now)
      and (new_strike(before, after, i)?.at else now) == now
  }
}

// An entry that's marked as corrected gets a new one in its place. A new one only says that it
// corrects an earlier one that's marked with it, and no two say so of the same.
pub fn corrections_pair_up(before: Load, after: Load) -> Bool {
  (first_new, entries) = (before.entries.size, after.entries[..])
  are_replaced = every i in 0..entries.size {
    new_strike(before, after, i)?.reason is not some(:corrected)
      or any j in first_new..entries.size { entries[j].corrects == i }
  }

  are_marked = every j in first_new..entries.size {
    if entries[j].corrects is some(i) {
      i < j
        and new_strike(before, after, i)?.reason is some(:corrected)
        and every k in first_new..j { entries[k].corrects != i }
    } else {
      true
    }
  }

  are_replaced and are_marked
}

// Each entry that has just been marked as moved names a load where something has arrived.
pub fn moves_arrive(before: Load, after: Load, has_arrived_in: fn(Str) -> Bool) -> Bool {
  every i in 0..after.entries.size {
    if new_strike(before, after, i)?.reason is some(:moved(to)) { has_arrived_in(to) } else { true }
  }
}

// Whether it has a new entry that isn't a correction of one of its own.
pub fn has_arrival(before: Load, after: Load) -> Bool {
  any j in before.entries.size..after.entries.size { after.entries[j].corrects is none }
}

// How many pieces end their story here, by standing or by being struck or taken out. If two are
// moved and only one is written, the book's total falls.
pub fn pieces_accounted_for(load: Load) -> Int {
  load.entries.count(entry => entry.strike?.reason is none | some(:withdrawn | :taken_out(_, _)))
}

pub fn is_closed_once_started(before: Load, after: Load) -> Bool {
  before.run is none or after.entries == before.entries
}

pub fn starts_on_right_cycle(before: Load, after: Load) -> Bool {
  before.run is not none or after.runs_needed_cycle()
}

// A start can't be backdated, which would let the oven be opened early.
pub fn starts_now(before: Load, after: Load, signature: Signature) -> Bool {
  if before.run is not none { return true }
  run = after.run else return true
  run.started == signature and run.opened is none
}

// All that can happen to a run is that it's opened, once, after its cycle has ended.
pub fn runs_to_its_end(before: Load, after: Load, signature: Signature) -> Bool {
  run = before.run else return true
  after.run == run
    or (run.opened is none
      and signature.at >= run.ready_at
      and after.run == Run { ..run, opened: signature })
}

// Its pieces go on the rack just as it's opened. So a load from before the rack never gets there.
pub fn is_racked_as_opened(before: Load, after: Load) -> Bool {
  is_being_opened = before.run?.opened is none and after.run?.opened is not none
  after.is_racked == (before.is_racked or is_being_opened)
}

pub fn still_fits_oven(before: Load, after: Load) -> Bool {
  after.fits_oven() or not before.fits_oven()
}
