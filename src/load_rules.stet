// How a load may change. `State.rules` asks these about every load that a change touches. A load
// that's new is compared with a blank one.
import ./load { Entry, Load, Person, Run, Signature }

pub fn blank_like(load: Load) -> Load {
  Load { oven_id: load.oven_id, number: load.number, limits: load.limits }
}

// It keeps its oven and its number, and once it has started, the limits that it was filled under.
pub fn keeps_heading(before: Load, after: Load) -> Bool {
  after.oven_id == before.oven_id
    and after.number == before.number
    and (before.run is none or after.limits == before.limits)
}

// Every entry is still there, in the same words. One that was standing may have been struck
// through.
pub fn keeps_wording(before: Load, after: Load) -> Bool {
  every i in 0..before.entries.size {
    after.entries.get(i) is some(entry)
      and (entry == before.entries[i] or Entry { ..entry, strike: none } == before.entries[i])
  }
}

// Each entry that's new or has changed is in this person's name.
pub fn only_touches_own(before: Load, after: Load, person: Person) -> Bool {
  every i in 0..after.entries.size {
    before.entries.get(i) == after.entries[i] or after.entries[i].written.by == person
  }
}

pub fn is_closed_once_started(before: Load, after: Load) -> Bool {
  before.run is none or after.entries == before.entries
}

pub fn starts_on_right_cycle(before: Load, after: Load) -> Bool {
  before.run is not none or after.runs_needed_cycle()
}

// A start can't be backdated, which would let the oven be opened early.
pub fn starts_now(before: Load, after: Load, signature: Signature) -> Bool {
  if before.run is not none { return true }
  run = after.run else return true
  run.started == signature and run.opened is none
}

// All that can happen to a run is that it's opened, once, after its cycle has ended.
pub fn runs_to_its_end(before: Load, after: Load, signature: Signature) -> Bool {
  run = before.run else return true
  after.run == run
    or (run.opened is none
      and signature.at >= run.ready_at
      and after.run == Run { ..run, opened: signature })
}

pub fn still_fits_oven(before: Load, after: Load) -> Bool {
  after.fits_oven() or not before.fits_oven()
}
