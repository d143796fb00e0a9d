// A load is what goes through one oven in one cycle. Its entries are a page of the book: new ones
// go at the end, and an old one is only ever struck through. So an entry's position is its id.
import server/store
import ../share/cycles { Cycle }
import ../share/note { News, NoteKind, Place }
import ../share/oven { Limits }
import ../share/piece { Piece, Reason, all_fit, cycle_for }
import ./names
import ./old_runs { RunV1 }

// The sample day's people have a name and no account, so nobody can act as one of them.
pub type Person = member(id: Text) | made_up(name: Text)

pub data Signature { by: Person, at: Moment }

// An entry is struck through by its own blower, unless it's `taken_out`.
pub type StrikeReason =
  | withdrawn
  | corrected
  | moved(load_id: Text)
  | taken_out(by: Person, why: Reason)

pub data Strike { reason: StrikeReason, at: Moment }

// `corrects` is the position of the entry that this one replaced, if that's in the same load.
pub data Entry { piece: Piece, written: Signature, corrects: Size? = none, strike: Strike? = none }

// What has happened to the piece whose entry is at `position`. Like entries, notes are only added.
pub data Note { position: Size, news: News, written: Signature }

// The cycle's figures and its end are saved, so that a later change to the table can't move them.
pub data Run { cycle: Cycle, ready_at: Moment, started: Signature, opened: Signature? = none }

pub Run is store.Row {
  version = 2
  fn upgrade(take old: RunV1) -> Run { old.with_figures() }
}

// `number` counts the oven's loads. `limits` is the oven's, as they were while this was loaded.
// `run` is none until the cooling starts. `is_racked` is set as the oven is opened, so it's false
// of a load that was opened before the book followed pieces any further.
pub data Load {
  oven_id: Text,
  number: Int,
  limits: Limits,
  entries: List<Entry> = [],
  run: Run? = none,
  is_racked: Bool = false,
  notes: List<Note> = [],
}

// The pieces that are still logged, which are those that aren't struck through.
pub fn Load.pieces(self) -> List<Piece> {
  @entries.filter(entry => entry.strike is none).map(entry => entry.piece)
}

// Where an entry's piece is. It's none if the book doesn't follow it: its blower has struck the
// entry through, or its load was opened before there was a rack.
pub fn Load.place_of(self, position: Size) -> Place? {
  spec is_old = @run?.opened is not none and not @is_racked
  spec stands = position < @entries.size and @entries[position].strike is none
  spec is_taken_out = @entries.get(position)?.strike?.reason is some(:taken_out(_, _))
  claim (result is none) == (is_old or not (stands or is_taken_out))
  claim (result is some(:waiting)) == (stands and @run is none)
  claim (result is some(:in_oven)) == (stands and @run is some(run) and run.opened is none)
  claim (result is some(:taken_out(_))) == (is_taken_out and not is_old)
  claim if result is some(:taken_out(why)) {
    @entries[position].strike?.reason is some(:taken_out(_, given)) and given == why
  }

  // A piece only leaves the rack by a note. `notes.write` claims what each note then does.
  claim if result is some(:collected | :cracked(_)) {
    @run?.opened is not none and any it in @notes {
      it.position == position and it.news is :collected | :cracked(_)
    }
  }

  entry = try @entries.get(position)
  is_opened = @run?.opened is not none
  if is_opened and not @is_racked { return none }
  if entry.strike is some(strike) {
    return if strike.reason is :taken_out(_, why) { :taken_out(why) } else { none }
  }

  if @run is none { return :waiting }
  if not is_opened { return :in_oven }
  latest = @notes.last_where(it => {
    it.position == position and it.news is :collected | :cracked(_) | :put_back
  })

  match latest?.news {
    some(:collected) => :collected
    some(:cracked(why)) => :cracked(why)
    else => :on_rack
  }
}

// The latest promise for an entry's piece, which is the entry's own until a note changes it.
pub fn Load.promise_of(self, position: Size) -> Moment? {
  claim if @notes.all(it => it.position != position) {
    result == @entries.get(position)?.piece.pickup
  }

  latest = @notes.last_where(it => it.position == position and it.news is :promised(_) | :dropped)
    else return @entries.get(position)?.piece.pickup
  if latest.news is :promised(at) { at } else { none }
}

// The promise for an entry's piece, if a customer is still coming for it. These make up Pickups.
pub fn Load.pickup_of(self, position: Size) -> Moment? {
  if @place_of(position) is none | some(:collected) { none } else { @promise_of(position) }
}

pub fn Load.has_pickups(self) -> Bool {
  any position in 0..@entries.size { @pickup_of(position) is not none }
}

pub fn Load.notes_on(self, position: Size) -> List<Note> {
  @notes.filter(it => it.position == position)
}

// Why an entry's piece takes no note of this kind from anyone, or none if it does.
pub fn Load.kind_refusal(self, position: Size, kind: NoteKind) -> Literal? {
  place = @place_of(position) else return "That entry takes no notes."
  if note.why_not(place, kind) is some(reason) { return reason }
  if kind is :drop and @promise_of(position) is none { return "That piece has no promise to drop." }
  none
}

// Why it doesn't take this very note, or none if it does.
pub fn Load.note_refusal(self, position: Size, news: News) -> Literal? {
  spec place = @place_of(position)
  spec promise = @promise_of(position)
  claim (result is none) == match news {
    :promised(at) => place is some(:in_oven | :on_rack)
      and promise != at
      and @run is some(run)
      and run.ready_at <= at
    :dropped =>
      promise is not none and place is some(:in_oven | :on_rack | :cracked(_) | :taken_out(_))
    :collected | :cracked(_) => place is some(:on_rack)
    :put_back => place is some(:collected | :cracked(_))
  }

  if @kind_refusal(position, news.kind()) is some(reason) { return reason }
  :promised(at) = news else return none
  if @promise_of(position) == at { return "That's the time that it's promised for already." }
  if @run is some(run) and at < run.ready_at { return "That's before its oven can be opened." }
  none
}

// For each entry, the position at which its piece was first written, before any corrections.
pub fn Load.first_positions(self) -> List<Int> {
  var firsts = List<Int>()
  for position, entry in @entries {
    firsts.push(if entry.corrects is some(earlier) { firsts[earlier] } else { position })
  }

  firsts
}

pub fn Load.fits_oven(self) -> Bool { all_fit(@pieces(), @limits) }

// The cycle that the load would need if it were started now, or none if it's empty.
pub fn Load.needed_cycle(self) -> Cycle? {
  claim (result is none) == @entries.all(entry => entry.strike is not none)

  claim if result is some(cycle) {
    cycles.all.has(cycle) and every entry in @entries {
      entry.strike is not none or entry.piece.thickness.is_within(cycle.up_to)
    }
  }

  // A shorter cycle would be too fast for some piece that isn't struck through.
  claim if result is some(cycle) {
    every shorter in cycles.all {
      if shorter.hours() < cycle.hours() {
        any entry in @entries {
          entry.strike is none and not entry.piece.thickness.is_within(shorter.up_to)
        }
      }
    }
  }

  cycle_for(@pieces())
}

// Whether its run, if it has one, is on the cycle that its pieces need, and for all of that cycle.
pub fn Load.runs_needed_cycle(self) -> Bool {
  run = @run else return true
  run.cycle == @needed_cycle() and run.ready_at == run.cycle.ends(run.started.at)
}

// Whether no real person's name is anywhere in it.
pub fn Load.is_made_up(self) -> Bool {
  @entries.all(entry => entry.written.by is :made_up(_))
    and @entries.all(entry => entry.strike?.reason is not some(:taken_out(_, _)))
    and @notes.all(it => it.written.by is :made_up(_))
    and @run?.started.by is not some(:member(_))
    and @run?.opened?.by is not some(:member(_))
}

// Whether one of the sample day's people has signed it in a name that has this key.
pub fn Load.has_made_up_name(self, name_key: Str) -> Bool {
  if @entries.any(entry => entry.written.is_made_up_as(name_key)) { return true }
  if @notes.any(it => it.written.is_made_up_as(name_key)) { return true }
  run = @run else return false
  run.started.is_made_up_as(name_key)
    or (run.opened is some(opened) and opened.is_made_up_as(name_key))
}

fn Signature.is_made_up_as(self, name_key: Str) -> Bool {
  @by is :made_up(name) and names.key(name) == name_key
}

pub fn Load.strike(edit self, position: Size, strike: Strike) {
  require position < @entries.size
  claim if (old self).fits_oven() { @fits_oven() }

  @entries[position].strike = strike
}
