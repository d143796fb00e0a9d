// The rules that every change to the book has to keep, by subject. `State.rules` runs each group.
// Each `proved require` has `stet prove` show that no mutation breaks the rule above it.
//
// The sample day escapes just the rules that use `all_but_sample`.
import server/saved_state { Tx }
import ./load { Load, Signature }
import ./load_rules
import ./note_rules
import ./oven_rules
import ./roles { Role }
import ./state { State }
import ./text_rules

// The book before and after one change, and who made that.
pub type Change { before: read State, after: read State, signature: Signature, is_technician: Bool }

pub fn Change.new(before: State, after: State, tx: Tx) -> Change {
  from before, after

  Change {
    before,
    after,
    signature: state.signature_of(tx),
    is_technician: tx.role >= Role.technician.rank(),
  }
}

pub fn for_names(change: Change, edit tx: Tx) {
  (before, after) = (change.before, change.after)

  only_own = change.is_technician
    or after.names.all_changes(before.names, (member_id, _, _) => member_id == tx.user_id)
  kept_own = tx.keeps_rule("only staff can set someone else's name", only_own)
  proved require kept_own

  members_differ = after.names.all_changes(before.names, (member_id, _, new_name) => {
    name = new_name else return true
    after.is_name_free(member_id, name)
  })

  // Made-up people only come into a blank book.
  all_differ = members_differ
    and (not before.is_blank() or change.all_loads((_, load) => not after.is_mimicked_in(load)))
  kept_apart = tx.keeps_rule("nobody is given a name that's someone else's", all_differ)
  proved require kept_apart
}

pub fn for_entries(change: Change, edit tx: Tx) {
  signature = change.signature

  nothing_erased = change.all_loads(load_rules.keeps_wording)
  kept_wording = tx.keeps_rule("nothing in the book is erased or reworded", nothing_erased)
  proved require kept_wording

  only_own =
    change.all_but_sample((_, was, load) => load_rules.only_touches_own(was, load, signature.by))
  kept_own = tx.keeps_rule("a blower writes and strikes only their own entries", only_own)
  proved require kept_own

  are_signed = change.all_but_sample((_, was, load) => {
    load_rules.takes_out_in_own_name(was, load, signature.by, change.is_technician)
  })

  kept_take_outs =
    tx.keeps_rule("only a technician takes out another's piece, in their own name", are_signed)
  proved require kept_take_outs

  is_dated =
    change.all_but_sample((_, was, load) => load_rules.is_dated_now(was, load, signature.at))
  kept_dated = tx.keeps_rule("an entry or a strike has the time that it's made", is_dated)
  proved require kept_dated

  are_paired = change.all_but_sample((_, was, load) => load_rules.corrections_pair_up(was, load))
  kept_paired = tx.keeps_rule("a corrected entry has another in its place", are_paired)
  proved require kept_paired

  have_arrived = change.all_but_sample((id, was, load) => {
    load_rules.moves_arrive(was, load, to => to != id and change.has_arrival_in(to))
  })

  kept_moves = tx.keeps_rule("a moved entry is written where it went", have_arrived)
  proved require kept_moves

  none_vanish =
    change.after.loads.total_change(change.before.loads, load_rules.pieces_accounted_for) >= 0
  kept_pieces = tx.keeps_rule("a piece only leaves the book by being struck out", none_vanish)
  proved require kept_pieces

  is_closed = change.all_loads(load_rules.is_closed_once_started)
  kept_closed = tx.keeps_rule("a load's entries don't change once it has started", is_closed)
  proved require kept_closed
}

pub fn for_runs(change: Change, edit tx: Tx) {
  signature = change.signature

  by_technician = change.all_loads((was, load) => {
    change.is_technician or (load.run, load.limits) == (was.run, was.limits)
  })

  kept_runs = tx.keeps_rule("only a technician starts, opens or resizes an oven", by_technician)
  proved require kept_runs

  is_signed = change.all_but_sample((_, was, load) => load_rules.starts_now(was, load, signature))
  kept_signed = tx.keeps_rule("a start is signed by whoever makes it, as they do", is_signed)
  proved require kept_signed

  right_cycle = change.all_loads(load_rules.starts_on_right_cycle)
  kept_cycle = tx.keeps_rule("a load starts on the cycle for its thickest piece", right_cycle)
  proved require kept_cycle

  runs_out = change.all_loads((was, load) => load_rules.runs_to_its_end(was, load, signature))
  kept_shut = tx.keeps_rule("an oven stays shut until its cycle has ended", runs_out)
  proved require kept_shut

  is_racked = change.all_loads(load_rules.is_racked_as_opened)
  kept_rack = tx.keeps_rule("pieces go on the rack just as their oven is opened", is_racked)
  proved require kept_rack
}

pub fn for_ovens(change: Change, edit tx: Tx) {
  (before, after) = (change.before, change.after)

  by_technician = after.ovens.all_changes(before.ovens, (_, _, _) => change.is_technician)
  kept_setup = tx.keeps_rule("only a technician sets up an oven", by_technician)
  proved require kept_setup

  fits = change.all_loads(load_rules.still_fits_oven)
  kept_fit = tx.keeps_rule("a load fits its oven", fits)
  proved require kept_fit

  same_heading = change.all_loads(load_rules.keeps_heading)
  kept_heading = tx.keeps_rule("a load's heading isn't rewritten", same_heading)
  proved require kept_heading

  in_turn = oven_rules.loads_are_numbered_in_turn(before, after)
  tx.guard_rule("an oven's loads are numbered in turn", in_turn)

  // This proof rests on rows that a change may not have read. Only a test can skip it.
  if not tx.skips_proof {
    proved require if oven_rules.are_tied(before) { in_turn }
  }
}

pub fn for_notes(change: Change, edit tx: Tx) {
  nothing_erased = change.all_loads(note_rules.keeps_notes)
  kept_notes = tx.keeps_rule("a note is never erased or reworded", nothing_erased)
  proved require kept_notes

  are_signed = change.all_but_sample((_, was, load) => {
    note_rules.are_signed(was, load, change.signature, change.is_technician)
  })

  kept_writers = tx.keeps_rule(
    "a note is signed by the piece's blower or a technician, as they write it",
    are_signed,
  )
  proved require kept_writers

  have_waited = change.all_loads(note_rules.wait_for_opening)
  kept_waiting =
    tx.keeps_rule("nothing is collected or cracked until its oven is opened", have_waited)
  proved require kept_waiting

  are_suited = change.all_but_sample((_, was, load) => note_rules.suit_their_pieces(was, load))
  kept_suited = tx.keeps_rule("a note suits where its piece is", are_suited)
  proved require kept_suited

  are_alone = change.all_but_sample((_, was, load) => note_rules.change_nothing_else(was, load))
  kept_alone = tx.keeps_rule("a note changes no entry, cycle or opening time", are_alone)
  proved require kept_alone
}

pub fn for_typed_text(change: Change, edit tx: Tx) {
  is_legible = change.all_loads(text_rules.adds_legible_titles_and_reasons)
    and text_rules.adds_legible_names(change.before, change.after)
  kept_legible = tx.keeps_rule("no title, reason or name reorders what follows it", is_legible)
  proved require kept_legible

  are_short = change.all_loads(text_rules.adds_short_readings)
  kept_short = tx.keeps_rule("a new reading has a limited length", are_short)
  proved require kept_short
}

// ## The loads that a rule is asked about

// Whether no load was removed, and `rule` is true of each one that was added or edited. It's given
// the load as it was, and as it is.
fn Change.all_loads(self, rule: fn(Load, Load) -> Bool) -> Bool {
  @all_loads_by_id((_, was, load) => rule(was, load))
}

// The same with each load's id, but it lets off the sample day. That's written all at once, in
// other names and at other times. Only a technician may do that, only in a blank book, and only
// with no real person's name in it.
fn Change.all_but_sample(self, rule: fn(Str, Load, Load) -> Bool) -> Bool {
  may_be_sample = @is_technician and @before.is_blank()
  @all_loads_by_id((id, was, load) => (may_be_sample and load.is_made_up()) or rule(id, was, load))
}

fn Change.all_loads_by_id(self, rule: fn(Str, Load, Load) -> Bool) -> Bool {
  @after.loads.all_changes(@before.loads, (id, old_load, new_load) => {
    load = new_load else return false
    was = old_load else return rule(id, load_rules.blank_like(load), load)
    rule(id, was, load)
  })
}

fn Change.has_arrival_in(self, load_id: Str) -> Bool {
  load = @after.loads.get(load_id) else return false
  load_rules.has_arrival(@before.loads.get(load_id) else load_rules.blank_like(load), load)
}
