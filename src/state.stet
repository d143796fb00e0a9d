// What the server saves, and the rules that it follows. Rows are held in memory, and each change is
// synced to a log on disk before the reply is sent.
import server/members
import server/saved_state
import server/store
import ../share/oven { Setup }
import ./hidden_characters
import ./load { Load, Signature }
import ./load_rules
import ./names
import ./note_rules
import ./oven_rules
import ./roles { Role }

// A form shows the message that follows each `where`.
pub type UserName = Text
  where not it.is_blank() and it.char_count() <= 100, "Enter a name of up to 100 characters."

// `load_id` is the load that's in the oven now, whether it's being filled or is cooling.
pub data Oven { setup: Setup, load_id: Text }

// `written` has the time of everything that's on a load's page, and `blower` has each entry's
// blower and time. `has_pickups` finds the loads that are on Pickups, however old they are.
pub data LoadIndexes {
  written: store.Index<Moment>,
  blower: store.Index<(Text, Moment)>,
  has_pickups: store.Index<Bool>,
}

pub LoadIndexes is store.Indexes<Text, Load> {
  fn add_keys(edit self, _id: Text, load: Load) {
    claim @has_pickups.has(true) == ((old self).has_pickups.has(true) or load.has_pickups())

    if load.has_pickups() { @has_pickups.add(true) }
    for entry in load.entries {
      @written.add(entry.written.at)
      if entry.written.by is :member(id) { @blower.add((id, entry.written.at)) }
    }

    for it in load.notes { @written.add(it.written.at) }
    run = load.run else return
    @written.add(run.started.at)
    if run.opened is some(opened) { @written.add(opened.at) }
  }
}

// The book is shared, so everyone who can sign in may see all of these rows.
pub type State {
  // By user id. Show these to others, and not email addresses.
  pub names: store.Table<Text, UserName> = store.Table(),
  pub ovens: store.Table<Text, Oven> = store.Table(),                               // by id
  pub loads: store.Table<Text, Load, store.InMemory, LoadIndexes> = store.Table(),  // by id
}

pub State is store.Tables

pub fn State.is_blank(self) -> Bool { @loads.size() == 0 }

// Every load that has started is on the cycle that its pieces need. This isn't an invariant, since
// the server has to start on old loads after the cooling table has been changed.
pub spec fn State.runs_needed_cycles(self) -> Bool {
  every id: Text {
    if @loads.row(id) is some(load) { load.runs_needed_cycle() }
  }
}

pub proof fn blank_book_runs_needed_cycles() { claim State {}.runs_needed_cycles() }

// Whether a reader would take `name` for nobody but this member. This reads the whole book, which
// is only done when a name is given.
pub fn State.is_name_free(self, member_id: Str, name: Str) -> Bool {
  spec is_a_members = any id, other in @names.contents() {
    id != member_id and names.key(other) == names.key(name)
  }

  spec is_made_up = any _, load in @loads.contents() { load.has_made_up_name(names.key(name)) }
  claim result == (not is_a_members and not is_made_up)

  key = names.key(name)
  for row in @loads.all() {
    if row.value().has_made_up_name(key) { return false }
  }

  @names.all().to_list().all(((id, other)) => id == member_id or names.key(other) != key)
}

// Whether one of the load's made-up people would be taken for a member.
pub fn State.is_mimicked_in(self, load: Load) -> Bool {
  claim result == any _, name in @names.contents() { load.has_made_up_name(names.key(name)) }

  @names.all().values().any(name => load.has_made_up_name(names.key(name)))
}

pub const database = saved_state.Database<State>.new()

// Users sign in with an email address that they've shown is theirs. Their session is in a cookie.
pub const store_options: saved_state.Options = saved_state.Options {
  members: members.Options {
    token_transport: :cookie,
    names: :confirmed_emails,
    // So that an admin who leaves can be removed by another.
    top_role: Role.admin.rank(),
  },
}

pub State is saved_state.Stored {
  keeps_members = true
  keeps_jobs = true
  staff_role = Role.technician.rank()  // The lowest rank for an export that takes `Staff`.

  // This runs after every change, whichever mutation, job or sign-up made it. If a rule is broken,
  // nothing is saved. Each `proved require` has `stet prove` show that no mutation breaks its rule.
  fn rules(before: State, after: State, edit tx: saved_state.Tx) {
    State { names: _, ovens, loads: _ } = after
    is_technician = tx.role >= Role.technician.rank()

    only_own_name =
      after.names.all_changes(before.names, (member_id, _, _) => member_id == tx.user_id)
    kept_own_name =
      tx.keeps_rule("only staff can set someone else's name", only_own_name or is_technician)
    proved require kept_own_name

    // Made-up people only come into a blank book.
    names_differ = after.names.all_changes(before.names, (member_id, _, new_name) => {
      name = new_name else return true
      after.is_name_free(member_id, name)
    })
      and (not before.is_blank()
        or all_loads(before, after, (_, load) => not after.is_mimicked_in(load)))

    kept_names = tx.keeps_rule("nobody is given a name that's someone else's", names_differ)
    proved require kept_names

    set_up_by_technician = ovens.all_changes(before.ovens, (_, _, _) => is_technician)
    kept_setup = tx.keeps_rule("only a technician sets up an oven", set_up_by_technician)
    proved require kept_setup

    signature = signature_of(tx)

    // The sample day is the one thing that's written in other names and at other times.
    may_be_sample = is_technician and before.is_blank()

    nothing_erased = all_loads(before, after, load_rules.keeps_wording)
    kept_wording = tx.keeps_rule("nothing in the book is erased or reworded", nothing_erased)
    proved require kept_wording

    is_legible = all_loads(before, after, load_rules.adds_legible_words)
      and all_loads(before, after, note_rules.add_legible_words)
      and ovens.all_changes(before.ovens, (_, old_oven, new_oven) => {
        oven = new_oven else return true
        old_oven?.setup.name == oven.setup.name
          or not hidden_characters.reorders_text(oven.setup.name)
      })
      and after.names.all_changes(before.names, (_, old_name, new_name) => {
        name = new_name else return true
        old_name == name or not hidden_characters.reorders_text(name)
      })

    kept_legible = tx.keeps_rule("no title, reason or name reorders what follows it", is_legible)
    proved require kept_legible

    are_short = all_loads(before, after, load_rules.adds_short_readings)
    kept_short = tx.keeps_rule("a new reading has a limited length", are_short)
    proved require kept_short

    only_own = all_loads(before, after, (was, load) => {
      load_rules.only_touches_own(was, load, signature.by) or (may_be_sample and load.is_made_up())
    })

    kept_own = tx.keeps_rule("a blower writes and strikes only their own entries", only_own)
    proved require kept_own

    // A load that's all made up has had nothing taken out.
    are_signed = all_loads(before, after, (was, load) => {
      (may_be_sample and load.is_made_up())
        or load_rules.takes_out_in_own_name(was, load, signature.by, is_technician)
    })

    kept_take_outs =
      tx.keeps_rule("only a technician takes out another's piece, in their own name", are_signed)
    proved require kept_take_outs

    is_dated = all_loads(before, after, (was, load) => {
      load_rules.is_dated_now(was, load, signature.at) or (may_be_sample and load.is_made_up())
    })

    kept_dated = tx.keeps_rule("an entry or a strike has the time that it's made", is_dated)
    proved require kept_dated

    are_paired = all_loads(before, after, (was, load) => {
      (may_be_sample and load.is_made_up()) or load_rules.corrections_pair_up(was, load)
    })

    kept_paired = tx.keeps_rule("a corrected entry has another in its place", are_paired)
    proved require kept_paired

    have_arrived = all_moves_arrive(before, after, may_be_sample)
    kept_moves = tx.keeps_rule("a moved entry is written where it went", have_arrived)
    proved require kept_moves

    none_vanish = after.loads.total_change(before.loads, load_rules.pieces_accounted_for) >= 0
    kept_pieces = tx.keeps_rule("a piece only leaves the book by being struck out", none_vanish)
    proved require kept_pieces

    is_closed = all_loads(before, after, load_rules.is_closed_once_started)
    kept_closed = tx.keeps_rule("a load's entries don't change once it has started", is_closed)
    proved require kept_closed

    run_by_technician = all_loads(
      before,
      after,
      (was, load) => is_technician or (load.run, load.limits) == (was.run, was.limits),
    )
    kept_runs =
      tx.keeps_rule("only a technician starts, opens or resizes an oven", run_by_technician)
    proved require kept_runs

    is_signed_now = all_loads(before, after, (was, load) => {
      load_rules.starts_now(was, load, signature) or (may_be_sample and load.is_made_up())
    })

    kept_signed = tx.keeps_rule("a start is signed by whoever makes it, as they do", is_signed_now)
    proved require kept_signed

    right_cycle = all_loads(before, after, load_rules.starts_on_right_cycle)
    kept_cycle = tx.keeps_rule("a load starts on the cycle for its thickest piece", right_cycle)
    proved require kept_cycle

    runs_out =
      all_loads(before, after, (was, load) => load_rules.runs_to_its_end(was, load, signature))
    kept_shut = tx.keeps_rule("an oven stays shut until its cycle has ended", runs_out)
    proved require kept_shut

    is_racked = all_loads(before, after, load_rules.is_racked_as_opened)
    kept_rack = tx.keeps_rule("pieces go on the rack just as their oven is opened", is_racked)
    proved require kept_rack

    fits = all_loads(before, after, load_rules.still_fits_oven)
    kept_fit = tx.keeps_rule("a load fits its oven", fits)
    proved require kept_fit

    same_heading = all_loads(before, after, load_rules.keeps_heading)
    kept_heading = tx.keeps_rule("a load's heading isn't rewritten", same_heading)
    proved require kept_heading

    notes_last = all_loads(before, after, note_rules.keeps_notes)
    kept_notes = tx.keeps_rule("a note is never erased or reworded", notes_last)
    proved require kept_notes

    notes_signed = all_loads(before, after, (was, load) => {
      (may_be_sample and load.is_made_up())
        or note_rules.are_signed(was, load, signature, is_technician)
    })

    kept_writers = tx.keeps_rule(
      "a note is signed by the piece's blower or a technician, as they write it",
      notes_signed,
    )
    proved require kept_writers

    notes_wait = all_loads(before, after, note_rules.wait_for_opening)
    kept_waiting =
      tx.keeps_rule("nothing is collected or cracked until its oven is opened", notes_wait)
    proved require kept_waiting

    notes_suit = all_loads(before, after, (was, load) => {
      (may_be_sample and load.is_made_up()) or note_rules.suit_their_pieces(was, load)
    })

    kept_suited = tx.keeps_rule("a note suits where its piece is", notes_suit)
    proved require kept_suited

    notes_alone = all_loads(before, after, (was, load) => {
      (may_be_sample and load.is_made_up()) or note_rules.change_nothing_else(was, load)
    })

    kept_alone = tx.keeps_rule("a note changes no entry, cycle or opening time", notes_alone)
    proved require kept_alone

    in_turn = oven_rules.loads_are_numbered_in_turn(before, after)
    tx.guard_rule("an oven's loads are numbered in turn", in_turn)

    // These proofs rest on rows that a change may not have read. Only a test can skip them.
    if not tx.skips_proof {
      proved require if oven_rules.are_tied(before) { in_turn and oven_rules.are_tied(after) }
      proved require if before.runs_needed_cycles() { after.runs_needed_cycles() }
    }
  }

  // This runs after every change too, and on all the rows when a new release starts.
  fn invariants(before: State, after: State, edit checks: saved_state.Checks) {
    checks.guard_rule("an oven and its load agree", oven_rules.stay_tied(before, after))
    proved require if oven_rules.are_tied(before) and checks.have_passed() {
      oven_rules.are_tied(after)
    }
  }
}

// Who is making this change, and when.
pub fn signature_of(tx: saved_state.Tx) -> Signature {
  Signature { by: :member(tx.user_id), at: tx.now }
}

// Whether no load was removed, and `rule` is true of each one that was added or edited.
fn all_loads(before: State, after: State, rule: fn(Load, Load) -> Bool) -> Bool {
  after.loads.all_changes(before.loads, (_, old_load, new_load) => {
    load = new_load else return false
    if old_load is some(was) { rule(was, load) } else { rule(load_rules.blank_like(load), load) }
  })
}

fn all_moves_arrive(before: State, after: State, may_be_sample: Bool) -> Bool {
  after.loads.all_changes(before.loads, (id, old_load, new_load) => {
    load = new_load else return false
    (may_be_sample and load.is_made_up())
      or load_rules.moves_arrive(
        old_load else load_rules.blank_like(load),
        load,
        to => to != id and has_arrival(before, after, to),
      )
  })
}

fn has_arrival(before: State, after: State, load_id: Str) -> Bool {
  load = after.loads.get(load_id) else return false
  load_rules.has_arrival(before.loads.get(load_id) else load_rules.blank_like(load), load)
}
