// What the server saves, and the rules that it follows. Rows are held in memory, and each change is
// synced to a log on disk before the reply is sent.
import server/members
import server/saved_state
import server/store
import ../share/oven { Setup }
import ./load { Load, Signature }
import ./names
import ./oven_rules
import ./roles { Role }
import ./rules

// A form shows the message that follows each `where`.
pub type UserName = Text
  where not it.is_blank() and it.char_count() <= 100, "Enter a name of up to 100 characters."

// `load_id` is the load that's in the oven now, whether it's being filled or is cooling.
pub data Oven { setup: Setup, load_id: Text }

// `written` has the time of everything that's on a load's page, and `blower` has each entry's
// blower and time. `has_pickups` finds the loads that are on Pickups, however old they are.
pub data LoadIndexes {
  written: store.Index<Moment>,
  blower: store.Index<(Text, Moment)>,
  has_pickups: store.Index<Bool>,
}

pub LoadIndexes is store.Indexes<Text, Load> {
  fn add_keys(edit self, _id: Text, load: Load) {
    claim @has_pickups.has(true) == ((old self).has_pickups.has(true) or load.has_pickups())

    if load.has_pickups() { @has_pickups.add(true) }
    for entry in load.entries {
      @written.add(entry.written.at)
      if entry.written.by is :member(id) { @blower.add((id, entry.written.at)) }
    }

    for it in load.notes { @written.add(it.written.at) }
    run = load.run else return
    @written.add(run.started.at)
    if run.opened is some(opened) { @written.add(opened.at) }
  }
}

// The book is shared, so everyone who can sign in may see all of these rows.
pub type State {
  // By user id. Show these to others, and not email addresses.
  pub names: store.Table<Text, UserName> = store.Table(),
  pub ovens: store.Table<Text, Oven> = store.Table(),                               // by id
  pub loads: store.Table<Text, Load, store.InMemory, LoadIndexes> = store.Table(),  // by id
}

pub State is store.Tables

pub fn State.is_blank(self) -> Bool { @loads.size() == 0 }

// Every load that has started is on the cycle that its pieces need. This isn't an invariant, since
// the server has to start on old loads after the cooling table has been changed.
pub spec fn State.runs_needed_cycles(self) -> Bool {
  every id: Text {
    if @loads.row(id) is some(load) { load.runs_needed_cycle() }
  }
}

pub proof fn blank_book_runs_needed_cycles() { claim State {}.runs_needed_cycles() }

// Whether a reader would take `name` for nobody but this member. This reads the whole book, which
// is only done when a name is given.
pub fn State.is_name_free(self, member_id: Str, name: Str) -> Bool {
  spec is_a_members = any id, other in @names.contents() {
    id != member_id and names.key(other) == names.key(name)
  }

  spec is_made_up = any _, load in @loads.contents() { load.has_made_up_name(names.key(name)) }
  claim result == (not is_a_members and not is_made_up)

  key = names.key(name)
  for row in @loads.all() {
    if row.value().has_made_up_name(key) { return false }
  }

  @names.all().to_list().all(((id, other)) => id == member_id or names.key(other) != key)
}

// Whether one of the load's made-up people would be taken for a member.
pub fn State.is_mimicked_in(self, load: Load) -> Bool {
  claim result == any _, name in @names.contents() { load.has_made_up_name(names.key(name)) }

  @names.all().values().any(name => load.has_made_up_name(names.key(name)))
}

pub const database = saved_state.Database<State>.new()

// Users sign in with an email address that they've shown is theirs. Their session is in a cookie.
pub const store_options: saved_state.Options = saved_state.Options {
  members: members.Options {
    token_transport: :cookie,
    names: :confirmed_emails,
    // So that an admin who leaves can be removed by another.
    top_role: Role.admin.rank(),
  },
}

pub State is saved_state.Stored {
  keeps_members = true
  keeps_jobs = true
  staff_role = Role.technician.rank()  // The lowest rank for an export that takes `Staff`.

  // This runs after every change, whichever mutation, job or sign-up made it. If a rule is broken,
  // nothing is saved.
  fn rules(before: State, after: State, edit tx: saved_state.Tx) {
    // A new table won't compile until it's listed here, so give it rules when you do.
    State { names: _, ovens: _, loads: _ } = after

    change = rules.Change(before, after, tx)
    rules.for_names(change, edit tx)
    rules.for_entries(change, edit tx)
    rules.for_runs(change, edit tx)
    rules.for_ovens(change, edit tx)
    rules.for_notes(change, edit tx)
    rules.for_typed_text(change, edit tx)

    // These are about the whole book, so they're proved and not checked. Only a test can skip them.
    // Without a `proved require` here, the groups' own wouldn't be passed on to each mutation.
    if not tx.skips_proof {
      proved require if oven_rules.are_tied(before) { oven_rules.are_tied(after) }
      proved require if before.runs_needed_cycles() { after.runs_needed_cycles() }
    }
  }

  // This runs after every change too, and on all the rows when a new release starts.
  fn invariants(before: State, after: State, edit checks: saved_state.Checks) {
    checks.guard_rule("an oven and its load agree", oven_rules.stay_tied(before, after))
    proved require if oven_rules.are_tied(before) and checks.have_passed() {
      oven_rules.are_tied(after)
    }
  }
}

// Who is making this change, and when.
pub fn signature_of(tx: saved_state.Tx) -> Signature {
  Signature { by: :member(tx.user_id), at: tx.now }
}
