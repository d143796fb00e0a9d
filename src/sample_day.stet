// A busy day at a made-up studio, for a technician to try the book with. Its times are worked out
// from the moment that it's loaded.
import calls
import time
import zone { Zone }
import server/backend { ServerZone, Tx, User }
import ../share/oven { Limits, OvenName, Places, Setup, Thickness }
import ../share/piece { Footprint, Piece, Title }
import ../share/reading { Reading }
import ./access
import ./hidden_characters
import ./load { Entry, Load, Note, Run, Signature, Strike, StrikeReason }
import ./load_rules
import ./note_rules
import ./state { Oven, State }
import ./studio_clock
import ./text_rules

const mara = "Mara Okafor"
const jonas = "Jonas Lindqvist"
const priya = "Priya Nair"
const theo = "Theo Marsh"
const ines = "Inês Duarte"
const kenji = "Kenji Mori"
const technician = "Ruth Abel"

export mutation fill(user: User, edit db: State, edit tx: Tx, zone: ServerZone) {
  access.check_may_fill_with_sample(db, user)
  day = Day { now: tx.now, zone }
  bertha = new_oven(edit tx, "Big Bertha", places: 24, thickness: 100, start_hour: 18)
  vault = new_oven(edit tx, "The Vault", places: 12, thickness: 100, start_hour: 19)
  ember = new_oven(edit tx, "Little Ember", places: 8, thickness: 25, start_hour: 16)
  faithful = new_oven(edit tx, "Old Faithful", places: 16, thickness: 50, start_hour: 20)

  earlier =
    started(bertha.load(211, day.bertha_earlier()), day.at(-2, 18), opened_at: day.at(-1, 9))
  save_load(edit db, tx.new_id(), noted(earlier, day.notes_on_bertha_earlier()))
  save_oven(edit db, bertha, bertha.load(212, day.bertha_today(vault.oven.load_id)))
  save_oven(edit db, vault, vault.load(58, day.vault_today()))
  save_oven(edit db, ember, ember.load(340, day.ember_today()))
  save_oven(edit db, faithful, started(faithful.load(97, day.faithful_yesterday()), day.at(-1, 20)))
}

// ## What was blown

// Mostly thin work with pickups tomorrow, so that a paperweight would upset several people.
fn Day.bertha_today(self, vault_id: Str) -> List<Entry> {
  [
    entry(mara, @ago(330m), "Cobalt tumbler", 4, pickup: @at(1, 12)),
    entry(jonas, @ago(305m), "Amber platter", 9, :large, pickup: @at(1, 16)),
    struck(entry(priya, @ago(270m), "Seafoam vase", 81, :medium), :corrected, @ago(262m)),
    Entry { ..entry(priya, @ago(262m), "Seafoam vase", 18, :medium), corrects: 2 },
    entry(theo, @ago(215m), "Pair of wedding goblets", 7, :medium, pickup: @at(2, 11)),
    struck(entry(ines, @ago(180m), "Opal lampshade", 5, :large), :withdrawn, @ago(150m)),
    struck(entry(jonas, @ago(140m), "Galaxy paperweight", 62), :moved(vault_id), @ago(131m)),
    entry(mara, @ago(95m), "Water jug", 11, :medium),
    entry(kenji, @ago(50m), "Ruby fruit bowl", 8, :large, pickup: @at(6, 10)),
    entry(ines, @ago(12m), "Olive oil cruet", 6),
  ]
}

// Heavy work, with one pickup that was promised too soon.
fn Day.vault_today(self) -> List<Entry> {
  [
    entry(ines, @ago(290m), "Bottle-green doorstop", 55, :medium, pickup: @at(3, 12)),
    entry(kenji, @ago(200m), "Standing heron", 70, :large, pickup: @at(5, 15)),
    entry(jonas, @ago(131m), "Galaxy paperweight", 62),
  ]
}

fn Day.ember_today(self) -> List<Entry> {
  [
    entry(theo, @ago(320m), "Witch ball", 2),
    entry(priya, @ago(240m), "Tray of beads", 10, :medium, pickup: @at(1, 10)),
    entry(theo, @ago(160m), "Hummingbird feeder", 3, :medium),
    entry(mara, @ago(70m), "Perfume bottle", 8, pickup: @at(1, 14)),
    entry(priya, @ago(25m), "Pumpkin", 4),
  ]
}

fn Day.faithful_yesterday(self) -> List<Entry> {
  [
    entry(kenji, @at(-1, 10), "Whisky decanter", 32, :medium, pickup: @at(1, 11)),
    entry(mara, @at(-1, 12), "Cake stand", 16, :large),
    entry(theo, @at(-1, 14), "Memorial candle holder", 24, pickup: @at(2, 10)),
    entry(ines, @at(-1, 16), "Reticello bowl", 7, :large),
  ]
}

fn Day.bertha_earlier(self) -> List<Entry> {
  [
    entry(priya, @at(-2, 11), "Bud vase", 6, pickup: @at(-1, 13)),
    entry(jonas, @at(-2, 13), "Beer stein", 12, :medium, pickup: @at(1, 15)),
    entry(mara, @at(-2, 15), "Rondel for a window", 5, :large),
  ]
}

// The rondel is still on the rack.
fn Day.notes_on_bertha_earlier(self) -> List<Note> {
  [
    Note {
      position: 1,
      news: :cracked("Checked at the handle"),
      written: signed(technician, @at(-1, 10)),
    },
    Note { position: 0, news: :collected, written: signed(priya, @at(-1, 13)) },
  ]
}

// ## Putting it in the book

data Day { now: Moment, zone: Zone }

fn Day.ago(self, elapsed: Duration) -> Moment { @now - elapsed }

// An hour on the studio's clock, on a day that's counted from today.
fn Day.at(self, days: Int, hour: Int) -> Moment {
  date = studio_clock.date(@now, @zone).plus_days(days) else panic("the year isn't 9999")
  studio_clock.moment(date, on_the_hour(hour), @zone)
}

fn on_the_hour(hour: Int) -> time.TimeOfDay {
  time.TimeOfDay.of(hour, 0, 0) else panic("that isn't an hour")
}

fn signed(name: Str, at: Moment) -> Signature { Signature { by: :made_up(name), at } }

fn entry(
  blower: Str,
  at: Moment,
  title: Title,
  thickness: Thickness,
  footprint: Footprint = :small,
  pickup: Moment? = none,
) -> Entry {
  piece = Piece { title, thickness: Reading.whole(thickness), footprint, pickup }
  Entry { piece, written: signed(blower, at) }
}

fn struck(standing: Entry, reason: StrikeReason, at: Moment) -> Entry {
  Entry { ..standing, strike: Strike { reason, at } }
}

fn started(load: Load, at: Moment, opened_at: Moment? = none) -> Load {
  cycle = load.needed_cycle() else panic("the sample's loads aren't empty")
  opened = opened_at.map(moment => signed(technician, moment))
  Load {
    ..load,
    run: Run { cycle, ready_at: cycle.ends(at), started: signed(technician, at), opened },
    is_racked: opened is not none,
  }
}

fn noted(load: Load, notes: List<Note>) -> Load {
  with_notes = Load { ..load, notes }
  if not note_rules.suit_their_pieces(load, with_notes) {
    panic("the sample's notes have to be allowed")
  }

  with_notes
}

data NewOven { id: Text, oven: Oven }

fn new_oven(
  edit tx: Tx,
  name: OvenName,
  places: Places,
  thickness: Thickness,
  start_hour: Int,
) -> NewOven {
  setup = Setup { name, limits: Limits { places, thickness }, usual_start: on_the_hour(start_hour) }
  NewOven { id: tx.new_id(), oven: Oven { setup, load_id: tx.new_id() } }
}

fn NewOven.load(self, number: Int, entries: List<Entry>) -> Load {
  Load { oven_id: @id, number, limits: @oven.setup.limits, entries }
}

fn save_oven(edit db: State, new: NewOven, load: Load) {
  hidden_characters.check_legible(new.oven.setup.name)
  db.ovens.insert(new.id, new.oven)
  save_load(edit db, new.oven.load_id, load)
}

fn save_load(edit db: State, id: Str, load: Load) {
  blank = load_rules.blank_like(load)
  keeps_rules = text_rules.adds_legible_titles_and_reasons(blank, load)
    and text_rules.adds_short_readings(blank, load)
    and note_rules.wait_for_opening(blank, load)
    and load.is_made_up()
    and load.fits_oven()
    and load.runs_needed_cycle()

  if not keeps_rules { panic("the sample day has to keep the book's rules") }

  if db.is_mimicked_in(load) {
    fail calls.invalid("Someone here has the same name as one of the sample day's people.")
  }

  db.loads.insert(id, load)
}
