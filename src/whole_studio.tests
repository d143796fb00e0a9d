// Random days at the studio, on the real server and on a plain model of NOTES.md. A server that
// refused everything would keep every rule, so this says exactly which calls have to be accepted.
// The model shares no arithmetic with the app. Its times are minutes since Monday's midnight.
import calls { CallError, Edit, Seen }
import random
import server/scenarios { kill, wait }
import ../share/note { News }
import ../share/oven { Setup }
import ../share/piece { Footprint, Piece }
import ../share/samples { march, reading_of, setup_of }
import ../share/sheet { Contents, EntryId, NotesSoFar, Stage }
import ./my_pieces
import ./notes
import ./ovens
import ./pickups { Mark }
import ./runs
import ./sheets
import ./studio { Studio, correct, in_studio, log, strike_out, take_out }

// What's typed, what that comes to in millimetres, and what the pages show.
data Measured { typed: Text, mm: F64, shown: Int }

const measurements: List<Measured> = [
  ("1", 1.0, 1), ("6", 6.0, 6), ("6", 6.0, 6), ("6,0 mm", 6.0, 6), ("5.96", 5.96, 6),
  ("1/4 in", 6.35, 6), (".25\"", 6.35, 6), ("7", 7.0, 7), ("12", 12.0, 12), ("12.001", 12.001, 12),
  ("13", 13.0, 13), ("19", 19.0, 19), ("3/4 IN", 19.05, 19), ("20", 20.0, 20), ("24,5", 24.5, 25),
  ("25", 25.0, 25), ("1 in", 25.4, 25), ("26", 26.0, 26), ("1 1/2”", 38.1, 38), ("39", 39.0, 39),
  ("76", 76.0, 76),
].map(((typed, mm, shown)) => Measured { typed, mm, shown })

data Glass {
  owner: Int,
  thickness: Measured,
  places: Int,
  pickup: Int?,
  is_struck: Bool = false,
  is_taken_out: Bool = false,
  turn: Int,      // how many entries were written before it, in any oven
  promise: Int?,  // the latest
  is_collected: Bool = false,
  is_cracked: Bool = false,
  note_count: Int = 0,
}

data Page {
  id: Text,
  places: Int,
  most_mm: Int,
  start_hour: Int,
  number: Int = 1,
  is_in_service: Bool = true,
  glass: List<Glass> = [],
  ready: Int? = none,  // once it has started
  is_opened: Bool = false,
  seen: List<Int> = [],  // what the technician last saw standing
}

fn moment(minutes: Int) -> Moment { march(1, "00:00") + 1m * minutes }

fn Glass.piece(self) -> Piece {
  footprint = match @places {
    1 => Footprint.small
    2 => :medium
    else => :large
  }

  pickup = @pickup.map(minutes => moment(minutes))
  Piece { title: "Vase", thickness: reading_of(@thickness.typed), footprint, pickup }
}

fn Glass.wording(self) -> (Int, Text, Int, Int?) {
  is_whole = @thickness.mm == F64(@thickness.shown)
  (@thickness.shown, if is_whole { "" } else { @thickness.typed }, @places, @pickup)
}

fn Page.standing(self) -> List<Int> {
  List.filled_by(@glass.size, i => Int(i)).filter(i => not @glass[i].is_struck)
}

fn Page.fits(self) -> Bool {
  @standing().sum(i => @glass[i].places) <= @places
    and @standing().all(i => @glass[i].thickness.mm <= F64(@most_mm))
}

fn Page.thickest(self) -> Int? {
  @standing().first_where(i => {
    @standing().all(other => @glass[other].thickness.mm <= @glass[i].thickness.mm)
  })
}

fn Page.cycle_minutes(self) -> Int? {
  mm = @glass[try @thickest()].thickness.mm
  rows = [(6, 8), (12, 12), (19, 16), (25, 20), (38, 30), (50, 44), (75, 72), (100, 108)]
  60 * (try rows.first_where(row => mm <= F64(row.0))).1
}

// The clock is always just past an hour.
fn Page.opens(self, now: Int) -> Int? {
  if @ready is not none { return @ready }
  since_usual = (now - @start_hour * 60).floor_mod(1440)
  (if since_usual < 360 { now + 15 } else { now - since_usual + 1440 }) + try @cycle_minutes()
}

fn Page.stage(self, now: Int) -> Stage {
  ready = @ready else return if @is_in_service { :loading } else { :out_of_service }
  if now < ready { :cooling } else { :cooled }
}

// A refusal has to be one that the server meant, and not a broken rule or a panic.
fn is_accepted(call: fn() fails CallError) -> Bool {
  call() catch e {
    expect e.kind is not :failed
    return false
  }

  true
}

// `pages` has each oven's load, and `opened` those that have come out.
data Model {
  studio: Studio,
  pages: List<Page>,
  opened: List<Page> = [],
  dice: random.Rng,
  now: Int = 540,
}

fn Model.pick(edit self, choices: [Int]) -> Int { choices[@dice.below(choices.size)] }

// Logs a piece in oven `to`, or corrects the entry that `replacing` gives the oven and position of.
fn Model.write(edit self, who: Int, to: Int, replacing: (Int, Int)?) {
  time = @now + @pick([60, 480, 495, 1020, 1260, 3000])
  pickup: Int? = if @dice.below(4) > 0 { time } else { none }
  new = Glass {
    owner: who,
    thickness: measurements[@dice.below(measurements.size)],
    places: @pick([1, 1, 1, 2, 4]),
    pickup,
    turn: (@pages + @opened).sum(page => page.glass.size),
    promise: pickup,
  }

  var after = copy @pages, is_fair = @pages[to].stage(@now) is :loading
  if replacing is some((oven, position)) {
    was = @pages[oven].glass[position]
    is_fair = is_fair
      and @may_strike(who, oven, position)
      and (oven != to or was.wording() != new.wording())
    after[oven].glass[position].is_struck = true
  }

  after[to].glass.push(new)
  opens = after[to].opens(@now) else panic("it has a piece")
  var warned_of = List<Size>()
  for i in after[to].standing() {
    is_late = after[to].glass[i].pickup is some(promised) and promised < opens
    if is_late and i < @pages[to].glass.size and (@pages[to].opens(@now) else opens) < opens {
      warned_of.push(i)
    }
  }

  if not warned_of.is_empty() and @dice.below(2) == 0 {
    _ = warned_of.remove(@dice.below(warned_of.size))
    is_fair = false
  }

  blower = if who == 0 { @studio.ann } else { @studio.bo }
  accepted = is_accepted(() => match replacing {
    some((oven, position)) =>
      correct(blower, @pages[oven].id, position, new.piece(), @pages[to].id, warned_of)
    none => log(blower, @pages[to].id, new.piece(), warned_of)
  })

  expect accepted == (is_fair and after[to].fits())
  if accepted { @pages = after }
}

fn Model.may_strike(self, who: Int, oven: Int, position: Int) -> Bool {
  glass = @pages[oven].glass[position]
  glass.owner == who and not glass.is_struck and @pages[oven].ready is none
}

fn Model.strike(edit self, who: Int, oven: Int, position: Int) {
  blower = if who == 0 { @studio.ann } else { @studio.bo }
  accepted = is_accepted(() => strike_out(blower, @pages[oven].id, position))
  expect accepted == @may_strike(who, oven, position)
  if accepted { @pages[oven].glass[position].is_struck = true }
}

// Either blower may try it, and not just the technician.
fn Model.take_out(edit self, oven: Int, position: Int) {
  who = @pick([0, 1, 2, 2, 2])
  caller = [@studio.ann, @studio.bo, @studio.tess][who]
  edit page = @pages[oven]
  accepted = is_accepted(() => take_out(caller, page.id, position, "Cracked"))
  expect accepted == (who == 2 and page.ready is none and not page.glass[position].is_struck)
  if accepted {
    page.glass[position] = Glass { ..page.glass[position], is_struck: true, is_taken_out: true }
  }
}

// The technician starts from what they saw last time, and then looks again.
fn Model.start(edit self, oven: Int) {
  edit page = @pages[oven]
  seen = Seen.of(Contents { load_id: page.id, positions: page.seen })
  accepted = is_accepted(() => @studio.tess.send(Server.runs.start(seen)))
  expect accepted == (page.ready is none and page.seen == page.standing() and page.seen.size > 0)
  if accepted {
    page.ready = page.cycle_minutes().map(minutes => @now + 1 + minutes)
  }

  page.seen = page.standing()
}

fn Model.open(edit self, oven: Int, setup: Setup) {
  edit page = @pages[oven]
  accepted = is_accepted(() => @studio.open(page.id))
  expect accepted == (page.stage(@now) is :cooled)
  if not accepted { return }
  @opened.push(Page { ..page, is_opened: true })
  page = Page {
    id: @studio.tess.send(Server.sheets.summary()).sheets[oven].id,
    places: setup.limits.places,
    most_mm: setup.limits.thickness,
    start_hour: setup.usual_start.hour,
    number: page.number + 1,
  }
}

fn Model.set_up(edit self, oven: Int, listed: ovens.ListedOven) {
  (places, most_mm, is_in_service) = (@pick([3, 8, 12]), @pick([12, 25, 100]), @dice.below(6) > 0)
  changed = Page { ..@pages[oven], places, most_mm, is_in_service, start_hour: @dice.below(24) }
  setup = Setup {
    ..setup_of(listed.setup.name, changed.places, changed.most_mm, changed.start_hour),
    is_in_service: changed.is_in_service,
  }

  accepted = is_accepted(() => {
    _ = @studio.tess.send(Server.ovens.change(listed.id, Edit.of(listed.setup, setup)))
  })

  expect accepted
    == ((changed.is_in_service or changed.standing().is_empty())
      and (changed.ready is not none or changed.fits()))
  if accepted and changed.ready is none { @pages[oven] = changed }
}

// Anyone tries any note on any entry, now and then from a screen that has missed one.
fn Model.note(edit self) {
  (who, is_stale, time) =
    (@pick([0, 1, 2, 2]), @dice.below(8) == 0, @now + @pick([0, 480, 481, 3000]))
  news =
    [News.promised(moment(time)), :dropped, :collected, :cracked("Why"), :put_back][@dice.below(5)]
  (index, lot) = (@dice.below(@pages.size + @opened.size), @dice.below(1000))
  edit page = if index < 2 { @pages[index] } else { @opened[index - 2] }
  if page.glass.is_empty() { return }

  position = lot % page.glass.size
  glass = copy page.glass[position]
  in_started_oven = not glass.is_struck and page.ready is not none and not page.is_opened
  on_rack =
    not glass.is_struck and page.is_opened and not glass.is_collected and not glass.is_cracked
  (suits, after) = match news {
    :promised(_) => (
      (in_started_oven or on_rack)
        and time > @now
        and glass.promise != time
        and page.ready is some(ready)
        and time >= ready,
      Glass { ..glass, promise: time },
    )
    :dropped => (
      glass.promise is not none
        and (in_started_oven or on_rack or glass.is_cracked or glass.is_taken_out),
      Glass { ..glass, promise: none },
    )
    :collected => (on_rack, Glass { ..glass, is_collected: true })
    :cracked(_) => (on_rack, Glass { ..glass, is_cracked: true })
    :put_back => (
      glass.is_collected or glass.is_cracked,
      Glass { ..glass, is_collected: false, is_cracked: false },
    )
  }

  count = if is_stale { max(glass.note_count - 1, 0) } else { glass.note_count }
  seen = Seen.of(NotesSoFar { id: EntryId { load_id: page.id, position }, count })
  writer = [@studio.ann, @studio.bo, @studio.tess][who]
  accepted = is_accepted(() => writer.send(Server.notes.write(seen, news)))
  expect accepted == (suits and count == glass.note_count and (who == 2 or who == glass.owner))
  if accepted {
    page.glass[position] = Glass { ..after, note_count: count + 1 }
  }
}

fn Model.step(edit self) {
  (who, oven) = (@pick([0, 1]), @pick([0, 1]))
  written = @pages[oven].glass.size
  position = @dice.below(max(written, 1))
  match @dice.below(22) {
    0..=2 if written > 0 => @write(who, oven, (oven, position))
    3 | 4 if written > 0 => @write(who, 1 - oven, (oven, position))
    5 if written > 0 => @strike(who, oven, position)
    6 | 7 => for _ in 0..@pick([1, 1, 2]) { @start(oven) }
    8..=10 => @open(oven, @studio.tess.send(Server.ovens.studio()).ovens[oven].setup)
    11 => @set_up(oven, @studio.tess.send(Server.ovens.studio()).ovens[oven])
    12 | 13 => {
      hours = @pick([1, 8, 12, 21])
      kill()
      wait(1h * hours)
      scenarios.start([])
      @now += 60 * hours
    }
    14 | 15 if written > 0 => @take_out(oven, position)
    else => @write(who, oven, none)
  }
}

fn Model.compare_with_summary(self) {
  for oven, sheet in @studio.bo.send(Server.sheets.summary()).sheets {
    page = @pages[oven]
    expect (sheet.id, sheet.number, sheet.stage) == (page.id, page.number, page.stage(@now))
    expect sheet.limits.places == page.places and sheet.limits.thickness == page.most_mm
    expect sheet.schedule?.ready_at == page.opens(@now).map(minutes => moment(minutes))
    expect sheet.lines.size == page.glass.size and sheet.thickest()?.position == page.thickest()
    for line in sheet.lines {
      glass = page.glass[line.position]
      expect line.piece == glass.piece() and (line.struck is not none) == glass.is_struck
      expect line.written.name == ["Ann", "Bo"][glass.owner] and line.is_mine == (glass.owner == 1)
      expect line.may_correct() == @may_strike(1, oven, line.position) and not line.may_take_out
      expect (line.struck?.fate == some(:taken_out("Tess", "Cracked"))) == glass.is_taken_out
    }
  }
}

// Nobody writes 100 entries in these few days, so nothing has dropped off Bo's list.
fn Model.compare_with_own_list(self) {
  listed = @studio.bo.send(Server.my_pieces.recent()).pieces
  for page in @pages {
    for position, glass in page.glass {
      rows = listed.filter(row => row.id == EntryId { load_id: page.id, position })
      expect rows.size
        == if glass.owner == 1 and (glass.is_taken_out or not glass.is_struck) { 1 } else { 0 }
      row = rows.first() else continue
      opens = if glass.is_taken_out { none } else { page.opens(@now) }
      expect row.thickness == glass.thickness.shown
      expect (row.taken_out is not none) == glass.is_taken_out
      expect row.ready_at == opens.map(minutes => moment(minutes))
      expect row.is_late
        == ((glass.promise, opens) is (some(promised), some(cool)) and promised < cool)
    }
  }
}

fn Model.mark(self, page: Page, glass: Glass, promise: Int) -> Mark? {
  if glass.is_cracked { return :cracked("Why") }
  if glass.is_taken_out { return :taken_out("Cracked") }
  if not page.is_opened and page.opens(@now) is some(opens) and promise < opens { return :late }
  if promise <= @now { :overdue } else { none }
}

fn Model.compare_with_pickups(self) {
  var expected = List<(Moment, Int, EntryId, Mark?)>(), to_ring = 0
  for page in @pages + @opened {
    for position, glass in page.glass {
      promise = glass.promise else continue
      if glass.is_collected or (glass.is_struck and not glass.is_taken_out) { continue }
      mark = @mark(page, glass, promise)
      if glass.owner == 1 and mark is not none and mark is not some(:overdue) { to_ring += 1 }
      expected.push((moment(promise), glass.turn, EntryId { load_id: page.id, position }, mark))
    }
  }

  expected.sort_by(row => (row.0, row.1))
  expect @studio.bo.send(Server.pickups.list()).rows.map(row => (row.promise, row.id, row.mark))
    == expected.map(row => (row.0, row.2, row.3))
  expect @studio.bo.send(Server.pickups.count_to_ring()) == to_ring
}

test "the server accepts, refuses and shows just what a plain model does" (seed: u32)
    with scenarios {
  set_time_limit(5m)
  in_studio(studio => {
    pages: List<Page> = [
      Page { id: studio.bertha, places: 12, most_mm: 100, start_hour: 18 },
      Page { id: studio.ember, places: 4, most_mm: 25, start_hour: 16 },
    ]

    var model = Model { studio, pages, dice: random.new(seed) }
    for _ in 0..80 {
      model.step()
      for _ in 0..3 { model.note() }
      model.compare_with_pickups()
      model.compare_with_summary()
      model.compare_with_own_list()
    }
  })
}
