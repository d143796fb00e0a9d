// What it means that no pickup is delayed unseen, and why checking the forecast is enough for that.
// These are only for the proofs of the mutations in entries.stet.
import zone { Zone }
import ../share/advice
import ../share/piece { Piece }
import ../share/sheet { Sheet }
import ./entries { Placing }
import ./load { Load }
import ./sheets
import ./start_times
import ./state { State }

// If the load would now open later than it would have, the blower was warned of every piece that
// was in it, still is, and won't be cool for its pickup. This goes by the saved entries, and not by
// the forecast that the warning comes from.
pub spec fn delays_nobody_unseen(
  before: State,
  after: State,
  to: Placing,
  now: Moment,
  zone: Zone,
) -> Bool {
  (some(was), some(load)) =
    (before.loads.row(to.load_id), after.loads.row(to.load_id)) else return false
  oven = before.ovens.row(was.oven_id) else return false
  warns_of_delays(
    was,
    load,
    start_times.expected_start(oven.setup.usual_start, now, zone),
    to.warned_of,
  )
}

spec fn warns_of_delays(was: Load, load: Load, start: Moment, warned_of: [Size]) -> Bool {
  (some(old_cycle), some(cycle)) = (was.needed_cycle(), load.needed_cycle()) else return true
  every position in 0..was.entries.size {
    if old_cycle.ends(start) < cycle.ends(start)
        and load.entries.get(position) is some(entry)
        and entry.strike is none
        and entry.piece.pickup is some(pickup)
        and pickup < cycle.ends(start) {
      warned_of.has(position)
    }
  }
}

// `load` is `was` with the piece at its end, and with the entry at `replacing` struck through.
spec fn is_written(was: Load, load: Load, piece: Piece, replacing: Size?) -> Bool {
  load.entries.size == was.entries.size + 1
    and load.entries[was.entries.size].piece == piece
    and load.entries[was.entries.size].strike is none
    and every i in 0..was.entries.size {
      load.entries[i].piece == was.entries[i].piece
        and (load.entries[i].strike is none) == (was.entries[i].strike is none and replacing != i)
    }
}

pub proof fn forecast_comes_true(
  db: State,
  sheet: Sheet,
  was: Load,
  load: Load,
  piece: Piece,
  replacing: Size?,
  warned_of: [Size],
) {
  require sheets.are_lines_for(sheet.lines, was, db)
  require sheet.schedule?.ready_at == was.needed_cycle().map(cycle => cycle.ends(sheet.starts_at))
  require is_written(was, load, piece, replacing)

  spec effect = advice.effect_on(sheet, piece, replacing)
  claim load.needed_cycle() == effect.schedule.cycle
  claim if every line in advice.to_agree_to(sheet, piece, replacing) {
    warned_of.has(line.position)
  } {
    warns_of_delays(was, load, sheet.starts_at, warned_of)
  }

  // Each of the two cycles is safe for the pieces that the other was chosen for, so neither is the
  // shorter.
  prove every i in 0..was.entries.size {
    load.entries[i].strike is not none
      or load.entries[i].piece.thickness.is_within(effect.schedule.cycle.up_to)
  }

  prove load.needed_cycle() is some(cycle) and cycle.hours() <= effect.schedule.cycle.hours()
  prove load.needed_cycle() is some(cycle) and piece.thickness.is_within(cycle.up_to)
  prove load.needed_cycle() is some(cycle) and advice.suits_the_rest(cycle, sheet, replacing)
  prove load.needed_cycle() is some(cycle) and cycle.hours() == effect.schedule.cycle.hours()
}
