// What a piece would do to an oven, and which oven suits it best. The page shows this as a blower
// types, and the server works it out again before it writes anything.
//
// `replacing` is the position of the line that a correction would strike through. The claims' own
// words are defined in advice_claims.stet, which also proves what follows from them.
part advice_claims

import ./cycles { Cycle }
import ./piece { Piece, cycle_for, misfit }
import ./sheet { EntryId, Line, Schedule, Sheet, Stage, is_late }

pub data Effect {
  schedule: Schedule,
  added_wait: Duration,  // for the pieces that are there already
  delayed: List<Line>,
  misses_own_pickup: Bool,
}

// What the piece does to the load, compared with leaving it out. The line that's being replaced
// counts on neither side. A piece that's waiting takes no notes, so its promise is the entry's own.
pub fn effect_on(sheet: Sheet, piece: Piece, replacing: Size?) -> Effect {
  // There's one claim for each part of the result.
  spec opens = result.schedule.ready_at
  claim is_shortest_for_all(result.schedule.cycle, sheet, piece, replacing)
  claim opens == result.schedule.cycle.ends(sheet.starts_at)
  claim result.added_wait == wait_added(sheet, replacing, opens)
  claim every line: Line {
    result.delayed.has(line)
      == (result.added_wait > 0s and is_late_among_the_rest(line, sheet, replacing, opens))
  }

  claim result.misses_own_pickup == (piece.pickup is some(pickup) and pickup < opens)

  others = staying(sheet, replacing)
  own = piece.thickness.rounded_up()
  thickest = others.map(line => line.piece.thickness.rounded_up()).max() else own
  cycle = cycles.for_thickness(max(thickest, own))
  ready_at = cycle.ends(sheet.starts_at)
  ready_without_it = cycles.for_thickness(thickest).ends(sheet.starts_at)
  holds_up_others = ready_without_it < ready_at

  Effect {
    schedule: Schedule { cycle, ready_at },
    added_wait: ready_at - ready_without_it,
    delayed: others.filter(line => holds_up_others and is_late(line.piece.pickup, ready_at)),
    misses_own_pickup: is_late(piece.pickup, ready_at),
  }
}

// The pickups that a blower has to agree to delay. The forecast may list some where this has none,
// since a correction only asks if its load would open later than it's due to now.
pub fn to_agree_to(sheet: Sheet, piece: Piece, replacing: Size?) -> List<Line> {
  spec opens = effect_on(sheet, piece, replacing).schedule.ready_at
  spec is_later = sheet.schedule is some(shown) and shown.ready_at < opens
  claim every line: Line {
    result.has(line) == (is_later and is_late_among_the_rest(line, sheet, replacing, opens))
  }

  current = sheet.schedule else return []
  ready_at = effect_on(sheet, piece, replacing).schedule.ready_at
  if ready_at <= current.ready_at { return [] }
  staying(sheet, replacing).filter(line => is_late(line.piece.pickup, ready_at))
}

// The cycle that the load would need if this line's piece left it, or none if it would be empty.
pub fn cycle_without(sheet: Sheet, position: Size) -> Cycle? {
  claim (result is none) == not any line in sheet.lines { stays(line, position) }

  // It's the table's shortest that's safe for every piece that stays.
  claim if result is some(cycle) {
    cycles.all.has(cycle) and every other in cycles.all {
      (cycle.hours() <= other.hours()) == suits_the_rest(other, sheet, position)
    }
  }

  cycle_for(staying(sheet, position).map(line => line.piece))
}

fn staying(sheet: Sheet, replacing: Size?) -> List<Line> {
  sheet.lines.filter(line => line.struck is none and replacing != line.position)
}

// Why nothing can go in a load at this stage, or none if it's being filled.
pub table why_closed(stage: Stage) -> Str? {
  :loading                       => none
  :cooling or :cooled or :opened => "Its cooling has started, so nothing more can go in."
  :out_of_service                => "It's out of service."
}

// Why the piece can't go in this load, or none if it can.
pub fn obstacle(sheet: Sheet, piece: Piece, replacing: Size?) -> Text? {
  claim (result is none) == can_take(sheet, piece, replacing)

  if why_closed(sheet.stage) is some(reason) { return reason }
  misfit(piece, staying(sheet, replacing).map(line => line.piece), sheet.limits)
}

// Less is better. Promises that others have made come first, and the blower's own haste comes last.
fn Effect.cost(self) -> (Int, Bool, Duration, Moment) {
  (@delayed.size, @misses_own_pickup, @added_wait, @schedule.ready_at)
}

// An oven that could take the piece.
pub data Choice { load_id: Text, oven: Text, effect: Effect }

pub fn open_to(piece: Piece, sheets: [Sheet], correcting: EntryId?) -> List<Choice> {
  sheets
    .filter(sheet => obstacle(sheet, piece, sheet.position_of(correcting)) is none)
    .map(sheet => Choice {
      load_id: sheet.id,
      oven: sheet.oven,
      effect: effect_on(sheet, piece, sheet.position_of(correcting)),
    })
}

// The best of `choices`, unless the one that the blower has chosen is as good.
pub fn better_choice(choices: [Choice], chosen_id: Str) -> Choice? {
  claim if result is some(best) {
    choices.has(best) and every other in choices { not suits_better(other.effect, best.effect) }
  }

  // There's a suggestion just when an oven is better than the chosen one, or that can't be used.
  claim (result is not none) == match choices.first_where(choice => choice.load_id == chosen_id) {
    some(own) => any other in choices { suits_better(other.effect, own.effect) }
    none => not choices.is_empty()
  }

  best = try choices.min_by(choice => choice.effect.cost())
  chosen = choices.first_where(choice => choice.load_id == chosen_id) else return best
  if best.effect.cost() < chosen.effect.cost() { best } else { none }
}
