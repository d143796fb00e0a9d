// What a piece would do to an oven, and which oven suits it best. The page shows this as a blower
// types, and the server works it out again before it writes anything.
import ./cycles { Cycle }
import ./piece { Piece, cycle_for, misfit }
import ./sheet { EntryId, Line, Schedule, Sheet, Stage, is_late }

pub data Effect {
  schedule: Schedule,
  added_wait: Duration,  // for the pieces that are there already
  delayed: List<Line>,
  misses_own_pickup: Bool,
}

// What the piece does to the load, compared with leaving it out. `replacing` is the position of the
// line that a correction would strike through, which counts on neither side. A piece that's waiting
// takes no notes, so its promise is still the entry's own.
pub fn effect_on(sheet: Sheet, piece: Piece, replacing: Size?) -> Effect {
  // The forecast is safe for the new piece and for every one that stays.
  claim cycles.all.has(result.schedule.cycle)
    and piece.thickness.is_within(result.schedule.cycle.up_to)
  claim every line in sheet.lines {
    if line.struck is none and replacing != line.position {
      line.piece.thickness.is_within(result.schedule.cycle.up_to)
    }
  }

  // It's no longer than they need, and the oven opens when it ends.
  claim every shorter in cycles.all {
    if shorter.hours() < result.schedule.cycle.hours()
        and piece.thickness.is_within(shorter.up_to) {
      any line in sheet.lines {
        line.struck is none
          and replacing != line.position
          and not line.piece.thickness.is_within(shorter.up_to)
      }
    }
  }

  claim result.schedule.ready_at == result.schedule.cycle.ends(sheet.starts_at)

  // A pickup that would be on time but for this piece is never left out.
  claim every line in sheet.lines {
    if line.struck is none
        and replacing != line.position
        and line.piece.pickup is some(pickup)
        and pickup < result.schedule.ready_at
        and any cycle in cycles.all {
          suits_the_rest(cycle, sheet, replacing) and cycle.ends(sheet.starts_at) <= pickup
        } {
      result.delayed.has(line)
    }
  }

  // A piece that's no thicker than one that stays delays nobody.
  claim if any line in sheet.lines {
    line.struck is none
      and replacing != line.position
      and piece.thickness.nanometres <= line.piece.thickness.nanometres
  } {
    result.delayed.is_empty() and result.added_wait == 0s
  }

  // If the others would open sooner without it, every one that's late is listed, and otherwise
  // none.
  spec without = cycle_for(
    sheet.lines
      .filter(line => line.struck is none and replacing != line.position)
      .map(line => line.piece)
  )

  spec added = match without {
    some(cycle) => result.schedule.ready_at - cycle.ends(sheet.starts_at)
    none => 0s
  }

  claim result.added_wait == added
  claim every line: Line {
    result.delayed.has(line)
      == (added > 0s and is_late_among_the_rest(line, sheet, replacing, result.schedule.ready_at))
  }

  claim result.misses_own_pickup
    == (piece.pickup is some(pickup) and pickup < result.schedule.ready_at)

  others = staying(sheet, replacing)
  own = piece.thickness.rounded_up()
  thickest = others.map(line => line.piece.thickness.rounded_up()).max() else own
  cycle = cycles.for_thickness(max(thickest, own))
  ready_at = cycle.ends(sheet.starts_at)
  ready_without_it = cycles.for_thickness(thickest).ends(sheet.starts_at)
  holds_up_others = ready_without_it < ready_at

  Effect {
    schedule: Schedule { cycle, ready_at },
    added_wait: ready_at - ready_without_it,
    delayed: others.filter(line => holds_up_others and is_late(line.piece.pickup, ready_at)),
    misses_own_pickup: is_late(piece.pickup, ready_at),
  }
}

// The pickups that a blower has to agree to delay. The forecast may list some where this has none,
// since a correction only asks if its load would open later than it's due to now.
pub fn to_agree_to(sheet: Sheet, piece: Piece, replacing: Size?) -> List<Line> {
  // That's every one that would then be late, even if it's late already, and no false alarms.
  spec opens = effect_on(sheet, piece, replacing).schedule.ready_at
  spec is_later = sheet.schedule is some(shown) and shown.ready_at < opens
  claim every line: Line {
    result.has(line) == (is_later and is_late_among_the_rest(line, sheet, replacing, opens))
  }

  // Nobody is asked about a piece that's no thicker than one that's there, even its own old entry.
  claim if sheet.schedule_fits() and any line in sheet.lines {
    line.struck is none and piece.thickness.nanometres <= line.piece.thickness.nanometres
  } {
    result.is_empty()
  }

  current = sheet.schedule else return []
  ready_at = effect_on(sheet, piece, replacing).schedule.ready_at
  if ready_at <= current.ready_at { return [] }
  staying(sheet, replacing).filter(line => is_late(line.piece.pickup, ready_at))
}

spec fn is_late_among_the_rest(line: Line, sheet: Sheet, replacing: Size?, opens: Moment) -> Bool {
  sheet.lines.has(line)
    and line.struck is none
    and replacing != line.position
    and line.piece.pickup is some(pickup)
    and pickup < opens
}

// The cycle is safe for every piece that stays.
spec fn suits_the_rest(cycle: Cycle, sheet: Sheet, replacing: Size?) -> Bool {
  every line in sheet.lines {
    line.struck is not none
      or replacing == line.position
      or line.piece.thickness.is_within(cycle.up_to)
  }
}

// `afresh` is the load as it would be shown once the old entry had gone.
pub proof fn correcting_is_logging_afresh(
  sheet: Sheet,
  position: Size,
  afresh: Sheet,
  piece: Piece,
) {
  require afresh.starts_at == sheet.starts_at
  require afresh.standing()
    == sheet.lines.filter(line => line.struck is none and line.position != position)

  claim effect_on(sheet, piece, position) == effect_on(afresh, piece, none)

  prove staying(afresh, none) == afresh.standing()
  prove staying(sheet, position) == afresh.standing()
}

// The cycle that the load would need if this line's piece left it, or none if it would be empty.
pub fn cycle_without(sheet: Sheet, position: Size) -> Cycle? {
  claim (result is none)
    == every line in sheet.lines { line.struck is not none or line.position == position }

  // It's the table's shortest that's safe for every piece that stays.
  claim if result is some(cycle) {
    cycles.all.has(cycle) and every other in cycles.all {
      (cycle.hours() <= other.hours()) == every line in sheet.lines {
        line.struck is not none
          or line.position == position
          or line.piece.thickness.is_within(other.up_to)
      }
    }
  }

  cycle_for(staying(sheet, position).map(line => line.piece))
}

fn staying(sheet: Sheet, replacing: Size?) -> List<Line> {
  sheet.lines.filter(line => line.struck is none and replacing != line.position)
}

// Why nothing can go in a load at this stage, or none if it's being filled.
pub table why_closed(stage: Stage) -> Str? {
  :loading                       => none
  :cooling or :cooled or :opened => "Its cooling has started, so nothing more can go in."
  :out_of_service                => "It's out of service."
}

// The load is being filled, and its oven has the shelf and the slow cooling that the piece needs.
spec fn can_take(sheet: Sheet, piece: Piece, replacing: Size?) -> Bool {
  others = sheet.lines.filter(line => line.struck is none and replacing != line.position)
  sheet.stage is :loading
    and piece.thickness.is_within(sheet.limits.thickness)
    and others.sum(line => line.piece.footprint.places) + piece.footprint.places
      <= sheet.limits.places
}

// Why the piece can't go in this load, or none if it can.
pub fn obstacle(sheet: Sheet, piece: Piece, replacing: Size?) -> Text? {
  claim (result is none) == can_take(sheet, piece, replacing)

  if why_closed(sheet.stage) is some(reason) { return reason }
  misfit(piece, staying(sheet, replacing).map(line => line.piece), sheet.limits)
}

// Less is better. Promises that others have made come first, and the blower's own haste comes last.
fn Effect.cost(self) -> (Int, Bool, Duration, Moment) {
  (@delayed.size, @misses_own_pickup, @added_wait, @schedule.ready_at)
}

// An oven that could take the piece.
pub data Choice { load_id: Text, oven: Text, effect: Effect }

pub fn open_to(piece: Piece, sheets: [Sheet], correcting: EntryId?) -> List<Choice> {
  sheets
    .filter(sheet => obstacle(sheet, piece, sheet.position_of(correcting)) is none)
    .map(sheet => Choice {
      load_id: sheet.id,
      oven: sheet.oven,
      effect: effect_on(sheet, piece, sheet.position_of(correcting)),
    })
}

// The studio's order, as NOTES.md words it. It's what `cost` is checked against.
spec fn suits_better(one: Effect, other: Effect) -> Bool {
  if one.delayed.size != other.delayed.size { return one.delayed.size < other.delayed.size }
  if one.misses_own_pickup != other.misses_own_pickup { return other.misses_own_pickup }
  if one.added_wait != other.added_wait { return one.added_wait < other.added_wait }
  one.schedule.ready_at < other.schedule.ready_at
}

// The best of `choices`, unless the one that the blower has chosen is as good.
pub fn better_choice(choices: [Choice], chosen_id: Str) -> Choice? {
  claim if result is some(best) {
    every other in choices { best.effect.delayed.size <= other.effect.delayed.size }
  }

  claim if result is some(best) {
    choices.has(best) and every other in choices { not suits_better(other.effect, best.effect) }
  }

  // There's a suggestion just when an oven is better than the chosen one, or that can't be used.
  claim (result is not none) == match choices.first_where(choice => choice.load_id == chosen_id) {
    some(own) => any other in choices { suits_better(other.effect, own.effect) }
    none => not choices.is_empty()
  }

  best = try choices.min_by(choice => choice.effect.cost())
  chosen = choices.first_where(choice => choice.load_id == chosen_id) else return best
  if best.effect.cost() < chosen.effect.cost() { best } else { none }
}

// A blower is never sent to an oven that would refuse the piece, or left in one that would while
// another has room.
pub proof fn suggests_an_oven_with_room(
  piece: Piece,
  sheets: [Sheet],
  correcting: EntryId?,
  chosen_id: Str,
) {
  spec suggested = better_choice(open_to(piece, sheets, correcting), chosen_id)
  claim if suggested is some(best) {
    any sheet in sheets {
      sheet.id == best.load_id
        and sheet.oven == best.oven
        and can_take(sheet, piece, sheet.position_of(correcting))
        and best.effect == effect_on(sheet, piece, sheet.position_of(correcting))
    }
  }

  claim every sheet in sheets {
    if can_take(sheet, piece, sheet.position_of(correcting)) {
      effect = effect_on(sheet, piece, sheet.position_of(correcting))
      match suggested {
        some(best) => not suits_better(effect, best.effect)
        none => any own in sheets {
          own.id == chosen_id
            and can_take(own, piece, own.position_of(correcting))
            and not suits_better(effect, effect_on(own, piece, own.position_of(correcting)))
        }
      }
    }
  }
}
