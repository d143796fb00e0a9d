// What the claims in advice.stet mean, and what follows from them. None of this runs. It restates
// the rules apart from the code on purpose, so that one slip can't change both.
part of advice

// ## What the claims mean

// The line's piece would still be in the load. Such pieces are "the rest".
spec fn stays(line: Line, replacing: Size?) -> Bool {
  line.struck is none and replacing != line.position
}

pub spec fn suits_the_rest(cycle: Cycle, sheet: Sheet, replacing: Size?) -> Bool {
  every line in sheet.lines {
    if stays(line, replacing) { line.piece.thickness.is_within(cycle.up_to) }
  }
}

// The cycle is the table's shortest that's safe for both the piece and the rest.
spec fn is_shortest_for_all(cycle: Cycle, sheet: Sheet, piece: Piece, replacing: Size?) -> Bool {
  cycles.all.has(cycle)
    and piece.thickness.is_within(cycle.up_to)
    and suits_the_rest(cycle, sheet, replacing)
    and every shorter in cycles.all {
      if shorter.hours() < cycle.hours() and piece.thickness.is_within(shorter.up_to) {
        not suits_the_rest(shorter, sheet, replacing)
      }
    }
}

// How much later `opens` is than the rest would be ready by themselves.
spec fn wait_added(sheet: Sheet, replacing: Size?, opens: Moment) -> Duration {
  match cycle_for(sheet.lines.filter(line => stays(line, replacing)).map(line => line.piece)) {
    some(cycle) => opens - cycle.ends(sheet.starts_at)
    none => 0s
  }
}

spec fn is_late_among_the_rest(line: Line, sheet: Sheet, replacing: Size?, opens: Moment) -> Bool {
  sheet.lines.has(line)
    and stays(line, replacing)
    and line.piece.pickup is some(pickup)
    and pickup < opens
}

// One of the rest is at least as thick as the piece.
spec fn is_no_thicker(piece: Piece, sheet: Sheet, replacing: Size?) -> Bool {
  any line in sheet.lines {
    stays(line, replacing) and piece.thickness.nanometres <= line.piece.thickness.nanometres
  }
}

// The load is being filled, and its oven has the shelf and the slow cooling that the piece needs.
spec fn can_take(sheet: Sheet, piece: Piece, replacing: Size?) -> Bool {
  rest = sheet.lines.filter(line => stays(line, replacing))
  sheet.stage is :loading
    and piece.thickness.is_within(sheet.limits.thickness)
    and rest.sum(line => line.piece.footprint.places) + piece.footprint.places
      <= sheet.limits.places
}

// The studio's order, as NOTES.md words it. It's what `cost` is checked against.
spec fn suits_better(one: Effect, other: Effect) -> Bool {
  if one.delayed.size != other.delayed.size { return one.delayed.size < other.delayed.size }
  if one.misses_own_pickup != other.misses_own_pickup { return other.misses_own_pickup }
  if one.added_wait != other.added_wait { return one.added_wait < other.added_wait }
  one.schedule.ready_at < other.schedule.ready_at
}

// ## What a blower can rely on

// A forecast lists every pickup that would be on time but for this piece.
pub proof fn no_delay_is_left_out(sheet: Sheet, piece: Piece, replacing: Size?) {
  spec effect = effect_on(sheet, piece, replacing)
  claim every line in sheet.lines {
    if stays(line, replacing)
        and line.piece.pickup is some(pickup)
        and pickup < effect.schedule.ready_at
        and any cycle in cycles.all {
          suits_the_rest(cycle, sheet, replacing) and cycle.ends(sheet.starts_at) <= pickup
        } {
      effect.delayed.has(line)
    }
  }
}

// A piece that's no thicker than one that stays delays nobody. Nor is anyone asked about one that's
// no thicker than one that's there now, even if that's its own old entry.
pub proof fn no_false_alarms(sheet: Sheet, piece: Piece, replacing: Size?) {
  spec effect = effect_on(sheet, piece, replacing)
  claim if is_no_thicker(piece, sheet, replacing) {
    effect.delayed.is_empty() and effect.added_wait == 0s
  }

  claim if sheet.schedule_fits() and is_no_thicker(piece, sheet, none) {
    to_agree_to(sheet, piece, replacing).is_empty()
  }
}

// `afresh` is the load as it would be shown once the old entry had gone.
pub proof fn correcting_is_logging_afresh(
  sheet: Sheet,
  position: Size,
  afresh: Sheet,
  piece: Piece,
) {
  require afresh.starts_at == sheet.starts_at
  require afresh.standing() == sheet.lines.filter(line => stays(line, position))

  claim effect_on(sheet, piece, position) == effect_on(afresh, piece, none)

  prove staying(afresh, none) == afresh.standing()
  prove staying(sheet, position) == afresh.standing()
}

// A blower is never sent to an oven that would refuse the piece, or left in one that would while
// another has room.
pub proof fn suggests_an_oven_with_room(
  piece: Piece,
  sheets: [Sheet],
  correcting: EntryId?,
  chosen_id: Str,
) {
  spec suggested = better_choice(open_to(piece, sheets, correcting), chosen_id)
  claim if suggested is some(best) {
    any sheet in sheets {
      sheet.id == best.load_id
        and sheet.oven == best.oven
        and can_take(sheet, piece, sheet.position_of(correcting))
        and best.effect == effect_on(sheet, piece, sheet.position_of(correcting))
    }
  }

  claim every sheet in sheets {
    if can_take(sheet, piece, sheet.position_of(correcting)) {
      effect = effect_on(sheet, piece, sheet.position_of(correcting))
      match suggested {
        some(best) => not suits_better(effect, best.effect)
        none => any own in sheets {
          own.id == chosen_id
            and can_take(own, piece, own.position_of(correcting))
            and not suits_better(effect, effect_on(own, piece, own.position_of(correcting)))
        }
      }
    }
  }
}
