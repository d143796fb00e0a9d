// What a piece would do to an oven, and which oven suits it best. The page shows this as a blower
// types, and the server works it out again before it writes anything.
import ./cycles { Cycle }
import ./piece { Piece, misfit }
import ./sheet { Line, Schedule, Sheet, Stage, is_late }

pub data Effect {
  schedule: Schedule,
  added_wait: Duration,  // for the pieces that are there already
  delayed: List<Line>,
  misses_own_pickup: Bool,
}

// `replacing` is the position of the line that a correction would strike through.
pub fn effect_on(sheet: Sheet, piece: Piece, replacing: Size?) -> Effect {
  // The forecast is safe for the new piece and for every one that stays.
  claim piece.thickness <= result.schedule.cycle.up_to
  claim every line in sheet.lines {
    if line.struck is none and replacing != line.position {
      line.piece.thickness <= result.schedule.cycle.up_to
    }
  }

  // It's no longer than they need, and the oven opens when it ends.
  claim every shorter: Cycle {
    if shorter.hours() < result.schedule.cycle.hours() and piece.thickness <= shorter.up_to {
      any line in sheet.lines {
        line.struck is none and replacing != line.position and line.piece.thickness > shorter.up_to
      }
    }
  }

  claim result.schedule.ready_at == result.schedule.cycle.ends(sheet.starts_at)

  // A pickup that's on time now, and wouldn't be, is never left out.
  claim every line in sheet.lines {
    if line.struck is none
        and replacing != line.position
        and (line.piece.pickup, sheet.schedule) is (some(pickup), some(current))
        and current.ready_at <= pickup < result.schedule.ready_at {
      result.delayed.has(line)
    }
  }

  // Nor is one that's late already, and would be later still.
  claim every line in sheet.lines {
    if line.struck is none
        and replacing != line.position
        and (line.piece.pickup, sheet.schedule) is (some(pickup), some(current))
        and pickup < current.ready_at < result.schedule.ready_at {
      result.delayed.has(line)
    }
  }

  // A piece that's no thicker than one that's there delays nobody.
  claim if sheet.schedule_fits() and any line in sheet.lines {
    line.struck is none and piece.thickness <= line.piece.thickness
  } {
    result.delayed.is_empty() and result.added_wait == 0s
  }

  // There are no false alarms.
  claim every line in result.delayed { sheet.lines.has(line) and replacing != line.position }
  claim every line in result.delayed {
    line.struck is none
      and line.piece.pickup is some(pickup)
      and pickup < result.schedule.ready_at
      and sheet.schedule is some(current)
      and current.ready_at < result.schedule.ready_at
  }

  claim result.misses_own_pickup
    == (piece.pickup is some(pickup) and pickup < result.schedule.ready_at)
  claim result.added_wait
    == if sheet.schedule is some(current)
        and current.ready_at < result.schedule.ready_at
        and any line in sheet.lines { line.struck is none and replacing != line.position } {
          result.schedule.ready_at - current.ready_at
        } else {
          0s
        }

  others = staying(sheet, replacing)
  thickest = others.map(line => line.piece.thickness).max() else piece.thickness
  cycle = cycles.for_thickness(max(thickest, piece.thickness))
  ready_at = cycle.ends(sheet.starts_at)
  was_ready_at = sheet.schedule?.ready_at else ready_at
  holds_up_others = not others.is_empty() and was_ready_at < ready_at

  Effect {
    schedule: Schedule { cycle, ready_at },
    added_wait: if holds_up_others { ready_at - was_ready_at } else { 0s },
    delayed: others.filter(line => holds_up_others and is_late(line.piece, ready_at)),
    misses_own_pickup: is_late(piece, ready_at),
  }
}

fn staying(sheet: Sheet, replacing: Size?) -> List<Line> {
  sheet.lines.filter(line => line.struck is none and replacing != line.position)
}

// Why nothing can go in a load at this stage, or none if it's being filled.
pub table why_closed(stage: Stage) -> Str? {
  :loading                       => none
  :cooling or :cooled or :opened => "Its cooling has started, so nothing more can go in."
  :out_of_service                => "It's out of service."
}

// Why the piece can't go in this load, or none if it can.
pub fn obstacle(sheet: Sheet, piece: Piece, replacing: Size?) -> Text? {
  if why_closed(sheet.stage) is some(reason) { return reason }
  misfit(piece, staying(sheet, replacing).map(line => line.piece), sheet.limits)
}

// Less is better. Promises that others have made come first, and the blower's own haste comes last.
fn Effect.cost(self) -> (Int, Bool, Duration, Moment) {
  (@delayed.size, @misses_own_pickup, @added_wait, @schedule.ready_at)
}

// An oven that could take the piece.
pub data Choice { load_id: Text, oven: Text, effect: Effect }

// The best of `choices`, unless the one that the blower has chosen is as good.
pub fn better_choice(choices: [Choice], chosen_id: Str) -> Choice? {
  claim if result is some(best) {
    every other in choices { best.effect.delayed.size <= other.effect.delayed.size }
  }

  best = try choices.min_by(choice => choice.effect.cost())
  chosen = choices.first_where(choice => choice.load_id == chosen_id) else return best
  if best.effect.cost() < chosen.effect.cost() { best } else { none }
}
