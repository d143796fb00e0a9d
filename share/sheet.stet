// A load as it's shown: its page of the book, with names and times filled in.
import ./cycles { Cycle }
import ./note { News, NoteKind, Place }
import ./oven { Limits }
import ./piece { Piece }

// A load is `cooled` once its cycle has ended, until a technician marks it as opened.
pub type Stage = loading | cooling | cooled | opened | out_of_service

pub type Fate = withdrawn | corrected | moved(to_oven: Text) | taken_out(by: Text, why: Text)
pub data Struck { fate: Fate, at: Moment }

pub data Signed { name: Text, at: Moment }

pub data SignedNote { news: News, written: Signed }

// `piece` is the entry's own wording, and `promise` is the latest, which a note may have changed.
pub data Line {
  key position: Size,
  piece: Piece,
  written: Signed,
  struck: Struck? = none,
  place: Place? = none,  // none if the book doesn't follow its piece
  promise: Moment? = none,
  notes: List<SignedNote> = [],
  is_mine: Bool = false,
  refusal: Text? = none,  // why the reader may not correct it
  may_take_out: Bool = false,
  may_note: List<NoteKind> = [],
}

pub fn Line.may_correct(self) -> Bool { @refusal is none }

pub data Schedule { cycle: Cycle, ready_at: Moment }

// Until the cooling has started, `starts_at` and `schedule` are forecasts. An empty load has no
// schedule.
pub data Sheet {
  key id: Text,
  oven: Text,
  number: Int,
  limits: Limits,
  stage: Stage,
  lines: List<Line>,
  starts_at: Moment,
  schedule: Schedule?,
  started: Signed? = none,
  opened: Signed? = none,
}

// Its cycle is the table's shortest that's safe for every line that isn't struck through, and it
// opens when that cycle ends.
pub spec fn Sheet.schedule_fits(self) -> Bool {
  schedule = @schedule else return @lines.all(line => line.struck is not none)
  (any line in @lines { line.struck is none })
    and cycles.all.has(schedule.cycle)
    and @is_safe_on(schedule.cycle)
    and (every shorter in cycles.all {
      if shorter.hours() < schedule.cycle.hours() { not @is_safe_on(shorter) }
    })
    and schedule.ready_at == schedule.cycle.ends(@starts_at)
}

spec fn Sheet.is_safe_on(self, cycle: Cycle) -> Bool {
  every line in @lines {
    line.struck is not none or line.piece.thickness.is_within(cycle.up_to)
  }
}

// The lines that aren't struck through.
pub fn Sheet.standing(self) -> List<Line> { @lines.filter(line => line.struck is none) }

pub fn Sheet.pieces(self) -> List<Piece> { @standing().map(line => line.piece) }

// The line whose piece sets the cycle. Of equally thick ones, it's the first that was written.
pub fn Sheet.thickest(self) -> Line? {
  claim (result is none) == @lines.all(line => line.struck is not none)
  claim if result is some(found) {
    found.struck is none and every line in @lines {
      line.struck is not none or line.piece.thickness.nanometres <= found.piece.thickness.nanometres
    }
  }

  claim if result is some(found) {
    @lines.has(found) and every line in @lines {
      if line.struck is none
          and line.piece.thickness.nanometres == found.piece.thickness.nanometres {
        found.position <= line.position
      }
    }
  }

  // The piece that's blamed would need the whole of that cycle by itself.
  claim if @schedule_fits() and result is some(found) {
    @schedule?.cycle == cycles.for_thickness(found.piece.thickness.rounded_up())
  }

  @standing().min_by(line => (-line.piece.thickness.nanometres, line.position))
}

pub fn is_late(promise: Moment?, ready_at: Moment) -> Bool {
  claim result == (promise is some(pickup) and pickup < ready_at)

  pickup = promise else return false
  pickup < ready_at
}

// The lines whose pickups come before the oven can be opened.
pub fn Sheet.late(self) -> List<Line> {
  claim every line: Line {
    result.has(line)
      == (@lines.has(line)
        and line.struck is none
        and (line.promise, @schedule) is (some(pickup), some(shown))
        and pickup < shown.ready_at)
  }

  schedule = @schedule else return []
  @late_for(schedule.ready_at)
}

// The lines whose pickups would be late if the oven opened at `ready_at`.
pub fn Sheet.late_for(self, ready_at: Moment) -> List<Line> {
  claim every line: Line {
    result.has(line)
      == (@lines.has(line)
        and line.struck is none
        and line.promise is some(pickup)
        and pickup < ready_at)
  }

  @standing().filter(line => is_late(line.promise, ready_at))
}

// An entry's words never change, so its place in the book says exactly what the blower was looking
// at. If they've corrected it from another screen since, it's struck through, and this is refused.
pub data EntryId { load_id: Text, position: Size }

// What a table on the page tells its rows apart by.
pub fn EntryId.row_key(self) -> Text { "{@load_id} {@position}" }

// What the writer of a note was looking at when they began. Notes are only ever added, so their
// count tells whether there has been another, even one that left the piece as it was.
pub data NotesSoFar { id: EntryId, count: Size }

// The position of the line that a correction would strike through, if it's on this sheet.
pub fn Sheet.position_of(self, correcting: EntryId?) -> Size? {
  id = try correcting
  if id.load_id == @id { id.position } else { none }
}

// What a technician is looking at when they start a load. An entry's words never change, so the
// positions of those that are standing say everything about what's in it.
pub data Contents { load_id: Text, positions: List<Int> }

pub fn Sheet.contents(self) -> Contents {
  claim result.load_id == @id
  claim every position: Int {
    result.positions.has(position)
      == any line in @lines { line.position == position and line.struck is none }
  }

  Contents { load_id: @id, positions: @standing().map(line => line.position).sorted() }
}
