// What the claims in sheets.stet mean. None of this runs.
part of sheets

// The sheet has its load's heading and a line for each of its entries, and no other lines.
pub spec fn is_true_to_book(sheet: Sheet, db: State) -> Bool {
  load = db.loads.row(sheet.id) else return false
  oven = db.ovens.row(load.oven_id) else return false
  sheet.oven == oven.setup.name
    and sheet.number == load.number
    and sheet.limits == load.limits
    and are_lines_for(sheet.lines, load, db)
    and every line in sheet.lines { follows_notes(line, load) }
}

// The cycle is counted from the real start, or else from one that's still to come. A load that has
// started has the figures that were saved then, and is shown as cooling until its cycle has ended,
// and no longer.
spec fn is_true_to_clock(sheet: Sheet, db: State, now: Moment) -> Bool {
  load = db.loads.row(sheet.id) else return false
  run = load.run
    else return sheet.started is none
      and sheet.starts_at >= now
      and sheet.stage is :loading | :out_of_service
  sheet.started is not none
    and sheet.starts_at == run.started.at
    and sheet.schedule == Schedule { cycle: run.cycle, ready_at: run.ready_at }
    and match sheet.stage {
      :cooling => run.opened is none and now < run.ready_at
      :cooled => run.opened is none and now >= run.ready_at
      :opened => run.opened is not none
      :loading | :out_of_service => false
    }
}

pub spec fn are_lines_for(lines: [Line], load: Load, db: State) -> Bool {
  lines.size == load.entries.size
    and (every position in 0..load.entries.size {
      any line in lines { line.position == position }
    })
    and every line in lines {
      line.position < load.entries.size and is_line_for(line, load.entries[line.position], db)
    }
}

// Each line has its piece's place and latest promise, and all of its notes in order.
spec fn follows_notes(line: Line, load: Load) -> Bool {
  line.place == load.place_of(line.position)
    and line.promise == load.promise_of(line.position)
    and line.notes.map(it => it.news) == load.notes_on(line.position).map(it => it.news)
}

spec fn is_line_for(line: Line, entry: Entry, db: State) -> Bool {
  line.piece == entry.piece
    and (line.struck is none) == (entry.strike is none)
    and credits_take_out(line, entry, db)
    and if entry.written.by is :member(id) and db.names.row(id) is some(name) {
      line.written.name == name
    }
}

// A line is given as taken out just if its entry was, and then with who did that, when and why.
spec fn credits_take_out(line: Line, entry: Entry, db: State) -> Bool {
  match (entry.strike?.reason, line.struck?.fate) {
    (some(:taken_out(person, reason)), some(:taken_out(by, why))) => why == reason
      and line.struck?.at == entry.strike?.at
      and if person is :member(id) and db.names.row(id) is some(name) { by == name }
    (some(:taken_out(_, _)), _) | (_, some(:taken_out(_, _))) => false
    else => true
  }
}

// The lines that are marked as the reader's are just those that they wrote.
spec fn marks_own(lines: [Line], load: Load, user: User) -> Bool {
  every line in lines {
    line.is_mine == (load.entries.get(line.position)?.written.by == some(:member(user.id)))
  }
}
