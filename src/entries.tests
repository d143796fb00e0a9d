import tasks
import server/scenarios { anonymous, kill, start, wait }
import ../share/oven { Thickness }
import ../share/samples { march, piece_of }
import ../share/sheet { Sheet }
import ./sheets
import ./studio { correct, in_studio, log, strike_out }

with scenarios

test "the cycle follows the thickest piece, whoever logs it and in whatever order" {
  in_studio(studio => {
    expect studio.sheet(studio.bertha).schedule is none
    log(studio.ann, studio.bertha, piece_of("Cup", 6))
    expect studio.sheet(studio.bertha).schedule?.ready_at == march(2, "02:00")
    log(studio.bo, studio.bertha, piece_of("Weight", 39))
    log(studio.ann, studio.bertha, piece_of("Twin", 39))
    log(studio.ann, studio.bertha, piece_of("Jug", 12))

    sheet = studio.sheet(studio.bertha)
    expect sheet.schedule?.cycle.label == "F" and sheet.schedule?.ready_at == march(3, "14:00")
    expect sheet.thickest()?.written.name == "Bo"
    expect studio.sheet(studio.ember).schedule is none
  })
}

test "a piece that doesn't fit the oven is refused, with the reason" {
  in_studio(studio => {
    (ann, ember) = (studio.ann, studio.ember)
    expect log(ann, ember, piece_of("Weight", 26)) fails e
      and e.message == "This oven only takes glass up to 25\u{a0}mm thick."
    log(ann, ember, piece_of("Vase", 25, :medium))
    log(ann, ember, piece_of("Cup", 3))
    expect log(ann, ember, piece_of("Jug", 3, :medium)) fails e
      and e.message == "This oven has only 1 shelf place left."
    log(ann, ember, piece_of("Cup", 3))
    expect log(ann, ember, piece_of("Cup", 3)) fails e and e.message == "This oven is full."
  })
}

test "a pickup that has passed, or is years away, is refused" {
  in_studio(studio => {
    (past, far) = (march(1, "08:59"), march(1, "09:00") + 24h * 400)
    expect log(studio.ann, studio.bertha, piece_of("Cup", 3, pickup: past)) fails e
      and e.message == "That pickup time has already passed."
    expect log(studio.ann, studio.bertha, piece_of("Cup", 3, pickup: far)) fails e
      and e.message.contains("over a year away")
  })
}

test "six pieces race for four places, and exactly four go in" {
  in_studio(studio => {
    simulate(only: [], () => {
      logging = Server.entries.log(Placing { load_id: studio.ember }, piece_of("Cup", 3))
      blowers = [studio.ann, studio.bo, studio.tess]
      replies = tasks.map_index(6, i => blowers[i % 3].post_call(logging))
      expect replies.count(reply => reply.status() == 200) == 4
      expect studio.sheet(studio.ember).lines.size == 4
    })
  })
}

test "a piece is logged once, even if the server crashes and it's sent again" {
  in_studio(studio => {
    same_call = studio.ann.with_header("idempotency-key", "first-cup")
    logging = Server.entries.log(Placing { load_id: studio.bertha }, piece_of("Cup", 3))
    _ = simulate(() => same_call.post_call(logging))
    same_call.send(logging)
    kill()
    start([])
    same_call.send(logging)
    expect studio.sheet(studio.bertha).lines.size == 1
  })
}

test "a stranger can't read the book or write in it" {
  in_studio(studio => {
    expect anonymous().send(Server.sheets.summary()) fails e and e.kind is :signed_out
    expect anonymous().send(Server.sheets.one(studio.bertha)) fails e and e.kind is :signed_out
    expect log(anonymous(), studio.bertha, piece_of("Cup", 3)) fails e and e.kind is :signed_out
  })
}

// ## Corrections

// Each line's words, with brackets round those that are struck through.
fn wording(sheet: Sheet) -> List<Text> {
  sheet.lines.map(line => {
    words = "{line.piece.title} {line.piece.thickness}"
    if line.struck is none { words } else { "[{words}]" }
  })
}

test "a correction keeps the old words above it, and the cycle follows the new ones" {
  in_studio(studio => {
    (ann, bertha) = (studio.ann, studio.bertha)
    log(ann, bertha, piece_of("Vase", 80))
    log(studio.bo, bertha, piece_of("Cup", 13))
    correct(ann, bertha, 0, piece_of("Vase", 8))
    expect studio.sheet(bertha).schedule?.cycle.label == "C"
    correct(ann, bertha, 2, piece_of("Urn", 28))
    expect wording(studio.sheet(bertha)) == ["[Vase 80]", "[Vase 8]", "Urn 28", "Cup 13"]
    expect studio.sheet(bertha).schedule?.cycle.label == "E"
    strike_out(ann, bertha, 3)
    expect wording(studio.sheet(bertha)) == ["[Vase 80]", "[Vase 8]", "[Urn 28]", "Cup 13"]
    expect studio.sheet(bertha).schedule?.cycle.label == "C"
  })
}

test "a piece moves to another oven, or stays as it was if it doesn't fit there" {
  in_studio(studio => {
    (ann, bertha, ember) = (studio.ann, studio.bertha, studio.ember)
    log(ann, bertha, piece_of("Vase", 30))
    expect correct(ann, bertha, 0, piece_of("Vase", 30), to: ember) fails e and e.kind is :invalid
    expect wording(studio.sheet(bertha)) == ["Vase 30"]
    correct(ann, bertha, 0, piece_of("Vase", 20), to: ember)
    expect studio.sheet(bertha).lines[0].struck?.fate == some(:moved("Ember"))
    expect studio.sheet(bertha).schedule is none and wording(studio.sheet(ember)) == ["Vase 20"]
  })
}

test "a piece can be corrected in a full oven, and after its pickup has passed" {
  in_studio(studio => {
    log(studio.ann, studio.ember, piece_of("Plater", 5, :large, march(1, "10:00")))
    wait(2h)
    correct(studio.ann, studio.ember, 0, piece_of("Platter", 5, :large, march(1, "10:00")))
    expect wording(studio.sheet(studio.ember)) == ["[Plater 5]", "Platter 5"]
    expect correct(
      studio.ann,
      studio.ember,
      1,
      piece_of("Platter", 5, :large, march(1, "10:30")),
    ) fails e and e.message == "That pickup time has already passed."
  })
}

test "nobody corrects or strikes out another blower's entry, not even the technician" {
  in_studio(studio => {
    log(studio.ann, studio.bertha, piece_of("Vase", 30))
    for other in [studio.bo, studio.tess] {
      expect not other.send(Server.sheets.one(studio.bertha)).sheet.lines[0].may_correct()
      expect correct(other, studio.bertha, 0, piece_of("Vase", 3)) fails e
        and e.message == "Only the blower who wrote an entry can change it."
      expect strike_out(other, studio.bertha, 0) fails e and e.kind is :forbidden
    }
  })
}

test "an entry is only corrected once, and only if something has changed" {
  in_studio(studio => {
    (ann, bertha) = (studio.ann, studio.bertha)
    log(ann, bertha, piece_of("Vase", 30))
    expect correct(ann, bertha, 0, piece_of("Vase", 30)) fails e
      and e.message == "You haven't changed anything."
    correct(ann, bertha, 0, piece_of("Vase", 3))
    expect correct(ann, bertha, 0, piece_of("Vase", 4)) fails e
      and e.message == "That entry has already been struck through."
    expect strike_out(ann, bertha, 0) fails e and e.kind is :forbidden
    expect strike_out(ann, bertha, 2) fails e and e.kind is :not_found
  })
}

// ## Delaying pickups

test "a piece that delays pickups is refused until its blower has been warned of each" {
  in_studio(studio => {
    (ann, bo, bertha, weight) = (studio.ann, studio.bo, studio.bertha, piece_of("Weight", 45))
    log(ann, bertha, piece_of("Cup", 3, pickup: march(2, "12:00")))
    log(ann, bertha, piece_of("Just in time", 3, pickup: march(3, "14:00")))
    log(ann, bertha, piece_of("Late already", 3, pickup: march(1, "20:00")))
    log(bo, bertha, piece_of("As thin", 6))
    expect log(bo, bertha, weight) fails e and e.message.contains("pickup of Ann's Cup")
    expect log(bo, bertha, weight, warned_of: [0]) fails e
      and e.message.contains("Ann's Late already")
    expect studio.sheet(bertha).lines.size == 4
    log(bo, bertha, weight, warned_of: [0, 2])
  })
}

test "a correction or a move needs the same warning, but not of the piece's own pickup" {
  in_studio(studio => {
    (ann, bo, bertha, ember) = (studio.ann, studio.bo, studio.bertha, studio.ember)
    log(ann, bertha, piece_of("Cup", 3, pickup: march(2, "08:00")))
    log(bo, bertha, piece_of("Vase", 3, pickup: march(2, "08:00")))
    log(bo, ember, piece_of("Dome", 20))
    thicker = piece_of("Vase", 13, pickup: march(2, "08:00"))
    expect correct(bo, bertha, 1, thicker) fails e and e.message.contains("Ann's Cup")
    expect correct(bo, ember, 0, piece_of("Dome", 20), to: bertha) fails e
      and e.message.contains("Ann's Cup")
    expect wording(studio.sheet(bertha)) == ["Cup 3", "Vase 3"]
    correct(bo, bertha, 1, thicker, warned_of: [0])
  })
}

// A step strikes out one of the standing pieces, or writes a new one, or corrects by doing both.
data Step { strikes: u8?, writes: Thickness?, pickup_in_hours: u8? }

// The hours for a thickness, copied from the table by hand so that it shares no code with the app.
fn plain_hours(thickness: Int) -> Int {
  for (up_to, hours) in [(6, 8), (12, 12), (19, 16), (25, 20), (38, 30), (50, 44), (75, 72)] {
    if thickness <= up_to { return hours }
  }

  108
}

test "after any steps, the opening time is the forecast one, and fits the thickest piece" (
  steps: [Step; 10],
) {
  set_time_limit(2m)
  in_studio(studio => {
    (ann, bertha) = (studio.ann, studio.bertha)
    var standing = Map<Size, Int>(), written: Size = 0
    for step in steps {
      positions = standing.keys()
      replacing = if positions.is_empty() {
        none
      } else {
        step.strikes.map(n => positions[n % positions.size])
      }

      pickup = step.pickup_in_hours.map(hours => march(1, "10:00") + 1h * hours)
      piece = step.writes.map(mm => piece_of("No. {written}", mm, pickup: pickup))
      if replacing is some(position) { _ = standing.swap_remove(position) }
      if piece is some(new) {
        effect = advice.effect_on(studio.sheet(bertha), new, replacing)
        warned_of =
          advice.to_agree_to(studio.sheet(bertha), new, replacing).map(line => line.position)
        match replacing {
          some(position) => correct(ann, bertha, position, new, warned_of: warned_of)
          none => log(ann, bertha, new, warned_of: warned_of)
        }

        expect studio.sheet(bertha).schedule == effect.schedule
        standing[written] = new.thickness.nearest_mm()
        written += 1
      } else if replacing is some(position) {
        strike_out(ann, bertha, position)
      }

      sheet = studio.sheet(bertha)
      expect sheet.lines.size == written
      expect sheet.schedule?.ready_at
        == standing.values().max().map(mm => march(1, "18:00") + 1h * plain_hours(mm))
    }
  })
}
