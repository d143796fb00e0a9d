import calls { Edit }
import tasks
import server/scenarios { kill, wait }
import ../share/samples { bertha, march, piece_of, setup_of }
import ./entries { Placing }
import ./ovens
import ./studio { correct, in_studio, log, strike_out }

with scenarios

test "once the cooling has started, nothing is added, corrected, moved or struck out" {
  in_studio(studio => {
    (ann, cooling, ember) = (studio.ann, studio.bertha, studio.ember)
    log(ann, cooling, piece_of("Vase", 10))
    log(ann, ember, piece_of("Cup", 3))
    studio.start(cooling)
    kill()
    scenarios.start([])

    no_more = "That load's cooling has started, so nothing more can go in it."
    expect log(ann, cooling, piece_of("Cup", 3)) fails e and e.message == no_more
    expect correct(ann, ember, 0, piece_of("Cup", 3), to: cooling) fails e and e.message == no_more

    no_change = "That load's cooling has started, so its entries can't change."
    expect correct(ann, cooling, 0, piece_of("Vase", 9), to: each(cooling, ember)) fails e
      and e.message == no_change
    expect strike_out(ann, cooling, 0) fails e and e.message == no_change
    expect not ann.send(Server.sheets.one(cooling)).sheet.lines[0].may_correct()
    expect studio.sheet(ember).standing().size == 1
  })
}

test "a start is refused if the load has changed since the technician looked" {
  in_studio(studio => {
    log(studio.ann, studio.bertha, piece_of("Cup", 3))
    starting = Server.runs.start(Seen.of(studio.sheet(studio.bertha).contents()))
    correct(studio.ann, studio.bertha, 0, piece_of("Cup", 30))
    expect studio.tess.send(starting) fails e and e.message.contains("has changed since you looked")
    expect studio.sheet(studio.bertha).stage is :loading
  })
}

test "of a start and a thick piece that come at once, just one goes through" {
  in_studio(studio => {
    log(studio.ann, studio.bertha, piece_of("Cup", 3))
    starting = Server.runs.start(Seen.of(studio.sheet(studio.bertha).contents()))
    logging = Server.entries.log(Placing { load_id: studio.bertha }, piece_of("Weight", 60))
    simulate(only: [], () => {
      replies = tasks.map_index(2, i => {
        if i == 0 { studio.tess.post_call(starting) } else { studio.bo.post_call(logging) }
      })

      sheet = studio.sheet(studio.bertha)
      expect replies.count(reply => reply.status() == 200) == 1
      expect (sheet.stage, sheet.lines.size, sheet.schedule?.cycle.label) is (
        :cooling,
        1,
        some("A"),
      ) | (:loading, 2, some("G"))
    })
  })
}

test "an empty oven isn't started, and nor is one that's already cooling" {
  in_studio(studio => {
    log(studio.ann, studio.bertha, piece_of("Cup", 3))
    strike_out(studio.ann, studio.bertha, 0)
    expect studio.start(studio.bertha) fails e
      and e.message == "There's nothing in that oven to cool."
    log(studio.ann, studio.bertha, piece_of("Cup", 3))
    studio.start(studio.bertha)
    expect studio.start(studio.bertha) fails e
      and e.message == "That load has already been started."
  })
}

test "an oven opens once, after its cycle, and a screen from before can't add to the next load" {
  in_studio(studio => {
    log(studio.ann, studio.bertha, piece_of("Cup", 3))
    expect studio.open(studio.bertha) fails e and e.message == "That load hasn't been started yet."
    studio.start(studio.bertha)
    expect studio.sheet(studio.bertha).schedule?.ready_at == march(1, "17:01")

    wait(479m)
    expect studio.sheet(studio.bertha).stage is :cooling
    expect studio.open(studio.bertha) fails e and e.message.contains("still cooling")
    wait(2m)
    expect studio.sheet(studio.bertha).stage is :cooled
    studio.open(studio.bertha)
    expect studio.open(studio.bertha) fails e and e.message == "That load has already been opened."

    expect log(studio.ann, studio.bertha, piece_of("Cup", 3)) fails e and e.kind is :invalid
    next = studio.ann.send(Server.sheets.summary()).sheets[0]
    expect next.number == 2 and next.stage is :loading and next.lines.is_empty()
  })
}

test "a blower can't start or open an oven" {
  in_studio(studio => {
    log(studio.ann, studio.bertha, piece_of("Cup", 3))
    starting = Server.runs.start(Seen.of(studio.sheet(studio.bertha).contents()))
    expect studio.ann.send(starting) fails e and e.message == "Only a technician can do that."
    studio.start(studio.bertha)
    wait(9h)
    expect studio.ann.send(Server.runs.open(studio.bertha)) fails e and e.kind is :forbidden
  })
}

test "an oven can't shrink round waiting pieces, and one that's cooling shrinks for its next load" {
  in_studio(studio => {
    log(studio.ann, studio.bertha, piece_of("Platter", 3, :large))
    oven_id = studio.tess.send(Server.ovens.studio()).ovens[0].id
    shrinking = Server.ovens.change(oven_id, Edit.of(bertha(), setup_of("Bertha", 3, 100, 18)))
    expect studio.tess.send(shrinking) fails e and e.message.contains("wouldn't fit it any more")

    studio.start(studio.bertha)
    _ = studio.tess.send(shrinking)
    wait(9h)
    studio.open(studio.bertha)
    expect studio.sheet(studio.bertha).limits.places == 12
    expect studio.tess.send(Server.sheets.summary()).sheets[0].limits.places == 3
  })
}
