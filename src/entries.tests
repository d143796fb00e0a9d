import tasks
import server/scenarios { anonymous, kill, start }
import ./load { piece_of }
import ./studio { in_studio, log, march }
import ./sheets

with scenarios

test "the cycle follows the thickest piece, whoever logs it and in whatever order" {
  in_studio(studio => {
    expect studio.sheet(studio.bertha).schedule is none
    log(studio.ann, studio.bertha, piece_of("Cup", 6))
    expect studio.sheet(studio.bertha).schedule?.ready_at == march(2, "02:00")
    log(studio.bo, studio.bertha, piece_of("Weight", 39))
    log(studio.ann, studio.bertha, piece_of("Twin", 39))
    log(studio.ann, studio.bertha, piece_of("Jug", 12))

    sheet = studio.sheet(studio.bertha)
    expect sheet.schedule?.cycle == some(:f) and sheet.schedule?.ready_at == march(3, "14:00")
    expect sheet.thickest()?.written.name == "Bo"
    expect studio.sheet(studio.ember).schedule is none
  })
}

test "a piece that doesn't fit the oven is refused, with the reason" {
  in_studio(studio => {
    (ann, ember) = (studio.ann, studio.ember)
    expect log(ann, ember, piece_of("Weight", 26)) fails e
      and e.message == "This oven only takes glass up to 25 mm thick."
    log(ann, ember, piece_of("Vase", 25, :medium))
    log(ann, ember, piece_of("Cup", 3))
    expect log(ann, ember, piece_of("Jug", 3, :medium)) fails e
      and e.message == "This oven has only 1 shelf place left."
    log(ann, ember, piece_of("Cup", 3))
    expect log(ann, ember, piece_of("Cup", 3)) fails e and e.message == "This oven is full."
  })
}

test "a pickup that has passed, or is years away, is refused" {
  in_studio(studio => {
    (past, far) = (march(1, "08:59"), march(1, "09:00") + 24h * 400)
    expect log(studio.ann, studio.bertha, piece_of("Cup", 3, pickup: past)) fails e
      and e.message == "That pickup time has already passed."
    expect log(studio.ann, studio.bertha, piece_of("Cup", 3, pickup: far)) fails e
      and e.message.contains("over a year away")
  })
}

test "six pieces race for four places, and exactly four go in" {
  in_studio(studio => {
    simulate(only: [], () => {
      logging = Server.entries.log(studio.ember, piece_of("Cup", 3))
      blowers = [studio.ann, studio.bo, studio.tess]
      replies = tasks.map_index(6, i => blowers[i % 3].post_call(logging))
      expect replies.count(reply => reply.status() == 200) == 4
      expect studio.sheet(studio.ember).lines.size == 4
    })
  })
}

test "a piece is logged once, even if the server crashes and it's sent again" {
  in_studio(studio => {
    same_call = studio.ann.with_header("idempotency-key", "first-cup")
    logging = Server.entries.log(studio.bertha, piece_of("Cup", 3))
    _ = simulate(() => same_call.post_call(logging))
    same_call.send(logging)
    kill()
    start([])
    same_call.send(logging)
    expect studio.sheet(studio.bertha).lines.size == 1
  })
}

test "a stranger can't read the book or write in it" {
  in_studio(studio => {
    expect anonymous().send(Server.sheets.summary()) fails e and e.kind is :signed_out
    expect anonymous().send(Server.sheets.one(studio.bertha)) fails e and e.kind is :signed_out
    expect log(anonymous(), studio.bertha, piece_of("Cup", 3)) fails e and e.kind is :signed_out
  })
}
