// Nothing that a member types can be saved at a length without a limit.
import calls { Edit, Seen }
import server/scenarios { Call }
import ../share/samples { piece_of, piece_read_as, setup_of }
import ../share/sheet { EntryId, NotesSoFar }
import ./account
import ./entries { Placing }
import ./notes
import ./ovens
import ./people
import ./sheets
import ./studio { Studio, log, on_monday_evening, vase }

with scenarios

// Each call that saves typed text, and that text.
fn calls_that_save(studio: Studio) -> List<(Call, Text)> {
  (tess, bo) = (studio.tess, studio.bo)
  (to, cup) = (Placing { load_id: studio.ember }, EntryId { load_id: studio.ember, position: 0 })
  on_rack = NotesSoFar { id: EntryId { load_id: studio.bertha, position: vase }, count: 0 }
  (mug, kiln) = (piece_read_as("Mug", "4.3 mm"), setup_of("Kiln", 4, 25, 16))
  oven = tess.send(Server.ovens.studio()).ovens[0]
  invitation = Server.people.invite("Dee", "cy@example.com", :blower)
  [
    (bo.new_call(Server.entries.log(to, mug)), "Mug"),
    (bo.new_call(Server.entries.log(to, mug)), "4.3 mm"),
    (bo.new_call(Server.entries.correct(cup, to, mug)), "Mug"),
    (bo.new_call(Server.entries.correct(cup, to, mug)), "4.3 mm"),
    (tess.new_call(Server.entries.take_out(cup, "Broken")), "Broken"),
    (tess.new_call(Server.notes.write(Seen.of(on_rack), :cracked("Broken"))), "Broken"),
    (tess.new_call(Server.ovens.add(kiln)), "Kiln"),
    (tess.new_call(Server.ovens.change(oven.id, Edit.of(oven.setup, kiln))), "Kiln"),
    (bo.new_call(Server.account.rename(Edit.of("Bo", "Dee"))), "Dee"),
    (tess.new_call(invitation), "Dee"),
    (tess.new_call(invitation), "cy@example.com"),
  ]
}

// The bytes in the replies that show all of that text.
fn size_of_book(studio: Studio) -> Int {
  studio.tess.post_call(Server.sheets.summary()).body.size
    + studio.tess.post_call(Server.sheets.one(studio.bertha)).body.size
    + studio.tess.post_call(Server.people.list()).body.size
}

test "padding, wherever it's put in whatever is typed, is refused or left out of the book" {
  set_time_limit(2m)
  which = each(0..11)
  on_monday_evening(studio => {
    studio.open_on_wednesday()
    log(studio.bo, studio.ember, piece_of("Cup", 3))
    (typed, before) = (calls_that_save(studio)[which].1, size_of_book(studio))

    // Spaces round the text come last, since a correction that's accepted can't be made again.
    var tries = List<Text>()
    for padding in ["0", "\u{200d}", "\u{301}", " "].map(it => it.repeat(10_000)) {
      for at in reverse 0..typed.size { tries.push("{typed[..at]}{padding}{typed[at..]}") }
      tries.push("{typed}{padding}")
    }

    statuses = (tries + [typed]).map(text => {
      call = calls_that_save(studio)[which].0
      body = call.body.replace("\"{typed}\"", "\"{text}\"")
      Call { ..call, body }.send().status()
    })

    expect statuses.has(200) and statuses.all(status => status < 500)
    expect size_of_book(studio) - before < 5000
  })
}
