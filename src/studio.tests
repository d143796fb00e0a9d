// The studio in which most scenes are set. A scene begins on Monday just after 09:00.
import calls { Seen }
import server/scenarios { TestClient, wait }
import ../share/note { News }
import ../share/piece { Piece, Reason }
import ../share/samples { bertha, march, piece_of, setup_of }
import ../share/sheet { EntryId, NotesSoFar, Sheet }
import ./clients { invited }
import ./entries { Placing }
import ./main { play_with }
import ./notes
import ./ovens
import ./runs
import ./sheets

// Tess is the technician, and Ann and Bo are blowers. `bertha` and `ember` are the ids of the
// ovens' first loads. Bertha has 12 places, takes 100 mm and starts at 18:00. Ember has 4, takes 25
// mm and starts at 16:00.
pub data Studio { tess: TestClient, ann: TestClient, bo: TestClient, bertha: Text, ember: Text }

pub fn open_studio() -> Studio {
  tess = invited("Tess", :technician).0
  _ = tess.send(Server.ovens.add(bertha()))
  _ = tess.send(Server.ovens.add(setup_of("Ember", 4, 25, 16)))
  sheets = tess.send(Server.sheets.summary()).sheets
  Studio {
    tess,
    ann: invited("Ann").0,
    bo: invited("Bo").0,
    bertha: sheets[0].id,
    ember: sheets[1].id,
  }
}

pub fn in_studio(settings: [Text] = [], scene: fn(Studio)) {
  play_with(settings, () => scene(open_studio()))
}

pub fn log(blower: TestClient, load_id: Str, piece: Piece, warned_of: List<Size> = []) {
  blower.send(Server.entries.log(Placing { load_id, warned_of }, piece))
}

pub fn correct(
  blower: TestClient,
  load_id: Str,
  position: Int,
  piece: Piece,
  to: Str? = none,
  warned_of: List<Size> = [],
) {
  blower.send(
    Server.entries.correct(
      EntryId { load_id, position },
      Placing { load_id: to else load_id, warned_of },
      piece,
    )
  )
}

pub fn strike_out(blower: TestClient, load_id: Str, position: Int) {
  blower.send(Server.entries.strike_out(EntryId { load_id, position }))
}

pub fn take_out(technician: TestClient, load_id: Str, position: Int, why: Reason = "It's broken") {
  technician.send(Server.entries.take_out(EntryId { load_id, position }, why))
}

// The writer has just looked at the piece, so they've seen all of its notes.
pub fn write_note(writer: TestClient, load_id: Str, position: Int, news: News) {
  lines = writer.send(Server.sheets.one(load_id)).sheet.lines
  count = lines.first_where(line => line.position == position)?.notes.size else 0
  writer.send(
    Server.notes.write(Seen.of(NotesSoFar { id: EntryId { load_id, position }, count }), news)
  )
}

pub fn Studio.sheet(self, load_id: Str) -> Sheet { @tess.send(Server.sheets.one(load_id)).sheet }

pub fn Studio.start(self, load_id: Str) {
  @tess.send(Server.runs.start(Seen.of(@sheet(load_id).contents())))
}

pub fn Studio.open(self, load_id: Str) { @tess.send(Server.runs.open(load_id)) }

// Waits until just after that minute has begun.
pub fn Studio.wait_until(self, minute: Moment) {
  wait(minute - @tess.send(Server.sheets.summary()).now)
}

// The positions of the pieces that `on_monday_evening` logs.
pub const tumbler = 0
pub const vase = 1
pub const weight = 2

// Bertha is started as 18:00 comes, on cycle E, and opens at the midnight that begins Wednesday.
// That's too late for the Tumbler. If Bo has a piece `in_ember`, that's started as 16:00 comes.
pub fn on_monday_evening(in_ember: Piece? = none, scene: fn(Studio)) {
  in_studio(studio => {
    log(studio.ann, studio.bertha, piece_of("Tumbler", 4, pickup: march(2, "10:00")))
    log(studio.ann, studio.bertha, piece_of("Vase", 5, pickup: march(4, "10:00")))
    log(studio.bo, studio.bertha, piece_of("Weight", 30), warned_of: [tumbler])
    if in_ember is some(piece) {
      log(studio.bo, studio.ember, piece)
      studio.wait_until(march(1, "15:59"))
      studio.start(studio.ember)
    }

    studio.wait_until(march(1, "17:59"))
    studio.start(studio.bertha)
    wait(1m)
    scene(studio)
  })
}

pub fn Studio.open_on_wednesday(self) {
  @wait_until(march(3, "09:00"))
  @open(@bertha)
}
