// The studio in which most scenes are set. A scene begins on Monday just after 09:00.
import calls { Seen }
import time
import server/scenarios { TestClient }
import ../share/piece { Piece, Reason }
import ../share/sheet { EntryId, Sheet }
import ./main { play_with }
import ./ovens { bertha, setup_of }
import ./people { invited }
import ./runs
import ./sheets
import ./entries { Placing }

// Tess is the technician, and Ann and Bo are blowers. `bertha` and `ember` are the ids of the
// ovens' first loads. Bertha has 12 places, takes 100 mm and starts at 18:00. Ember has 4, takes 25
// mm and starts at 16:00.
pub data Studio { tess: TestClient, ann: TestClient, bo: TestClient, bertha: Text, ember: Text }

pub fn open_studio() -> Studio {
  tess = invited("Tess", :technician).0
  _ = tess.send(Server.ovens.add(bertha()))
  _ = tess.send(Server.ovens.add(setup_of("Ember", 4, 25, 16)))
  sheets = tess.send(Server.sheets.summary()).sheets
  Studio {
    tess,
    ann: invited("Ann").0,
    bo: invited("Bo").0,
    bertha: sheets[0].id,
    ember: sheets[1].id,
  }
}

pub fn in_studio(settings: [Text] = [], scene: fn(Studio)) {
  play_with(settings, () => scene(open_studio()))
}

pub fn log(blower: TestClient, load_id: Str, piece: Piece, warned_of: List<Size> = []) {
  blower.send(Server.entries.log(Placing { load_id, warned_of }, piece))
}

pub fn correct(
  blower: TestClient,
  load_id: Str,
  position: Int,
  piece: Piece,
  to: Str? = none,
  warned_of: List<Size> = [],
) {
  blower.send(
    Server.entries.correct(
      EntryId { load_id, position },
      Placing { load_id: to else load_id, warned_of },
      piece,
    )
  )
}

pub fn strike_out(blower: TestClient, load_id: Str, position: Int) {
  blower.send(Server.entries.strike_out(EntryId { load_id, position }))
}

pub fn take_out(technician: TestClient, load_id: Str, position: Int, why: Reason = "It's broken") {
  technician.send(Server.entries.take_out(EntryId { load_id, position }, why))
}

pub fn Studio.sheet(self, load_id: Str) -> Sheet { @tess.send(Server.sheets.one(load_id)).sheet }

pub fn Studio.start(self, load_id: Str) {
  @tess.send(Server.runs.start(Seen.of(@sheet(load_id).contents())))
}

// A time in the scene's month. Monday is the 1st.
pub fn march(day: Int, clock: Str) -> Moment {
  time.parse("2027-03-{day.zero_pad(2)}T{clock}:00Z") else panic("that isn't a time")
}
