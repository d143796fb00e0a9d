// slow/table_edit.sh runs these as src/table_edit.tests, with the first build in was/.
import calls { Seen }
import system
import test_tabs { css }
import server/scenarios { kill, start }
import ../share/sheet { Contents }
import ../was/src/main as was
import ./load { piece_of }
import ./main { usual_settings }
import ./ovens { setup_of }
import ./runs
import ./sheets
import ./studio { Studio, log, open_studio }

with scenarios, test_tabs

fn either_build() -> u8 {
  if Env.get("BUILD") == "first" { was.main() } else { main.main() }
}

fn on_first_build(scene: fn(Studio)) {
  scenarios.run(either_build, settings: usual_settings() + ["BUILD=first"], () => scene(open_studio()))
}

fn edit_the_table() {
  kill()
  start(["BUILD=second"])
}

// Adds an oven that has one piece of Ann's, and returns its load's id. The first build's sheets may
// be of another type than today's, so this reads just the id.
fn Studio.fill_oven(self, name: Str, thickness: Int) -> Text {
  _ = @tess.send(Server.ovens.add(setup_of(name, 4, 100, 18)))
  summary = @tess.post_call(Server.sheets.summary())
  load_id = summary.text_at("sheets.{summary.int_at("sheets.size") - 1}.id")
  log(@ann, load_id, piece_of("Dome", thickness))
  load_id
}

fn Studio.start_with_one_piece(self, load_id: Str) {
  @tess.send(Server.runs.start(Seen.of(Contents { load_id, positions: [0] })))
}

test "when cycle E is made longer, only a load that's waiting follows it" {
  on_first_build(studio => {
    log(studio.ann, studio.bertha, piece_of("Dome", 30))
    studio.start_with_one_piece(studio.bertha)
    waiting = studio.fill_oven("Third", 30)
    edit_the_table()

    tab = studio.ann.open_tab("/loads/{waiting}")
    expect tab.texts(css(".setter")) == ["At 30 mm, your Dome sets cycle E, 40 h."]
    expect tab.texts(css(".steps li"))
      == ["Soak at 510 °C for 7 h", "Cool to 370 °C over 18 h", "Cool to 30 °C over 15 h"]

    tab.visit("/loads/{studio.bertha}")
    expect tab.texts(css(".headline")) == ["Opens tomorrow at 3:01 PM"]
    expect tab.texts(css(".setter")) == ["At 30 mm, your Dome sets cycle E, 30 h."]
    expect tab.texts(css(".steps li"))
      == ["Soak at 510 °C for 6 h", "Cool to 370 °C over 12 h", "Cool to 30 °C over 12 h"]
  })
}
