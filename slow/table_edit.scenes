// slow/table_edit.sh runs these as src/table_edit.tests, with the first build in was/.
import calls { Seen }
import system
import test_tabs { css }
import server/scenarios { kill, start, wait }
import ../share/samples { piece_of, setup_of }
import ../share/sheet { Contents }
import ../was/src/main as was
import ./main { usual_settings }
import ./old_calls { log }
import ./ovens
import ./runs
import ./sheets
import ./studio { Studio, open_studio }

with scenarios, test_tabs

fn either_build() -> u8 {
  if Env.get("BUILD") == "first" { was.main() } else { main.main() }
}

fn on_first_build(scene: fn(Studio)) {
  scenarios.run(either_build, settings: usual_settings() + ["BUILD=first"], () => scene(open_studio()))
}

fn edit_the_table() {
  kill()
  start(["BUILD=second"])
}

// Adds an oven that has one piece of Ann's, and returns its load's id. The first build's sheets may
// be of another type than today's, so this reads just the id.
fn Studio.fill_oven(self, name: Str, thickness: Int) -> Text {
  _ = @tess.send(Server.ovens.add(setup_of(name, 4, 100, 18)))
  summary = @tess.post_call(Server.sheets.summary())
  load_id = summary.text_at("sheets.{summary.int_at("sheets.size") - 1}.id")
  log(@ann, load_id, piece_of("Dome", thickness))
  load_id
}

fn Studio.start_with_one_piece(self, load_id: Str) {
  @tess.send(Server.runs.start(Seen.of(Contents { load_id, positions: [0] })))
}

test "when cycle E is made longer, only a load that's waiting follows it" {
  on_first_build(studio => {
    log(studio.ann, studio.bertha, piece_of("Dome", 30))
    studio.start_with_one_piece(studio.bertha)
    waiting = studio.fill_oven("Third", 30)
    edit_the_table()

    tab = studio.ann.open_tab("/loads/{waiting}")
    expect tab.texts(css(".setter")) == ["At 30 mm, your Dome sets cycle E, 40 h."]
    expect tab.texts(css(".steps li"))
      == ["Soak at 510 °C for 7 h", "Cool to 370 °C over 18 h", "Cool to 30 °C over 15 h"]

    tab.visit("/loads/{studio.bertha}")
    expect tab.texts(css(".headline")) == ["Opens tomorrow at 3:01 PM"]
    expect tab.texts(css(".setter")) == ["At 30 mm, your Dome sets cycle E, 30 h."]
    expect tab.texts(css(".steps li"))
      == ["Soak at 510 °C for 6 h", "Cool to 370 °C over 12 h", "Cool to 30 °C over 12 h"]
  })
}

// Each row of the first build's table: its letter, its thickest glass and its three steps.
const first_table: List<(Text, Int, Int, Int, Int)> = [
  ("A", 6, 1, 2, 5),
  ("B", 12, 2, 3, 7),
  ("C", 19, 3, 5, 8),
  ("D", 25, 4, 7, 9),
  ("E", 38, 6, 12, 12),
  ("F", 50, 8, 20, 16),
  ("G", 75, 12, 36, 24),
  ("H", 100, 16, 60, 32),
]

test "when every figure in the table changes, each started load is drawn as it ran" {
  set_time_limit(2m)
  on_first_build(studio => {
    ids = first_table.map(row => studio.fill_oven("Oven {row.0}", row.1))
    for id in ids { studio.start_with_one_piece(id) }
    waiting = studio.fill_oven("Waiting", 7)

    // The loads are then at every stage: A is opened, B is cool, and the rest are cooling.
    wait(13h)
    studio.open(ids[0])
    edit_the_table()

    tab = studio.ann.open_tab("/loads/{waiting}")
    expect tab.texts(css(".setter")) == ["At 7 mm, your Dome sets cycle A2, 80 h."]
    expect tab.texts(css(".steps li"))
      == ["Soak at 500 °C for 10 h", "Cool to 360 °C over 20 h", "Cool to 20 °C over 50 h"]

    for i, row in first_table {
      (letter, mm, soak, slow, last) = row
      hours = soak + slow + last
      setter: Text = "At {mm}\u{a0}mm, your Dome sets cycle {letter}, {hours}\u{a0}h."
      tab.visit("/")
      expect tab.is_visible(setter) == (i > 0)

      tab.visit("/loads/{ids[i]}")
      expect tab.texts(css(".setter")) == [setter.replace("\u{a0}", " ")]
      expect tab.texts(css(".steps li")) == [
        "Soak at 510 °C for {soak} h",
        "Cool to 370 °C over {slow} h",
        "Cool to 30 °C over {last} h",
      ]
      expect tab.attribute(css(".curve"), "points")
        == "0,8 {300 * soak / hours},8 {300 * (soak + slow) / hours},36 300,104"
    }
  })
}
