// Writing a note moves the buttons, so a second press on the same spot may land on another.
import test_tabs { BrowserTab, css }
import server/scenarios { wait }
import ./load { piece_of }
import ./studio { Studio, in_studio, log, march }
import ./runs

with scenarios, test_tabs

// Ann's pieces are on the rack, and on Pickups in this order.
fn with_rack(titles: [Str], scene: fn(Studio)) {
  in_studio(studio => {
    for i, title in titles {
      log(studio.ann, studio.bertha, piece_of(title, 4, pickup: march(4, "10:00") + 1h * i))
    }

    studio.start(studio.bertha)
    wait(9h)
    studio.tess.send(Server.runs.open(studio.bertha))
    scene(studio)
  })
}

// Presses wherever the pointer was left.
fn press_again(tab: BrowserTab) {
  tab.pointer_down()
  tab.pointer_up()
}

fn notes_in(studio: Studio) -> List<Text> {
  studio.sheet(studio.bertha).lines
    .flat_map(line => line.notes.map(it => Text("{line.piece.title}: {it.news.kind().label}")))
}

test "a second press on Pickups doesn't collect the next customer's piece" {
  with_rack(["Cup", "Jug", "Dish"], studio => {
    tess = studio.tess.open_tab("/pickups")
    spot = tess.bounding_box("Collected: Ann's Cup")
    tess.click("Collected: Ann's Cup")
    wait(500ms)
    expect tess.bounding_box("Collected: Ann's Jug").overlaps(spot)
    press_again(tess)
    wait(2s)
    expect notes_in(studio) == ["Cup: Collected"]
    tess.click("Collected: Ann's Jug")
    expect tess.texts(css("tbody a")) == ["Dish"]

    tess.click("Dish")
    wait(2s)
    tess.click("Collected: Ann's Dish")
    wait(500ms)
    press_again(tess)
    wait(2s)
    expect notes_in(studio) == ["Cup: Collected", "Jug: Collected", "Dish: Collected"]
  })
}
