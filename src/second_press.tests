// Writing a note moves the buttons, so a second press on the same spot may land on another.
import random
import test_tabs { BrowserTab, css }
import server/scenarios { wait }
import ../share/samples { march, piece_of }
import ./studio { Studio, in_studio, log, write_note }

with scenarios, test_tabs

// Ann's pieces are on the rack, and on Pickups in this order.
fn with_rack(titles: [Str], scene: fn(Studio)) {
  in_studio(studio => {
    for i, title in titles {
      log(studio.ann, studio.bertha, piece_of(title, 4, pickup: march(4, "10:00") + 1h * i))
    }

    studio.start(studio.bertha)
    wait(9h)
    studio.open(studio.bertha)
    scene(studio)
  })
}

// Presses wherever the pointer was left.
fn press_again(tab: BrowserTab) {
  tab.pointer_down()
  tab.pointer_up()
}

fn notes_in(studio: Studio) -> List<Text> {
  studio.sheet(studio.bertha).lines
    .flat_map(line => line.notes.map(it => Text("{line.piece.title}: {it.news.kind().label}")))
}

test "a second press on Pickups doesn't collect the next customer's piece" {
  with_rack(["Cup", "Jug", "Dish"], studio => {
    tess = studio.tess.open_tab("/pickups")
    spot = tess.bounding_box("Collected: Ann's Cup")
    tess.click("Collected: Ann's Cup")
    wait(500ms)
    expect tess.bounding_box("Collected: Ann's Jug").overlaps(spot)
    press_again(tess)
    wait(2s)
    expect notes_in(studio) == ["Cup: Collected"]
    tess.click("Collected: Ann's Jug")
    expect tess.texts(css("tbody a")) == ["Dish"]

    tess.click("Dish")
    wait(2s)
    tess.click("Collected: Ann's Dish")
    wait(500ms)
    press_again(tess)
    wait(2s)
    expect notes_in(studio) == ["Cup: Collected", "Jug: Collected", "Dish: Collected"]
  })
}

const eight_pieces = ["Cup", "Jug", "Dish", "Bowl", "Vase", "Bell", "Bead", "Dome"]

// Presses a point of the window, which is somewhere in `within`.
fn press_at(tab: BrowserTab, within: Str, x: F64, y: F64, is_finger: Bool) {
  box = tab.bounding_box(within)
  if is_finger {
    tab.finger_down(within, x - box.x, y - box.y)
    tab.finger_up()
  } else {
    tab.point_at(within, x - box.x, y - box.y)
    press_again(tab)
  }
}

test "two presses on one spot within a second write one note, whatever the first one writes" {
  set_time_limit(3m)
  seed = each(0..8)  // Each takes some ten seconds in Chromium.
  with_rack(eight_pieces, studio => {
    var dice = random.new(u64(seed))
    tess = studio.tess.open_tab("/")
    for screen in ["/pickups", "/loads/{studio.bertha}"] {
      for label in ["Collected", "Back on the rack", "Drop the promise", "Cracked"] {
        is_finger = dice.below(2) == 0
        tess.resize(if is_finger { 390 } else { 800 + 100 * dice.below(6) }, 800)
        lines = studio.sheet(studio.bertha).lines
        line = lines.first_where(it => it.notes.is_empty()) else panic("there's one for each press")
        if label == "Back on the rack" {
          write_note(studio.ann, studio.bertha, line.position, :cracked("Why"))
        }

        tess.visit(screen)
        var button: Text = "{label}: Ann's {line.piece.title}"
        if label is "Drop the promise" | "Cracked" {
          tess.click(button)
          if label == "Cracked" { tess.type("What happened?", "Why") }
          button = css("dialog .primary")
        }

        wait(2s)
        tess.hover(button)
        (box, before) = (tess.bounding_box(button), notes_in(studio).size)
        (x, y) = (box.x + box.width * (0.1 + 0.8 * dice.float()), box.y + box.height / 2.0)
        press_at(tess, button, x, y, is_finger)
        wait(1ms * (500 + dice.below(480)))

        // A finger doesn't come down on quite the same pixel.
        press_at(tess, css("html"), x + F64(dice.below(9)), y - F64(dice.below(9)), is_finger)
        wait(2s)
        expect notes_in(studio).size == before + 1
      }
    }
  })
}

test "two quick presses of Enter on Collected write one note" {
  with_rack(eight_pieces, studio => {
    tess = studio.tess.open_tab(each("/pickups", "/loads/{studio.bertha}"))
    tess.press_in("Collected: Ann's Cup", "enter")
    wait(900ms)
    tess.press("enter")
    wait(2s)
    expect notes_in(studio) == ["Cup: Collected"]
  })
}

test "a note's button takes a quick press somewhere else, or one on the same spot after a pause" {
  with_rack(eight_pieces, studio => {
    tess = studio.tess.open_tab("/pickups")
    expect tess.bounding_box("Collected: Ann's Cup").y
      < tess.bounding_box("Collected: Ann's Bowl").y
    tess.click("Collected: Ann's Bowl")
    wait(600ms)
    tess.click("Collected: Ann's Cup")
    wait(1250ms)
    press_again(tess)
    expect notes_in(studio) == ["Cup: Collected", "Jug: Collected", "Bowl: Collected"]
  })
}
