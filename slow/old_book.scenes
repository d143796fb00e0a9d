// slow/old_book.sh runs this as src/old_book.tests, with the old build in was/.
import calls { Edit, Seen }
import system
import test_tabs { css }
import server/scenarios { kill, start, wait }
import ../share/note { News }
import ../share/samples { march, piece_of, piece_read_as, setup_of }
import ../share/sheet { Contents }
import ../was/src/main as was
import ./account
import ./main { usual_settings }
import ./old_calls { log }
import ./ovens
import ./runs
import ./studio { open_studio, strike_out, take_out, write_note }

with scenarios, test_tabs

fn either_build() -> u8 {
  if Env.get("BUILD") == "old" { was.main() } else { main.main() }
}

test "a load that was opened before notes stays as it was, and one that was cooling is followed" {
  set_time_limit(2m)
  scenarios.run(either_build, settings: usual_settings() + ["BUILD=old"], () => {
    studio = open_studio()
    (ann, tess, bertha, ember) = (studio.ann, studio.tess, studio.bertha, studio.ember)
    log(ann, ember, piece_of("Bead", 3, pickup: march(4, "12:00")))
    log(ann, ember, piece_of("Bell", 3, pickup: march(4, "12:00")))
    take_out(tess, ember, 1)
    tess.send(Server.runs.start(Seen.of(Contents { load_id: ember, positions: [0] })))
    log(ann, bertha, piece_of("Tumbler", 4, pickup: march(2, "10:00")))
    log(ann, bertha, piece_of("Vase", 5, pickup: march(4, "10:00")))
    log(studio.bo, bertha, piece_of("Weight", 30), warned_of: [0])
    wait(8h + 59m)
    studio.open(ember)
    tess.send(Server.runs.start(Seen.of(Contents { load_id: bertha, positions: [0, 1, 2] })))
    kill()
    start(["BUILD=new"])

    tab = ann.open_tab("/loads/{ember}")
    expect tab.texts(css(".stamp")) == ["Opened"] and tab.count(css(".ledger button")) == 0
    for news in [News.promised(march(5, "12:00")), :dropped, :collected, :cracked("Why"), :put_back] {
      for position in 0..2 {
        expect write_note(tess, ember, position, news) fails e
          and e.message == "That entry takes no notes."
      }
    }

    tab.visit("/pickups")
    expect tab.texts(css("tbody a")) == ["Tumbler", "Vase"] and tab.texts(css(".mark")) == ["Late"]
    tab.close()

    studio.open_on_wednesday()
    expect ann.open_tab("/pickups").texts(css(".where")) == ["On the rack", "On the rack"]
    expect ann.open_tab("/mine").texts(css(".stamp")).sorted()
      == ["On the rack", "On the rack", "Opened", "Taken out"]
  })
}

test "a book from before readings reads as it did" {
  set_time_limit(2m)
  scenarios.run(either_build, settings: usual_settings() + ["BUILD=old"], () => {
    studio = open_studio()
    (ann, bertha, ember) = (studio.ann, studio.bertha, studio.ember)
    log(ann, bertha, piece_of("Vase", 7, :medium, march(4, "10:00")))
    log(ann, bertha, piece_of("Block", 100), warned_of: [0])
    strike_out(ann, bertha, 1)
    log(studio.bo, ember, piece_of("Dome", 25))
    studio.tess.send(Server.runs.start(Seen.of(Contents { load_id: ember, positions: [0] })))

    // The second start reads what today's build has saved of the old entries.
    for is_resaved in [false, true] {
      kill()
      start(["BUILD=new"])
      tab = ann.open_tab("/loads/{ember}")
      expect tab.texts(css(".words")) == ["Dome, 25 mm by Bo, small"]
      expect tab.texts(css(".setter")) == ["At 25 mm, Bo's Dome sets cycle D, 20 h."]
      expect tab.texts(css(".headline")) == ["Opens tomorrow at 5:01 AM"]

      tab.visit("/loads/{bertha}")
      expect tab.texts(css(".words"))[..2] == [
        "Vase, 7 mm by Ann, medium, promised for Thursday at 10:00 AM",
        "Block, 100 mm by Ann, small struck out at 9:00 AM",
      ]
      expect tab.texts(css(".setter")) == ["At 7 mm, your Vase sets cycle B, 12 h."]
      expect tab.texts(css(".headline")) == ["Opens tomorrow at 6:00 AM"]

      tab.click("Correct Vase")
      expect tab.value("Thickest part") == "7"
      tab.click("Write the correction")
      expect tab.is_visible("You haven't changed anything.")
      tab.close()
      if not is_resaved { log(studio.bo, bertha, piece_of("Bead", 3)) }
    }
  })
}

test "a long reading from before limits reads as it did, and can be corrected or left" {
  set_time_limit(2m)
  scenarios.run(either_build, settings: usual_settings() + ["BUILD=old"], () => {
    studio = open_studio()
    (bertha, long) = (studio.bertha, "{"0".repeat(5000)}6.4")
    log(studio.ann, bertha, piece_read_as("Cup", long))
    kill()
    start(["BUILD=new"])

    tab = studio.ann.open_tab("/")
    expect tab.has_text(css(".setter"), "At 6\u{a0}mm, your Cup sets cycle B")
    tab.visit("/loads/{bertha}")
    expect tab.texts(css(".pen")) == ["Cup, 6 mm ({long})"]
    if each(true, false) {
      tab.click("Correct Cup")
      expect tab.value("Thickest part") == long
      tab.type("What is it?", "Mug")
      tab.click("Write the correction")
      expect tab.is_visible("Write the thickness in up to 20 characters.")
      tab.type("What is it?", "Cup")
      tab.type("Thickest part", "6.4")
      tab.click("Write the correction")
      expect tab.texts(css(".pen")) == ["Cup, 6 mm ({long})", "Cup, 6 mm (6.4)"]
    }

    tab.close()
    studio.start(bertha)
    studio.open_on_wednesday()
    expect studio.sheet(bertha).schedule?.cycle.label == "B"
  })
}

test "hidden characters from before limits stay, and stop nothing" {
  set_time_limit(2m)
  scenarios.run(either_build, settings: usual_settings() + ["BUILD=old"], () => {
    studio = open_studio()
    (ann, tess, bertha, title) = (studio.ann, studio.tess, studio.bertha, "Cup\u{2029}\u{200f}4")
    oven = tess.send(Server.ovens.studio()).ovens[0]
    marked = setup_of("Bertha\u{200f}", 12, 100, 18)
    _ = tess.send(Server.ovens.change(oven.id, Edit.of(oven.setup, marked)))
    _ = ann.send(Server.account.rename(Edit.of("Ann", "Ann\u{200f}")))
    for _ in 0..2 { log(ann, bertha, piece_of(title, 32)) }
    take_out(tess, bertha, 1, "Too\nthick")
    kill()
    start(["BUILD=new"])

    _ = tess.send(Server.ovens.change(oven.id, Edit.of(marked, setup_of(marked.name, 8, 50, 19))))
    log(ann, bertha, piece_of("Bead", 3))
    studio.start(bertha)
    studio.open_on_wednesday()
    write_note(ann, bertha, 0, :collected)
    sheet = studio.sheet(bertha)
    expect sheet.oven == marked.name and sheet.lines[0].written.name == "Ann\u{200f}"
    expect sheet.lines[0].piece == piece_of(title, 32) and sheet.lines[0].place is some(:collected)
    expect sheet.lines[1].struck?.fate == some(:taken_out("Tess", "Too\nthick"))
  })
}
