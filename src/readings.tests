// Thicknesses that are typed as they were read off the calipers.
import calls { Edit }
import test_tabs { BrowserTab, css }
import server/scenarios { wait }
import ./entry_screens { describe }
import ./load { piece_of, piece_read_as }
import ./studio { correct, in_studio, log, march }
import ./ovens

with scenarios, test_tabs

const field = "Thickest part, in mm or inches"

// Logs a piece from a load's page, and comes back to it.
fn log_here(tab: BrowserTab, title: Str, typed: Str) {
  wait(1s)
  tab.click("Log a piece here")
  describe(tab, title, typed)
  tab.click("Write it in the book")
}

test "half a millimetre is rounded up" {
  in_studio(studio => {
    tab = studio.bo.open_tab("/loads/{studio.bertha}")
    log_here(tab, "Doorstop", "2.5 in")
    expect tab.texts(css(".setter")) == ["At 64 mm, your Doorstop sets cycle G, 72 h."]
  })
}

test "a reading that's out of range, or in another form, is refused and nothing is written" {
  in_studio(studio => {
    tab = studio.ann.open_tab("/log?load={studio.bertha}")
    for typed in [
      "0.9", "101", "4 in", "3/8", "3/8 mm", "3/0 in", "1/3 in", "11/4 in", "4.3215", "2 cm", "-4",
      "1e1",
    ] {
      describe(tab, "Cup", typed)
      tab.click("Write it in the book")
      expect tab.texts(css(".field-error"))
        == ["This must be from 1 to 100 mm, as in 9.5 mm or 3/8 in."]
      expect studio.sheet(studio.bertha).lines.is_empty()
    }

    describe(tab, "Bead", "1")
    tab.click("Write it in the book")
    log_here(tab, "Block", "100")
    expect studio.sheet(studio.bertha).pieces() == [piece_of("Bead", 1), piece_of("Block", 100)]
  })
}

test "the forecast, the advice and the question follow a reading in inches" {
  in_studio(studio => {
    log(studio.ann, studio.bertha, piece_of("Tumbler", 4, pickup: march(2, "10:00")))
    tab = studio.bo.open_tab("/log?load={studio.bertha}")
    describe(tab, "Weight", "7/8 in")
    expect tab.texts(css(".outlook > p"))[0]
      == "Would open tomorrow at 2:00 PM, on cycle D, 20 h. Everything in it would wait 12 h longer."
    expect tab.texts(css(".caution li")) == ["Ann's Tumbler, promised for tomorrow at 10:00 AM"]
    expect tab.is_visible("Ember suits it better: no pickup would be delayed.")

    tab.type(field, "1 1/8 in")
    expect tab.texts(css(".outlook > p"))[1] == "This oven only takes glass up to 25 mm thick."
    tab.click("Bertha")
    tab.click("Write it in the book")
    expect tab.is_visible(
      "Bertha would open Wednesday at 12:00\u{a0}AM, which is too late for Ann's Tumbler."
    )
    expect studio.sheet(studio.bertha).lines.size == 1
    tab.click("Log it anyway")
    expect tab.texts(css(".pen b")) == ["4 mm", "29 mm"]
  })
}

test "glass that's rounded down to a cycle's limit still gets the next cycle, and warns of it" {
  in_studio(studio => {
    log(studio.ann, studio.bertha, piece_of("Tumbler", 6, pickup: march(2, "03:00")))
    expect log(studio.bo, studio.bertha, piece_read_as("Cup", "6.001")) fails e
      and e.message.starts_with("This would also delay the pickup of Ann's Tumbler.")

    tab = studio.bo.open_tab("/loads/{studio.bertha}")
    log_here(tab, "Cup", "1/4 in")
    tab.click("Log it anyway")
    expect tab.texts(css(".pen b")) == ["6 mm", "6 mm"]
    expect tab.texts(css(".setter strong")) == ["your Cup"]
    studio.start(studio.bertha)
    expect studio.sheet(studio.bertha).schedule?.cycle.label == "B"
  })
}

test "glass that's rounded down to an oven's limit is still too thick for it" {
  in_studio(studio => {
    too_thick = "This oven only takes glass up to 25\u{a0}mm thick."
    inch = piece_read_as("Weight", "1 in")
    expect log(studio.bo, studio.ember, inch) fails e and e.message == too_thick
    log(studio.bo, studio.bertha, inch)
    expect correct(studio.bo, studio.bertha, 0, inch, studio.ember) fails e
      and e.message == too_thick
    log(studio.bo, studio.ember, piece_read_as("Dome", "25.000"))

    oven = studio.tess.send(Server.ovens.studio()).ovens[0]
    var lowered = copy oven.setup
    lowered.limits.thickness = 25
    expect studio.tess.send(Server.ovens.change(oven.id, Edit.of(oven.setup, lowered))) fails e
      and e.kind is :invalid
  })
}

test "a thickness is the same number of millimetres on every screen" {
  in_studio(studio => {
    (typed, mm) = each(("6.499", 6), ("6,5", 7), ("1 in", 25), ("2 1/2”", 64), ("12", 12))
    log(studio.ann, studio.bertha, piece_read_as("Cup", typed))
    tab = studio.ann.open_tab("/")
    for screen in ["/", "/loads/{studio.bertha}"] {
      tab.visit(screen)
      expect tab.texts(css(".glass")) == ["{mm}"]
      expect tab.attribute(css(".glass"), "data-tip") == "{mm}\u{a0}mm: your Cup"
      expect tab.has_text(css(".setter"), "At {mm}\u{a0}mm, your Cup")
    }

    expect tab.texts(css(".pen b")) == ["{mm} mm"]
    tab.visit("/daybook")
    expect tab.texts(css(".pen b")) == ["{mm} mm"]
    tab.visit("/mine")
    expect tab.texts(css("tbody td:nth-child(2)")) == ["{mm} mm"]
  })
}

test "a phone offers its whole keyboard for a reading" {
  in_studio(studio => {
    tab = studio.ann.open_tab("/log")
    expect tab.attribute(field, "inputmode") is none and tab.attribute(field, "type") is none
  })
}
