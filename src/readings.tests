// Thicknesses that are typed as they were read off the calipers.
import calls { Edit }
import test_tabs { BrowserTab, css }
import server/scenarios { kill, start, wait }
import ../share/samples { march, piece_of, piece_read_as }
import ./forms { describe }
import ./ovens
import ./studio { correct, in_studio, log }

with scenarios, test_tabs

const field = "Thickest part"

// Logs a piece from a load's page, and comes back to it.
fn log_here(tab: BrowserTab, title: Str, typed: Str) {
  wait(1s)
  tab.click("Log a piece here")
  describe(tab, title, typed)
  tab.click("Write it in the book")
}

test "an entry adds its reading as it was typed, unless that's whole millimetres" {
  in_studio(studio => {
    tab = studio.ann.open_tab("/loads/{studio.bertha}")
    for typed in ["4.3", "4,5 mm", "5.96", "3mm", " 2.0 "] { log_here(tab, "Cup", typed) }
    entries: List<Text> = [
      "Cup, 4 mm (4.3)", "Cup, 5 mm (4,5 mm)", "Cup, 6 mm (5.96)", "Cup, 3 mm", "Cup, 2 mm",
    ]
    expect tab.texts(css(".pen")) == entries
    expect tab.texts(css(".setter")) == ["At 6 mm, your Cup sets cycle A, 8 h."]
    tab.visit("/daybook")
    expect tab.texts(css(".pen")) == entries
    tab.visit("/mine")
    expect tab.texts(css("tbody td:nth-child(2)")).reversed()
      == ["4 mm", "5 mm", "6 mm", "3 mm", "2 mm"]
  })
}

test "inches set the cycle, and of two equal readings the first does" {
  in_studio(studio => {
    page: Text = "/loads/{studio.bertha}"
    (ann, bo) = (studio.ann.open_tab(page), studio.bo.open_tab(page))
    log_here(ann, "Cup", "3/8 in")
    log_here(bo, "Jug", ".375\"")
    expect bo.texts(css(".setter")) == ["At 10 mm, Ann's Cup sets cycle B, 12 h."]
    log_here(bo, "Dish", "1/2 IN")
    expect bo.texts(css(".setter")) == ["At 13 mm, your Dish sets cycle C, 16 h."]
    log_here(bo, "Weight", "1 1/4in")
    expect bo.texts(css(".setter")) == ["At 32 mm, your Weight sets cycle E, 30 h."]
    expect bo.texts(css(".headline")) == ["Opens Wednesday at 12:00 AM"]
    expect bo.texts(css(".pen")) == [
      "Cup, 10 mm (3/8 in)",
      "Jug, 10 mm (.375\")",
      "Dish, 13 mm (1/2 IN)",
      "Weight, 32 mm (1 1/4in)",
    ]
  })
}

test "a correction starts with the reading, and the old entries keep theirs" {
  in_studio(studio => {
    tab = studio.ann.open_tab("/loads/{studio.bertha}")
    log_here(tab, "Cup", "3/8 in")
    tab.click("Correct Cup")
    expect tab.value(field) == "3/8 in"
    tab.type("What is it?", "Mug")
    tab.click("Write the correction")
    expect tab.texts(css(".pen")) == ["Cup, 10 mm (3/8 in)", "Mug, 10 mm (3/8 in)"]
    expect tab.texts(css(".setter")) == ["At 10 mm, your Mug sets cycle B, 12 h."]

    tab.click("Correct Mug")
    tab.type(field, "4.3")
    tab.click("Write the correction")
    for _ in 0..2 {
      expect tab.texts(css("del .pen")) == ["Cup, 10 mm (3/8 in)", "Mug, 10 mm (3/8 in)"]
      expect tab.texts(css(".words > .pen")) == ["Mug, 4 mm (4.3)"]
      expect tab.texts(css(".setter")) == ["At 4 mm, your Mug sets cycle A, 8 h."]
      kill()
      start([])
      tab.reload()
    }
  })
}

test "retyping a reading is only a correction if the entry would read differently" {
  in_studio(studio => {
    (was, typed, is_change) = each(
      ("7", "7", false),
      ("7", "7.0 mm", false),
      ("3mm", "3", false),
      ("3/8 in", " 3/8 in ", false),
      ("3/8 in", ".375\"", true),
      ("4.3", "4.4", true),
      ("4.3", "4", true),
      ("7", "8", true),
    )

    log(studio.ann, studio.bertha, piece_read_as("Vase", was))
    tab = studio.ann.open_tab("/loads/{studio.bertha}/entries/0")
    expect tab.value(field) == was
    tab.type(field, typed)
    tab.click("Write the correction")
    expect tab.is_visible("You haven't changed anything.") != is_change
    expect studio.sheet(studio.bertha).lines.size == if is_change { 2 } else { 1 }
  })
}

test "half a millimetre is rounded up" {
  in_studio(studio => {
    tab = studio.bo.open_tab("/loads/{studio.bertha}")
    log_here(tab, "Doorstop", "2.5 in")
    expect tab.texts(css(".setter")) == ["At 64 mm, your Doorstop sets cycle G, 72 h."]
  })
}

test "a reading that's out of range, or in another form, is refused and nothing is written" {
  in_studio(studio => {
    tab = studio.ann.open_tab("/log?load={studio.bertha}")
    for typed in [
      "0.9", "101", "4 in", "3/8", "3/8 mm", "3/0 in", "1/3 in", "11/4 in", "4.3215", "2 cm", "-4",
      "1e1",
    ] {
      describe(tab, "Cup", typed)
      tab.click("Write it in the book")
      expect tab.texts(css(".field-error"))
        == ["This must be from 1 to 100 mm, as in 9.5 mm or 3/8 in."]
      expect studio.sheet(studio.bertha).lines.is_empty()
    }

    describe(tab, "Bead", "1")
    tab.click("Write it in the book")
    log_here(tab, "Block", "100")
    expect studio.sheet(studio.bertha).pieces() == [piece_of("Bead", 1), piece_of("Block", 100)]
  })
}

test "the forecast, the advice and the question follow a reading in inches" {
  in_studio(studio => {
    log(studio.ann, studio.bertha, piece_of("Tumbler", 4, pickup: march(2, "10:00")))
    tab = studio.bo.open_tab("/log?load={studio.bertha}")
    describe(tab, "Weight", "7/8 in")
    expect tab.texts(css(".outlook > p"))[0]
      == "Would open tomorrow at 2:00 PM, on cycle D, 20 h. Everything in it would wait 12 h longer."
    expect tab.texts(css(".caution li")) == ["Ann's Tumbler, promised for tomorrow at 10:00 AM"]
    expect tab.is_visible("Ember suits it better: no pickup would be delayed.")

    tab.type(field, "1 1/8 in")
    expect tab.texts(css(".outlook > p"))[1] == "This oven only takes glass up to 25 mm thick."
    tab.click("Bertha")
    tab.click("Write it in the book")
    expect tab.is_visible(
      "Bertha would open Wednesday at 12:00\u{a0}AM, which is too late for Ann's Tumbler."
    )
    expect studio.sheet(studio.bertha).lines.size == 1
    tab.click("Log it anyway")
    expect tab.texts(css(".pen b")) == ["4 mm", "29 mm"]
  })
}

test "glass that's rounded down to a cycle's limit still gets the next cycle, and warns of it" {
  in_studio(studio => {
    log(studio.ann, studio.bertha, piece_of("Tumbler", 6, pickup: march(2, "03:00")))
    expect log(studio.bo, studio.bertha, piece_read_as("Cup", "6.001")) fails e
      and e.message.starts_with("This would also delay the pickup of Ann's Tumbler.")

    tab = studio.bo.open_tab("/loads/{studio.bertha}")
    log_here(tab, "Cup", "1/4 in")
    tab.click("Log it anyway")
    expect tab.texts(css(".pen b")) == ["6 mm", "6 mm"]
    expect tab.texts(css(".setter"))
      == ["At 6 mm, your Cup sets cycle B, 12 h. Its reading, 1/4 in, is just over 6 mm."]
    studio.start(studio.bertha)
    expect studio.sheet(studio.bertha).schedule?.cycle.label == "B"
  })
}

test "glass that's rounded down to an oven's limit is still too thick for it" {
  in_studio(studio => {
    too_thick = "This oven only takes glass up to 25\u{a0}mm thick."
    inch = piece_read_as("Weight", "1 in")
    expect log(studio.bo, studio.ember, inch) fails e and e.message == too_thick
    log(studio.bo, studio.bertha, inch)
    expect correct(studio.bo, studio.bertha, 0, inch, studio.ember) fails e
      and e.message == too_thick
    log(studio.bo, studio.ember, piece_read_as("Dome", "25.000"))

    oven = studio.tess.send(Server.ovens.studio()).ovens[0]
    var lowered = copy oven.setup
    lowered.limits.thickness = 25
    expect studio.tess.send(Server.ovens.change(oven.id, Edit.of(oven.setup, lowered))) fails e
      and e.kind is :invalid
  })
}

test "a thickness is the same number of millimetres on every screen" {
  in_studio(studio => {
    (typed, mm) = each(("6.499", 6), ("6,5", 7), ("1 in", 25), ("2 1/2”", 64), ("12", 12))
    log(studio.ann, studio.bertha, piece_read_as("Cup", typed))
    tab = studio.ann.open_tab("/")
    for screen in ["/", "/loads/{studio.bertha}"] {
      tab.visit(screen)
      expect tab.texts(css(".glass")) == ["{mm}"]
      expect tab.attribute(css(".glass"), "data-tip") == "{mm}\u{a0}mm: your Cup"
      expect tab.has_text(css(".setter"), "At {mm}\u{a0}mm, your Cup")
    }

    expect tab.texts(css(".pen b")) == ["{mm} mm"]
    tab.visit("/daybook")
    expect tab.texts(css(".pen b")) == ["{mm} mm"]
    tab.visit("/mine")
    expect tab.texts(css("tbody td:nth-child(2)")) == ["{mm} mm"]
  })
}

test "a phone offers its whole keyboard for a reading, and the form says what a bare number is" {
  in_studio(studio => {
    tab = studio.ann.open_tab("/log")
    expect tab.attribute(field, "inputmode") is none and tab.attribute(field, "type") is none
    expect tab.is_visible("In millimetres, unless you add \"in\" for inches.")
  })
}

// ## A reading's length

const too_long = "Write the thickness in up to 20 characters."

const padded: List<Text> = ["4.3{" ".repeat(16)}mm", "{"0".repeat(18)}6.4"]

test "a reading of 20 characters is accepted, however many spaces are round it" {
  in_studio(studio => {
    tab = studio.ann.open_tab("/loads/{studio.bertha}")
    readings: List<Text> = [
      "4.3{" ".repeat(15)}mm",
      "{"0".repeat(17)}6.4",
      "3/8 in",
      "3/8{"\u{a0}".repeat(16)}”",
    ]

    for typed in readings {
      log_here(tab, "Cup", "{" ".repeat(100)}{typed}{" ".repeat(100)}")
    }

    expect studio.sheet(studio.bertha).pieces().map(piece => Text("{piece.thickness}")) == readings
  })
}

test "the server refuses a reading of over 20 characters, in a new entry, a correction or a move" {
  in_studio(studio => {
    (bo, bertha) = (studio.bo, studio.bertha)
    log(bo, bertha, piece_of("Cup", 3))
    for typed in padded + ["4.3{" ".repeat(1_900_000)}mm"] {
      piece = piece_read_as("Cup", typed)
      expect log(bo, bertha, piece) fails e and e.message == too_long
      for to in [bertha, studio.ember] {
        expect correct(bo, bertha, 0, piece, to) fails e and e.message == too_long
      }
    }

    expect studio.sheet(bertha).lines.size == 1 and studio.sheet(studio.ember).lines.is_empty()
  })
}

test "each form refuses a reading of over 20 characters at its field, before asking about pickups" {
  in_studio(studio => {
    log(studio.ann, studio.bertha, piece_of("Tumbler", 4, pickup: march(2, "03:00")))
    log(studio.bo, studio.bertha, piece_of("Cup", 3))
    (address, button) = each(
      (Text("/log?load={studio.bertha}"), "Write it in the book"),
      (Text("/loads/{studio.bertha}/entries/1"), "Write the correction"),
    )

    tab = studio.bo.open_tab(address)
    for typed in padded {
      describe(tab, "Cup", typed)
      tab.click(button)
      expect tab.texts(css(".field-error")) == [too_long] and tab.count(css("dialog")) == 0
      expect tab.value(field) == typed and studio.sheet(studio.bertha).lines.size == 2
      wait(1s)
    }
  })
}
