import test_tabs { BrowserTab, css }
import server/scenarios { becomes_true, wait }
import ../share/samples { march, piece_of }
import ../share/sheet { Stage }
import ./forms { describe }
import ./studio { Studio, in_studio, log }

with scenarios, test_tabs

test "a blower logs a piece, after being told of each mistake" {
  in_studio(studio => {
    tab = studio.ann.open_tab("/")
    tab.click("Log a piece")
    describe(tab, "Jug", "7.5 cm")
    tab.click("Write it in the book")
    expect tab.count(css(".field-error")) == 1
    describe(tab, "Jug", "101")
    tab.click("Write it in the book")
    expect tab.is_visible("This must be from 1 to 100\u{a0}mm, as in 9.5\u{a0}mm or 3/8\u{a0}in.")
    describe(tab, "Jug", "8")
    tab.click("Write it in the book")
    expect tab.is_visible("Choose an oven.")

    tab.click("Ember")
    tab.click("Medium")
    tab.type("Promised pickup, if there is one", "2027-02-28T10:00")
    tab.click("Write it in the book")
    expect tab.is_visible("That pickup time has already passed.")
    tab.type("Promised pickup, if there is one", "2027-03-02T10:00")
    tab.click("Write it in the book")
    expect tab.address() == "/loads/{studio.ember}"
    expect studio.sheet(studio.ember).pieces() == [piece_of("Jug", 8, :medium, march(2, "10:00"))]
    tab.click("Log a piece here")
    expect tab.value("What is it?") == "" and tab.is_checked("Ember")
  })
}

// Bertha is to open on Tuesday at 2:00, and Ember on Tuesday at 12:00. Bo has begun to log a piece
// in Bertha.
fn with_promises(studio: Studio) -> BrowserTab {
  log(studio.ann, studio.bertha, piece_of("Cup", 3, pickup: march(2, "12:00")))
  log(studio.tess, studio.bertha, piece_of("Dish", 3, pickup: march(4, "12:00")))
  log(studio.ann, studio.ember, piece_of("Dome", 20))
  studio.bo.open_tab("/log?load={studio.bertha}")
}

test "before adding a paperweight, a blower sees whose pickups it delays, and a better oven" {
  in_studio(studio => {
    tab = with_promises(studio)
    describe(tab, "Paperweight", "25")
    expect tab.texts(css(".outlook > p")) == [
      "Would open tomorrow at 2:00 PM, on cycle D, 20 h. Everything in it would wait 12 h longer.",
      "Would open tomorrow at 12:00 PM, on cycle D, 20 h.",
    ]
    expect tab.texts(css(".caution li")) == ["Ann's Cup, promised for tomorrow at 12:00 PM"]
    expect tab.is_visible("Ember suits it better: no pickup would be delayed.")

    tab.click("Use Ember")
    expect tab.is_checked("Ember") and tab.count(css(".suggestion")) == 0
    tab.click("Write it in the book")
    expect studio.sheet(studio.ember).pieces().last()?.title == "Paperweight"
  })
}

test "the form says why another oven suits a piece better" {
  in_studio(studio => {
    tab = with_promises(studio)
    describe(tab, "Jug", "12")
    expect tab.is_visible("Ember suits it better: no other piece would wait longer.")
    tab.click("Ember")
    tab.type("Promised pickup, if there is one", "2027-03-02T09:00")
    expect tab.is_visible("Bertha suits it better: it would be cool in time for its own pickup.")
    expect tab.texts(css(".outlook .danger")) == ["That's after this piece's own pickup."]
    tab.type("Promised pickup, if there is one", "")
    describe(tab, "Jug", "5")
    expect tab.is_visible("Bertha suits it better: it would be out 10\u{a0}h sooner.")
    tab.click("Large")
    expect tab.is_visible("Bertha suits it better: it can take this piece.")
    expect tab.is_visible("This oven has only 3 shelf places left.")
  })
}

test "a blower who would delay pickups is asked first, and may go ahead" {
  in_studio(studio => {
    tab = with_promises(studio)
    describe(tab, "Paperweight", "60")
    expect tab.is_visible("This oven only takes glass up to 25\u{a0}mm thick.")
    tab.click("Write it in the book")
    expect tab.is_visible(
      "Bertha would open Thursday at 6:00\u{a0}PM, which is too late for Ann's Cup and Tess's Dish."
    )
    tab.click("Go back")
    expect studio.sheet(studio.bertha).lines.size == 2
    wait(1s)
    tab.click("Write it in the book")
    tab.click("Log it anyway")
    expect tab.texts(css(".badge")) == ["Late for pickup", "Late for pickup", "Sets the cycle"]
  })
}

test "a pickup that's promised while the blower is deciding isn't delayed unseen" {
  in_studio(studio => {
    tab = with_promises(studio)
    describe(tab, "Paperweight", "60")
    tab.click("Write it in the book")
    log(studio.ann, studio.bertha, piece_of("Bell", 3, pickup: march(3, "12:00")))
    tab.click("Log it anyway")
    expect tab.has_text(css("main"), "This would also delay the pickup of Ann's Bell.")
    expect tab.count(css(".caution li")) == 3 and studio.sheet(studio.bertha).lines.size == 3
  })
}

test "a form that was opened before the cooling started is refused, and keeps what was typed" {
  in_studio(studio => {
    tab = with_promises(studio)
    describe(tab, "Bead", "3")
    tab.set_network(:late_request(2s))
    tab.click("Write it in the book")
    studio.start(studio.bertha)
    refusal = "That load's cooling has started, so nothing more can go in it."
    expect becomes_true(10s, () => tab.is_visible(refusal))
    expect tab.value("What is it?") == "Bead" and tab.is_disabled("Bertha")
    expect studio.sheet(studio.bertha).lines.size == 2
  })
}

test "a form from yesterday doesn't say that an empty oven can't take the piece" {
  in_studio(studio => {
    log(studio.ann, studio.ember, piece_of("Bead", 4))
    studio.start(studio.ember)
    wait(9h)
    studio.open(studio.ember)
    tab = studio.ann.open_tab("/log?load={studio.ember}")
    describe(tab, "Jug", "8")
    expect not tab.is_visible("Bertha suits it better: it can take this piece.")
    tab.click("Write it in the book")
    expect tab.is_visible("Choose an oven.")
  })
}

test "whatever becomes of the chosen load, the suggestion only compares with an oven that's ticked" {
  in_studio(studio => {
    log(studio.ann, studio.ember, piece_of("Dome", 20))
    address = each("/log", "/log?load=nonsense", "/log?load={studio.ember}")
    tab = studio.ann.open_tab(address)
    describe(tab, "Jug", "8")
    for stage in [Stage.loading, :cooling, :cooled, :opened] {
      match stage {
        :cooling => studio.start(studio.ember)
        :cooled => {
          tab.hide()
          wait(21h)
          tab.show()
        }
        :opened => studio.open(studio.ember)
        else => {}
      }

      wait(5s)
      is_ticked = tab.is_checked("Ember")
      expect is_ticked == (address.ends_with(studio.ember) and stage is not :opened)
      expect tab.count(css(".suggestion")) == if is_ticked { 1 } else { 0 }
      expect tab.is_visible("Bertha suits it better: it can take this piece.")
        == (is_ticked and tab.is_disabled("Ember"))
    }
  })
}

test "a piece is logged once, whatever the network does" {
  in_studio(studio => {
    tab = studio.ann.open_tab("/log?load={studio.ember}")
    describe(tab, "Bead", "3")
    tab.set_network(each(:lost_request(1), :lost_reply(1), :repeat(5s)))
    tab.click("Write it in the book")
    wait(45s)
    expect studio.sheet(studio.ember).lines.size == 1 and tab.address() == "/loads/{studio.ember}"
  })
}

test "a blower corrects their entry, and then moves it to another oven" {
  in_studio(studio => {
    log(studio.ann, studio.bertha, piece_of("Vase", 81, :medium, march(3, "10:00")))
    tab = studio.ann.open_tab("/loads/{studio.bertha}")
    tab.click("Correct Vase")
    tab.click("Write the correction")
    expect tab.is_visible("You haven't changed anything.")
    tab.type("Thickest part", "18")
    expect tab.texts(css(".outlook > p"))[0] == "Would open tomorrow at 10:00 AM, on cycle C, 16 h."
    tab.click("Write the correction")
    expect tab.texts(css("del .pen")) == ["Vase, 81 mm"]

    tab.click("Correct Vase")
    tab.click("Ember")
    tab.click("Write the correction")
    expect studio.sheet(studio.ember).pieces() == [piece_of("Vase", 18, :medium, march(3, "10:00"))]
    tab.visit("/loads/{studio.bertha}")
    expect tab.texts(css(".note")) == ["corrected at 9:00 AM", "moved to Ember at 9:00 AM"]
  })
}

test "a new entry's refusal is shown in its form, and a correction's in the page's notice" {
  in_studio(studio => {
    log(studio.bo, studio.bertha, piece_of("Cup", 3))
    (address, button, shown_in) = each(
      (Text("/log?load={studio.bertha}"), "Write it in the book", ".form-error"),
      (Text("/loads/{studio.bertha}/entries/0"), "Write the correction", "#notices"),
    )

    tab = studio.bo.open_tab(address)
    describe(tab, "Mug", "5")
    tab.type("Promised pickup, if there is one", "2027-02-28T10:00")
    tab.click(button)
    expect tab.has_text(css(shown_in), "That pickup time has already passed.")
    expect tab.value("What is it?") == "Mug"
  })
}

test "the form for a correction is only shown while it could be made" {
  in_studio(studio => {
    log(studio.ann, studio.bertha, piece_of("Vase", 8))
    address = "/loads/{studio.bertha}/entries/0"
    (ann, bo) = (studio.ann.open_tab(address), studio.bo.open_tab(address))
    expect bo.is_visible("Only the blower who wrote an entry can change it.")
    expect ann.is_visible("Write the correction")
    studio.start(studio.bertha)
    expect becomes_true(
      3s,
      () => ann.is_visible("That load's cooling has started, so its entries can't change."),
    )
    expect not ann.is_visible("Write the correction")
  })
}

test "a correction's forecast for another oven counts every piece that's in it" {
  in_studio(studio => {
    log(studio.ann, studio.bertha, piece_of("Vase", 5, :medium))
    log(studio.bo, studio.ember, piece_of("Dome", 20))
    tab = studio.ann.open_tab("/loads/{studio.bertha}/entries/0")
    expect tab.texts(css(".choice small")) == ["2 of 12 places taken", "1 of 4 places taken"]
    expect tab.texts(css(".outlook > p"))[1] == "Would open tomorrow at 12:00 PM, on cycle D, 20 h."
    tab.click("Ember")
    expect tab.texts(css(".choice:has(.badge) label b")) == ["Bertha"]
  })
}

test "the best oven is only marked in green if the piece would delay no pickup there" {
  in_studio(studio => {
    for title in ["Cup", "Dish"] {
      log(studio.ann, studio.bertha, piece_of(title, 3, pickup: march(2, "10:00")))
    }

    tab = studio.bo.open_tab("/log?load={studio.bertha}")
    describe(tab, "Paperweight", "25")
    expect tab.texts(css(".choice:has(.badge.success) label b")) == ["Ember"]
    log(studio.ann, studio.ember, piece_of("Bell", 3, pickup: march(2, "10:00")))
    expect becomes_true(3s, () => tab.count(css(".badge.success")) == 0)
    expect tab.texts(css(".choice:has(.badge) label b")) == ["Ember"]
  })
}

test "of two ovens that would both hold up other pieces, the one that does so less is suggested" {
  in_studio(studio => {
    log(studio.ann, studio.bertha, piece_of("Cup", 4))
    log(studio.ann, studio.ember, piece_of("Dish", 10))
    tab = studio.bo.open_tab("/log?load={studio.bertha}")
    describe(tab, "Weight", "25")
    expect tab.texts(css(".outlook b"))
      == ["Everything in it would wait 12 h longer.", "Everything in it would wait 8 h longer."]
    expect tab.is_visible("Ember suits it better: it would hold up other pieces less.")
    expect tab.texts(css(".choice:has(.badge.success) label b")) == ["Ember"]
  })
}

test "a pickup may be promised for a year ahead, but not a minute more" {
  in_studio(studio => {
    tab = studio.bo.open_tab("/log?load={studio.bertha}")
    describe(tab, "Cup", "4")
    tab.type("Promised pickup, if there is one", "2028-03-01T09:01")
    tab.click("Write it in the book")
    expect tab.is_visible("That pickup is over a year away. Check the date.")
    tab.type("Promised pickup, if there is one", "2028-03-01T09:00")
    tab.click("Write it in the book")
    expect tab.texts(css(".details")) == ["by Bo, small, promised for Mar 1, 2028 at 9:00 AM"]
  })
}
