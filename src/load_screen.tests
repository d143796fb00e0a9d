import test_tabs { css }
import server/scenarios { becomes_true, wait }
import ../share/oven { Thickness }
import ../share/samples { march, piece_of, piece_read_as }
import ./studio { Studio, correct, in_studio, log, strike_out }

with scenarios, test_tabs

test "a load's page keeps the old wording, struck through, and offers only your own entries" {
  in_studio(studio => {
    log(studio.ann, studio.bertha, piece_of("Vase", 81, :medium))
    log(studio.bo, studio.bertha, piece_of("Cup", 4, pickup: march(2, "09:00")))
    wait(5m)
    correct(studio.ann, studio.bertha, 0, piece_of("Urn", 18, :medium))

    tab = studio.ann.open_tab("/")
    tab.click("Read Bertha's entries")
    expect tab.texts(css(".words")) == [
      "Vase, 81 mm by Ann, medium corrected at 9:05 AM",
      "Urn, 18 mm by Ann, medium",
      "Cup, 4 mm by Bo, small, promised for tomorrow at 9:00 AM",
    ]
    expect tab.texts(css("del")) == ["Vase, 81 mm by Ann, medium"]
    expect tab.texts(css(".ledger li:nth-child(2) .badge")) == ["Sets the cycle"]
    expect tab.texts(css(".ledger li:nth-child(3) .badge")) == ["Late for pickup"]
    expect tab.texts(css(".steps li"))
      == ["Soak at 510 °C for 3 h", "Cool to 370 °C over 5 h", "Cool to 30 °C over 8 h"]
    expect tab.attribute(css(".curve"), "points") == "0,8 56,8 150,36 300,104"
    expect tab.count(css(".ledger button")) == 1 and not tab.is_visible("Start cooling Bertha")

    tab.click("Strike out Urn")
    tab.click(css("dialog .danger"))
    expect tab.texts(css(".note")) == ["corrected at 9:05 AM", "struck out at 9:05 AM"]
    expect tab.texts(css(".badge")) == ["Sets the cycle"]
    expect tab.texts(css(".setter")) == ["At 4 mm, Bo's Cup sets cycle A, 8 h."]
  })
}

test "the technician starts a load, which closes it on every screen" {
  in_studio(studio => {
    log(studio.ann, studio.bertha, piece_of("Vase", 10, pickup: march(1, "20:00")))
    log(studio.bo, studio.bertha, piece_of("Cup", 4, pickup: march(1, "22:00")))
    (ann, tess) = (studio.ann.open_tab("/loads/{studio.bertha}"), studio.tess.open_tab("/"))
    expect ann.is_visible("Strike out Vase") and not tess.is_visible("Start cooling Ember")
    tess.click("Start cooling Bertha")
    expect tess.has_text(
      css("dialog"),
      "cycle B, 12\u{a0}h. If you start it now, it will open today at 9:01\u{a0}PM, too late for 1 pickup:\n• Ann's Vase, promised for today at 8:00\u{a0}PM\nNobody",
    )
    tess.click(css("dialog .primary"))
    expect becomes_true(
      3s,
      () => ann.is_visible("Tess started the cooling, which closed this page."),
    )
    expect not ann.is_visible("Strike out Vase") and not tess.is_visible("Mark Bertha as opened")
  })
}

test "the technician is told the opening time that the book then gives, and who it's late for" {
  in_studio(studio => {
    log(studio.ann, studio.bertha, piece_of("Vase", 10, pickup: march(1, "21:00")))
    wait(20s)
    tess = studio.tess.open_tab("/loads/{studio.bertha}")
    tess.click("Start cooling Bertha")
    expect tess.has_text(
      css("dialog"),
      "open today at 9:01\u{a0}PM, too late for 1 pickup:\n• Ann's Vase, promised for today at 9:00\u{a0}PM\nNobody",
    )
    tess.click(css("dialog .primary"))
    expect tess.is_visible("Opens today at 9:01\u{a0}PM") and tess.is_visible("Late for pickup")
  })
}

test "the start's question names each late pickup, and isn't asked again as time passes" {
  in_studio(studio => {
    log(studio.ann, studio.bertha, piece_of("Tumbler", 4, pickup: march(2, "03:00")))
    log(studio.bo, studio.bertha, piece_of("Jug", 5, pickup: march(2, "12:00")))
    wait(10h + 10m + 20s)
    tess = studio.tess.open_tab("/")
    tess.click("Start cooling Bertha")
    expect tess.texts(css("dialog p")) == [
      "Set the controller to cycle A, 8 h. If you start it now, it will open tomorrow at 3:11 AM, too late for 1 pickup: "
        + "• Ann's Tumbler, promised for tomorrow at 3:00 AM "
        + "Nobody can add or correct an entry after this, and it can't be undone.",
    ]
    wait(each(0s, 20m))
    tess.click(css("dialog .primary"))
    expect studio.sheet(studio.bertha).stage is :cooling and tess.count(css("dialog")) == 0
  })
}

test "the start's question finds late pickups by a start now, and not by the summary's forecast" {
  in_studio(studio => {
    (ann, bertha) = (studio.ann, studio.bertha)
    log(ann, bertha, piece_of("Struck", 4, pickup: march(1, "12:00")))
    strike_out(ann, bertha, 0)
    log(studio.bo, bertha, piece_of("Jug", 4, pickup: march(1, "17:00")))
    log(ann, bertha, piece_of("Just in time", 4, pickup: march(1, "17:01")))
    log(studio.tess, bertha, piece_of("Dish", 4, pickup: march(1, "15:00")))
    tess = studio.tess.open_tab("/loads/{bertha}")
    expect tess.count(css(".late-pickups li")) == 3
    tess.click("Start cooling Bertha")
    expect tess.has_text(
      css("dialog"),
      "open today at 5:01\u{a0}PM, too late for 2 pickups:\n• Bo's Jug, promised for today at 5:00\u{a0}PM\n• your Dish, promised for today at 3:00\u{a0}PM\nNobody",
    )
  })
}

test "on a phone, a full oven of late pickups leaves the start's cycle and buttons in view" {
  in_studio(studio => {
    for _ in 0..12 {
      log(studio.ann, studio.bertha, piece_of("Tumbler ".repeat(7), 4, pickup: march(1, "12:00")))
    }

    tess = studio.tess.open_tab("/")
    tess.resize(390, 600)
    tess.click("Start cooling Bertha")
    (words, button) =
      (tess.bounding_box(css("dialog p")), tess.bounding_box(css("dialog .primary")))
    expect words.y > 0.0 and button.y + button.height < 600.0
  })
}

test "a cooling load's curve marks how far it has come, and the technician opens it at the end" {
  in_studio(studio => {
    log(studio.ann, studio.bertha, piece_of("Vase", 10))
    studio.start(studio.bertha)
    wait(3h + 1m)
    ann = studio.ann.open_tab("/loads/{studio.bertha}")
    expect ann.attribute(css(".now"), "x1") == "75"
    ann.close()

    wait(10h)
    tess = studio.tess.open_tab("/")
    tess.click("Mark Bertha as opened")
    tess.click(css("dialog .primary"))
    expect tess.is_visible("Load 2")
    tess.visit("/loads/{studio.bertha}")
    expect tess.is_visible("Opened today at 10:01\u{a0}PM")
      and tess.is_visible("Tess opened the oven.")
    expect tess.texts(css(".ledger .stamp")) == ["On the rack"]
  })
}

test "a piece that's logged while the technician is confirming stops the start" {
  in_studio(studio => {
    log(studio.ann, studio.bertha, piece_of("Cup", 4))
    tess = studio.tess.open_tab("/")
    tess.click("Start cooling Bertha")
    log(studio.bo, studio.bertha, piece_of("Weight", 60))
    wait(each(0s, 5s))
    tess.click(css("dialog .primary"))
    expect tess.has_text(css("body"), "changed since")
    expect studio.sheet(studio.bertha).stage is :loading

    wait(1s)
    tess.click("Start cooling Bertha")
    expect tess.has_text(css("dialog"), "cycle G, 72\u{a0}h")
    tess.click(css("dialog .primary"))
    expect studio.sheet(studio.bertha).stage is :cooling
  })
}

test "a technician who has watched the oven fill all day starts it at the first try" {
  in_studio(studio => {
    log(studio.ann, studio.bertha, piece_of("Cup", 4))
    tess = studio.tess.open_tab("/")
    log(studio.bo, studio.bertha, piece_of("Weight", 60))
    wait(20m)
    tess.click("Start cooling Bertha")
    expect tess.has_text(
      css("dialog"),
      "cycle G, 72\u{a0}h. If you start it now, it will open Thursday at 9:21\u{a0}AM. Nobody",
    )
    tess.click(css("dialog .primary"))
    expect studio.sheet(studio.bertha).stage is :cooling
  })
}

// Ann logs a piece, or corrects or strikes out the last that she logged.
type Change = logs(Thickness) | corrects(Thickness) | strikes_out

// Returns whether there was anything to change.
fn make(change: Change, studio: Studio) -> Bool {
  sheet = studio.sheet(studio.bertha)
  title: Text = "No. {sheet.lines.size}"
  last = sheet.standing().last_where(line => line.written.name == "Ann")?.position
  match (change, last) {
    (:logs(mm), _) => log(studio.ann, sheet.id, piece_of(title, mm))
    (:corrects(mm), some(position)) => correct(studio.ann, sheet.id, position, piece_of(title, mm))
    (:strikes_out, some(position)) => strike_out(studio.ann, sheet.id, position)
    else => return false
  }

  true
}

test "a start goes through just when the load is as it was when the technician was asked" (
  before_asking: [Change?; 3],
  while_asking: Change?,
  is_on_summary: Bool,
  is_hasty: Bool,
) {
  set_time_limit(2m)
  in_studio(studio => {
    log(studio.bo, studio.bertha, piece_of("Cup", 4))
    tess = studio.tess.open_tab(if is_on_summary { "/" } else { "/loads/{studio.bertha}" })
    for change in before_asking.filter_map(it => it) { _ = make(change, studio) }
    wait(5s)
    tess.click("Start cooling Bertha")
    question = tess.texts(css("dialog"))[0]
    has_changed = while_asking is some(change) and make(change, studio)
    if not is_hasty { wait(5s) }
    tess.click(css("dialog .primary"))

    sheet = studio.sheet(studio.bertha)
    if has_changed {
      expect sheet.stage is :loading and tess.has_text(css("body"), "changed since")
    } else {
      expect sheet.stage is :cooling
      expect sheet.schedule is some(run) and question.contains("cycle {run.cycle.label},")
    }
  })
}

test "dates are spelled out wherever a time or a weekday alone would mislead" {
  in_studio(studio => {
    log(studio.ann, studio.bertha, piece_of("Vase", 5, pickup: march(8, "10:00")))
    wait(24h)
    correct(studio.ann, studio.bertha, 0, piece_of("Vase", 5, pickup: march(9, "10:00")))
    tab = studio.ann.open_tab("/loads/{studio.bertha}")
    expect tab.texts(css(".margin small")) == ["Mar 1"]
    expect tab.texts(css(".words")) == [
      "Vase, 5 mm by Ann, small, promised for Monday at 10:00 AM corrected on Mar 2 at 9:00 AM",
      "Vase, 5 mm by Ann, small, promised for Mar 9 at 10:00 AM",
    ]
  })
}

test "a title that's written from right to left doesn't part a thickness from its unit" {
  in_studio(studio => {
    for title in ["Vase", "אגרטל"] { log(studio.ann, studio.bertha, piece_of(title, 12)) }
    tab = studio.ann.open_tab("/loads/{studio.bertha}")
    widths = tab.bounding_boxes(css(".pen b")).map(box => box.width.round())
    expect widths.size == 2 and widths[0] == widths[1]
  })
}

test "no screen has a figure that a line could part from its unit" {
  in_studio(studio => {
    log(studio.ann, studio.bertha, piece_of("Dome", 60, pickup: march(2, "10:00")))
    correct(studio.ann, studio.bertha, 0, piece_of("Dome", 61, pickup: march(2, "10:00")))
    log(studio.ann, studio.bertha, piece_read_as("Bead", "4.5 mm"))
    studio.start(studio.bertha)
    tab = studio.ann.open_tab("/")
    for screen in [
      "/log",
      "/",
      "/pickups",
      "/daybook",
      "/mine",
      "/cycles",
      "/loads/{studio.bertha}",
    ] {
      tab.visit(screen)
      if screen == "/log" { tab.type("Thickest part", "30") }
      for unit in ["mm", "h", "min", "°C", "AM", "PM"] {
        for digit in 0..10 { expect not tab.has_text(css("main"), "{digit} {unit}") }
      }
    }

    expect tab.has_text(css("main"), "72\u{a0}h")
  })
}
