import random
import test_tabs { css }
import server/scenarios { TestClient, becomes_true, wait }
import ../share/samples { lettered, march, piece_of, piece_read_as, setup_of }
import ./load { Run, Signature, Strike }
import ./ovens
import ./sample_loads { entry_by, load_of }
import ./studio { correct, in_studio, log, strike_out, take_out, write_note }

test "a blower's list has their own standing pieces, and says when another's makes one late"
    with scenarios, test_tabs {
  in_studio(studio => {
    tab = studio.ann.open_tab("/")
    tab.click("Mine")
    expect tab.is_visible("You haven't logged a piece yet.")

    log(studio.ann, studio.ember, piece_of("Bead", 9))
    studio.start(studio.ember)
    wait(1m)
    log(studio.ann, studio.bertha, piece_of("Cup", 3))
    correct(studio.ann, studio.bertha, 0, piece_of("Mug", 4, pickup: march(2, "12:00")))
    expect becomes_true(3s, () => tab.texts(css("tbody a")) == ["Mug", "Bead"])
    expect tab.count(css(".caution")) == 0

    log(studio.bo, studio.bertha, piece_of("Weight", 30), warned_of: [1])
    expect becomes_true(3s, () => tab.is_visible("1 piece won't be cool in time for pickup."))
    expect tab.texts(css("tbody td")) == [
      "Mug",
      "4 mm",
      "Bertha",
      "Loading",
      "today",
      "Wednesday at 12:00 AM",
      "tomorrow at 12:00 PM Late",
      "Bead",
      "9 mm",
      "Ember",
      "Cooling",
      "today",
      "today at 9:01 PM",
      "",
    ]
  })
}

test "a late piece is no longer warned of once its oven has been opened" with scenarios, test_tabs {
  in_studio(studio => {
    log(studio.ann, studio.ember, piece_of("Bead", 3, pickup: march(1, "12:00")))
    studio.start(studio.ember)
    wait(9h)
    tab = studio.ann.open_tab("/mine")
    expect tab.count(css(".caution")) == 1
    studio.open(studio.ember)
    expect becomes_true(3s, () => tab.texts(css(".stamp")) == ["On the rack"])
    expect tab.count(css(".caution")) == 0
  })
}

test "a piece stays on the list until it's collected, however much is written after it"
    with scenarios, test_tabs {
  set_time_limit(2m)
  in_studio(studio => {
    log(studio.ann, studio.bertha, piece_of("Doorstop", 80, pickup: march(3, "10:00")))
    studio.start(studio.bertha)
    log(studio.ann, studio.ember, piece_of("Cup 0", 3))
    for i in 0..150 {
      correct(studio.ann, studio.ember, i, piece_of("Cup {i + 1}", 3))
    }

    tab = studio.ann.open_tab("/mine")
    expect tab.texts(css("tbody a")) == ["Cup 150", "Doorstop"]
    expect tab.texts(css("tbody td:last-child")) == ["", "Wednesday at 10:00 AM Late"]
    expect tab.is_visible("1 piece won't be cool in time for pickup.")

    tab.close()
    wait(109h)
    studio.open(studio.bertha)
    expect titles_for(studio.ann) == ["Cup 150", "Doorstop"]
    write_note(studio.ann, studio.bertha, 0, :collected)
    expect studio.ann.open_tab("/mine").texts(css("tbody a")) == ["Cup 150"]
  })
}

test "a piece that was taken out says by whom and why, with no cooling time or late warning"
    with scenarios, test_tabs {
  in_studio(studio => {
    log(studio.bo, studio.bertha, piece_of("Weight", 81, pickup: march(1, "12:00")))
    log(studio.bo, studio.bertha, piece_of("Broken", 4))
    strike_out(studio.bo, studio.bertha, 1)
    tab = studio.bo.open_tab("/mine")
    expect tab.count(css(".caution")) == 1

    // It's listed whether or not it leaves the oven empty.
    if each(true, false) { log(studio.ann, studio.bertha, piece_of("Tumbler", 4)) }
    take_out(studio.tess, studio.bertha, 0, "Measures 18 mm, not 81")
    expect becomes_true(3s, () => tab.count(css(".caution")) == 0)
    expect tab.texts(css("tbody td")) == [
      "Weight",
      "81 mm",
      "Bertha",
      "Taken out by Tess: Measures 18 mm, not 81",
      "today",
      "",
      "today at 12:00 PM",
    ]
    expect studio.ann.send(Server.my_pieces.recent()).pieces.all(piece => piece.title == "Tumbler")
  })
}

test "a piece that was taken out drops off after 100 entries elsewhere, but one beside it stays"
    with scenarios {
  set_time_limit(2m)
  in_studio(studio => {
    log(studio.bo, studio.bertha, piece_of("Weight", 81))
    log(studio.bo, studio.bertha, piece_of("Jug", 5))
    take_out(studio.tess, studio.bertha, 0)
    log(studio.bo, studio.ember, piece_of("Cup 0", 3))
    for i in 0..98 {
      correct(studio.bo, studio.ember, i, piece_of("Cup {i + 1}", 3))
    }

    expect titles_for(studio.bo) == ["Cup 98", "Jug", "Weight"]
    correct(studio.bo, studio.ember, 98, piece_of("Cup 99", 3))
    expect titles_for(studio.bo) == ["Cup 99", "Jug"]
  })
}

test "of pieces from over 100 entries ago, those in an oven or on Pickups are kept, and no others"
    with scenarios, test_tabs {
  set_time_limit(2m)
  in_studio(studio => {
    (bo, bertha, friday) = (studio.bo, studio.bertha, march(5, "12:00"))
    log(bo, bertha, piece_of("Taken", 3, pickup: friday))
    log(bo, bertha, piece_of("Broken", 3, pickup: friday))
    log(bo, bertha, piece_of("Unsold", 3))
    take_out(studio.tess, bertha, 0)
    studio.start(bertha)
    log(bo, studio.ember, piece_of("Cup 0", 3))
    for i in 0..100 { correct(bo, studio.ember, i, piece_of("Cup {i + 1}", 3)) }
    expect titles_for(bo) == ["Broken", "Cup 100", "Taken", "Unsold"]

    wait(9h)
    studio.open(bertha)
    write_note(bo, bertha, 1, :cracked("Dropped"))
    expect titles_for(bo) == ["Broken", "Cup 100", "Taken"]
    expect bo.open_tab("/mine").texts(css(".stamp")).sorted() == ["Cracked", "Loading", "Taken out"]
    for position in 0..2 { write_note(bo, bertha, position, :dropped) }
    expect titles_for(bo) == ["Cup 100"]
  })
}

test "sorting by Thickest goes by the millimetres, and not by how they were typed"
    with scenarios, test_tabs {
  in_studio(studio => {
    log(studio.ann, studio.bertha, piece_read_as("Block", "100"))
    log(studio.ann, studio.bertha, piece_read_as("Cup", "9"))
    log(studio.ann, studio.ember, piece_read_as("Dish", "1/2 in"))
    tab = studio.ann.open_tab("/mine")
    tab.click("Thickest")
    expect tab.texts(css("tbody td:nth-child(2)")) == ["9 mm", "13 mm", "100 mm"]
    tab.click("Thickest")
    expect tab.texts(css("tbody td:nth-child(2)")) == ["100 mm", "13 mm", "9 mm"]
  })
}

test "sorting by Stage puts the collected pieces together, and those on the rack"
    with scenarios, test_tabs {
  in_studio(studio => {
    (ann, bertha) = (studio.ann, studio.bertha)
    for title in ["A", "B", "C", "D", "E"] { log(ann, bertha, piece_of(title, 4)) }
    studio.start(bertha)
    studio.open_on_wednesday()
    for position in [0, 3] { write_note(ann, bertha, position, :collected) }
    write_note(ann, bertha, 2, :cracked("Why"))

    tab = ann.open_tab("/mine")
    tab.click("Stage")
    expect tab.texts(css("tbody a")) == ["B", "E", "A", "D", "C"]
    tab.click("Stage")
    expect tab.texts(css("tbody a")) == ["C", "A", "D", "B", "E"]
  })
}

test "pieces that show the same stage come together, whatever order they were logged in" (seed: u32)
    with scenarios, test_tabs {
  set_time_limit(2m)
  in_studio(studio => {
    (ann, tess) = (studio.ann, studio.tess)
    for name in ["Owl", "Vault", "Wren"] {
      _ = tess.send(Server.ovens.add(setup_of(name, 12, 100, 18)))
    }

    [opened, _, waiting, cooling, cooled] =
      tess.send(Server.sheets.summary()).sheets.map(it => it.id) else panic("there are five ovens")

    // Each load has a piece taken out, and the opened one has two of each kind that's left.
    var dice = random.new(seed), loads = List.filled(7, opened), positions = [0, 1, 2, 3, 4, 5, 6]
    for id in [waiting, cooling, cooled] { loads += List.filled(3, id) }
    dice.shuffle(edit loads)
    dice.shuffle(edit positions)
    for id in loads {
      log(ann, id, piece_of("Cup", if id == cooling { 100 } else { 4 }))
    }

    for id in [waiting, cooling, cooled] {
      take_out(tess, id, dice.below(3), "Why {dice.below(3)}")
    }

    take_out(tess, opened, positions[0])
    for id in [opened, cooling, cooled] { studio.start(id) }
    studio.open_on_wednesday()
    for position in positions[1..3] { write_note(ann, opened, position, :collected) }
    for position in positions[3..5] {
      write_note(ann, opened, position, :cracked("Why {position}"))
    }

    tab = ann.open_tab("/mine")
    stages = ["Loading", "Cooling", "Ready to open", "On the rack", "Collected", "Cracked"]
    upwards = (stages[..] + ["Taken out", "Taken out"]).flat_map(it => List.filled(2, Text(it)))
    tab.click("Stage")
    expect tab.texts(css(".stamp")) == upwards
    tab.click("Stage")
    expect tab.texts(css(".stamp")) == upwards.reversed()
  })
}

test "rows that tie keep the order of their load's page, with those that were taken out last"
    with scenarios, test_tabs {
  in_studio(studio => {
    for title in ["Weight", "Cup", "Jug"] { log(studio.bo, studio.bertha, piece_of(title, 4)) }
    correct(studio.bo, studio.bertha, 1, piece_of("Mug", 4))
    take_out(studio.tess, studio.bertha, 0)
    tab = studio.bo.open_tab("/mine")
    tab.click("Thickest")
    expect tab.texts(css("tbody a")) == ["Mug", "Jug", "Weight"]
  })
}

test "in a load that was opened before the rack, a piece is stamped Opened or Taken out" {
  (tess, at) = (Signature { by: :member("tess"), at: Moment.epoch() }, Moment.epoch())
  var old_load = load_of([entry_by("ann", 5), entry_by("ann", 5)])
  old_load.strike(1, Strike { reason: :taken_out(tess.by, "Fell"), at })
  old_load.run = Run { cycle: lettered("A"), ready_at: at + 8h, started: tess, opened: tess }
  expect stamp_of(old_load, 0, :opened) is :opened and stamp_of(old_load, 1, :opened) is :taken_out
}

fn titles_for(blower: TestClient) -> List<Text> {
  blower.send(Server.my_pieces.recent()).pieces.map(piece => piece.title).sorted()
}
