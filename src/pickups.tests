import test_tabs { BrowserTab, css }
import server/scenarios { becomes_true, kill, start, wait }
import ../share/samples { march, piece_of, setup_of }
import ./forms { drop_promise, promise_anew }
import ./my_pieces
import ./ovens
import ./people
import ./studio {
  Studio, correct, in_studio, log, on_monday_evening, strike_out, take_out, tumbler, vase, weight,
  write_note,
}

with scenarios, test_tabs

// Each row's piece and its mark, once the page has caught up.
fn listed(tab: BrowserTab) -> List<Text> {
  wait(3s)
  var rows = tab.texts(css("tbody a"))
  for i in 0..rows.size {
    for mark in tab.texts(css("tbody tr:nth-child({i + 1}) .mark")) { rows[i] += ": {mark}" }
  }

  rows
}

fn mine_link(tab: BrowserTab) -> Text { tab.texts(css("nav a[href='/mine']")).join("") }

test "Pickups lists every oven's promises, earliest first, and marks the late and the overdue" {
  on_monday_evening(in_ember: piece_of("Cup", 3, pickup: march(2, "09:00")), studio => {
    bo = studio.bo.open_tab("/pickups")
    expect bo.texts(css("tbody td")) == [
      "tomorrow at 9:00 AM",
      "Bo",
      "Cup",
      "In Ember, opens tomorrow at 12:00 AM",
      "New promise Drop the promise",
      "tomorrow at 10:00 AM Late",
      "Ann",
      "Tumbler",
      "In Bertha, opens Wednesday at 12:00 AM",
      "",
      "Thursday at 10:00 AM",
      "Ann",
      "Vase",
      "In Bertha, opens Wednesday at 12:00 AM",
      "",
    ]

    for screen in ["/", "/pickups", "/daybook", "/mine", "/cycles", "/log", "/account"] {
      ann = studio.ann.open_tab(screen)
      expect mine_link(ann) == "Mine 1"
      ann.close()
    }

    expect mine_link(bo) == "Mine"
    bo.hide()
    studio.wait_until(march(2, "08:59"))
    bo.show()
    expect listed(bo) == ["Cup", "Tumbler: Late", "Vase"]
    studio.wait_until(march(2, "09:30"))
    expect listed(bo) == ["Cup: Overdue", "Tumbler: Late", "Vase"] and mine_link(bo) == "Mine"
    expect bo.texts(css(".where"))[0] == "In Ember, cool since today at 12:00 AM"
  })
}

test "a new promise moves a row, and of equal promises the one that was logged first leads" {
  on_monday_evening(studio => {
    ann = studio.ann.open_tab("/pickups")
    promise_anew(ann, "your Tumbler", "2027-03-02T23:59")
    expect ann.has_text(css("dialog"), "That's before its oven can be opened.")
    ann.type("New pickup time", "2027-03-03T00:00")
    ann.click("Promise it")
    expect listed(ann) == ["Tumbler", "Vase"] and mine_link(ann) == "Mine"

    bo = studio.bo.open_tab("/loads/{studio.bertha}")
    expect not bo.is_visible("New promise: Ann's Tumbler")
    promise_anew(bo, "your Weight", "2027-03-04T10:00")
    expect listed(ann) == ["Tumbler", "Vase", "Weight"]
    promise_anew(ann, "your Tumbler", "2027-03-05T10:00")
    expect listed(ann) == ["Vase", "Weight", "Tumbler"]
  })
}

test "a tie between ovens goes by when the entries were written" {
  in_studio(studio => {
    tab = studio.ann.open_tab("/pickups")
    expect tab.is_visible("Nothing is promised.")
    for (load_id, title) in [
      (studio.ember, "One"),
      (studio.bertha, "Two"),
      (studio.ember, "Three"),
    ] {
      log(studio.bo, load_id, piece_of(title, 3, pickup: march(2, "01:00")))
      wait(1s)
    }

    expect listed(tab) == ["One", "Two: Late", "Three"]
    expect tab.texts(css(".where"))[1] == "In Bertha, not started, due to open tomorrow at 2:00 AM"
  })
}

test "Pickups has 25 rows to a page, and the latest promise is on the next" {
  in_studio(studio => {
    _ = studio.tess.send(Server.ovens.add(setup_of("Vault", 30, 100, 18)))
    vault = studio.tess.send(Server.sheets.summary()).sheets[2].id
    for i in 0..26 {
      log(studio.ann, vault, piece_of("Cup {i + 1}", 4, pickup: march(5, "12:00") - 1h * i))
    }

    tab = studio.ann.open_tab("/pickups")
    expect listed(tab) == List.filled_by(25, i => Text("Cup {26 - i}"))
    tab.click("Next page")
    expect listed(tab) == ["Cup 1"]
  })
}

test "a piece is collected once its oven is opened, and is listed again if it's put back" {
  on_monday_evening(studio => {
    studio.wait_until(march(3, "08:00"))
    expect write_note(studio.ann, studio.bertha, tumbler, each(:collected, :cracked("Why"))) fails e
      and e.message == "That piece's oven hasn't been opened yet."
    expect listed(studio.ann.open_tab("/pickups")) == ["Tumbler: Late", "Vase"]

    studio.open_on_wednesday()
    (ann, tess) = (studio.ann.open_tab("/pickups"), studio.tess.open_tab("/loads/{studio.bertha}"))
    expect tess.texts(css(".ledger .stamp")) == ["On the rack", "On the rack", "On the rack"]
    expect listed(ann) == ["Tumbler: Overdue", "Vase"]
    expect ann.texts(css(".where")) == ["On the rack", "On the rack"]

    // The Vase's button comes up under her finger.
    ann.double_click("Collected: your Tumbler")
    expect listed(ann) == ["Vase"]
    expect studio.bo.open_tab("/daybook").texts(css(".day-note"))
      == ["Ann's Tumbler: Collected by Ann"]
    tess.click("Back on the rack: Ann's Tumbler")
    expect listed(ann) == ["Tumbler: Overdue", "Vase"]
  })
}

test "a cracked piece stays listed with its reason, until its promise is dropped" {
  on_monday_evening(studio => {
    studio.open_on_wednesday()
    (ann, tess) = (studio.ann.open_tab("/pickups"), studio.tess.open_tab("/pickups"))
    tess.click("Cracked: Ann's Vase")
    tess.type("What happened?", "  ")
    tess.click("Mark as cracked")
    expect tess.is_visible("Say why, in up to 60 characters.")
    tess.type("What happened?", "Checked at the punty")
    tess.click("Mark as cracked")
    expect listed(ann) == ["Tumbler: Overdue", "Vase: Cracked Checked at the punty"]
    expect mine_link(ann) == "Mine 1" and mine_link(tess) == "Mine"
    expect ann.texts(css("tbody tr:last-child button")) == ["Drop the promise", "Back on the rack"]
    expect write_note(
      studio.ann,
      studio.bertha,
      vase,
      each(:collected, :promised(march(5, "10:00"))),
    ) fails e and e.message == "That piece is marked as cracked."

    drop_promise(ann, "your Vase")
    expect listed(ann) == ["Tumbler: Overdue"] and mine_link(ann) == "Mine"
    tess.visit("/loads/{studio.bertha}")
    tess.click("Back on the rack: Ann's Vase")
    expect listed(ann) == ["Tumbler: Overdue"]
    expect studio.sheet(studio.bertha).lines[vase].promise is none
    expect tess.texts(css(".later-notes .news"))
      == ["Cracked: Checked at the punty", "Promise dropped", "Back on the rack"]
  })
}

test "a cracked piece is off the rack, and its blower is told that there's a customer to ring" {
  in_studio(studio => {
    log(studio.ann, studio.bertha, piece_of("Cup", 4, pickup: march(4, "10:00")))
    studio.start(studio.bertha)
    wait(9h)
    studio.open(studio.bertha)
    write_note(studio.tess, studio.bertha, 0, :cracked("Stem"))

    ann = studio.ann.open_tab("/pickups")
    expect listed(ann) == ["Cup: Cracked Stem"] and ann.texts(css(".where")) == ["Off the rack"]
    expect ann.texts(css("tbody button")) == ["Drop the promise", "Back on the rack"]
    expect ann.attribute(css(".to-ring"), "data-tip") == "1 customer to ring: see Pickups"
  })
}

test "a note that's being typed outlasts its row, and is refused" {
  on_monday_evening(studio => {
    studio.open_on_wednesday()
    ann = studio.ann.open_tab("/pickups")
    ann.click("Cracked: your Vase")
    ann.type("What happened?", "Checked at the punty")
    write_note(studio.tess, studio.bertha, vase, :collected)
    expect becomes_true(3s, () => not ann.has_text(css("tbody"), "Vase"))
    write_note(studio.tess, studio.bertha, vase, :put_back)
    wait(3s)
    ann.click("Mark as cracked")
    expect ann.has_text(css("dialog"), "That piece has had another note since you began.")
    ann.click("Cancel")
    expect listed(ann) == ["Tumbler: Overdue", "Vase"]
  })
}

test "a promise is listed once before the start, and stays if its piece is taken out" {
  on_monday_evening(studio => {
    (bo, friday) = (studio.bo.open_tab("/pickups"), march(5, "12:00"))
    log(studio.bo, studio.ember, piece_of("Jug", 4, pickup: friday))
    correct(studio.bo, studio.ember, 0, piece_of("Jug", 5, pickup: friday))
    expect listed(bo) == ["Tumbler: Late", "Vase", "Jug"] and bo.count(css("tbody button")) == 0

    if each(true, false) {
      take_out(studio.tess, studio.ember, 1, "Fell off the shelf")
      expect listed(bo) == ["Tumbler: Late", "Vase", "Jug: Taken out Fell off the shelf"]
      expect bo.texts(css(".where"))[2] == "Out of Ember" and mine_link(bo) == "Mine 1"
      expect write_note(studio.bo, studio.ember, 1, :promised(friday + 1h)) fails e
        and e.message == "That piece was taken out of its oven."
      drop_promise(bo, "your Jug")
    } else {
      strike_out(studio.bo, studio.ember, 1)
    }

    expect listed(bo) == ["Tumbler: Late", "Vase"] and mine_link(bo) == "Mine"
  })
}

test "promises outlast 150 corrections, a restart and their blower's account" {
  set_time_limit(2m)
  on_monday_evening(studio => {
    studio.open_on_wednesday()
    log(studio.ann, studio.ember, piece_of("Bowl", 3))
    for i in 0..150 {
      correct(studio.ann, studio.ember, i, piece_of("Bowl", 4 + i % 2))
    }

    kill()
    start([])
    tess = studio.tess.open_tab("/pickups")
    expect listed(tess) == ["Tumbler: Overdue", "Vase"]
    expect studio.ann.send(Server.my_pieces.recent()).pieces.map(it => it.title).sorted()
      == ["Bowl", "Tumbler", "Vase"]

    ann = studio.tess.send(Server.people.list()).first_where(it => it.name == "Ann")?.id
      else panic("Ann isn't listed")
    studio.tess.send(Server.people.set_disabled(ann, true))
    expect listed(tess) == ["Tumbler: Overdue", "Vase"]
    tess.click("Collected: Ann's Tumbler")
    expect listed(tess) == ["Vase"]
    tess.click("Collected: Ann's Vase")
    expect listed(tess).is_empty()
  })
}

test "Pickups, its form and a technician's links fit a phone and a tablet" {
  set_time_limit(2m)
  on_monday_evening(studio => {
    log(studio.tess, studio.ember, piece_of("W".repeat(60), 4, pickup: march(5, "12:00")))
    studio.start(studio.ember)
    studio.open_on_wednesday()
    studio.open(studio.ember)
    write_note(studio.tess, studio.ember, 0, :cracked("W".repeat(60)))
    tess = studio.tess.open_tab("/pickups")
    for width in [320, 390, 770, 970, 1260] {
      tess.resize(width, 640)
      tess.click("New promise: Ann's Vase")
      boxes = tess.bounding_boxes(
        css("header :is(a, button), tbody :is(a, button, .mark), dialog :is(input, button)")
      )
      expect boxes.all(box => box.x >= 0.0 and box.x + box.width <= F64(width))
      expect not tess.overflows_horizontally(css("header nav"))
      tess.click("Cancel")
    }
  })
}
