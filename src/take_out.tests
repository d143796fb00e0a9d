import calls { Edit, Seen }
import json
import tasks
import test_tabs { BrowserTab, css }
import server/scenarios { anonymous, becomes_true, kill, start, wait }
import ../share/oven { Setup }
import ../share/samples { march, piece_of }
import ../share/sheet { EntryId }
import ./clients { signed_in }
import ./entries
import ./ovens
import ./people
import ./runs
import ./studio { Studio, correct, in_studio, log, strike_out, take_out }

with scenarios

// Bertha has Ann's Tumbler, and then Bo's Weight, which makes it late.
fn with_mistyped_weight(scene: fn(Studio)) {
  in_studio(studio => {
    log(studio.ann, studio.bertha, piece_of("Tumbler", 4, pickup: march(2, "10:00")))
    log(studio.bo, studio.bertha, piece_of("Weight", 81), warned_of: [0])
    scene(studio)
  })
}

test "a technician or an admin takes a piece out, and the cycle follows what's left" {
  with_mistyped_weight(studio => {
    (staff, name) = each((studio.tess, "Tess"), (signed_in("admin"), "Admin"))
    expect studio.sheet(studio.bertha).schedule?.ready_at == march(6, "06:00")
    wait(5m)
    take_out(staff, studio.bertha, 1, "Measures 18 mm, not 81")
    kill()
    start([])

    sheet = studio.sheet(studio.bertha)
    weight = sheet.lines[1]
    expect weight.piece == piece_of("Weight", 81) and weight.written.name == "Bo"
    expect weight.struck?.fate == some(:taken_out(name, "Measures 18 mm, not 81"))
    expect weight.struck?.at.round_down(1m) == march(1, "09:05")
    expect sheet.schedule?.ready_at == march(2, "02:00")
    expect sheet.standing().size == 1 and sheet.late().is_empty()

    // Bo can't bring it back, and Tess puts it back in her own name.
    expect correct(studio.bo, studio.bertha, 1, piece_of("Weight", 18)) fails e
      and e.message == "That entry has already been struck through."
    log(studio.tess, studio.bertha, piece_of("Weight", 18))
    expect studio.sheet(studio.bertha).thickest()?.written.name == "Tess"
  })
}

test "a blower can't take a piece out, and a technician can't correct or move another's" {
  with_mistyped_weight(studio => {
    (tess, bertha, before) = (studio.tess, studio.bertha, studio.sheet(studio.bertha))
    for blower in [studio.ann, studio.bo] {
      expect take_out(blower, bertha, 1) fails e and e.message == "Only a technician can do that."
    }

    expect take_out(anonymous(), bertha, 1) fails e and e.kind is :signed_out
    expect take_out(tess, bertha, 2) fails e and e.kind is :not_found
    for to in [bertha, studio.ember] {
      expect correct(tess, bertha, 1, piece_of("Weight", 18), to: to) fails e
        and e.message == "Only the blower who wrote an entry can change it."
    }

    expect studio.sheet(bertha) == before and studio.sheet(studio.ember).lines.is_empty()
  })
}

test "a technician's own piece is struck out, and not taken out" {
  in_studio(studio => {
    log(studio.tess, studio.bertha, piece_of("Cup", 3))
    expect take_out(studio.tess, studio.bertha, 0) fails e
      and e.message == "That entry is your own, so strike it out instead."
  })
}

test "the reason for a take-out follows the rules for a title" {
  with_mistyped_weight(studio => {
    before = studio.sheet(studio.bertha)
    for why in ["", "   ", "é".repeat(61), "Too thick\u{202e}"] {
      reply = studio.send_reason(why)
      expect reply.status() == 400 and studio.sheet(studio.bertha) == before
    }

    expect studio.send_reason("é".repeat(60)).status() == 200
  })
}

// A typed call can't hold a reason that breaks its `where`.
fn Studio.send_reason(self, why: Str) -> scenarios.Reply {
  body = json.fill(`{"id": {"load_id": ?, "position": 1}, "why": ?}`, @bertha, why)
  @tess.post("/_calls/entries/take_out", body)
}

test "a piece isn't taken out once its entry has been struck through in any way" {
  with_mistyped_weight(studio => {
    (bo, bertha) = (studio.bo, studio.bertha)
    match each(0..4) {
      0 => correct(bo, bertha, 1, piece_of("Weight", 18))
      1 => correct(bo, bertha, 1, piece_of("Weight", 18), to: studio.ember)
      2 => strike_out(bo, bertha, 1)
      else => take_out(signed_in("admin"), bertha, 1)
    }

    before = studio.sheet(bertha)
    expect take_out(studio.tess, bertha, 1) fails e
      and e.message == "That entry has already been struck through."
    expect studio.sheet(bertha) == before
  })
}

test "of a take-out, a correction and a start that come at once, just one goes through" {
  with_mistyped_weight(studio => {
    (weight, admin) = (EntryId { load_id: studio.bertha, position: 1 }, signed_in("admin"))
    placing = entries.Placing { load_id: studio.bertha }
    racers = [
      studio.tess.new_call(Server.entries.take_out(weight, "Too thick")),
      studio.bo.new_call(Server.entries.correct(weight, placing, piece_of("Weight", 18))),
      admin.new_call(Server.runs.start(Seen.of(studio.sheet(studio.bertha).contents()))),
    ]

    simulate(only: [], () => {
      statuses = tasks.map_index(3, i => racers[i].send().status())
      sheet = studio.sheet(studio.bertha)
      expect statuses.count(status => status == 200) == 1 and statuses.all(status => status < 500)
      expect (statuses.find(200), sheet.stage, sheet.schedule?.cycle.label) is (
        some(0),
        :loading,
        some("A"),
      )
        | (some(1), :loading, some("C"))
        | (some(2), :cooling, some("H"))
    })
  })
}

// ## On the page

fn ask_to_take_out(tab: BrowserTab, whose: Str, why: Str) {
  tab.click("Take out {whose}")
  tab.type("Why is it coming out?", why)
  tab.click("Take it out")
}

test "the technician gives a reason and is told the new cycle, and everyone then sees why"
    with test_tabs {
  with_mistyped_weight(studio => {
    ann = studio.ann.open_tab("/loads/{studio.bertha}")
    expect ann.is_visible("Opens Saturday at 6:00\u{a0}AM")
      and ann.count(css(".late-pickups li")) == 1
    wait(5m)
    tess = studio.tess.open_tab("/loads/{studio.bertha}")
    ask_to_take_out(tess, "Bo's Weight", "Measures 18 mm, not 81")
    expect tess.has_text(css("dialog"), "Take out Bo's Weight?")
    expect tess.has_text(
      css("dialog"),
      "The piece must really leave the oven. The load will then need cycle A, 8\u{a0}h.",
    )
    tess.click(css("dialog .danger"))
    expect tess.texts(css(".ledger button")) == ["Take out"]
    expect not tess.has_text(css("body"), "may not have been saved")

    struck_words = "Weight, 81 mm by Bo, small taken out by Tess at 9:05 AM: Measures 18 mm, not 81"
    expect becomes_true(3s, () => ann.texts(css(".words"))[1] == struck_words)
    expect ann.texts(css("del")) == ["Weight, 81 mm by Bo, small"]
    expect ann.is_visible("Opens tomorrow at 2:00\u{a0}AM")
      and ann.is_visible("1 of 12 places taken")
    expect ann.count(css(".late-pickups")) == 0 and not ann.is_visible("Late for pickup")
    ann.click("Daybook")
    expect ann.texts(css(".words"))[1] == struck_words
  })
}

test "only a technician is offered Take out, on others' standing entries, until the start"
    with test_tabs {
  with_mistyped_weight(studio => {
    log(studio.tess, studio.bertha, piece_of("Dish", 3))
    strike_out(studio.ann, studio.bertha, 0)
    expect studio.ann.open_tab("/loads/{studio.bertha}").count(css(".ledger button")) == 0
    tess = studio.tess.open_tab("/loads/{studio.bertha}")
    expect tess.texts(css(".ledger :is(a, button)")) == ["Take out", "Correct", "Strike out"]
    expect tess.is_visible("Take out Bo's Weight")
    studio.start(studio.bertha)
    expect becomes_true(
      3s,
      () => tess.texts(css(".ledger button")) == ["New promise", "New promise"],
    )
  })
}

test "nothing is taken out without a proper reason, or if the technician declines" with test_tabs {
  with_mistyped_weight(studio => {
    (tess, before) = (studio.tess.open_tab("/loads/{studio.bertha}"), studio.sheet(studio.bertha))
    ask_to_take_out(tess, "Bo's Weight", each("  ", "x".repeat(61)))
    expect tess.is_visible("Say why, in up to 60 characters.") and tess.count(css("dialog")) == 0

    tess.type("Why is it coming out?", "Too thick")
    tess.click("Take it out")
    tess.click("Cancel")
    expect tess.value("Why is it coming out?") == "Too thick"
    tess.click("Leave it in")
    expect tess.is_visible("Take out Bo's Weight") and studio.sheet(studio.bertha) == before
  })
}

test "a correction or a start that comes while the technician is being asked stops the take-out"
    with test_tabs {
  with_mistyped_weight(studio => {
    tess = studio.tess.open_tab("/loads/{studio.bertha}")
    ask_to_take_out(tess, "Bo's Weight", "Measures 18 mm, not 81")
    (refusal, setter) = if each(true, false) {
      correct(studio.bo, studio.bertha, 1, piece_of("Weight", 18))
      (
        "That entry has already been struck through.",
        "At 18\u{a0}mm, Bo's Weight sets cycle C, 16\u{a0}h.",
      )
    } else {
      signed_in("admin").send(Server.runs.start(Seen.of(studio.sheet(studio.bertha).contents())))
      (
        "That load's cooling has started, so its entries can't change.",
        "At 81\u{a0}mm, Bo's Weight sets cycle H, 108\u{a0}h.",
      )
    }

    // Her screen may or may not have heard of it by the time that she agrees.
    before = studio.sheet(studio.bertha)
    wait(each(0s, 5s))
    tess.click(css("dialog .danger"))
    wait(2s)
    expect tess.has_text(css("body"), refusal)
    expect tess.is_visible(setter) and studio.sheet(studio.bertha) == before
  })
}

test "a disabled blower's piece is taken out of a broken oven, which can then leave service"
    with test_tabs {
  in_studio(studio => {
    log(studio.bo, studio.ember, piece_of("Cup", 3))
    bo = studio.tess.send(Server.people.list()).first_where(it => it.name == "Bo")?.id
      else panic("Bo isn't listed")
    studio.tess.send(Server.people.set_disabled(bo, true))
    ember = copy studio.tess.send(Server.ovens.studio()).ovens[1]
    closing = Server.ovens.change(ember.id, Edit.of(ember.setup, Setup {
      ..ember.setup,
      is_in_service: false,
    }))

    expect studio.tess.send(closing) fails e and e.message.contains("while it's empty")

    tess = studio.tess.open_tab("/loads/{studio.ember}")
    ask_to_take_out(tess, "Bo's Cup", "Ember's element has failed")
    expect tess.has_text(css("dialog"), "The oven will then be empty.")
    tess.click(css("dialog .danger"))
    _ = studio.tess.send(closing)
    expect becomes_true(3s, () => tess.is_visible("Out of service"))
  })
}
