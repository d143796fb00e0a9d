// What a correction's form forecasts and advises, and when it asks first.
import random
import test_tabs { BrowserTab, css }
import server/scenarios
import ../share/samples { march, piece_of }
import ./forms { describe }
import ./studio { Studio, in_studio, log, strike_out }

with scenarios, test_tabs

// Ann's thin pieces are promised for Tuesday at 10:00, and Bo has logged his Weight beside them.
fn log_weight_beside(studio: Studio, titles: [Str]) {
  for title in titles {
    log(studio.ann, studio.bertha, piece_of(title, 4, pickup: march(2, "10:00")))
  }

  log(studio.bo, studio.bertha, piece_of("Weight", 25), warned_of: [0, 1, 2])
}

fn begin_correcting_weight(studio: Studio) -> BrowserTab {
  tab = studio.bo.open_tab("/loads/{studio.bertha}")
  tab.click("Correct Weight")
  tab
}

test "a correction's form counts the pickups that the piece is delaying where it is" {
  in_studio(studio => {
    log(studio.ann, studio.ember, piece_of("Bead", 4, pickup: march(2, "10:00")))
    log_weight_beside(studio, ["Tumbler", "Jug", "Dish"])
    tab = begin_correcting_weight(studio)
    expect tab.texts(css(".outlook > p")) == [
      "Would open tomorrow at 2:00 PM, on cycle D, 20 h. Everything in it would wait 12 h longer.",
      "Would open tomorrow at 12:00 PM, on cycle D, 20 h. Everything in it would wait 12 h longer.",
    ]
    expect tab.texts(css(".caution p")) == ["Would delay 3 pickups", "Would delay 1 pickup"]
    expect tab.is_visible("Ember suits it better: fewer pickups would be delayed.")
    expect tab.texts(css(".choice:has(.badge:not(.success)) label b")) == ["Ember"]

    tab.click("Ember")
    expect tab.count(css(".suggestion, .choice .badge")) == 0
    tab.click("Write the correction")
    expect tab.is_visible(
      "Ember would open tomorrow at 12:00\u{a0}PM, which is too late for Ann's Bead."
    )
    tab.click("Log it anyway")
    expect studio.sheet(studio.bertha).schedule?.ready_at == march(2, "02:00")
  })
}

test "a correction is advised to move, but only asks if it lengthens the load's present cycle" {
  in_studio(studio => {
    log(studio.ann, studio.ember, piece_of("Bead", 4))
    log_weight_beside(studio, ["Tumbler"])
    tab = begin_correcting_weight(studio)
    expect tab.is_visible("Ember suits it better: no pickup would be delayed.")
    expect tab.texts(css(".choice:has(.badge.success) label b")) == ["Ember"]
    tab.type("What is it?", "Paperweight")
    tab.click("Write the correction")
    expect tab.texts(css(".words > .pen")) == ["Tumbler, 4 mm", "Paperweight, 25 mm"]

    tab.click("Correct Paperweight")
    tab.type("Thickest part", "30")
    tab.click("Write the correction")
    expect tab.is_visible(
      "Bertha would open Wednesday at 12:00\u{a0}AM, which is too late for Ann's Tumbler."
    )
  })
}

test "a piece that's no thicker than another in its load delays nobody by staying" {
  in_studio(studio => {
    log(studio.ann, studio.ember, piece_of("Bead", 4))
    log_weight_beside(studio, ["Tumbler"])
    log(studio.ann, studio.bertha, piece_of("Bowl", 25))
    tab = begin_correcting_weight(studio)
    expect tab.count(css(".caution, .suggestion")) == 0
    tab.click("Ember")
    expect tab.is_visible("Bertha suits it better: no other piece would wait longer.")
    expect tab.texts(css(".choice:has(.badge.success) label b")) == ["Bertha"]
  })
}

test "a correction that shortens the cycle is told of a pickup that's still late, but isn't asked" {
  in_studio(studio => {
    log(studio.ann, studio.bertha, piece_of("Tumbler", 4, pickup: march(2, "09:00")))
    log(studio.bo, studio.bertha, piece_of("Weight", 25), warned_of: [0])
    tab = begin_correcting_weight(studio)
    tab.type("Thickest part", "")
    expect tab.texts(css(".outlook > p"))[0]
      == "So far on cycle D, 20 h, to open tomorrow at 2:00 PM."

    tab.type("Thickest part", "18")
    expect tab.texts(css(".outlook > p"))[0]
      == "Would open tomorrow at 10:00 AM, on cycle C, 16 h. Everything in it would wait 8 h longer."
    expect tab.texts(css(".caution li")) == ["Ann's Tumbler, promised for tomorrow at 9:00 AM"]

    tab.click("Write the correction")
    expect tab.count(css("dialog")) == 0 and tab.address() == "/loads/{studio.bertha}"
    expect studio.sheet(studio.bertha).schedule?.ready_at == march(2, "10:00")
  })
}

// All that a form says of the piece that's typed in it, with each oven ticked in turn.
fn advice_in(tab: BrowserTab) -> List<Text> {
  var said = List<Text>()
  for oven in ["Bertha", "Ember"] {
    tab.click(oven)
    for part in [".outlook", ".choice:has(.badge) label b", ".badge.success", ".suggestion"] {
      said += tab.texts(css(part))
    }
  }

  said
}

test "a correction's form says just what a new entry's does, once the old entry has gone" (
  seed: u32,
) {
  set_time_limit(2m)
  in_studio(studio => {
    var dice = random.new(seed)
    (ovens, sizes) = ([studio.bertha, studio.ember], [4, 10, 18, 25])
    for load_id in ovens {
      for _ in 0..dice.below(4) {
        pickup = march(2, "00:00") + 4h * dice.below(5)
        piece = piece_of("Cup", sizes[dice.below(3)], pickup: pickup)
        log(studio.ann, load_id, piece, warned_of: [0, 1, 2])
      }
    }

    for _ in 0..3 {
      (load_id, was, typed) = (ovens[dice.below(2)], sizes[dice.below(4)], sizes[dice.below(4)])
      position = studio.sheet(load_id).lines.size
      log(studio.bo, load_id, piece_of("Weight", was), warned_of: [0, 1, 2])
      tab = studio.bo.open_tab("/loads/{load_id}/entries/{position}")
      describe(tab, "Weight", "{typed}")
      for_correction = advice_in(tab)

      strike_out(studio.bo, load_id, position)
      tab.visit("/log")
      describe(tab, "Weight", "{typed}")
      expect advice_in(tab) == for_correction
      tab.close()
    }
  })
}
