// Characters that don't show, but reorder or break up the words and figures round them.
import calls { Edit }
import test_tabs { css }
import unicode
import server/scenarios
import ../share/samples { characters_where, piece_of, setup_of }
import ./account
import ./names
import ./ovens
import ./people
import ./sheets
import ./studio { correct, in_studio, log, on_monday_evening, take_out, vase, write_note }

with scenarios, test_tabs

const refusal = "That has a hidden character that reorders text. Clear it, and type it again."

test "a title, a reason or a name is refused if it has a direction mark, a break or a control" {
  on_monday_evening(studio => {
    (ann, tess) = (studio.ann, studio.tess)
    studio.open_on_wednesday()
    bertha = tess.send(Server.sheets.summary()).sheets[0].id
    (load_id, oven_index, standing, thickness) =
      each((bertha, 0, piece_of("Weight", 81), 81), (studio.ember, 1, piece_of("Bead", 3), 20))
    log(ann, load_id, standing)
    before = tess.send(Server.sheets.summary())
    oven = tess.send(Server.ovens.studio()).ovens[oven_index]

    // After the first of these, "81 mm" would be drawn as "mm 18".
    for text in [
      "Weight\u{202e}", "Ember\u{202e}", "Cup\u{2029}\u{200f}4", "Cup\u{2029}כוס 4", "Cup\u{85}4",
      "Jug\u{200f} 12 34", "Jug\u{61c} 12 34", "Cup\n4",
    ] {
      (piece, setup) = (piece_of(text, thickness), setup_of(text, 4, 25, 16))
      expect log(ann, load_id, piece) fails e and e.message == refusal
      expect correct(ann, load_id, 0, piece) fails e and e.message == refusal
      expect take_out(tess, load_id, 0, text) fails e and e.message == refusal
      expect write_note(tess, studio.bertha, vase, :cracked(text)) fails e and e.message == refusal
      expect tess.send(Server.ovens.add(setup)) fails e and e.message == refusal
      expect tess.send(Server.ovens.change(oven.id, Edit.of(oven.setup, setup))) fails e
        and e.message == refusal
      expect ann.send(Server.account.rename(Edit.of("Ann", text))) fails e and e.message == refusal
      expect tess.send(Server.people.invite(text, "cy@example.com", :blower)) fails e
        and e.message == refusal
    }

    expect tess.send(Server.sheets.summary()).sheets == before.sheets
    expect studio.sheet(studio.bertha).lines[vase].notes.is_empty()
  })
}

test "the hidden characters are just Unicode's direction controls, separators and controls" {
  set_time_limit(2m)
  ranges = ["Bidi_Control", "Line_Separator", "Paragraph_Separator", "Control"].flat_map(
    name => unicode.property_ranges(name) else panic("{name} isn't a property")
  )

  expect characters_where(char => {
    is_hidden = ranges.chunks(2).any(range => range[0] <= Int(char) <= range[1])
    reorders_text("Cup{char}4") != is_hidden or (is_hidden and not names.is_disguised("Bo{char}"))
  }) == []
}

test "Hebrew, Arabic, Persian and emoji are welcome, and leave the thickness at the entry's end" {
  in_studio(studio => {
    titles = ["כוס 4", "كأس 4", "شیشه\u{200c}ای", "👩\u{200d}🎨 ❤\u{fe0f}"]
    for title in titles { log(studio.ann, studio.bertha, piece_of(title, 40)) }
    tab = studio.ann.open_tab("/loads/{studio.bertha}")
    expect tab.texts(css(".pen")) == titles.map(title => Text("{title}, 40 mm"))
    thicknesses = tab.bounding_boxes(css(".pen b"))
    for i, title in tab.bounding_boxes(css(".pen bdi")) {
      expect title.x + title.width < thicknesses[i].x
    }
  })
}
