import test_tabs { BrowserTab, css, open_blank_tab }
import server/scenarios { becomes_true, wait }
import ../share/samples { march, piece_of }
import ./clients { joined, signed_in }
import ./forms { sign_in_by_form }
import ./main { play }
import ./sample_day
import ./studio { correct, in_studio, log }

with scenarios, test_tabs

test "a blank book says so, and a technician can load the sample day into it" {
  play(() => {
    blower = joined("ann").open_tab("/")
    expect blower.is_visible("The technician hasn't set up any ovens yet.")
    expect not blower.is_visible("Load a sample day")

    tab = signed_in("admin").open_tab("/")
    tab.click("Load a sample day")
    tab.click("Load it")
    expect tab.texts(css(".oven .headline")) == [
      "Opens tomorrow at 10:00 AM",
      "Opens Thursday at 7:00 PM",
      "Opens tomorrow at 4:00 AM",
      "Opens tomorrow at 2:00 AM",
    ]
    expect tab.texts(css(".fullness")) == [
      "16 of 24 places taken",
      "7 of 12 places taken",
      "7 of 8 places taken",
      "11 of 16 places taken",
    ]
  })
}

fn in_bertha(tab: BrowserTab, selector: Str) -> List<Text> {
  tab.texts(css("[aria-label=Bertha] {selector}"))
}

test "the summary follows others' entries and corrections as they're written" {
  in_studio(studio => {
    tab = studio.ann.open_tab("/")
    expect in_bertha(tab, ".opening p") == ["Empty", "Due to start today at 6:00 PM."]

    log(studio.ann, studio.bertha, piece_of("Jug", 10, :medium, march(2, "06:00")))
    log(studio.bo, studio.bertha, piece_of("Dome", 39, :large), warned_of: [0])
    expect becomes_true(3s, () => in_bertha(tab, ".glass") == ["10", "39"])
    expect in_bertha(tab, ".thickest") == ["39"] and in_bertha(tab, ".free").size == 6
    expect in_bertha(tab, ".fullness") == ["6 of 12 places taken"]
    expect in_bertha(tab, ".setter") == ["At 39 mm, Bo's Dome sets cycle F, 44 h."]
    expect in_bertha(tab, ".opening p")
      == ["Opens Wednesday at 2:00 PM", "If it's started today at 6:00 PM."]
    expect in_bertha(tab, ".late-pickups li") == ["your Jug, promised for tomorrow at 6:00 AM"]

    // The oven now opens at the very minute of the pickup, which is in time.
    correct(studio.bo, studio.bertha, 1, piece_of("Dome", 9))
    expect becomes_true(3s, () => in_bertha(tab, ".glass") == ["10", "9"])
    expect in_bertha(tab, ".fullness") == ["3 of 12 places taken"]
    expect in_bertha(tab, ".setter") == ["At 10 mm, your Jug sets cycle B, 12 h."]
    expect in_bertha(tab, ".headline") == ["Opens tomorrow at 6:00 AM"]
    expect in_bertha(tab, ".late-pickups").is_empty()
  })
}

test "a cooling oven counts down, in the reader's time zone, until it can be opened" {
  in_studio(studio => {
    log(studio.ann, studio.bertha, piece_of("Cup", 3))
    studio.start(studio.bertha)
    tab = open_blank_tab()
    tab.set_time_zone("Asia/Tokyo")
    tab.visit("/")
    sign_in_by_form(tab, "Bo", "a-password")
    expect in_bertha(tab, ".opening p")
      == ["Opens tomorrow at 2:01 AM", "Started today at 6:00 PM, with 8 h 1 min to go."]

    tab.hide()
    wait(8h)
    tab.show()
    expect in_bertha(tab, ".stamp") == ["Cooling"]
    wait(1m)
    expect becomes_true(3s, () => in_bertha(tab, ".stamp") == ["Ready to open"])
    expect in_bertha(tab, ".headline") == ["Can be opened now"]
  })
}

test "the timeline draws each oven's cycle and pickups in their places" {
  in_studio(studio => {
    log(studio.bo, studio.bertha, piece_of("Dome", 39))
    log(studio.ann, studio.bertha, piece_of("Early", 3, pickup: march(2, "12:00")))
    log(studio.ann, studio.bertha, piece_of("In time", 3, pickup: march(3, "18:00")))
    log(studio.ann, studio.bertha, piece_of("Next week", 3, pickup: march(9, "12:00")))
    tab = studio.ann.open_tab("/")

    // Three days are 72 hours. The bar runs from the 18th hour to the 62nd.
    expect tab.texts(css(".day")) == ["Mon", "Tue", "Wed"]
    expect tab.attribute(css(".lane .forecast"), "x") == "25%"
    expect tab.attribute(css(".lane .forecast"), "width") == "61.1%"
    expect tab.attribute(css(".lane .late"), "cx") == "50%"
    expect tab.attribute(css(".lane .pickup"), "cx") == "91.7%"
    expect tab.attribute(css(".lane .late"), "data-tip")
      == "your Early, promised for tomorrow at 12:00\u{a0}PM"
  })
}

test "each link in the header opens its screen, and a blower isn't offered the technician's" {
  in_studio(studio => {
    expect studio.ann.open_tab("/").texts(css("header nav a"))
      == ["Ovens", "Pickups", "Daybook", "Mine", "Cycles"]
    tab = studio.tess.open_tab("/log")
    for label in tab.texts(css("header nav a")) {
      tab.click(label)
      expect tab.texts(css("nav [aria-current=page]")) == [label]
    }
  })
}

test "no screen panics under random clicks and typing" {
  set_time_limit(2m)
  play(() => {
    admin = signed_in("admin")
    admin.send(Server.sample_day.fill())
    admin.open_tab(each("/", "/log", "/pickups", "/daybook", "/setup")).run_random_steps(40)
  })
}
