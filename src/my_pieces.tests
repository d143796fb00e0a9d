import test_tabs { css }
import server/scenarios { becomes_true, wait }
import ./load { piece_of }
import ./studio { correct, in_studio, log, march }
import ./runs

test "a blower's list has their own standing pieces, and says when another's makes one late"
    with scenarios, test_tabs {
  in_studio(studio => {
    tab = studio.ann.open_tab("/")
    tab.click("Mine")
    expect tab.is_visible("You haven't logged a piece yet.")

    log(studio.ann, studio.ember, piece_of("Bead", 9))
    studio.start(studio.ember)
    wait(1m)
    log(studio.ann, studio.bertha, piece_of("Cup", 3))
    correct(studio.ann, studio.bertha, 0, piece_of("Mug", 4, pickup: march(2, "12:00")))
    expect becomes_true(3s, () => tab.texts(css("tbody a")) == ["Mug", "Bead"])
    expect tab.count(css(".caution")) == 0

    log(studio.bo, studio.bertha, piece_of("Weight", 30), warned_of: [1])
    expect becomes_true(3s, () => tab.is_visible("1 piece won't be cool in time for pickup."))
    expect tab.texts(css("tbody td")) == [
      "Mug",
      "4 mm",
      "Bertha",
      "Loading",
      "today",
      "Wednesday at 12:00 AM",
      "tomorrow at 12:00 PM Late",
      "Bead",
      "9 mm",
      "Ember",
      "Cooling",
      "today",
      "today at 9:01 PM",
      "",
    ]
  })
}

test "a late piece is no longer warned of once its oven has been opened" with scenarios, test_tabs {
  in_studio(studio => {
    log(studio.ann, studio.ember, piece_of("Bead", 3, pickup: march(1, "12:00")))
    studio.start(studio.ember)
    wait(9h)
    tab = studio.ann.open_tab("/mine")
    expect tab.count(css(".caution")) == 1
    studio.tess.send(Server.runs.open(studio.ember))
    expect becomes_true(3s, () => tab.texts(css(".stamp")) == ["Opened"])
    expect tab.count(css(".caution")) == 0
  })
}

test "a piece stays on the list until its oven is opened, however much is written after it"
    with scenarios, test_tabs {
  set_time_limit(2m)
  in_studio(studio => {
    log(studio.ann, studio.bertha, piece_of("Doorstop", 80, pickup: march(3, "10:00")))
    studio.start(studio.bertha)
    log(studio.ann, studio.ember, piece_of("Cup 0", 3))
    for i in 0..150 {
      correct(studio.ann, studio.ember, i, piece_of("Cup {i + 1}", 3))
    }

    tab = studio.ann.open_tab("/mine")
    expect tab.texts(css("tbody a")) == ["Cup 150", "Doorstop"]
    expect tab.texts(css("tbody td:last-child")) == ["", "Wednesday at 10:00 AM Late"]
    expect tab.is_visible("1 piece won't be cool in time for pickup.")

    tab.close()
    wait(109h)
    studio.tess.send(Server.runs.open(studio.bertha))
    expect studio.ann.open_tab("/mine").texts(css("tbody a")) == ["Cup 150"]
  })
}
