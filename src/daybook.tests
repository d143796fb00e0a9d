import test_tabs { css }
import server/scenarios { wait }
import ../share/samples { march, piece_of }
import ./studio { correct, in_studio, log, on_monday_evening, take_out, tumbler, vase, write_note }

with scenarios

test "each day's page has what was written that day, in every oven, in order" with test_tabs {
  in_studio(studio => {
    log(studio.ann, studio.ember, piece_of("Cup", 3))
    wait(1h)
    log(studio.bo, studio.bertha, piece_of("Vase", 9))
    wait(1h)
    correct(studio.ann, studio.ember, 0, piece_of("Mug", 3))
    wait(7h)
    studio.start(studio.ember)
    wait(15h)
    studio.open(studio.ember)

    tab = studio.bo.open_tab("/")
    tab.click("Daybook")
    expect tab.texts(css("h1")) == ["Tuesday, March 2, 2027"]
    expect tab.texts(css(".writing > b")) == ["Tess opened the oven."]
      and tab.count(css(".ledger li")) == 1
    expect not tab.is_visible("The day after")

    tab.click("The day before")
    expect tab.texts(css(".margin")) == ["9:00 AM", "10:00 AM", "11:00 AM", "6:00 PM"]
    expect tab.texts(css(".oven-link")) == ["Ember", "Bertha", "Ember", "Ember"]
    expect tab.texts(css(".pen")) == ["Cup, 3 mm", "Vase, 9 mm", "Mug, 3 mm"]
    expect tab.texts(css("del .pen")) == ["Cup, 3 mm"]
    expect tab.is_visible("Tess started the cooling.") and tab.is_visible("The day after")

    tab.type("Turn to a day", "2027-02-01")
    tab.press("enter")
    expect tab.is_visible("Nothing has been written on this day.")
  })
}

test "a day ends at the studio's midnight" {
  in_studio(settings: ["TZ=JST-9"], studio => {
    log(studio.ann, studio.ember, piece_of("Before", 3))
    wait(6h)
    log(studio.ann, studio.ember, piece_of("After", 3))
    page = studio.ann.send(Server.daybook.page(none))
    expect "{page.day}" == "2027-03-02" and page.events.size == 1
    expect studio.ann.send(Server.daybook.page(page.day.plus_days(-1))).events.size == 1
  })
}

test "a note is beneath its entry, and in the daybook on its own day" with test_tabs {
  on_monday_evening(studio => {
    // Nothing else is written on Tuesday.
    studio.wait_until(march(2, "11:00"))
    write_note(studio.ann, studio.bertha, vase, :promised(march(5, "12:00")))
    studio.open_on_wednesday()
    wait(5m)
    write_note(studio.tess, studio.bertha, vase, :cracked("Checked at the punty"))
    wait(5m)
    write_note(studio.ann, studio.bertha, tumbler, :collected)

    tab = studio.bo.open_tab("/daybook")
    expect tab.texts(css(".margin")) == ["9:00 AM", "9:05 AM", "9:10 AM"]
    expect tab.texts(css(".day-note"))
      == ["Ann's Vase: Cracked: Checked at the punty by Tess", "Ann's Tumbler: Collected by Ann"]
    tab.click("The day before")
    expect tab.texts(css(".margin")) == ["11:00 AM"]
    expect tab.texts(css(".day-note")) == ["Ann's Vase: New promise for Friday at 12:00 PM by Ann"]
    tab.click("The day before")
    expect tab.count(css(".day-note, .later-notes")) == 0

    tab.visit("/loads/{studio.bertha}")
    expect tab.texts(css(".ledger .stamp")) == ["Collected", "Cracked", "On the rack"]
    expect tab.texts(css(".ledger li:nth-child(2) .later-notes p")) == [
      "New promise for Friday at 12:00 PM by Ann, yesterday at 11:00 AM",
      "Cracked: Checked at the punty by Tess, today at 9:05 AM",
    ]
  })
}

test "a take-out is in the daybook on its entry's day, where \"tomorrow\" counts from now"
    with test_tabs {
  in_studio(studio => {
    log(studio.ann, studio.bertha, piece_of("Vase", 5, pickup: march(3, "10:00")))
    studio.wait_until(march(2, "09:00"))
    take_out(studio.tess, studio.bertha, 0, "Wrong oven")

    tab = studio.ann.open_tab("/daybook")
    expect tab.is_visible("Nothing has been written on this day.")
    tab.click("The day before")
    expect tab.texts(css("del")) == ["Vase, 5 mm by Ann, small, promised for tomorrow at 10:00 AM"]
    expect tab.texts(css(".note")) == ["taken out by Tess on Mar 2 at 9:00 AM: Wrong oven"]
  })
}
