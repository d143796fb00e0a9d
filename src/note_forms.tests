import test_tabs { BrowserTab, css }
import server/scenarios { becomes_true, wait }
import ./forms { drop_promise, promise_anew }
import ./studio { Studio, on_monday_evening, tumbler, vase, weight, write_note }

with scenarios, test_tabs

test "a load's page offers each reader the notes that they may write" {
  on_monday_evening(studio => {
    (bo, tess) =
      (studio.bo.open_tab("/loads/{studio.bertha}"), studio.tess.open_tab("/loads/{studio.bertha}"))
    expect bo.texts(css(".ledger button")) == ["New promise"]
      and bo.is_visible("New promise: your Weight")
    expect tess.texts(css(".ledger button"))
      == ["New promise", "Drop the promise", "New promise", "Drop the promise", "New promise"]
  })
}

test "a refused promise keeps its form, and a canceled note writes nothing" {
  on_monday_evening(studio => {
    ann = studio.ann.open_tab("/loads/{studio.bertha}")
    promise_anew(ann, "your Tumbler", "2027-03-02T23:59")
    expect ann.has_text(css("dialog"), "That's before its oven can be opened.")
    expect ann.has_text(css("dialog"), "Its oven opens Wednesday at 12:00\u{a0}AM.")
    ann.click("Cancel")
    ann.click("New promise: your Vase")
    expect ann.value("New pickup time") == ""
    ann.click("Cancel")
    ann.click("Drop the promise: your Vase")
    ann.click("Cancel")
    expect ann.count(css("dialog, .later-notes")) == 0

    promise_anew(ann, "your Tumbler", "2027-03-03T00:00")
    expect ann.count(css("dialog")) == 0
    expect ann.texts(css(".later-notes p"))
      == ["New promise for Wednesday at 12:00 AM by Ann, today at 6:00 PM"]
  })
}

test "a note is refused if its piece had another while it was being typed, even one that was undone" {
  on_monday_evening(studio => {
    studio.open_on_wednesday()
    ann = studio.ann.open_tab("/loads/{studio.bertha}")
    ann.click("Cracked: your Vase")
    ann.type("What happened?", "Checked at the punty")

    // Her screen may or may not hear of each of these.
    (other, pause) = (each(vase, weight), each(0s, 5s))
    write_note(studio.tess, studio.bertha, other, :collected)
    wait(pause)
    write_note(studio.tess, studio.bertha, other, :put_back)
    wait(pause)
    ann.click("Mark as cracked")
    if other == vase {
      expect ann.has_text(css("dialog"), "That piece has had another note since you began.")
      expect studio.sheet(studio.bertha).lines[vase].place is some(:on_rack)
      ann.click("Cancel")
      wait(3s)
      ann.click("Cracked: your Vase")
      ann.type("What happened?", "Checked at the punty")
      ann.click("Mark as cracked")
    }

    expect studio.sheet(studio.bertha).lines[vase].place == some(:cracked("Checked at the punty"))
  })
}

test "a note is written once, whatever the network does" {
  on_monday_evening(studio => {
    studio.open_on_wednesday()
    ann = studio.ann.open_tab("/loads/{studio.bertha}")
    ann.set_network(each(:ok, :lost_request(1), :lost_reply(1), :repeat(5s)))
    ann.double_click("Collected: your Vase")
    wait(45s)
    expect ann.texts(css(".later-notes .news")) == ["Collected"]
    expect not ann.has_text(css("body"), "another note")
  })
}
