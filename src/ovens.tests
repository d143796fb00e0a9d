import test_tabs { css }
import time
import server/scenarios
import ../share/oven { Limits }
import ./account { joined, signed_in }
import ./main { play }

pub fn setup_of(name: Str, places: Int, thickness: Int, start_hour: Int) -> Setup {
  usual_start = time.TimeOfDay.of(start_hour, 0, 0) else panic("that isn't an hour")
  Setup { name, limits: Limits { places, thickness }, usual_start }
}

pub fn bertha() -> Setup { setup_of("Bertha", 12, 100, 18) }

test "a technician adds an oven, and then changes it" with scenarios, test_tabs {
  play(() => {
    tess = signed_in("admin")
    tab = tess.open_tab("/setup")
    tab.type("Name", "Bertha")
    tab.type("Shelf places", "0")
    tab.type("Thickest, in mm", "100")
    tab.type("Usually started at", "18:00")
    tab.click("Add oven")
    expect tab.is_visible("Enter from 1 to 120 shelf places.")
    tab.type("Shelf places", "12")
    tab.click("Add oven")
    expect tess.send(Server.ovens.studio()).ovens.map(listed => listed.setup) == [bertha()]

    tab.type(css("[aria-label=Bertha] [type=time]"), "16:00")
    tab.click("Save Bertha")
    expect tess.send(Server.ovens.studio()).ovens[0].setup == setup_of("Bertha", 12, 100, 16)
  })
}

test "two ovens can't have the same name" with scenarios {
  play(() => {
    (tess, ember) = (signed_in("admin"), setup_of("Ember", 4, 25, 16))
    _ = tess.send(Server.ovens.add(bertha()))
    id = tess.send(Server.ovens.add(ember))
    twin = setup_of("BERTHA ", 4, 25, 16)
    expect tess.send(Server.ovens.add(twin)) fails e
      and e.message == "Another oven already has that name."
    expect tess.send(Server.ovens.change(id, Edit.of(ember, twin))) fails e
      and e.message == "Another oven already has that name."
  })
}

test "a blower can't set up an oven" with scenarios {
  play(() => {
    (ann, id) = (joined("ann"), signed_in("admin").send(Server.ovens.add(bertha())))
    ember = setup_of("Ember", 4, 25, 16)
    expect ann.send(Server.ovens.add(ember)) fails e
      and e.message == "Only a technician can do that."
    expect ann.send(Server.ovens.change(id, Edit.of(bertha(), ember))) fails e
      and e.kind is :forbidden
  })
}
