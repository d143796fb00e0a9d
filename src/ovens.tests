import test_tabs { css }
import server/scenarios { wait }
import ../share/samples { bertha, piece_of, setup_of }
import ./clients { joined, signed_in }
import ./main { play }
import ./studio { correct, in_studio, log, strike_out }

test "a technician adds an oven, and then changes it" with scenarios, test_tabs {
  play(() => {
    tess = signed_in("admin")
    tab = tess.open_tab("/setup")
    tab.type("Name", "Bertha")
    tab.type("Shelf places", "0")
    tab.type("Thickest, in mm", "100")
    tab.type("Usually started at", "18:00")
    tab.click("Add oven")
    expect tab.is_visible("Enter from 1 to 120 shelf places.")
    tab.type("Shelf places", "12")
    tab.click("Add oven")
    expect tess.send(Server.ovens.studio()).ovens.map(listed => listed.setup) == [bertha()]

    tab.type(css("[aria-label=Bertha] [type=time]"), "16:00")
    tab.click("Save Bertha")
    expect tess.send(Server.ovens.studio()).ovens[0].setup == setup_of("Bertha", 12, 100, 16)
  })
}

test "two ovens can't have the same name" with scenarios {
  play(() => {
    (tess, ember) = (signed_in("admin"), setup_of("Ember", 4, 25, 16))
    _ = tess.send(Server.ovens.add(bertha()))
    id = tess.send(Server.ovens.add(ember))
    twin = setup_of(each("BERTHA ", "Ber\u{200b}tha"), 4, 25, 16)
    expect tess.send(Server.ovens.add(twin)) fails e
      and e.message == "Another oven already has that name."
    expect tess.send(Server.ovens.change(id, Edit.of(ember, twin))) fails e
      and e.message == "Another oven already has that name."
  })
}

test "a blower can't set up an oven" with scenarios {
  play(() => {
    (ann, id) = (joined("ann"), signed_in("admin").send(Server.ovens.add(bertha())))
    ember = setup_of("Ember", 4, 25, 16)
    expect ann.send(Server.ovens.add(ember)) fails e
      and e.message == "Only a technician can do that."
    expect ann.send(Server.ovens.change(id, Edit.of(bertha(), ember))) fails e
      and e.kind is :forbidden
  })
}

test "an empty oven can be taken out of service, and then takes no pieces"
    with scenarios, test_tabs {
  in_studio(studio => {
    log(studio.ann, studio.ember, piece_of("Cup", 3))
    tab = studio.tess.open_tab("/setup")
    tab.click(css("[aria-label=Ember] [role=switch]"))
    tab.click("Save Ember")
    expect tab.is_visible("An oven can only be taken out of service while it's empty.")

    strike_out(studio.ann, studio.ember, 0)
    wait(1s)
    tab.click("Save Ember")
    expect log(studio.ann, studio.ember, piece_of("Cup", 3)) fails e
      and e.message == "That oven is out of service."
    tab.click("Ovens")
    expect tab.texts(css(".stamp")) == ["Loading", "Out of service"]
    tab.click("Log a piece")
    expect tab.is_disabled("Ember") and tab.is_visible("It's out of service.")
  })
}

test "a piece that was moved names its oven as it's called now, even out of service"
    with scenarios, test_tabs {
  in_studio(studio => {
    log(studio.ann, studio.bertha, piece_of("Cup", 4))
    correct(studio.ann, studio.bertha, 0, piece_of("Cup", 4), to: studio.ember)
    strike_out(studio.ann, studio.ember, 0)
    ember = studio.tess.send(Server.ovens.studio()).ovens[1]
    cinder = Setup { ..ember.setup, name: "Cinder", is_in_service: false }
    _ = studio.tess.send(Server.ovens.change(ember.id, Edit.of(ember.setup, cinder)))

    tab = studio.ann.open_tab("/loads/{studio.bertha}")
    expect tab.texts(css(".note")) == ["moved to Cinder at 9:00 AM"]
    tab.visit("/")
    expect tab.texts(css(".oven h2")) == ["Bertha", "Cinder"]
    expect tab.texts(css(".oven .headline")) == ["Empty", "Not taking pieces"]
  })
}
