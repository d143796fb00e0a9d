// The example in README.md, step by step. If this has to change, so does that.
import test_tabs { css, open_tab }
import server/scenarios
import ./forms { describe, sign_in_by_form }
import ./main { play }

test "README.md's example sets up an oven, logs a piece and starts the cooling"
    with scenarios, test_tabs {
  play(() => {
    tab = open_tab("/")
    sign_in_by_form(tab, "admin", "a-password")
    tab.click("Set up the ovens")
    tab.type("Name", "Bertha")
    tab.type("Shelf places", "12")
    tab.type("Thickest, in mm", "100")
    tab.type("Usually started at", "18:00")
    tab.click("Add oven")

    tab.click("Ovens")
    tab.click(css("a", text: "Log a piece here"))
    describe(tab, "Tumbler", "3/8 in")
    tab.click("Write it in the book")
    expect tab.texts(css(".setter")) == ["At 10 mm, your Tumbler sets cycle B, 12 h."]
    expect tab.texts(css(".headline")) == ["Opens tomorrow at 6:00 AM"]

    tab.click(css("main button", text: "Start cooling"))
    expect tab.has_text(css("dialog"), "Set the controller to cycle B")
    tab.click(css("dialog button", text: "Start cooling"))
    expect tab.texts(css(".headline")) == ["Opens today at 9:01 PM"]
    expect tab.count(css("a", text: "Log a piece here")) == 0
  })
}
