import test_tabs { css }
import server/scenarios
import ./clients { joined }
import ./main { play }

test "the cooling table gives each cycle's thicknesses and its hours" with scenarios, test_tabs {
  play(() => {
    tab = joined("ann").open_tab("/")
    tab.click("Cycles")
    expect tab.texts(css("tbody tr:nth-child(2) td"))
      == ["Cycle B", "7 to 12 mm", "2 h", "3 h", "7 h", "12 h"]
    expect tab.texts(css("td.total"))
      == ["8 h", "12 h", "16 h", "20 h", "30 h", "44 h", "72 h", "108 h"]
  })
}
