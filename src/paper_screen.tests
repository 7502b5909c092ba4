import test_tabs { css }
import server/scenarios
import ./helpers { joined }
import ./main { play }

test "the paper sheet has a circle for each month, and prints without the app around it"
    with scenarios, test_tabs {
  play(() => {
    tab = joined("ann").open_tab("/")
    tab.click("Paper sheet")
    tab.set_printing(true)
    months = tab.texts(css(".circles li"))
    expect months.size == 12 and months[0] == "January" and months[11] == "December"
    expect not tab.is_visible("Print") and not tab.is_visible("Sign out")
  })
}
