// What has to be true of every screen.
import test_tabs { css }
import server/scenarios
import ./main { play }
import ./office { set_up_office }

with scenarios

test "a buyer's Closet link leads back to the closet" with test_tabs {
  play(() => {
    tab = set_up_office().bea.open_tab("/orders")
    tab.click("Closet")
    expect tab.address() == "/" and tab.texts(css("nav [aria-current]")) == ["Closet"]
  })
}
