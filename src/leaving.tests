// Reloading, closing the tab or signing out, just after a press.
import test_tabs { BrowserTab, css }
import server/scenarios { wait }
import ./main { play }
import ./office { id_of, set_up_sample, tile_of }

with scenarios

fn is_in_doubt(tab: BrowserTab) -> Bool { tab.has_text(css("body"), "before you left") }

test "a reload just after Received asks nothing, and the delivery is there" with test_tabs {
  play(() => {
    bea = set_up_sample().bea
    tab = bea.open_tab("/orders")
    tab.click("Received: Coffee beans")
    expect tab.has_text(css("body"), "Received 3 packs of Coffee beans")
    wait(3s)
    tab.reload()
    expect tab.browser_messages() == [] and not is_in_doubt(tab)
    expect tile_of(bea, id_of(bea, "Coffee beans")).stock.on_order == 0
  })
}

test "signing out just after Received isn't held up" with test_tabs {
  play(() => {
    tab = set_up_sample().bea.open_tab("/orders")
    tab.click("Received: Coffee beans")
    wait(3s)
    tab.click("Your account")
    tab.click("Sign out")
    wait(1s)
    expect tab.is_visible("Password") and not is_in_doubt(tab)
  })
}

test "an order that really is unsent still gets its warning" with test_tabs {
  play(() => {
    tab = set_up_sample().bea.open_tab("/orders")
    tab.set_network(:offline)
    tab.click("Ordered: Printer paper")
    wait(3s)
    tab.reload()
    tab.set_network(:ok)
    expect test_tabs.becomes_true(5s, () => is_in_doubt(tab))
    expect tab.browser_messages() == ["Leave site?"]
  })
}

test "Undo is offered for ten seconds, on any screen, and only for the latest press"
    with test_tabs {
  play(() => {
    bea = set_up_sample().bea
    tab = bea.open_tab("/orders")
    tab.click("Received: Printer paper")
    wait(3s)
    tab.click("Received: Coffee beans")
    tab.click("Advice")
    wait(9s)
    expect tab.count(css("button", text: "Undo")) == 1
    is_undone = each(true, false)
    if is_undone { tab.click("Undo") }
    wait(2s)
    expect not tab.is_visible("Undo")
    expect ["Printer paper", "Coffee beans"].map(it => tile_of(bea, id_of(bea, it)).stock.on_order)
      == [0, if is_undone { 3 } else { 0 }]
  })
}
