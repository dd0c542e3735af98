// Reloading, closing the tab or signing out, just after a press.
import test_tabs { BrowserTab, css }
import server/scenarios { wait }
import ./main { play }
import ./office { id_of_supply, set_up_sample, tile_of }
import ./closet

with scenarios

fn is_in_doubt(tab: BrowserTab) -> Bool { tab.has_text(css("body"), "before you left") }

test "a reload just after Received asks nothing, and the delivery is there" with test_tabs {
  play(() => {
    bea = set_up_sample().bea
    tab = bea.open_tab("/orders")
    tab.click("Received: Coffee beans")
    expect tab.has_text(css("body"), "Received 3 packs of Coffee beans")
    wait(3s)
    tab.reload()
    expect tab.browser_messages() == [] and not is_in_doubt(tab)
    expect tile_of(bea, id_of_supply(bea, "Coffee beans")).stock.on_order == 0
  })
}

test "signing out just after Received isn't held up" with test_tabs {
  play(() => {
    tab = set_up_sample().bea.open_tab("/orders")
    tab.click("Received: Coffee beans")
    wait(3s)
    tab.click("Your account")
    tab.click("Sign out")
    wait(1s)
    expect tab.is_visible("Password") and not is_in_doubt(tab)
  })
}

test "an order or an Undo that really is unsent still gets its warning" with test_tabs {
  play(() => {
    tab = set_up_sample().bea.open_tab("/orders")
    tab.click("Received: Coffee beans")
    tab.set_network(:offline)
    tab.click(each("Ordered: Printer paper", "Undo"))
    wait(3s)
    tab.reload()
    tab.set_network(:ok)
    expect test_tabs.becomes_true(5s, () => is_in_doubt(tab))
    expect tab.browser_messages() == ["Leave site?"]
  })
}

test "Undo is offered for ten seconds, on any screen, and only for the latest press"
    with test_tabs {
  play(() => {
    bea = set_up_sample().bea
    tab = bea.open_tab("/orders")
    tab.click("Received: Printer paper")
    wait(3s)
    tab.click("Received: Coffee beans")
    tab.click("Advice")
    wait(9s)
    expect tab.count(css("button", text: "Undo")) == 1
    is_undone = each(true, false)
    if is_undone { tab.click("Undo") }
    wait(2s)
    expect not tab.is_visible("Undo")
    expect ["Printer paper", "Coffee beans"].map(
      it => tile_of(bea, id_of_supply(bea, it)).stock.on_order
    ) == [0, if is_undone { 3 } else { 0 }]
  })
}

// Add a case for each new press that saves something.
type Save =
  | report
  | undo_report
  | order
  | order_some
  | order_all
  | receive
  | receive_some
  | cancel
  | undo_order
  | follow_advice
  | correct
  | strike
  | undo_step
  | change_spares
  | retire

// The screen that it's made on, and the controls to press. A number is typed into the next one.
fn way_to(save: Save, pens: Str) -> (Text, List<Text>) {
  own = "/supplies/{pens}"
  match save {
    :report => ("/", ["Opened a spare: Staples"])
    :undo_report => ("/", ["Undo the report for Ballpoint pens"])
    :order => ("/orders", ["Ordered: Printer paper"])
    :order_some => (
      "/orders",
      ["Other ways to order Printer paper", "Ordered another number…", "2", "Packs", "Save"],
    )
    :order_all => ("/orders", ["Ordered all: Quill & Co"])
    :receive => ("/orders", ["Received: Coffee beans"])
    :receive_some => (
      "/orders",
      ["Problems with the order of Coffee beans", "Only some arrived…", "2", "Packs", "Save"],
    )
    :cancel => ("/orders", ["Problems with the order of Coffee beans", "The order was canceled"])
    :undo_order => ("/orders", ["Ordered: Printer paper", "Undo"])
    :follow_advice => ("/advice", ["Keep 5: Printer paper"])
    :correct => ("/", ["Correct the shelf: Staples", "2", "Spares found", "Save"])
    :strike => (own, [css("tbody tr:first-child button", text: "Strike out"), "Strike it out"])
    :undo_step => (own, ["Undo the latest step", "Undo it"])
    :change_spares => (own, ["Edit", "5", "Spares to keep", "Save"])
    :retire => (own, ["Retire", "Retire it"])
  }
}

test "whatever has been saved, the page can be left at once with no question" with test_tabs {
  set_time_limit(2m)
  play(() => {
    bea = set_up_sample().bea
    save = Save.all[each(0..Save.all.size)]
    (address, controls) = way_to(save, id_of_supply(bea, "Ballpoint pens"))
    (before, tab) = (bea.send(Server.closet.tiles()), bea.open_tab(address))
    var typing: Text? = none
    for control in controls {
      if control.to_int() is not none {
        typing = control
      } else if typing.take() is some(number) {
        tab.type(control, number)
      } else {
        tab.click(control)
      }
    }

    wait(each(0s, 3s))
    tab.reload()
    expect tab.browser_messages() == [] and not is_in_doubt(tab)
    expect (bea.send(Server.closet.tiles()) == before) == (save is :undo_order)
  })
}
