// Finding a shelf bare, and what can be reported until its delivery is received.
import calls { Seen }
import test_tabs { BrowserTab, css }
import server/scenarios { host, wait }
import ./closet { Tile }
import ./main { play }
import ./office {
  Delays, Office, add_tea, advised, coming, listed, order_packs, race, receive_packs, replace_all,
  report, set_up_office, tile_of,
}
import ./orders
import ./undo

with scenarios

// ## Finding none

test "Found none asks first if spares are shown, and declining saves nothing" with test_tabs {
  play(() => {
    Office { bea, ann, .. } = set_up_office()
    (kept, expected) = each((5, "5 spares"), (1, "1 spare"))
    tea = add_tea(bea, kept)
    tab = ann.open_tab("/")
    tab.click("Found none: Tea")
    expect tab.is_visible("{expected} should be there, besides the pack in use.")
    tab.click("I'll look again")
    expect listed(bea, tea) == 0
    tab.click("Found none: Tea")
    tab.click("There's none left")
    expect listed(bea, tea) == kept + 1
  })
}

test "it asks for ten minutes after a delivery, whatever a device's clock says" with test_tabs {
  set_time_limit(3m)
  play(() => {
    Office { bea, ann, .. } = set_up_office()
    host("phone").move_clock(each(-1h, 1h))
    delay = each(9m, 11m)
    tea = add_tea(bea, 5)
    report(ann, tea, :found_bare)
    order_packs(bea, tea, 6)
    receive_packs(bea, tea, 1)
    is_asked = host("phone").run_function(() => {
      tab = ann.open_tab("/")
      wait(delay)
      tab.click("Found none: Tea")
      tab.is_visible("A delivery has just come. 0 spares should be there, besides the pack in use.")
    })

    expect (is_asked, listed(bea, tea)) == if delay < 10m { (true, 0) } else { (false, 1) }
  })
}

test "one question gives both the delivery and the spares that are left" with test_tabs {
  play(() => {
    Office { bea, ann, paper, .. } = set_up_office()
    report(ann, paper, :opened)
    replace_all(bea, paper)
    report(ann, paper, :opened)
    tab = ann.open_tab("/")
    tab.click("Found none: Paper")
    expect tab.has_text(css("dialog"), "A delivery has just come. 2 spares should be there")
    tab.click("There's none left")
    expect listed(bea, paper) == 4
  })
}

test "one tap is enough on the last pack, even just after a delivery that was undone"
    with test_tabs {
  play(() => {
    Office { bea, ann, paper, .. } = set_up_office()
    report(ann, paper, :opened, times: 3)
    order_packs(bea, paper, 3)
    mistake = bea.send(Server.orders.receive(coming(bea, paper), 3))
    bea.send(Server.undo.take_back(Seen.of(mistake)))
    tab = ann.open_tab("/")
    tab.click("Found none: Paper")
    expect tab.texts(css(".tile .badge")) == ["None left", "1 to order", "3 on the way"]
  })
}

test "confirming reports the shelf as it was at the first tap" with test_tabs {
  play(() => {
    Office { bea, ann, bo, paper } = set_up_office()
    report(ann, paper, :opened)
    tab = bo.open_tab("/")
    tab.click("Found none: Paper")
    replace_all(bea, paper)
    wait(5s)
    tab.click("There's none left")
    expect listed(bea, paper) == 0 and tab.has_text(css("body"), "Please look again")
  })
}

test "the question goes away if someone else finds the shelf bare meanwhile" with test_tabs {
  play(() => {
    Office { bea, ann, bo, paper } = set_up_office()
    tab = bo.open_tab("/")
    tab.click("Found none: Paper")
    report(ann, paper, :found_bare)
    wait(5s)
    expect not tab.is_visible("There's none left") and tab.has_text(css(".tile"), "ann found none")
    expect listed(bea, paper) == 4
  })
}

// ## Opening a spare before its delivery is received

test "a bare shelf with nothing on order takes no report" with test_tabs {
  play(() => {
    Office { bea, ann, .. } = set_up_office()
    tea = add_tea(bea, 2)
    report(ann, tea, :found_bare)
    tab = ann.open_tab("/")
    expect not tab.is_visible("Opened a spare: Tea") and not tab.is_visible("Found none: Tea")
    expect report(ann, tea, :opened) fails e and e.message.contains("already found this shelf bare")
    expect listed(bea, tea) == 3
  })
}

// Tea keeps two spares. Ann has found none, and Bea has ordered all three packs.
fn bare_tea(here: Office) -> Text {
  tea = add_tea(here.bea, 2)
  report(here.ann, tea, :found_bare)
  order_packs(here.bea, tea, 3)
  tea
}

test "two people confirm one opening on a bare shelf, and one pack is listed" with test_tabs {
  play(() => {
    here = set_up_office()
    tea = bare_tea(here)
    (ann, bo) = (here.ann.open_tab("/?search=Tea"), here.bo.open_tab("/?search=Tea"))
    ann.click("Opened a spare: Tea")
    bo.click("Opened a spare: Tea")
    bo.click("It's another pack")
    wait(5s)
    ann.click("It's another pack")
    expect ann.has_text(css("body"), "bo has already reported this")
    expect ann.texts(css(".tile .badge")) == ["None left", "1 to order", "3 on the way"]
    expect advised(here.bea, tea) == 4 and not ann.is_visible("Found none: Tea")
  })
}

test "of three people who race to open a spare there, one is counted" (delays: Delays) {
  play(() => {
    here = set_up_office()
    Tile { id, view, marks, .. } = tile_of(here.bea, bare_tea(here))
    reporters = [copy here.bea, copy here.ann, copy here.bo]
    call = Server.closet.send_report(id, :opened, view, marks)
    simulate(only: [], () => {
      expect race(3, delays, i => reporters[i].post_call(call)).sorted() == [200, 400, 400]
    })

    expect listed(here.bea, id) == 1
  })
}

test "an opening doesn't let the shelf be found bare again, from an old screen or a new one" {
  play(() => {
    Office { bea, ann, bo, paper } = set_up_office()
    old_tile = tile_of(bea, paper)
    report(ann, paper, :found_bare)
    order_packs(bea, paper, 4)
    report(bo, paper, :opened)
    for tile in [old_tile, tile_of(bea, paper)] {
      expect bea.send(Server.closet.send_report(paper, :found_bare, tile.view, tile.marks)) fails e
        and e.message.contains("ann has already found this shelf bare")
    }

    expect listed(bea, paper) == 1
  })
}

test "a bare shelf always asks, in one question that names any recent opening" with test_tabs {
  play(() => {
    here = set_up_office()
    tea = bare_tea(here)
    first_pack = "The delivery's first pack is already counted."
    tab = here.bo.open_tab("/")
    tab.click("Opened a spare: Tea")
    expect tab.is_visible(first_pack)
    tab.click("It's already counted")
    expect listed(here.bea, tea) == 0

    report(here.ann, tea, :opened)
    wait(5s)
    tab.click("Opened a spare: Tea")
    expect tab.has_text(css("dialog"), "{first_pack} ann opened a spare in the last few minutes")
    tab.click("It's another pack")
    expect listed(here.bea, tea) == 2

    wait(11m)
    tab.click("Opened a spare: Tea")
    expect tab.is_visible(first_pack)
  })
}

test "an opening that's confirmed after the delivery is received still counts" with test_tabs {
  play(() => {
    here = set_up_office()
    tea = bare_tea(here)
    tab = here.bo.open_tab("/?search=Tea")
    tab.click("Opened a spare: Tea")
    receive_packs(here.bea, tea, 3)
    wait(5s)
    tab.click("It's another pack")
    expect tab.texts(css(".tile .badge")) == ["1 spare left", "1 to order"]
  })
}

test "both screens say that the delivery may have come, while that opening stands" with test_tabs {
  play(() => {
    here = set_up_office()
    tea = bare_tea(here)
    (ann, bea) = (here.ann.open_tab("/?search=Tea"), here.bea.open_tab("/orders"))
    expect hints(ann, bea) == (false, false)
    report(here.ann, tea, :opened)
    expect hints(ann, bea) == (true, true) and not bea.has_text(css(".to-order"), "may have come")

    ann.click("Undo the report for Tea")
    expect hints(ann, bea) == (false, false)
    expect (listed(here.bea, tea), advised(here.bea, tea)) == (0, 3)

    report(here.ann, tea, :opened)
    receive_packs(here.bea, tea, 3)
    expect hints(ann, bea) == (false, false)
    expect ann.texts(css(".tile .badge")) == ["1 spare left", "1 to order"]
  })
}

test "they only say so while packs are on order" with test_tabs {
  play(() => {
    here = set_up_office()
    tea = bare_tea(here)
    (ann, bea) = (here.ann.open_tab("/?search=Tea"), here.bea.open_tab("/orders"))
    report(here.ann, tea, :opened)
    _ = here.bea.send(Server.orders.cancel(coming(here.bea, tea), 3))
    expect hints(ann, bea) == (false, false) and not ann.is_visible("Opened a spare: Tea")
    order_packs(here.bea, tea, 4)
    expect hints(ann, bea) == (true, true)
  })
}

// Whether the tile and the buyer's line each say so, once their screens have caught up.
fn hints(ann: BrowserTab, bea: BrowserTab) -> (Bool, Bool) {
  wait(5s)
  hint = "the delivery may have come"
  (ann.has_text(css(".tile"), hint), bea.has_text(css(".on-the-way"), hint))
}
