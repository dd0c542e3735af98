// Finding a shelf bare, and what can be reported until its delivery is received.
import calls { Seen }
import test_tabs { css }
import server/scenarios { host, wait }
import ./main { play }
import ./office {
  Office, add_tea, coming, listed, order_packs, receive_packs, replace_all, report, set_up_office,
}
import ./orders
import ./undo

with scenarios

// ## Finding none

test "Found none asks first if spares are shown, and declining saves nothing" with test_tabs {
  play(() => {
    Office { bea, ann, .. } = set_up_office()
    (kept, expected) = each((5, "5 spares"), (1, "1 spare"))
    tea = add_tea(bea, kept)
    tab = ann.open_tab("/")
    tab.click("Found none: Tea")
    expect tab.is_visible("{expected} should be there, besides the pack in use.")
    tab.click("I'll look again")
    expect listed(bea, tea) == 0
    tab.click("Found none: Tea")
    tab.click("There's none left")
    expect listed(bea, tea) == kept + 1
  })
}

test "it asks for ten minutes after a delivery, whatever a device's clock says" with test_tabs {
  set_time_limit(3m)
  play(() => {
    Office { bea, ann, .. } = set_up_office()
    host("phone").move_clock(each(-1h, 1h))
    delay = each(9m, 11m)
    tea = add_tea(bea, 5)
    report(ann, tea, :found_bare)
    order_packs(bea, tea, 6)
    receive_packs(bea, tea, 1)
    is_asked = host("phone").run_function(() => {
      tab = ann.open_tab("/")
      wait(delay)
      tab.click("Found none: Tea")
      tab.is_visible("A delivery has just come. 0 spares should be there, besides the pack in use.")
    })

    expect (is_asked, listed(bea, tea)) == if delay < 10m { (true, 0) } else { (false, 1) }
  })
}

test "one question gives both the delivery and the spares that are left" with test_tabs {
  play(() => {
    Office { bea, ann, paper, .. } = set_up_office()
    report(ann, paper, :opened)
    replace_all(bea, paper)
    report(ann, paper, :opened)
    tab = ann.open_tab("/")
    tab.click("Found none: Paper")
    expect tab.has_text(css("dialog"), "A delivery has just come. 2 spares should be there")
    tab.click("There's none left")
    expect listed(bea, paper) == 4
  })
}

test "one tap is enough on the last pack, even just after a delivery that was undone"
    with test_tabs {
  play(() => {
    Office { bea, ann, paper, .. } = set_up_office()
    report(ann, paper, :opened, times: 3)
    order_packs(bea, paper, 3)
    mistake = bea.send(Server.orders.receive(coming(bea, paper), 3))
    bea.send(Server.undo.take_back(Seen.of(mistake)))
    tab = ann.open_tab("/")
    tab.click("Found none: Paper")
    expect tab.texts(css(".tile .badge")) == ["None left", "1 to order", "3 on the way"]
  })
}

test "confirming reports the shelf as it was at the first tap" with test_tabs {
  play(() => {
    Office { bea, ann, bo, paper } = set_up_office()
    report(ann, paper, :opened)
    tab = bo.open_tab("/")
    tab.click("Found none: Paper")
    replace_all(bea, paper)
    wait(5s)
    tab.click("There's none left")
    expect listed(bea, paper) == 0 and tab.has_text(css("body"), "Please look again")
  })
}

test "the question goes away if someone else finds the shelf bare meanwhile" with test_tabs {
  play(() => {
    Office { bea, ann, bo, paper } = set_up_office()
    tab = bo.open_tab("/")
    tab.click("Found none: Paper")
    report(ann, paper, :found_bare)
    wait(5s)
    expect not tab.is_visible("There's none left") and tab.has_text(css(".tile"), "ann found none")
    expect listed(bea, paper) == 4
  })
}
