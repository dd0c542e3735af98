import test_tabs { BrowserTab, css }
import server/scenarios { wait }
import ./main { play }
import ./office {
  Delays, Office, coming, race, listed, needed, order_packs, receive_packs, report, set_up_office,
  set_up_sample, tile_of,
}
import ./people { invited }
import ./supplies { Details }
import ./undo

with scenarios

// ## Through the page

// The suppliers and rows that are to order, and the rows that are on the way.
fn columns(tab: BrowserTab) -> (Text, Text) {
  to_order = tab.texts(css(".to-order h3, .to-order .quantity, .to-order .name"))
  (to_order.join(" "), tab.texts(css(".on-the-way .quantity, .on-the-way .name")).join(" "))
}

test "a supplier's list is copied and ordered at once, and that can be undone" with test_tabs {
  play(() => {
    Office { bea, ann, paper, .. } = set_up_office()
    report(ann, paper, :opened, times: 2)
    report(ann, bea.send(Server.supplies.add(Details { name: "Tea" })), :opened)
    report(
      ann,
      bea.send(Server.supplies.add(Details { name: "Tape", supplier: "Acme" })),
      :found_bare,
    )
    tab = bea.open_tab("/orders")
    expect columns(tab) == ("Acme 3 × Tape 2 × Paper Any supplier 1 × Tea", "")
    expect tab.texts(css("li .badge")) == ["None left", "1 spare left", "1 spare left"]
    expect tab.texts(css("nav .badge")) == ["6"]
    tab.click("Copy list: Acme")
    expect tab.copied() == "3 × Tape\n2 × Paper (Ream)"

    tab.click("Ordered all: Acme")
    expect columns(tab) == ("Any supplier 1 × Tea", "3 × Tape 2 × Paper")
    expect tab.is_visible("1 pack to order, and 5 on the way.")
    tab.click("Undo")
    expect tab.is_visible("6 packs to order, and 0 on the way.")
  })
}

test "a pack that's opened after an order is still listed when that arrives" with test_tabs {
  play(() => {
    Office { bea, ann, paper, .. } = set_up_office()
    report(ann, paper, :opened, times: 2)
    tab = bea.open_tab("/orders")
    tab.click("Ordered: Paper")
    report(ann, paper, :opened)
    wait(2s)
    expect columns(tab) == ("Acme 1 × Paper", "2 × Paper")
    tab.click("Received: Paper")
    expect columns(tab) == ("Acme 1 × Paper", "")
  })
}

test "Received says to put a pack into use only if the shelf is bare" with test_tabs {
  play(() => {
    tab = set_up_sample().bea.open_tab("/orders")
    tab.click("Received: Coffee beans")
    expect tab.is_visible("Received 3 packs of Coffee beans. Put one straight into use.")
    wait(3s)
    tab.click("Received: Printer paper")
    expect tab.is_visible("Received 3 packs of Printer paper.")
  })
}

test "a buyer is stopped once if the list grew while they were at the shop" with test_tabs {
  play(() => {
    Office { bea, ann, paper, .. } = set_up_office()
    report(ann, paper, :opened)
    tab = bea.open_tab("/orders")
    report(ann, paper, :opened)
    wait(2s)
    tab.click("Ordered: Paper")
    expect tab.has_text(css("body"), "has changed since") and listed(bea, paper) == 2
    tab.click("Ordered: Paper")
    expect columns(tab) == ("", "2 × Paper")
  })
}

test "part of a larger order arrives, and the rest is canceled" with test_tabs {
  play(() => {
    Office { bea, ann, paper, .. } = set_up_office()
    report(ann, paper, :opened, times: 3)
    tab = bea.open_tab("/orders")
    tab.click("Other ways to order Paper")
    tab.click("Ordered another number…")
    tab.type("Packs", "5")
    tab.click("Save")
    expect columns(tab) == ("", "5 × Paper")

    tab.click("Problems with the order of Paper")
    tab.click("Only some arrived…")
    tab.type("Packs", "6")
    tab.click("Save")
    expect tab.is_visible("That's more packs than are on order.")
    tab.type("Packs", "1")
    tab.click("Save")
    expect columns(tab) == ("", "4 × Paper")

    tab.click("Problems with the order of Paper")
    tab.click("The order was canceled")
    expect columns(tab) == ("Acme 2 × Paper", "")
  })
}

test "two orders that add up to a thousand packs can be canceled" with test_tabs {
  play(() => {
    Office { bea, ann, paper, .. } = set_up_office()
    report(ann, paper, :opened, times: 2)
    for packs in [1, 999] { order_packs(bea, paper, packs) }
    tab = bea.open_tab("/orders")
    tab.click("Problems with the order of Paper")
    expect tab.is_visible("The order was canceled")
  })
}

test "a supplier's whole list is only offered if each line can be ordered at once" with test_tabs {
  set_time_limit(3m)
  play(() => {
    Office { bea, paper, .. } = set_up_office()
    card = bea.send(Server.supplies.add(Details { name: "Card", supplier: "Acme" }))
    report(bea, card, :opened)
    packs = each(999, 1000)
    report(bea, paper, :opened, times: packs)
    tab = bea.open_tab("/orders")
    is_offered = tab.is_visible("Ordered all: Acme")
    if is_offered { tab.click("Ordered all: Acme") }
    expect (is_offered, listed(bea, paper)) == if packs <= 999 { (true, 0) } else { (false, packs) }
  })
}

test "an order of any size is received or canceled by the usual button" with test_tabs {
  play(() => {
    Office { bea, ann, paper, .. } = set_up_office()
    report(ann, paper, :opened, times: 3)
    (total, is_received) = (each(3, 998, 999, 1000, 1001), each(true, false))
    for packs in [2, total - 2] { order_packs(bea, paper, packs) }
    tab = bea.open_tab("/orders")
    for _ in 0..total.ceil_div(999) {
      if not is_received { tab.click("Problems with the order of Paper") }
      tab.click(if is_received { "Received: Paper" } else { "The order was canceled" })
      wait(1s)
    }

    stock = tile_of(ann, paper).stock
    expect (stock.spares_left, stock.to_order, stock.on_order)
      == if is_received { (total, 0, 0) } else { (0, 3, 0) }
  })
}

// ## Without the page

test "two buyers who race to order, and then to receive, do each once" (delays: Delays) {
  play(() => {
    Office { bea, ann, paper, .. } = set_up_office()
    buyers = [copy bea, invited("cy", :buyer).0]
    report(ann, paper, :opened, times: 3)
    ordering = Server.orders.order(needed(bea, paper), 2)
    simulate(only: [], () => {
      expect race(2, delays, i => buyers[i].post_call(ordering)).sorted() == [200, 400]
      receiving = Server.orders.receive(coming(bea, paper), 1)
      expect race(2, delays, i => buyers[i].post_call(receiving)).sorted() == [200, 400]
      stock = tile_of(ann, paper).stock
      expect (stock.spares_left, stock.to_order, stock.on_order) == (1, 1, 1)
    })
  })
}

test "of two buyers who race with different buttons, just the first is heard" (delays: Delays) {
  play(() => {
    Office { bea, ann, paper, .. } = set_up_office()
    cy = invited("cy", :buyer).0
    report(ann, paper, :opened, times: 3)
    everything: List<Batch> = [needed(cy, paper).value]
    ordering_two = Server.orders.order(needed(bea, paper), 2)
    ordering_all = Server.orders.order_all(Seen.of(everything))
    ordered = simulate(only: [], () => race(2, delays, i => {
      if i == 0 { bea.post_call(ordering_two) } else { cy.post_call(ordering_all) }
    }))

    expect (ordered, listed(ann, paper)) is ([200, 400], 1) | ([400, 200], 0)

    batch = coming(bea, paper)
    (receiving, canceling) = (Server.orders.receive(batch, 1), Server.orders.cancel(batch, 1))
    settled = simulate(only: [], () => race(2, delays, i => {
      if i == 0 { bea.post_call(receiving) } else { cy.post_call(canceling) }
    }))

    stock = tile_of(ann, paper).stock
    expect (settled, stock.spares_left) is ([200, 400], 1) | ([400, 200], 0)
    expect stock.on_order == batch.value.packs - 1
  })
}

test "a late press isn't taken for a newer batch of the same size" {
  play(() => {
    Office { bea, ann, paper, .. } = set_up_office()
    report(ann, paper, :opened)
    ordering = Server.orders.order(needed(bea, paper), 1)
    _ = bea.send(ordering)
    report(ann, paper, :opened)
    expect bea.send(ordering) fails e and e.message.contains("The list has changed")

    receiving = Server.orders.receive(coming(bea, paper), 1)
    _ = bea.send(receiving)
    expect bea.send(ordering) fails e and e.message.contains("The list has changed")
    order_packs(bea, paper, 1)
    expect bea.send(receiving) fails e and e.message.contains("That order has changed")
  })
}

test "a late press isn't taken for the order that replaced a canceled or undone one" {
  play(() => {
    Office { bea, ann, paper, .. } = set_up_office()
    cy = invited("cy", :buyer).0
    report(ann, paper, :opened, times: 2)
    step = bea.send(Server.orders.order(needed(bea, paper), 2))
    first_order = coming(cy, paper)
    if each(true, false) {
      _ = bea.send(Server.orders.cancel(first_order, 2))
    } else {
      bea.send(Server.undo.take_back(Seen.of(step)))
    }

    order_packs(bea, paper, 2)

    expect cy.send(Server.orders.cancel(first_order, 2)) fails e and e.code == "changed_elsewhere"
    expect cy.send(Server.orders.receive(first_order, 2)) fails e and e.code == "changed_elsewhere"
    expect listed(bea, paper) == 0
  })
}

test "if one line has changed, none of a supplier's list is ordered" {
  play(() => {
    Office { bea, ann, paper, .. } = set_up_office()
    tape = bea.send(Server.supplies.add(Details { name: "Tape" }))
    for id in [copy paper, copy tape] { report(ann, id, :opened) }
    seen: List<Batch> = [needed(bea, paper).value, needed(bea, tape).value]
    report(ann, tape, :opened)
    expect bea.send(Server.orders.order_all(Seen.of(seen))) fails e
      and e.code == "changed_elsewhere"
    expect (listed(bea, paper), listed(bea, tape)) == (1, 2)
  })
}

test "a line's date is that of its oldest pack" {
  play(() => {
    Office { bea, ann, paper, .. } = set_up_office()
    began = Clock.now()
    for hour in 0..5 {
      report(ann, paper, :opened)
      if hour < 3 { order_packs(bea, paper, 1) }
      wait(1h)
    }

    receive_packs(bea, paper, 1)
    lines = bea.send(Server.orders.board())
    expect (lines.on_the_way[0].since - began) / 1h == 1
    expect (lines.to_order[0].since - began) / 1h == 3
  })
}

test "staff can't see the list, order, receive, cancel or undo an order" {
  play(() => {
    Office { bea, ann, paper, .. } = set_up_office()
    report(ann, paper, :opened, times: 2)
    step = bea.send(Server.orders.order(needed(bea, paper), 1))
    everything: List<Batch> = [needed(bea, paper).value]
    replies = [
      ann.post_call(Server.orders.order(needed(bea, paper), 1)),
      ann.post_call(Server.orders.order_all(Seen.of(everything))),
      ann.post_call(Server.orders.receive(coming(bea, paper), 1)),
      ann.post_call(Server.orders.cancel(coming(bea, paper), 1)),
      ann.post_call(Server.undo.take_back(Seen.of(step))),
    ]
    expect replies.all(reply => reply.status() == 403)
    expect ann.send(Server.orders.board()) fails e and e.kind is :forbidden
  })
}
