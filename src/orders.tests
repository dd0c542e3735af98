import tasks
import server/scenarios { wait }
import ./main { play }
import ./office {
  Office, coming, listed, needed, order_packs, receive_packs, report, set_up_office, tile_of,
}
import ./people { invited }
import ./supplies { Details }

with scenarios

test "two buyers who race to order, and then to receive, do each once" {
  play(() => {
    simulate(only: [], () => {
      Office { bea, ann, paper, .. } = set_up_office()
      buyers = [copy bea, invited("cy", :buyer).0]
      report(ann, paper, :opened, times: 3)
      ordering = Server.orders.order(needed(bea, paper), 2)
      _ = tasks.map_index(2, i => buyers[i].post_call(ordering))
      receiving = Server.orders.receive(coming(bea, paper), 1)
      _ = tasks.map_index(2, i => buyers[i].post_call(receiving))
      stock = tile_of(ann, paper).stock
      expect (stock.spares_left, stock.to_order, stock.on_order) == (1, 1, 1)
    })
  })
}

test "a late press isn't taken for a newer batch of the same size" {
  play(() => {
    Office { bea, ann, paper, .. } = set_up_office()
    report(ann, paper, :opened)
    ordering = Server.orders.order(needed(bea, paper), 1)
    _ = bea.send(ordering)
    report(ann, paper, :opened)
    expect bea.send(ordering) fails e and e.message.contains("The list has changed")

    receiving = Server.orders.receive(coming(bea, paper), 1)
    _ = bea.send(receiving)
    expect bea.send(ordering) fails e and e.message.contains("The list has changed")
    order_packs(bea, paper, 1)
    expect bea.send(receiving) fails e and e.message.contains("That order has changed")
  })
}

test "if one line has changed, none of a supplier's list is ordered" {
  play(() => {
    Office { bea, ann, paper, .. } = set_up_office()
    tape = bea.send(Server.supplies.add(Details { name: "Tape" }))
    for id in [copy paper, copy tape] { report(ann, id, :opened) }
    seen: List<Batch> = [needed(bea, paper).value, needed(bea, tape).value]
    report(ann, tape, :opened)
    expect bea.send(Server.orders.order_all(Seen.of(seen))) fails e
      and e.code == "changed_elsewhere"
    expect (listed(bea, paper), listed(bea, tape)) == (1, 2)
  })
}

test "a line's date is that of its oldest pack" {
  play(() => {
    Office { bea, ann, paper, .. } = set_up_office()
    began = Clock.now()
    for hour in 0..5 {
      report(ann, paper, :opened)
      if hour < 3 { order_packs(bea, paper, 1) }
      wait(1h)
    }

    receive_packs(bea, paper, 1)
    lines = bea.send(Server.orders.board())
    expect (lines.on_the_way[0].since - began) / 1h == 1
    expect (lines.to_order[0].since - began) / 1h == 3
  })
}

test "staff can't see the list, order, receive, cancel or undo an order" {
  play(() => {
    Office { bea, ann, paper, .. } = set_up_office()
    report(ann, paper, :opened, times: 2)
    step = bea.send(Server.orders.order(needed(bea, paper), 1))
    everything: List<Batch> = [needed(bea, paper).value]
    replies = [
      ann.post_call(Server.orders.order(needed(bea, paper), 1)),
      ann.post_call(Server.orders.order_all(Seen.of(everything))),
      ann.post_call(Server.orders.receive(coming(bea, paper), 1)),
      ann.post_call(Server.orders.cancel(coming(bea, paper), 1)),
      ann.post_call(Server.undo.take_back(Seen.of(step))),
    ]
    expect replies.all(reply => reply.status() == 403)
    expect ann.send(Server.orders.board()) fails e and e.kind is :forbidden
  })
}
