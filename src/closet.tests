import calls { Seen }
import test_tabs { css }
import server/scenarios { anonymous, becomes_true, host, kill, start, wait }
import ./account { joined }
import ./main { play }
import ./office {
  Delays, Office, coming, race, listed, order_packs, receive_packs, report, set_up_office, tile_of,
}
import ./people { invited }
import ./supplies { Details }
import ./orders

with scenarios

// ## Through the page

test "the closet starts empty" with test_tabs {
  play(() => {
    expect invited("ann").0.open_tab("/").is_visible("Your buyer hasn't added any supplies yet.")
  })
}

test "supplies are grouped by place, and can be searched" with test_tabs {
  play(() => {
    Office { bea, ann, .. } = set_up_office()
    for (name, place) in [("Tea", "Kitchen"), ("Tape", ""), ("Coffee", "Kitchen")] {
      _ = bea.send(Server.supplies.add(Details { name, place }))
    }

    tab = ann.open_tab("/")
    expect tab.texts(css(".place h2, .place h3"))
      == ["Copy room", "Paper", "Kitchen", "Coffee", "Tea", "Elsewhere", "Tape"]
    tab.type("Find a supply", "ape")
    expect tab.texts(css("h3")) == ["Paper", "Tape"]
    tab.type("Find a supply", "cake")
    expect tab.is_visible("Nothing in the closet matches “cake”.")
  })
}

test "an opening and then a bare shelf show on everyone's screen" with test_tabs {
  play(() => {
    here = set_up_office()
    (ann, bo) = (here.ann.open_tab("/"), here.bo.open_tab("/"))
    ann.click("Opened a spare: Paper")
    expect ann.is_visible("Thanks. That's noted for Paper.")
    wait(3s)
    expect bo.texts(css(".tile .badge")) == ["2 spares left", "1 to order"]
    expect (
      bo.count(css(".pack.in-use")),
      bo.count(css(".pack.spare")),
      bo.count(css(".pack.listed")),
    ) == (1, 2, 1)
    expect bo.has_text(css(".last-report"), "ann opened a spare")

    bo.click("Found none: Paper")
    bo.click("There's none left")
    wait(3s)
    expect ann.texts(css(".tile .badge")) == ["None left", "4 to order"]
    expect ann.count(css(".pack")) == 4 and ann.count(css(".pack.listed")) == 4
    expect not ann.is_visible("Opened a spare: Paper")
  })
}

test "two people press for one opening from the same view, and one pack is listed" with test_tabs {
  play(() => {
    here = set_up_office()
    (ann, bo) = (here.ann.open_tab("/"), here.bo.open_tab("/"))
    bo.set_network(:late_request(2s))
    bo.click("Opened a spare: Paper")
    ann.click("Opened a spare: Paper")
    expect becomes_true(10s, () => bo.has_text(css("body"), "ann has already reported this"))
    expect listed(here.bea, here.paper) == 1
  })
}

test "a screen that shows an undone report isn't made good by the next one" with test_tabs {
  play(() => {
    Office { bea, ann, bo, paper } = set_up_office()
    report(bea, paper, :opened)
    tab = bo.open_tab("/")
    tab.set_network(:late_request(2s))
    tab.click("Opened a spare: Paper")
    tab.click("It's another pack")

    bea.send(Server.undo.take_back(Seen.of(tile_of(bea, paper).undoable else panic("it's hers"))))
    report(ann, paper, :opened)
    wait(5s)
    expect listed(bea, paper) == 1
    expect tab.has_text(css("body"), "Please look again")
  })
}

test "a screen that shows an undone delivery can't call the real one's shelf bare" with test_tabs {
  play(() => {
    Office { bea, ann, bo, paper } = set_up_office()
    report(ann, paper, :found_bare)
    order_packs(bea, paper, 4)
    mistake = bea.send(Server.orders.receive(coming(bea, paper), 4))
    tab = bo.open_tab("/")
    tab.set_network(:late_request(2s))
    tab.click("Found none: Paper")
    tab.click("There's none left")

    bea.send(Server.undo.take_back(Seen.of(mistake)))
    receive_packs(bea, paper, 4)
    wait(5s)
    expect listed(bea, paper) == 0
    expect tab.has_text(css("body"), "Please look again")
  })
}

test "just after an opening, the next person is asked whether theirs is another" with test_tabs {
  play(() => {
    Office { ann, bo, paper, .. } = set_up_office()
    report(ann, paper, :opened)
    wait(9m)
    tab = bo.open_tab("/")
    tab.click("Opened a spare: Paper")
    tab.click("It's the same one")
    expect listed(bo, paper) == 1
    tab.click("Opened a spare: Paper")
    tab.click("It's another pack")
    expect listed(bo, paper) == 2
    wait(11m)
    tab.click("Opened a spare: Paper")
    expect listed(bo, paper) == 3
  })
}

test "they're asked even if their phone's clock is an hour fast" with test_tabs {
  play(() => {
    Office { ann, bo, paper, .. } = set_up_office()
    report(ann, paper, :opened)
    host("phone").move_clock(1h)
    host("phone").run_function(() => {
      tab = bo.open_tab("/")
      tab.click("Opened a spare: Paper")
      expect tab.is_visible("Is this another pack of Paper?")
    })
  })
}

test "the question lasts for ten minutes, whatever a device's clock says" with test_tabs {
  set_time_limit(3m)
  play(() => {
    Office { ann, bo, paper, .. } = set_up_office()
    host("phone").move_clock(each(-24h, -5m, 5m, 24h))
    delay = each(9m, 11m)
    report(ann, paper, :opened)
    is_asked = host("phone").run_function(() => {
      tab = bo.open_tab("/")
      wait(delay)
      tab.click("Opened a spare: Paper")
      tab.is_visible("Is this another pack of Paper?")
    })

    expect (is_asked, listed(bo, paper)) == if delay < 10m { (true, 1) } else { (false, 2) }
  })
}

test "an opening is listed once, whatever the network does" with test_tabs {
  play(() => {
    Office { ann, paper, .. } = set_up_office()
    tab = ann.open_tab("/")
    tab.set_network(each(:lost_request(1), :lost_reply(1), :repeat(5s)))
    tab.click("Opened a spare: Paper")
    expect becomes_true(45s, () => tab.is_visible("Thanks. That's noted for Paper."))
    wait(10s)
    expect listed(ann, paper) == 1
  })
}

// ## Without the page

test "of three people who race to make one report, one is counted" (delays: Delays) {
  play(() => {
    Office { bea, ann, bo, paper } = set_up_office()
    reporters = [copy bea, ann, bo]
    (kind, packs) = each((Report.opened, 1), (Report.found_bare, 4))
    call = Server.closet.send_report(paper, kind, tile_of(bea, paper).view, Marks {})
    simulate(only: [], () => {
      expect race(3, delays, i => reporters[i].post_call(call)).sorted() == [200, 400, 400]
    })

    expect listed(bea, paper) == packs
  })
}

test "a repeat that races with the first report's undo is only counted after it" (delays: Delays) {
  play(() => {
    Office { bea, ann, bo, paper } = set_up_office()
    repeat = Server.closet.send_report(paper, :opened, tile_of(bo, paper).view, Marks {})
    report(ann, paper, :opened)
    undoing = Server.undo.take_back(Seen.of(tile_of(ann, paper).undoable else panic("it's hers")))
    statuses = simulate(only: [], () => race(3, delays, i => match i {
      0 => bo.post_call(repeat)
      1 => ann.post_call(undoing)
      else => bea.post_call(undoing)
    }))

    expect statuses[1..].sorted() == [200, 400]
    expect (statuses[0], listed(bea, paper)) is (200, 1) | (400, 0)
  })
}

test "a bare shelf lists the pack that was in use, even if the app never knew of it" {
  play(() => {
    Office { ann, paper, .. } = set_up_office()
    report(ann, paper, :opened, times: 4)  // Paper keeps only three spares.
    report(ann, paper, :found_bare)
    expect listed(ann, paper) == 5
  })
}

test "a view stays used up after a restart, and a made-up one is refused" {
  play(() => {
    Office { ann, bo, paper, .. } = set_up_office()
    report(ann, paper, :opened)
    kill()
    start([])
    expect bo.send(Server.closet.send_report(paper, :opened, View {}, Marks {})) fails e
      and e.message.contains("ann has already")
    expect bo.send(Server.closet.send_report(paper, :opened, View { reports: 9 }, Marks {})) fails e
      and e.message.contains("look again")
    expect listed(bo, paper) == 1
  })
}

test "a view of an undone report isn't made good by leaving out its mark" {
  play(() => {
    Office { ann, bo, paper, .. } = set_up_office()
    report(ann, paper, :opened)
    old_view = tile_of(bo, paper).view
    ann.send(Server.undo.take_back(Seen.of(tile_of(ann, paper).undoable else panic("it's hers"))))
    report(ann, paper, :opened)
    expect bo.send(Server.closet.send_report(paper, :opened, old_view, Marks {})) fails e
      and e.message.contains("look again")
  })
}

test "an opening is saved once, even if the server crashes or its disk fails" {
  set_time_limit(2m)
  play(() => {
    Office { ann, paper, .. } = set_up_office()
    same_call = ann.with_header("idempotency-key", "first-opening")
    opening = Server.closet.send_report(paper, :opened, View {}, Marks {})
    _ = simulate(() => same_call.post_call(opening))
    _ = same_call.send(opening)
    expect listed(ann, paper) == 1
  })
}

test "someone who hasn't been let in can't look or report" {
  play(() => {
    opening = Server.closet.send_report(set_up_office().paper, :opened, View {}, Marks {})
    stranger = joined("mal")
    expect stranger.send(Server.closet.tiles()) fails e and e.kind is :forbidden
    expect stranger.send(opening) fails e and e.kind is :forbidden
    expect anonymous().send(Server.closet.tiles()) fails e and e.kind is :signed_out
    expect anonymous().send(opening) fails e and e.kind is :signed_out
  })
}
