// Correcting a shelf to the number of spares that are really there.
import calls { Seen }
import json
import test_tabs { css }
import server/scenarios { wait }
import ./account { signed_in }
import ./advice
import ./amendments
import ./closet { Tile }
import ./main { play }
import ./office {
  Delays, Figures, Office, add_tea, correct, expect_out_of_date, figures, latest_step, order_packs,
  race, replace_all, report, set_spares, set_up_office, story_of, tile_of, undo_latest,
}
import ./undo
import ./supplies

with scenarios

// ## Without the page

test "missing packs are listed, but don't count as opened" {
  play(() => {
    Office { bea, ann, .. } = set_up_office()
    tea = add_tea(bea, 6)
    report(ann, tea, :opened, times: 2)
    replace_all(bea, tea)
    correct(bea, tea, 4)
    expect figures(bea, tea) == Figures { left: 4, listed: 2, waiting: 0, advised: 2 }
    line = copy story_of(bea, tea).entries[0]
    expect (line.who, line.what) == ("bea", "Corrected the shelf: 6 shown, 4 found")
    report(ann, tea, :opened)
    expect figures(bea, tea) == Figures { left: 3, listed: 3, waiting: 1, advised: 2 }
  })
}

test "a wait goes on through a correction, unless nothing is then listed or on order" {
  play(() => {
    Office { bea, ann, .. } = set_up_office()
    tea = add_tea(bea, 4)
    report(ann, tea, :opened, times: 3)
    correct(bea, tea, 3)
    expect figures(bea, tea) == Figures { left: 3, listed: 1, waiting: 3, advised: 3 }
    report(ann, tea, :opened)
    expect figures(bea, tea) == Figures { left: 2, listed: 2, waiting: 4, advised: 4 }
    correct(bea, tea, 4)
    expect figures(bea, tea) == Figures { left: 4, listed: 0, waiting: 0, advised: 4 }
    expect story_of(bea, tea).advice.verdict is :too_early(:nothing_replaced)
    if each(true, false) {
      report(ann, tea, :opened)
      expect figures(bea, tea) == Figures { left: 3, listed: 1, waiting: 1, advised: 4 }
    } else {
      set_spares(bea, tea, 9)
      expect figures(bea, tea) == Figures { left: 4, listed: 5, waiting: 0, advised: 4 }
    }
  })
}

test "spares that the app didn't know of can be counted, and then kept" {
  play(() => {
    Office { bea, ann, .. } = set_up_office()
    tea = add_tea(bea, 2)
    report(ann, tea, :opened, times: 5)
    replace_all(bea, tea)
    expect figures(bea, tea) == Figures { left: 2, listed: 0, waiting: 0, advised: 5 }
    correct(bea, tea, 5)
    _ = bea.send(Server.advice.follow(Seen.of(story_of(bea, tea).advice)))
    expect figures(bea, tea) == Figures { left: 5, listed: 0, waiting: 0, advised: 5 }
    expect tile_of(ann, tea).stock.spares == 5
  })
}

test "a correction to the number shown is saved, and can shorten the list" {
  play(() => {
    Office { bea, ann, .. } = set_up_office()
    tea = add_tea(bea, 2)
    report(ann, tea, :opened, times: 5)
    expect figures(bea, tea) == Figures { left: 0, listed: 5, waiting: 5, advised: 5 }
    correct(bea, tea, 0)
    expect figures(bea, tea) == Figures { left: 0, listed: 2, waiting: 5, advised: 5 }
    expect story_of(bea, tea).entries[0].what == "Corrected the shelf: 0 shown, 0 found"
  })
}

test "a corrected shelf can be found bare again, and its wait still ran bare" {
  play(() => {
    Office { bea, ann, .. } = set_up_office()
    tea = add_tea(bea, 2)
    report(ann, tea, :found_bare)
    order_packs(bea, tea, 3)
    correct(bea, tea, 1)
    stock = tile_of(ann, tea).stock
    expect figures(bea, tea) == Figures { left: 1, listed: 0, waiting: 3, advised: 3 }
    expect (stock.is_bare, stock.on_order) == (false, 3)
    expect story_of(bea, tea).waits.map(it => it.ran_bare) == [true]
    report(ann, tea, :found_bare)
    expect figures(bea, tea) == Figures { left: 0, listed: 0, waiting: 5, advised: 5 }
    expect story_of(bea, tea).times_bare == 2
  })
}

test "both reports are refused from any screen that was drawn before a correction" {
  play(() => {
    Office { bea, ann, bo, .. } = set_up_office()
    tea = add_tea(bea, 2)
    var screens: List<Tile> = [tile_of(bo, tea)]
    report(ann, tea, :found_bare)
    screens.push(tile_of(bo, tea))
    order_packs(bea, tea, 3)
    screens.push(tile_of(bo, tea))
    correct(bea, tea, 1)
    for tile in screens { expect_out_of_date(bo, tile) }
    report(ann, tea, :found_bare)
    for tile in screens { expect_out_of_date(bo, tile) }
  })
}

test "an undo makes earlier screens good again, but not one that showed the correction" {
  play(() => {
    Office { bea, ann, paper, .. } = set_up_office()
    before = tile_of(ann, paper)
    correct(bea, paper, 0)
    during = tile_of(ann, paper)
    undo_latest(bea, paper)
    expect_out_of_date(ann, during)
    wait(1s)
    correct(bea, paper, 5)
    expect_out_of_date(ann, during)
    undo_latest(bea, paper)
    _ = ann.send(Server.closet.send_report(paper, :opened, before.view, before.marks))
    expect figures(bea, paper) == Figures { left: 2, listed: 1, waiting: 1, advised: 1 }
  })
}

test "undoing a correction puts everything back" {
  play(() => {
    Office { bea, ann, paper, .. } = set_up_office()
    report(ann, paper, :found_bare)
    before = (tile_of(ann, paper), story_of(bea, paper))
    correct(bea, paper, each(0, 3, 999))
    undo_latest(bea, paper)
    expect (tile_of(ann, paper), story_of(bea, paper)) == before
  })
}

test "of two buyers who correct a shelf from the same view, one is taken" (delays: Delays) {
  play(() => {
    Office { bea, paper, .. } = set_up_office()
    (buyers, latest) = ([copy bea, signed_in("admin")], latest_step(bea, paper))
    statuses = simulate(only: [], () => race(2, delays, i => {
      buyers[i].post_call(Server.amendments.correct(paper, latest, i))
    }))

    expect (statuses[0], statuses[1], figures(bea, paper).left) is (200, 400, 0) | (400, 200, 1)
  })
}

test "a correction is refused exactly if the history differs from when its form was opened" {
  play(() => {
    Office { bea, ann, paper, .. } = set_up_office()
    at_first = Server.amendments.correct(paper, latest_step(bea, paper), 1)
    report(ann, paper, :opened)
    after_opening = Server.amendments.correct(paper, latest_step(bea, paper), 1)
    expect bea.send(at_first) fails e and e.message.contains("look again")

    undo_latest(bea, paper)
    wait(1s)
    report(ann, paper, :opened)
    expect bea.send(after_opening) fails e and e.message.contains("look again")

    undo_latest(bea, paper)
    _ = bea.send(at_first)
    expect figures(bea, paper) == Figures { left: 1, listed: 2, waiting: 0, advised: 0 }
  })
}

test "staff can't correct a shelf or undo that, and nobody can correct a retired one" {
  play(() => {
    Office { bea, ann, paper, .. } = set_up_office()
    step = bea.send(Server.amendments.correct(paper, latest_step(bea, paper), 1))
    another = Server.amendments.correct(paper, latest_step(bea, paper), 2)
    expect ann.send(another) fails e and e.kind is :forbidden
    expect ann.send(Server.undo.take_back(Seen.of(step))) fails e and e.kind is :forbidden
    bea.send(Server.supplies.set_retired(paper, true))
    expect bea.send(another) fails e and e.kind is :not_found
    expect figures(bea, paper) == Figures { left: 1, listed: 2, waiting: 0, advised: 0 }
    expect story_of(bea, paper).entries.size == 2
  })
}

test "the server takes a correction from 0 to 999, and no other" {
  play(() => {
    Office { bea, paper, .. } = set_up_office()
    (found, status, left) = each((-1, 400, 3), (0, 200, 0), (999, 200, 999), (1000, 400, 3))
    latest = "\{\"number\": 0, \"at\": {json.encode(latest_step(bea, paper).at)}}"
    body = "\{\"id\": \"{paper}\", \"latest\": {latest}, \"found\": {found}}"
    expect Int(bea.post("/_calls/amendments/correct", body).status()) == status
    expect figures(bea, paper).left == left
  })
}

// ## Through the page

test "a buyer corrects a shelf from its tile or its screen, and can undo that" with test_tabs {
  play(() => {
    Office { bea, paper, .. } = set_up_office()
    tab = bea.open_tab(each(Text("/"), "/supplies/{paper}"))
    tab.click("Correct the shelf: Paper")
    expect tab.has_text(css("dialog"), "The app shows 3.")
    expect not tab.has_text(css("dialog"), "First receive")
    for wrong in ["-1", "1000"] {
      tab.type("Spares found", wrong)
      tab.click("Save")
      expect tab.has_text(css("dialog"), "Enter from 0 to 999 spares.")
    }

    tab.type("Spares found", "1")
    tab.click("Save")
    expect tab.texts(css(".stock .badge")) == ["1 spare left", "2 to order"]
    expect tab.is_visible("Corrected Paper to 1 spare.") and tab.count(css("dialog")) == 0
    tab.click(css(".toast button", text: "Undo"))
    expect tab.texts(css(".stock .badge")) == ["3 spares left"]
  })
}

test "the form says to first receive any packs that have come" with test_tabs {
  play(() => {
    Office { bea, ann, paper, .. } = set_up_office()
    report(ann, paper, :found_bare)
    order_packs(bea, paper, 3)
    tab = bea.open_tab("/")
    tab.click("Correct the shelf: Paper")
    expect tab.has_text(css("dialog"), "3 packs on order. First receive any that have come")
    tab.type("Spares found", "1")
    tab.click("Save")
    expect tab.texts(css(".stock .badge")) == ["1 spare left", "3 on the way"]
  })
}

test "a form is refused after an opening, though the screen behind it has caught up"
    with test_tabs {
  play(() => {
    Office { bea, ann, paper, .. } = set_up_office()
    tab = bea.open_tab("/")
    tab.click("Correct the shelf: Paper")
    tab.type("Spares found", "1")
    report(ann, paper, :opened)
    wait(5s)
    tab.click("Save")
    expect tab.has_text(css("body"), "Please look again")
    expect figures(bea, paper) == Figures { left: 2, listed: 1, waiting: 1, advised: 1 }

    tab.click("Correct the shelf: Paper")
    expect tab.value("Spares found") == ""
    tab.type("Spares found", "0")
    tab.click("Save")
    expect figures(bea, paper) == Figures { left: 0, listed: 3, waiting: 1, advised: 1 }
  })
}

test "no correction is offered to staff, or for a retired supply" with test_tabs {
  play(() => {
    Office { bea, ann, paper, .. } = set_up_office()
    report(ann, paper, :opened)
    correct(bea, paper, 1)
    expect ann.open_tab("/").texts(css(".tile button")) == ["Opened a spare", "Found none"]
    bea.send(Server.supplies.set_retired(paper, true))
    expect not bea.open_tab("/supplies/{paper}").is_visible("Correct the shelf: Paper")
  })
}

test "after Received, the page says how many spares should be there, and offers a correction"
    with test_tabs {
  play(() => {
    Office { bea, ann, .. } = set_up_office()
    (kept, opened) = each((6, 2), (2, 5))
    tea = add_tea(bea, kept)
    report(ann, tea, :opened, times: opened)
    order_packs(bea, tea, opened)
    tab = bea.open_tab("/orders")
    tab.click("Received: Tea")
    expect tab.has_text(css(".just-received"), "Tea: {kept} spares should be there now")
    tab.click("Correct the shelf: Tea")
    tab.type("Spares found", "4")
    tab.click("Save")
    expect tab.has_text(css(".just-received"), "Tea: 4 spares should be there now")
    expect tab.texts(css(".to-order .quantity")).join("") == if kept == 6 { "2 ×" } else { "" }
  })
}

test "it says so after part of an order too, until that delivery is undone" with test_tabs {
  play(() => {
    Office { bea, ann, paper, .. } = set_up_office()
    report(ann, paper, :found_bare)
    order_packs(bea, paper, 4)
    tab = bea.open_tab("/orders")
    tab.click("Problems with the order of Paper")
    tab.click("Only some arrived…")
    tab.type("Packs", "2")
    tab.click("Save")
    expect tab.has_text(css(".just-received"), "Paper: 1 spare should be there now")
    tab.click(css(".toast button", text: "Undo"))
    expect tab.count(css(".just-received")) == 0
  })
}
