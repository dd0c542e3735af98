// Striking out a report. Corrections are in corrections.tests.
import calls { Seen }
import test_tabs { css }
import server/scenarios { kill, start, wait }
import ./account { signed_in }
import ./main { play }
import ./office {
  Delays, Figures, Office, add_tea, ask_to_strike, coming, correct, expect_out_of_date, figures,
  latest_step, order_packs, race, replace_all, report, set_up_office, story_of, strike_out, tile_of,
  undo_latest,
}
import ./orders
import ./supplies

with scenarios

// ## Without the page

// Tea keeps five spares. Step 4 is a mistaken "Found none", whose packs came a month ago.
fn spoiled_tea(here: Office) -> Text {
  tea = add_tea(here.bea, 5)
  report(here.ann, tea, :opened)
  replace_all(here.bea, tea)
  report(here.bo, tea, :found_bare)
  replace_all(here.bea, tea)
  wait(24h * 31)  // Everyone has to sign in again after this.
  tea
}

test "an old report can be struck out, which survives a restart and can be undone" {
  play(() => {
    tea = spoiled_tea(set_up_office())
    bea = signed_in("bea")
    expect figures(bea, tea) == Figures { left: 5, listed: 0, waiting: 0, advised: 6 }
    before = (tile_of(bea, tea), story_of(bea, tea))
    strike_out(bea, tea, 4)
    kill()
    start([])
    shown = story_of(bea, tea)
    expect figures(bea, tea) == Figures { left: 11, listed: 0, waiting: 0, advised: 1 }
    expect shown.times_bare == 0
    expect shown.waits.map(it => (it.packs, it.ran_bare)) == [(1, false)]
    expect shown.entries.map(it => it.unreplaced) == [0, 0, 0, 0, 0, 1, 1, 0]
    expect shown.entries.filter_map(it => it.struck.map(by => (it.number, it.who, by.who, by.at)))
      == [(4, "bo", "bea", shown.entries[0].at)]
    undo_latest(bea, tea)
    expect (tile_of(bea, tea), story_of(bea, tea)) == before
  })
}

test "an order and an opening stand when the Found none before them is struck out" {
  play(() => {
    Office { bea, ann, .. } = set_up_office()
    tea = add_tea(bea, 5)
    report(ann, tea, :found_bare)
    order_packs(bea, tea, 6)
    report(ann, tea, :opened)
    strike_out(bea, tea, 1)
    tile = tile_of(ann, tea)
    expect figures(bea, tea) == Figures { left: 4, listed: 0, waiting: 1, advised: 1 }
    expect (tile.stock.is_bare, tile.stock.on_order) == (false, 6)
    expect not tile.delivery_may_have_come
      and not bea.send(Server.orders.board()).on_the_way[0].may_have_come
    _ = bea.send(Server.orders.cancel(coming(bea, tea), 6))
    expect figures(bea, tea) == Figures { left: 4, listed: 1, waiting: 1, advised: 1 }
    report(ann, tea, :found_bare)
    expect figures(bea, tea) == Figures { left: 0, listed: 6, waiting: 6, advised: 6 }
  })
}

test "a shelf stays bare when an opening on it is struck out, with no sign of its delivery" {
  play(() => {
    Office { bea, ann, bo, paper } = set_up_office()
    report(ann, paper, :found_bare)
    order_packs(bea, paper, 4)
    report(bo, paper, :opened)
    strike_out(bea, paper, 3)
    expect figures(bea, paper) == Figures { left: 0, listed: 0, waiting: 4, advised: 4 }
    expect not tile_of(bo, paper).delivery_may_have_come
    expect report(bo, paper, :found_bare) fails e and e.message.contains("ann has already found")
  })
}

test "a later correction still says what was on the shelf" {
  play(() => {
    Office { bea, ann, paper, .. } = set_up_office()
    report(ann, paper, :opened, times: 3)
    replace_all(bea, paper)
    correct(bea, paper, 2)
    expect figures(bea, paper) == Figures { left: 2, listed: 1, waiting: 0, advised: 3 }
    strike_out(bea, paper, 2)
    expect figures(bea, paper) == Figures { left: 2, listed: 1, waiting: 0, advised: 2 }
    expect story_of(bea, paper).entries[1].what == "Corrected the shelf: 3 shown, 2 found"
  })
}

test "a struck report isn't the tile's latest, and can't be sent again from an old screen" {
  play(() => {
    Office { bea, ann, bo, paper } = set_up_office()
    report(ann, paper, :opened)
    sent_from = tile_of(bo, paper)
    report(bo, paper, :opened)
    just_before = tile_of(bo, paper)
    strike_out(bea, paper, 2)
    expect figures(bea, paper) == Figures { left: 2, listed: 1, waiting: 1, advised: 1 }
    expect tile_of(bo, paper).last_report?.reporter == "ann"
    for tile in [sent_from, just_before] { expect_out_of_date(bo, tile) }
    report(bo, paper, :opened)
    expect figures(bea, paper) == Figures { left: 1, listed: 2, waiting: 2, advised: 2 }
  })
}

test "a line isn't dated from a report that's been struck out" {
  play(() => {
    Office { bea, ann, paper, .. } = set_up_office()
    report(ann, paper, :opened)
    wait(48h)
    report(ann, paper, :opened)
    real = latest_step(bea, paper)
    wait(48h)
    strike_out(bea, paper, 1)
    expect bea.send(Server.orders.board()).to_order[0].since == real.at
  })
}

test "of two buyers who strike out one report, one is taken" (delays: Delays) {
  play(() => {
    Office { bea, ann, paper, .. } = set_up_office()
    report(ann, paper, :opened, times: 2)
    buyers = [copy bea, signed_in("admin")]
    call = Server.amendments.strike(paper, latest_step(bea, paper), 1)
    simulate(only: [], () => {
      expect race(2, delays, i => buyers[i].post_call(call)).sorted() == [200, 400]
    })

    expect figures(bea, paper) == Figures { left: 2, listed: 1, waiting: 1, advised: 1 }
  })
}

test "only a report that still stands can be struck out" {
  play(() => {
    Office { bea, ann, paper, .. } = set_up_office()
    report(ann, paper, :opened)
    replace_all(bea, paper)
    correct(bea, paper, 2)
    strike_out(bea, paper, 1)
    before = story_of(bea, paper)
    for number in -1..=6 {
      why = if number == 1 {
        "That report is already struck out."
      } else {
        "Only a report can be struck out."
      }

      expect bea.send(Server.amendments.strike(paper, latest_step(bea, paper), number)) fails e
        and e.message == why
      if 0 <= number <= 5 {
        expect ask_to_strike(bea, paper, number) fails e and e.message == why
      }
    }

    expect story_of(bea, paper) == before
  })
}

test "a report that was undone isn't mistaken for the one that took its place" {
  play(() => {
    Office { bea, ann, bo, paper } = set_up_office()
    report(ann, paper, :opened)
    undone = latest_step(bea, paper)
    undo_latest(bea, paper)
    wait(1s)
    report(bo, paper, :opened)
    expect bea.send(Server.amendments.strike_question(paper, undone)) fails e
      and e.message.contains("look again")
    expect bea.send(Server.amendments.strike(paper, undone, 1)) fails e
      and e.message.contains("look again")
  })
}

test "staff can't strike out even their own report or undo that, and nobody can if it's retired" {
  play(() => {
    Office { bea, ann, paper, .. } = set_up_office()
    report(ann, paper, :opened, times: 2)
    question = Server.amendments.strike_question(paper, latest_step(bea, paper))
    step = bea.send(Server.amendments.strike(paper, latest_step(bea, paper), 1))
    another = Server.amendments.strike(paper, latest_step(bea, paper), 2)
    expect ann.send(question) fails e and e.kind is :forbidden
    expect ann.send(another) fails e and e.kind is :forbidden
    expect ann.send(Server.undo.take_back(Seen.of(step))) fails e and e.kind is :forbidden
    expect tile_of(ann, paper).undoable is none and tile_of(ann, paper).amendable is none
    bea.send(Server.supplies.set_retired(paper, true))
    expect bea.send(question) fails e and e.kind is :not_found
    expect bea.send(another) fails e and e.kind is :not_found
    expect figures(bea, paper) == Figures { left: 2, listed: 1, waiting: 1, advised: 1 }
    expect story_of(bea, paper).entries.size == 4
  })
}

// ## Through the page

test "the page asks first, and then shows the report crossed out until that's undone"
    with test_tabs {
  set_time_limit(2m)
  play(() => {
    tea = spoiled_tea(set_up_office())
    bea = signed_in("bea")
    tab = bea.open_tab("/supplies/{tea}")
    expect tab.count(css("button", text: "Strike out")) == 2
    tab.click("Strike out step 4: Found the shelf bare")
    expect tab.texts(css("dialog li > *")) == [
      "Spares left", "from 5 to 11", "Packs to order", "stays at 0", "Spares advised",
      "from 6 to 1",
    ]
    expect tab.has_text(css("dialog"), "This is for something that never happened.")
    tab.click("Keep it")
    expect story_of(bea, tea).entries.size == 7

    tab.click("Strike out step 4: Found the shelf bare")
    tab.click("Strike it out")
    expect tab.texts(css(".stock .badge")) == ["11 spares left"]
    expect tab.texts(css(".facts strong")) == ["5", "1", "0"]
    expect tab.texts(css("del")) == ["Found the shelf bare"]
    expect tab.has_text(css(".struck"), "Struck out by bea, Apr 1, 2027")
    expect tab.texts(css("tbody tr:first-child td"))[..2] == ["Struck out bo's report", "bea"]
    expect tab.count(css("button", text: "Strike out")) == 1

    tab.click("Undo the latest step")
    tab.click("Undo it")
    expect tab.texts(css(".stock .badge")) == ["5 spares left"] and tab.count(css("del")) == 0
    expect tab.texts(css(".facts strong")) == ["5", "6", "1"]
  })
}

test "a strike is refused if a step has been made since its question was asked" with test_tabs {
  set_time_limit(2m)
  play(() => {
    Office { bea, ann, paper, .. } = set_up_office()
    report(ann, paper, :opened)
    tab = bea.open_tab("/supplies/{paper}")
    tab.click("Strike out step 1: Opened a spare")
    order_packs(bea, paper, 1)
    wait(5s)
    tab.click("Strike it out")
    expect tab.has_text(css("body"), "Please look again")
    expect figures(bea, paper) == Figures { left: 2, listed: 0, waiting: 1, advised: 1 }
  })
}

test "no strike is offered for a retired supply" with test_tabs {
  play(() => {
    Office { bea, ann, paper, .. } = set_up_office()
    report(ann, paper, :opened)
    bea.send(Server.supplies.set_retired(paper, true))
    tab = bea.open_tab("/supplies/{paper}")
    expect tab.is_visible("Opened a spare") and tab.count(css("tbody button")) == 0
  })
}
