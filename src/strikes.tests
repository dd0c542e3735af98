// Striking out a report. replay.tests also compares struck histories with a box of cards.
import calls { Seen }
import test_tabs { css }
import server/scenarios { TestClient, kill, start, wait }
import ./account { signed_in }
import ./amendments
import ./diary { add, add_reports, keeping }
import ./main { play }
import ./office {
  Delays, Figures, Office, add_tea, ask_to_strike, coming, correct, expect_out_of_date, figures,
  latest_step, open_and_replace, order_packs, race, receive_packs, replace_all, report,
  set_up_office, story_of, strike_out, tile_of, undo_latest,
}
import ./orders
import ./supplies
import ./waiting
import ./undo

with scenarios

// ## Replaying a history without the report

fn counts_in(steps: [Step]) -> List<Int> { steps.map(step => step.shelf.unreplaced) }

test "each strike leaves out one more report, in whichever order they're made" {
  var steps = keeping(5)
  add_reports(edit steps, :opened, times: 3)
  for number in each([1, 3], [3, 1]) { add(edit steps, strike_of(steps, number)) }
  expect counts_in(steps) == [0, 1, 2, 3, 2, 1]
  expect counts_in(standing(steps)) == [0, 0, 1, 1, 1, 1]
  expect List.filled_by(8, it => it - 1).filter(number => refusal(steps, number) is none) == [2]
}

test "a later Found none still says that the shelf was bare" {
  var steps = keeping(3)
  add_reports(edit steps, :opened)
  add_reports(edit steps, :found_bare)
  add(edit steps, strike_of(steps, 1))
  expect steps[3].shelf.stock() == steps[2].shelf.stock()
    and counts_in(standing(steps)) == [0, 0, 4, 4]
}

test "counts that an earlier release saved are kept, up to the first struck report" {
  var steps = keeping(6)
  add_reports(edit steps, :opened, times: 3)
  add(edit steps, :spares_set(5))

  // Today it would keep all 3.
  steps[4].shelf = Shelf { ..steps[4].shelf, unreplaced: 2, let_off: 1 }
  add_reports(edit steps, :opened, times: 2)
  expect standing(steps) == steps
  expect counts_in(standing(steps, to_strike: 5)) == [0, 1, 2, 3, 2, 2, 3]
  expect counts_in(standing(steps, to_strike: 3)) == [0, 1, 2, 2, 2, 3, 4]
}

test "a Found none stands for the packs that an earlier release gave it" {
  var steps = keeping(1)
  add_reports(edit steps, :opened, times: 3)
  add_reports(edit steps, :found_bare)

  // Today it would add the pack in use.
  steps[4].shelf = Shelf { ..steps[4].shelf, short_by: 3, unreplaced: 3 }
  add(edit steps, :ordered(3))
  add(edit steps, :received(2))
  expect waiting.unstruck_counts(steps, 3) == [0, 1, 2, 2, 2, 2, 0]
  expect waiting.unstruck_counts(steps, 4) == [0, 1, 2, 3, 3, 3, 1]
}

test "a Found none that took in a struck opening's pack takes it out again when it's struck" {
  var steps = keeping(3)
  add_reports(edit steps, :opened)
  add(edit steps, :ordered(1))
  add(edit steps, :received(1))
  add_reports(edit steps, :opened)
  add_reports(edit steps, :found_bare)
  add(edit steps, strike_of(steps, 4))
  expect waiting.unstruck_counts(steps, none) == [0, 1, 1, 0, 0, 3, 4]
  expect waiting.unstruck_counts(steps, 5) == [0, 1, 1, 0, 0, 0, 0]
}

// ## What a strike changes, and when it's refused

// Tea keeps five spares. Step 4 is a mistaken "Found none", whose packs came a month ago.
fn spoiled_tea(here: Office) -> Text {
  tea = add_tea(here.bea, 5)
  report(here.ann, tea, :opened)
  replace_all(here.bea, tea)
  report(here.bo, tea, :found_bare)
  replace_all(here.bea, tea)
  wait(24h * 31)  // Everyone has to sign in again after this.
  tea
}

test "an old report can be struck out, which survives a restart and can be undone" {
  play(() => {
    tea = spoiled_tea(set_up_office())
    bea = signed_in("bea")
    expect figures(bea, tea) == Figures { left: 5, listed: 0, waiting: 0, advised: 6 }
    before = (tile_of(bea, tea), story_of(bea, tea))
    strike_out(bea, tea, 4)
    kill()
    start([])
    shown = story_of(bea, tea)
    expect figures(bea, tea) == Figures { left: 11, listed: 0, waiting: 0, advised: 1 }
    expect shown.times_bare == 0
    expect shown.waits.map(it => (it.packs, it.ran_bare)) == [(1, false)]
    expect shown.entries.map(it => it.unreplaced) == [0, 0, 0, 0, 0, 1, 1, 0]
    expect shown.entries.filter_map(
      it => it.struck.map(by => (it.mark.number, it.who, by.who, by.at))
    ) == [(4, "bo", "bea", shown.entries[0].mark.at)]
    undo_latest(bea, tea)
    expect (tile_of(bea, tea), story_of(bea, tea)) == before
  })
}

test "an order and an opening stand when the Found none before them is struck out" {
  play(() => {
    Office { bea, ann, .. } = set_up_office()
    tea = add_tea(bea, 5)
    report(ann, tea, :found_bare)
    order_packs(bea, tea, 6)
    report(ann, tea, :opened)
    strike_out(bea, tea, 1)
    tile = tile_of(ann, tea)
    expect figures(bea, tea) == Figures { left: 4, listed: 0, waiting: 1, advised: 1 }
    expect (tile.stock.is_bare, tile.stock.on_order) == (false, 6)
    expect not tile.delivery_may_have_come
      and not bea.send(Server.orders.board()).on_the_way[0].may_have_come
    _ = bea.send(Server.orders.cancel(coming(bea, tea), 6))
    expect figures(bea, tea) == Figures { left: 4, listed: 1, waiting: 1, advised: 1 }
    report(ann, tea, :found_bare)
    expect figures(bea, tea) == Figures { left: 0, listed: 6, waiting: 6, advised: 6 }
  })
}

test "a shelf stays bare when an opening on it is struck out, with no sign of its delivery" {
  play(() => {
    Office { bea, ann, bo, paper } = set_up_office()
    report(ann, paper, :found_bare)
    order_packs(bea, paper, 4)
    report(bo, paper, :opened)
    strike_out(bea, paper, 3)
    expect figures(bea, paper) == Figures { left: 0, listed: 0, waiting: 4, advised: 4 }
    expect not tile_of(bo, paper).delivery_may_have_come
    expect report(bo, paper, :found_bare) fails e and e.message.contains("ann has already found")
  })
}

test "a later correction still says what was on the shelf" {
  play(() => {
    Office { bea, ann, paper, .. } = set_up_office()
    report(ann, paper, :opened, times: 3)
    replace_all(bea, paper)
    correct(bea, paper, 2)
    expect figures(bea, paper) == Figures { left: 2, listed: 1, waiting: 0, advised: 3 }
    strike_out(bea, paper, 2)
    expect figures(bea, paper) == Figures { left: 2, listed: 1, waiting: 0, advised: 2 }
    expect story_of(bea, paper).entries[1].what == "Corrected the shelf: 3 shown, 2 found"
  })
}

test "a struck report isn't the tile's latest, and can't be sent again from an old screen" {
  play(() => {
    Office { bea, ann, bo, paper } = set_up_office()
    report(ann, paper, :opened)
    sent_from = tile_of(bo, paper)
    report(bo, paper, :opened)
    just_before = tile_of(bo, paper)
    strike_out(bea, paper, 2)
    expect figures(bea, paper) == Figures { left: 2, listed: 1, waiting: 1, advised: 1 }
    expect tile_of(bo, paper).last_report?.reporter == "ann"
    for tile in [sent_from, just_before] { expect_out_of_date(bo, tile) }
    report(bo, paper, :opened)
    expect figures(bea, paper) == Figures { left: 1, listed: 2, waiting: 2, advised: 2 }
  })
}

test "a line isn't dated from a report that's been struck out" {
  play(() => {
    Office { bea, ann, paper, .. } = set_up_office()
    report(ann, paper, :opened)
    wait(48h)
    report(ann, paper, :opened)
    real = latest_step(bea, paper)
    wait(48h)
    strike_out(bea, paper, 1)
    expect bea.send(Server.orders.board()).to_order[0].since == real.at
  })
}

test "of two buyers who strike out one report, one is taken" (delays: Delays) {
  play(() => {
    Office { bea, ann, paper, .. } = set_up_office()
    report(ann, paper, :opened, times: 2)
    buyers = [copy bea, signed_in("admin")]
    call = Server.amendments.strike(paper, latest_step(bea, paper), 1)
    simulate(only: [], () => {
      expect race(2, delays, i => buyers[i].post_call(call)).sorted() == [200, 400]
    })

    expect figures(bea, paper) == Figures { left: 2, listed: 1, waiting: 1, advised: 1 }
  })
}

test "only a report that still stands can be struck out" {
  play(() => {
    Office { bea, ann, paper, .. } = set_up_office()
    report(ann, paper, :opened)
    replace_all(bea, paper)
    correct(bea, paper, 2)
    strike_out(bea, paper, 1)
    before = story_of(bea, paper)
    for number in -1..=6 {
      why = if number == 1 {
        "That report is already struck out."
      } else {
        "Only a report can be struck out."
      }

      expect bea.send(Server.amendments.strike(paper, latest_step(bea, paper), number)) fails e
        and e.message == why
      if 0 <= number <= 5 {
        expect ask_to_strike(bea, paper, number) fails e and e.message == why
      }
    }

    expect story_of(bea, paper) == before
  })
}

test "a report that was undone isn't mistaken for the one that took its place" {
  play(() => {
    Office { bea, ann, bo, paper } = set_up_office()
    report(ann, paper, :opened)
    undone = latest_step(bea, paper)
    undo_latest(bea, paper)
    wait(1s)
    report(bo, paper, :opened)
    expect bea.send(Server.amendments.strike_question(paper, undone)) fails e
      and e.message.contains("look again")
    expect bea.send(Server.amendments.strike(paper, undone, 1)) fails e
      and e.message.contains("look again")
  })
}

test "staff can't strike out even their own report or undo that, and nobody can if it's retired" {
  play(() => {
    Office { bea, ann, paper, .. } = set_up_office()
    report(ann, paper, :opened, times: 2)
    question = Server.amendments.strike_question(paper, latest_step(bea, paper))
    step = bea.send(Server.amendments.strike(paper, latest_step(bea, paper), 1))
    another = Server.amendments.strike(paper, latest_step(bea, paper), 2)
    expect ann.send(question) fails e and e.kind is :forbidden
    expect ann.send(another) fails e and e.kind is :forbidden
    expect ann.send(Server.undo.take_back(Seen.of(step))) fails e and e.kind is :forbidden
    tile = tile_of(ann, paper)
    expect tile.undoable is none and tile.latest is none and not tile.may_amend
    bea.send(Server.supplies.set_retired(paper, true))
    expect bea.send(question) fails e and e.kind is :not_found
    expect bea.send(another) fails e and e.kind is :not_found
    expect figures(bea, paper) == Figures { left: 2, listed: 1, waiting: 1, advised: 1 }
    expect story_of(bea, paper).entries.size == 4
  })
}

// ## Through the page

test "the page asks first, and then shows the report crossed out until that's undone"
    with test_tabs {
  set_time_limit(2m)
  play(() => {
    tea = spoiled_tea(set_up_office())
    bea = signed_in("bea")
    tab = bea.open_tab("/supplies/{tea}")
    expect tab.count(css("button", text: "Strike out")) == 2
    tab.click("Strike out step 4: Found the shelf bare")
    expect tab.texts(css("dialog li > *")) == [
      "Spares left", "from 5 to 11", "Packs to order", "stays at 0", "Spares advised",
      "from 6 to 1",
    ]
    expect tab.has_text(css("dialog"), "This is for something that never happened.")
    tab.click("Keep it")
    expect story_of(bea, tea).entries.size == 7

    tab.click("Strike out step 4: Found the shelf bare")
    tab.click("Strike it out")
    expect tab.texts(css(".stock .badge")) == ["11 spares left"]
    expect tab.texts(css(".facts strong")) == ["5", "1", "0"]
    expect tab.texts(css("del")) == ["Found the shelf bare"]
    expect tab.has_text(css(".struck"), "Struck out by bea, Apr 1, 2027")
    expect tab.texts(css("tbody tr:first-child td"))[..2] == ["Struck out bo's report", "bea"]
    expect tab.count(css("button", text: "Strike out")) == 1

    tab.click("Undo the latest step")
    tab.click("Undo it")
    expect tab.texts(css(".stock .badge")) == ["5 spares left"] and tab.count(css("del")) == 0
    expect tab.texts(css(".facts strong")) == ["5", "6", "1"]
  })
}

test "a strike is refused if a step has been made since its question was asked" with test_tabs {
  set_time_limit(2m)
  play(() => {
    Office { bea, ann, paper, .. } = set_up_office()
    report(ann, paper, :opened)
    tab = bea.open_tab("/supplies/{paper}")
    tab.click("Strike out step 1: Opened a spare")
    order_packs(bea, paper, 1)
    wait(5s)
    tab.click("Strike it out")
    expect tab.has_text(css("body"), "Please look again")
    expect figures(bea, paper) == Figures { left: 2, listed: 0, waiting: 1, advised: 1 }
  })
}

test "no strike is offered for a retired supply" with test_tabs {
  play(() => {
    Office { bea, ann, paper, .. } = set_up_office()
    report(ann, paper, :opened)
    bea.send(Server.supplies.set_retired(paper, true))
    tab = bea.open_tab("/supplies/{paper}")
    expect tab.is_visible("Opened a spare") and tab.count(css("tbody button")) == 0
  })
}

// ## The waits
// A strike takes its own report's packs out of the waits, and leaves the others in.

// These two have the oldest first.
fn waits(buyer: TestClient, id: Str) -> List<Int> { story_of(buyer, id).waits.map(it => it.packs) }

fn counts(buyer: TestClient, id: Str) -> List<Int> {
  story_of(buyer, id).entries.reversed().map(it => it.unreplaced)
}

fn find_none_and_replace(here: Office, id: Str) {
  report(here.ann, id, :found_bare)
  replace_all(here.bea, id)
}

// Tea keeps five spares. Step 4 is a mistaken "Found none", and four real waits follow it.
fn busy_tea(here: Office) -> Text {
  tea = add_tea(here.bea, 5)
  open_and_replace(here.ann, here.bea, tea, 1)
  find_none_and_replace(here, tea)
  for _ in 0..4 { open_and_replace(here.ann, here.bea, tea, 4) }
  tea
}

test "the waits after a struck Found none stand, also after a restart" {
  play(() => {
    here = set_up_office()
    (bea, tea) = (here.bea, busy_tea(here))
    strike_out(bea, tea, 4)
    expect figures(bea, tea) == Figures { left: 11, listed: 0, waiting: 0, advised: 4 }
    expect waits(bea, tea) == [1, 4, 4, 4, 4]
    kill()
    start([])
    expect figures(bea, tea) == Figures { left: 11, listed: 0, waiting: 0, advised: 4 }
    expect waits(bea, tea) == [1, 4, 4, 4, 4]
    undo_latest(bea, tea)
    expect figures(bea, tea) == Figures { left: 5, listed: 0, waiting: 0, advised: 6 }
    expect waits(bea, tea) == [1, 6, 4, 4, 4, 4]
  })
}

test "the page's question, chart, history and advice all keep those waits" with test_tabs {
  set_time_limit(2m)
  play(() => {
    here = set_up_office()
    tab = here.bea.open_tab("/supplies/{busy_tea(here)}")
    tab.click("Next page")
    tab.click("Strike out step 4: Found the shelf bare")
    expect tab.texts(css("dialog li > *")) == [
      "Spares left", "from 5 to 11", "Packs to order", "stays at 0", "Spares advised",
      "from 6 to 4",
    ]
    tab.click("Strike it out")
    expect tab.texts(css(".facts strong")) == ["5", "4", "0"]
    expect tab.texts(css(".wait .count")) == ["1", "4", "4", "4", "4"]
    tab.click("Previous page")
    expect tab.texts(css("tbody td:nth-child(4)"))[..8] == ["0", "0", "4", "4", "3", "2", "1", "0"]
    tab.click("Waits")
    expect tab.texts(css("tbody td:nth-child(3)")) == List.filled(5, Text("Lasted"))
    tab.visit("/advice")
    expect tab.is_visible("Keep 4: Tea")
  })
}

test "the waits after a struck opening keep their size" {
  play(() => {
    here = set_up_office()
    Office { bea, paper, .. } = here
    for packs in [1, 3, 2] { open_and_replace(here.ann, here.bea, paper, packs) }
    strike_out(bea, paper, 1)
    expect figures(bea, paper) == Figures { left: 4, listed: 0, waiting: 0, advised: 3 }
    expect waits(bea, paper) == [3, 2]
    expect story_of(bea, paper).advice.verdict is :just_right
  })
}

test "a delivery replaces a struck report's packs first, if they were the oldest" {
  play(() => {
    Office { bea, ann, .. } = set_up_office()
    tea = add_tea(bea, 5)
    report(ann, tea, :found_bare)
    order_packs(bea, tea, 6)
    report(ann, tea, :opened, times: 2)
    receive_packs(bea, tea, 6)
    report(ann, tea, :opened, times: 2)
    replace_all(bea, tea)
    strike_out(bea, tea, 1)
    expect counts(bea, tea) == [0, 0, 0, 1, 2, 2, 3, 4, 4, 0, 0] and figures(bea, tea).advised == 4
  })
}

test "two strikes leave the rest of a wait, in either order" {
  play(() => {
    here = set_up_office()
    tea = add_tea(here.bea, 5)
    find_none_and_replace(here, tea)
    open_and_replace(here.ann, here.bea, tea, 4)
    for number in each([1, 4], [4, 1]) { strike_out(here.bea, tea, number) }
    expect figures(here.bea, tea) == Figures { left: 12, listed: 0, waiting: 0, advised: 3 }
  })
}

test "from the strike on, the extra packs are known and get used up" {
  play(() => {
    here = set_up_office()
    Office { bea, ann, .. } = here
    tea = add_tea(bea, 5)
    find_none_and_replace(here, tea)
    report(ann, tea, :opened, times: 3)
    strike_out(bea, tea, 1)
    expect figures(bea, tea) == Figures { left: 8, listed: 0, waiting: 0, advised: 3 }
    expect story_of(bea, tea).advice.verdict is :too_early(:nothing_replaced)
    report(ann, tea, :opened, times: 3)
    expect figures(bea, tea) == Figures { left: 5, listed: 0, waiting: 0, advised: 3 }
    report(ann, tea, :opened)
    expect figures(bea, tea) == Figures { left: 4, listed: 1, waiting: 1, advised: 3 }
  })
}

test "a struck opening that had been replaced doesn't lower the wait after it" {
  play(() => {
    Office { bea, ann, .. } = set_up_office()
    tea = add_tea(bea, 5)
    report(ann, tea, :opened, times: 2)
    order_packs(bea, tea, 2)
    receive_packs(bea, tea, 1)
    report(ann, tea, :opened, times: 2)
    for (number, advised) in [(1, 3), (2, 2)] {
      strike_out(bea, tea, number)
      expect figures(bea, tea) == Figures { left: 3, listed: 1, waiting: 2, advised }
      expect story_of(bea, tea).supply.stock.on_order == 1
      undo_latest(bea, tea)
    }
  })
}

test "a Found none takes in a struck opening's pack, if that was a spare that the app knew of" {
  play(() => {
    Office { bea, ann, paper, .. } = set_up_office()
    report(ann, paper, :opened)
    report(ann, paper, :found_bare)
    strike_out(bea, paper, 1)
    expect figures(bea, paper) == Figures { left: 0, listed: 4, waiting: 4, advised: 4 }

    tea = add_tea(bea, 1)
    report(ann, tea, :opened, times: 2)
    report(ann, tea, :found_bare)
    strike_out(bea, tea, 2)
    expect figures(bea, tea) == Figures { left: 0, listed: 2, waiting: 2, advised: 2 }
  })
}

test "with no strike, the extra packs of a large order still replace opened ones at once" {
  play(() => {
    Office { bea, ann, paper, .. } = set_up_office()
    report(ann, paper, :opened)
    order_packs(bea, paper, 3)
    receive_packs(bea, paper, 3)
    report(ann, paper, :opened, times: 3)
    expect figures(bea, paper) == Figures { left: 2, listed: 1, waiting: 1, advised: 1 }
  })
}
