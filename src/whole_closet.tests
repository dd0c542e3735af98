// Drives the real server with drawn presses, from fresh screens and old ones, and compares all that
// it sends with a box of cards for each supply.
import calls { Edit, Seen }
import server/scenarios { kill, start, wait }
import ./advice { Advice }
import ./amendments { Outcome }
import ./card_box { CardBox, Few, Move, Taken }
import ./closet { Tile }
import ./history { Mark }
import ./main { play }
import ./office { Office, batch_in, paper_details, set_up_office, tile_of }
import ./orders { Batch }
import ./story { Story }
import ./supplies { Details }
import ./undo

// `strike` says which of the reports that stand is meant, counting back from the latest.
type Button = move(Move) | undo | strike(Few)

// `look` draws the old screen again, and `turn` goes to the other supply.
type Action = press(Button) | press_on_old_screen(Button) | look | turn | restart
type Actions = List<Action> where it.size <= 24

// ## The model

// The same history, had its struck reports never been made.
fn without_struck(log: [Taken]) -> List<Taken> {
  log.filter(taken => not card_box.is_struck(log, taken.serial))
}

fn report_to_strike(log: [Taken], back: Few) -> Int? {
  reports = without_struck(log).filter(it => it.move is some(:open | :find_bare))
  reports.get(reports.size - back)?.serial
}

fn box_after(log: [Taken]) -> CardBox { card_box.box_after(paper_details.spares, log) }

// Whether someone making `move` has to have seen `other`, as NOTES.md has it.
table must_have_seen(move: Move, other: Move) -> Bool {
  :open                      | :open or :find_bare                    => true
  :find_bare                 | :receive(_)                            => true
  :open or :find_bare        | :correct(_)                            => true
  :correct(_)                | _                                      => true
  :open or :find_bare        | _                                      => false
  :keep(_) or :follow_advice | _                                      => false
  _                          | :order(_) or :cancel(_) or :receive(_) => true
  _                          | _                                      => false
}

// A strike has to have been seen by whoever has to have seen a correction.
fn to_be_seen(move: Move, log: [Taken]) -> List<Taken> {
  log.filter(it => must_have_seen(move, it.move else :correct(0)))
}

// Whether a press should be taken, from a screen that was drawn when the log was `shown`.
fn is_good(button: Button, shown: [Taken], log: [Taken]) -> Bool {
  (then, now) = (box_after(shown), box_after(log))
  match button {
    :undo => not log.is_empty() and shown == log
    :strike(back) => report_to_strike(log, back) is not none and shown == log
    :move(move) => {
      has_seen_enough = to_be_seen(move, shown) == to_be_seen(move, log)
      has_seen_enough and now.allows(move) and match move {
        :order(_) => 0 < now.stock().to_order == then.stock().to_order
        :keep(_) => now.spares == then.spares
        :follow_advice => advice_of("", then) == advice_of("", now)
        else => true
      }
    }
  }
}

fn advice_of(supply_id: Str, box: CardBox) -> Advice {
  Advice { supply_id, kept: box.spares, advised: box.most, verdict: box.verdict() }
}

fn note(edit log: List<Taken>, button: Button, serial: Int) {
  box = box_after(log)
  match button {
    :undo => _ = log.pop()
    :move(:keep(spares)) if spares == box.spares => {}
    :move(move) => log.push(Taken { serial, move, advised: box.most })
    :strike(back) =>
      log.push(Taken { serial, move: none, struck: report_to_strike(log, back), advised: box.most })
  }
}

// ## The server

data Screen { tile: Tile, story: Story, listed: Batch?, coming: Batch?, may_have_come: Bool }

fn draw(here: Office, id: Str) -> Screen {
  lines = here.bea.send(Server.orders.board())
  Screen {
    tile: tile_of(here.ann, id),
    story: here.bea.send(Server.story.of_supply(id)),
    listed: batch_in(lines.to_order, id),
    coming: batch_in(lines.on_the_way, id),
    may_have_come: lines.on_the_way.any(line => line.supply.id == id and line.may_have_come),
  }
}

fn Screen.report_mark(self, back: Few) -> Mark? {
  reports = @story.entries.filter(it => it.is_report and it.struck is none)
  reports.get(back - 1)?.mark
}

// Returns whether the press was taken. It isn't if the screen has no such button.
fn Screen.press(self, here: Office, button: Button) -> Bool {
  Office { bea, ann, .. } = here
  Tile { id, view, marks, .. } = @tile
  details = @story.supply.details
  latest = @story.latest
  reply = match button {
    :undo => bea.post_call(Server.undo.take_back(Seen.of(@story.undoable else return false)))
    :move(:follow_advice) => bea.post_call(Server.advice.follow(Seen.of(@story.advice)))
    :move(:open) => ann.post_call(Server.closet.send_report(id, :opened, view, marks))
    :move(:find_bare) => ann.post_call(Server.closet.send_report(id, :found_bare, view, marks))
    :move(:order(packs)) =>
      bea.post_call(Server.orders.order(Seen.of(@listed else return false), packs))
    :move(:cancel(packs)) =>
      bea.post_call(Server.orders.cancel(Seen.of(@coming else return false), packs))
    :move(:receive(packs)) =>
      bea.post_call(Server.orders.receive(Seen.of(@coming else return false), packs))
    :move(:keep(spares)) =>
      bea.post_call(Server.supplies.update(id, Edit.of(details, Details { ..details, spares })))
    :move(:correct(found)) => bea.post_call(Server.amendments.correct(id, latest, found))
    :strike(back) => bea.post_call(
      Server.amendments.strike(id, latest, (@report_mark(back) else return false).number)
    )
  }

  expect reply.status() is 200 | 400
  reply.status() == 200
}

fn expect_to_agree(here: Office, id: Str, log: [Taken]) {
  (screen, box) = (draw(here, id), box_after(log))
  expect screen.tile.stock == box.stock() and screen.story.supply.stock == box.stock()
  expect (screen.listed?.packs else 0) == box.stock().to_order
  expect (screen.coming?.packs else 0) == box.on_order
  expect screen.story.advice == advice_of(id, box)
  expect screen.story.waits.map(it => it.packs) == box.waits()
  expect screen.story.entries.size == 1 + log.size
  expect screen.story.latest == screen.story.entries[0].mark
  expect screen.story.times_bare == without_struck(log).count(it => it.move is some(:find_bare))
  expect screen.story.entries[0].unreplaced == box.unreplaced()
  expect screen.story.entries.reversed().map(it => it.unreplaced) == [0] + box.counts
  expect here.bea.send(Server.advice.findings()).count(it => it.advice == advice_of(id, box)) == 1

  may_have_come = box.was_opened_while_bare and box.on_order > 0
  expect (screen.tile.delivery_may_have_come, screen.may_have_come)
    == (may_have_come, may_have_come)

  question = here.bea.send(Server.amendments.strike_question(id, screen.report_mark(1) else return))
  var if_struck: List<Taken> = copy log
  note(edit if_struck, :strike(1), -1)
  expect (question.before, question.after) == (outcome_of(box), outcome_of(box_after(if_struck)))
}

fn outcome_of(box: CardBox) -> Outcome {
  stock = box.stock()
  Outcome { spares_left: stock.spares_left, to_order: stock.to_order, advised: box.most }
}

// ## Both together

data Tracked { id: Text, log: List<Taken> = [], old_screen: Screen, old_log: List<Taken> = [] }

fn play_both(actions: [Action]) {
  play(() => {
    here = set_up_office()
    tea = here.bea.send(Server.supplies.add(Details { ..paper_details, name: "Tea" }))
    var both = [copy here.paper, tea].map(id => Tracked { id, old_screen: draw(here, id) })
    for serial, action in actions {
      wait(100ms)
      if action is :turn { both.swap(0, 1) }
      edit supply = both[0]
      match action {
        :press(button) | :press_on_old_screen(button) => {
          (screen, shown) = if action is :press(_) {
            (draw(here, supply.id), supply.log)
          } else {
            (supply.old_screen, supply.old_log)
          }

          is_taken = screen.press(here, button)
          expect is_taken == is_good(button, shown, supply.log)
          if is_taken { note(edit supply.log, button, serial) }
        }
        :look => (supply.old_screen, supply.old_log) = (draw(here, supply.id), supply.log)
        :turn => {}
        :restart => {
          kill()
          start([])
        }
      }

      expect_to_agree(here, supply.id, supply.log)
    }
  })
}

test "the server agrees with the cards, whatever is pressed or undone" (actions: Actions)
    with scenarios {
  set_time_limit(5m)
  play_both(actions)
}

test "a buyer's old screen is good again once the step in between is undone" with scenarios {
  play(() => {
    here = set_up_office()
    office.report(here.ann, here.paper, :opened, times: 3)
    office.order_packs(here.bea, here.paper, 2)
    screen = draw(here, here.paper)
    expect screen.press(here, :move(each(Move.order(1), Move.receive(1), Move.cancel(1))))
    expect draw(here, here.paper).press(here, :undo)
    expect screen.press(here, :move(each(Move.order(1), Move.receive(2), Move.cancel(2))))
  })
}

// Drawn actions seldom come back to the same numbers, which is when an old screen could pass.
test "an old screen is judged rightly after a step is undone and done again" (
  step: Move,
  late: Button,
) with scenarios {
  set_time_limit(5m)
  busy: List<Move> = [:open, :open, each(Move.open, Move.find_bare), :order(2)]
  again: List<Action> = [
    :press(:move(step)),
    :look,
    :press(:undo),
    :press(:move(step)),
    :press_on_old_screen(late),
  ]
  play_both(busy.map(move => Action.press(:move(move))) + again)
}

test "advice that a bare shelf's opening raised can be followed from an old screen" with scenarios {
  busy: List<Move> = [:find_bare, :order(2), :open]
  again: List<Action> = [
    :look,
    :press(:undo),
    :press(:move(:open)),
    :press_on_old_screen(:move(:follow_advice)),
  ]
  play_both(busy.map(move => Action.press(:move(move))) + again)
}

test "advice that was followed stands when the report behind it is struck out" with scenarios {
  buttons: List<Button> = [:move(:find_bare), :move(:follow_advice), :strike(1), :move(:open)]
  play_both(buttons.map(button => Action.press(button)))
}

// Drawn actions seldom buy packs for a report, open more, and only then strike it out.
test "the server agrees with the cards after a mistake whose packs have come" (later: Actions)
    with scenarios {
  set_time_limit(5m)
  mistake: List<Move> = [:find_bare, :order(4), :receive(4), :open, :open]
  play_both(mistake.map(move => Action.press(:move(move))) + [Action.press(:strike(3))] + later)
}

test "an old screen is judged rightly after a strike is undone and done again" (late: Button)
    with scenarios {
  set_time_limit(5m)
  actions: List<Action> = [
    :press(:move(:open)),
    :press(:move(:open)),
    :press(:strike(1)),
    :look,
    :press(:undo),
    :press(:strike(1)),
    :press_on_old_screen(late),
  ]
  play_both(actions)
}
