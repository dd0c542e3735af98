import ./card_box { CardBox, Few, Move, Taken }
import ./diary { add, day }
import ./shelf { Event, Shelf }
import ./strikes

// Makes one move each day, and skips any that the shelf refuses.
fn history_of(spares: Few, moves: [Move]) -> List<Step> {
  var steps = List<Step>()
  for number, move in moves { make(edit steps, spares, move, day(number)) }
  steps
}

fn make(edit steps: List<Step>, spares: Few, move: Move, at: Moment) {
  current = steps.last()?.shelf else Shelf { spares }
  event: Event = match move {
    :open => :reported(:opened, current.view)
    :find_bare => :reported(:found_bare, current.view)
    :order(packs) => :ordered(packs)
    :cancel(packs) => :canceled(packs)
    :receive(packs) => :received(packs)
    :keep(count) => :spares_set(count)
    :correct(found) => :corrected(found)
    :follow_advice => {
      replayed = run(steps)
      if replayed.verdict(current.spares) is :just_right | :too_early(_) { return }
      :spares_set(shelf.Spares.of(replayed.advised) else return)
    }
  }

  if current.refusal(event) is not none { return }
  steps.push(Step { at, user_id: "ann", event, shelf: current.after(event) })
}

test "packs that a delivery doesn't replace are carried into the next wait" {
  moves: List<Move> = [
    :open, :order(1), :open, :receive(1), :find_bare, :order(3), :receive(3), :open,
  ]
  replayed = run(history_of(2, moves))
  expect replayed.advised == 3
  expect replayed.waits == [
    Wait { began: day(0), ended: day(3), packs: 2 },
    Wait { began: day(3), ended: day(6), packs: 3, ran_bare: true },
    Wait { began: day(7), packs: 1 },
  ]
}

test "using up the spares that were cut doesn't bring advice to keep more" {
  expect run(history_of(4, [
    :open, :order(1), :receive(1), :keep(1), :open, :open, :open, :open,
  ])).advised == 1
}

expect run([]) == Replay { counts: [], waits: [], advised: 0, has_evidence: false }

test "fewer spares are only advised once a delivery has ended a wait" {
  waiting = run(history_of(3, [:open, :open]))
  expect waiting.verdict(1) is :too_few
    and waiting.verdict(each(2, 3)) is :too_early(:nothing_replaced)
  replaced = run(history_of(3, [:open, :open, :order(2), :receive(2)]))
  expect replaced.verdict(2) is :just_right and replaced.verdict(3) is :too_many

  only_topped_up = run(history_of(2, [:keep(3), :order(1), :receive(1)]))
  expect only_topped_up.verdict(3) is :too_early(:nothing_replaced)
}

// ## Against a closet that's run with a card for each pack

type Place = on_shelf | on_list | on_order
type Chore = open | find_bare | order_one | receive_one

table card_move(chore: Chore) -> (Place, Place, Move) {
  :open        => (:on_shelf, :on_list, :open)
  :find_bare   => (:on_shelf, :on_list, :find_bare)
  :order_one   => (:on_list, :on_order, :order(1))
  :receive_one => (:on_order, :on_shelf, :receive(1))
}

test "the advice is the most cards that were ever off the shelf" (
  spares: Few,
  chores: List<Chore>,
) {
  var cards = List.filled(spares + 1, Place.on_shelf), moves = List<Move>(), most = 0
  for chore in chores {
    (source, target, move) = card_move(chore)
    ready = cards.count(card => card == source)
    if ready == 0 or (chore is :open and ready == 1) { continue }
    moved = if chore is :find_bare { ready } else { 1 }
    for _ in 0..moved {
      cards[cards.find(source) else panic("they were counted")] = target
    }

    moves.push(move)
    most = max(most, cards.count(card => card != :on_shelf))
  }

  steps = history_of(spares, moves)
  expect run(steps).advised == most
  expect (run(steps).waits.map(wait => wait.packs).max() else 0) == most
  expect (steps.last()?.shelf.to_order() else 0) == cards.count(card => card == :on_list)
}

test "the shelf and its advice agree with a box of cards, after moves of every kind" (
  spares: Few,
  moves: List<Move>,
) {
  for count in 0..=moves.size { expect_to_agree(spares, moves[..count]) }
}

test "they also agree after every short run of moves" {
  choices: List<Move> = [
    :open, :find_bare, :order(3), :cancel(1), :receive(1), :receive(3), :keep(1), :keep(4),
    :correct(0), :correct(2),
  ]
  for number in 0..choices.size.pow(5) {
    moves = List.filled_by(5, place => choices[number / choices.size.pow(place) % choices.size])
    expect_to_agree(2, moves)
  }
}

fn expect_to_agree(spares: Few, moves: [Move]) {
  var box = CardBox { spares }
  for move in moves {
    if box.allows(move) { box.make(move) }
  }

  steps = history_of(spares, moves)
  (current, replayed) = (steps.last()?.shelf else Shelf { spares }, run(steps))
  expect (current.stock(), current.unreplaced) == (box.stock(), box.unreplaced())
  expect (replayed.advised, replayed.verdict(current.spares)) == (box.most, box.verdict())
  expect replayed.waits.map(wait => wait.packs) == box.waits()
}

// ## With reports struck out

// `replace` orders what's listed and receives it all, a few packs at a time.
type Press = move(Move) | replace | strike(u8)

fn history_with_strikes(spares: Few, presses: [Press]) -> List<Step> {
  var steps = history_of(spares, [:keep(spares)])
  for press in presses {
    match press {
      :move(move) => make(edit steps, spares, move, day(steps.size))
      :replace => loop {
        current = steps[steps.size - 1].shelf
        if current.to_order() > 0 {
          add(edit steps, :ordered(min(4, current.to_order())))
        } else if current.on_order > 0 {
          add(edit steps, :received(min(4, current.on_order)))
        } else {
          break
        }
      }
      :strike(pick) => {
        reports = standing_reports(steps)
        if not reports.is_empty() {
          steps = with_strike(steps, reports[Int(pick) % reports.size])
        }
      }
    }
  }

  steps
}

fn standing_reports(steps: [Step]) -> List<Int> {
  List.filled_by(steps.size, it => it).filter(it => strikes.refusal(steps, it) is none)
}

fn with_strike(take steps: List<Step>, number: Int) -> List<Step> {
  add(edit steps, strikes.strike_of(steps, number))
  steps
}

test "with reports struck out, they agree with a box of cards" (
  spares: Few,
  presses: List<Press>,
  picks: (u8, u8, u8),
) {
  var steps = history_with_strikes(spares, presses)
  expect_to_agree_with_strikes(steps)
  for pick in [picks.0, picks.1, picks.2] {
    reports = standing_reports(steps)
    if reports.is_empty() { break }
    steps = with_strike(steps, reports[Int(pick) % reports.size])
    expect_to_agree_with_strikes(steps)
  }
}

test "they also agree with any one report struck out of any short run of moves" {
  set_time_limit(2m)
  choices: List<Move> = [
    :open, :find_bare, :order(3), :cancel(3), :receive(1), :keep(1), :keep(4), :correct(1),
  ]
  for run_number in 0..choices.size.pow(5) {
    moves = List.filled_by(5, place => choices[run_number / choices.size.pow(place) % choices.size])
    steps = history_of(2, [Move.keep(2)] + moves)
    for number in standing_reports(steps) {
      expect_to_agree_with_strikes(with_strike(steps, number))
    }
  }
}

// Drawn moves seldom lose packs unseen, run bare and then replace them all.
test "they also agree once a shelf has run bare after a correction" (
  spares: Few,
  found: Few,
  earlier: List<Press>,
  later: List<Press>,
) {
  unseen: List<Press> = [:replace, :move(:correct(found - 1)), :move(:find_bare), :replace]
  for count in 0..=later.size {
    expect_to_agree_with_strikes(history_with_strikes(spares, earlier + unseen + later[..count]))
  }
}

// One strike can change how many packs a Found none stands for, which the next has to allow for.
test "they also agree with a strike on top of any short run that has strikes of its own" {
  set_time_limit(2m)
  choices: List<Press> = [:move(:open), :move(:find_bare), :replace, :strike(0), :strike(1)]
  for run_number in 0..choices.size.pow(6) {
    presses =
      List.filled_by(6, place => choices[run_number / choices.size.pow(place) % choices.size])
    steps = history_with_strikes(2, presses)
    for number in standing_reports(steps) {
      expect_to_agree_with_strikes(with_strike(steps, number))
    }
  }
}

// These are the harms, and they use neither the rule nor the cards.
test "a strike never shrinks a later wait, nor any wait by more than the opening that it strikes" (
  spares: Few,
  moves: List<Move>,
  presses: List<Press>,
) {
  unstruck = presses.filter(press => press is not :strike(_))
  steps =
    history_with_strikes(spares, moves.map(move => Press.move(move)) + [Press.replace] + unstruck)
  for report in standing_reports(steps) {
    advised = run(with_strike(steps, report)).advised
    if steps[report].event is :reported(:opened, _) { expect advised >= run(steps).advised - 1 }
    settled =
      steps[report..].find_where(it => it.shelf.unreplaced + it.shelf.let_off == 0) else continue
    for step in steps[report + settled..] { expect advised >= step.shelf.unreplaced }
  }
}

fn log_of(steps: [Step]) -> List<Taken> {
  List.filled_by(steps.size, serial => match steps[serial].event {
    :struck(report, _) => Taken { serial, move: none, struck: report }
    :reported(:opened, _) => Taken { serial, move: :open }
    :reported(:found_bare, _) => Taken { serial, move: :find_bare }
    :ordered(packs) => Taken { serial, move: :order(packs) }
    :canceled(packs) => Taken { serial, move: :cancel(packs) }
    :received(packs) => Taken { serial, move: :receive(packs) }
    :spares_set(count) => Taken { serial, move: :follow_advice, advised: count }
    :corrected(found) => Taken { serial, move: :correct(found) }
  })
}

fn expect_to_agree_with_strikes(steps: [Step]) {
  box = card_box.box_after(steps[0].shelf.spares, log_of(steps))
  (saved, replayed) = (steps[steps.size - 1].shelf, run(steps))
  expect replayed.counts == box.counts
  expect (saved.stock(), saved.unreplaced, saved.let_off)
    == (box.stock(), box.unreplaced(), box.set_aside.size)
  expect (replayed.advised, replayed.verdict(saved.spares)) == (box.most, box.verdict())
  expect replayed.waits.map(wait => wait.packs) == box.waits()
}
