// How many opened packs were waiting at each step of a history. A replay alone would count too few,
// since it uses up the packs that were bought for a struck report before anyone knew of them.
import ./shelf { Shelf }
import ./state { Step }
import ./strikes { is_struck, shelf_at }

// The step's count, which the history, waits and advice all go by.
pub spec fn count_at(steps: [Step], to_strike: Int?, number: Int) -> Int {
  require 0 <= number < steps.size

  max(shelf_at(steps, to_strike, number).unreplaced, unstruck_at(steps, to_strike, number))
}

pub spec fn is_most_ever(steps: [Step], to_strike: Int?, packs: Int) -> Bool {
  (every number in 0..steps.size { count_at(steps, to_strike, number) <= packs })
    and (packs == 0 or any number in 0..steps.size { count_at(steps, to_strike, number) == packs })
}

// How many of the packs that were counted as waiting at this step came from reports that stand.
pub spec fn unstruck_at(steps: [Step], to_strike: Int?, number: Int) -> Int {
  require 0 <= number < steps.size

  counted = steps[number].shelf.unreplaced
  counted - struck_among(steps, to_strike, steps[..number + 1], number, counted)
}

// The oldest packs are replaced first, so those waiting were the latest reported. This says how
// many of the latest `packs`, up to step `number` of the history as it was `then`, have since been
// struck.
spec fn struck_among(steps: [Step], to_strike: Int?, then: [Step], number: Int, packs: Int) -> Int {
  require 0 <= number < then.size and packs >= 0
  claim 0 <= result <= packs

  if number == 0 { return 0 }
  own = min(packs, packs_reported(then, number))
  earlier = struck_among(steps, to_strike, then, number - 1, packs - own)
  if is_struck(steps, to_strike, number) { earlier + own } else { earlier }
}

// A report stands for the packs that it took off the shelf. For a "Found none", that depends on
// what had been struck by then, and on which release saved it.
spec fn packs_reported(then: [Step], number: Int) -> Int {
  require 1 <= number < then.size

  if then[number].event is not :reported(_, _) { return 0 }
  max(0, shelf_at(then, none, number).short_by - shelf_at(then, none, number - 1).short_by)
}

// Tallies are only brought up to date when packs are waiting, and only from a struck report on.
pub fn unstruck_counts(steps: [Step], to_strike: Int?) -> List<Int> {
  claim result.size == steps.size
    and every number in 0..steps.size { result[number] == unstruck_at(steps, to_strike, number) }

  struck_now = strikes.struck_flags(steps, to_strike)
  var struck_then = List.filled(steps.size, false), tallies = List<Tally>(), counts = List<Int>()
  for number, step in steps {
    invariant counts.size == number
      and every at in 0..number { counts[at] == unstruck_at(steps, to_strike, at) }
    invariant struck_then.size == steps.size
      and every at in 0..steps.size { struck_then[at] == is_struck(steps[..number], none, at) }
    invariant are_right(tallies, steps[..number], struck_now)

    // A strike can change how many packs each later report stands for.
    if step.event is :struck(report, _) {
      struck_then[report] = true
      tallies.truncate(report)
    }

    then = steps[..number + 1]
    prove every at in 0..tallies.size {
      shelf_at(then, none, at) == shelf_at(steps[..number], none, at)
    } by {
      strikes.a_shelf_depends_on_no_later_step(then, steps[..number], at)
    }

    var packs = step.shelf.unreplaced
    if packs > 0 {
      catch_up(edit tallies, then, struck_then, struck_now)

      // Only some of the first step's packs may be among those that are waiting.
      replaced = max(0, tallies[number].packs - packs)
      first = tallies.partition_point(tally => tally.packs < replaced)
      from_first = tallies[first].packs - replaced
      proof tallies_add_up(steps, to_strike, then, tallies, struck_now, first, number, packs)
      prove struck_among(steps, to_strike, then, first, from_first)
        == if struck_now[first] { from_first } else { 0 }
      packs -= tallies[number].struck_packs - tallies[first].struck_packs
      if struck_now[first] { packs -= from_first }
    }

    prove packs == unstruck_at(steps, to_strike, number)
    counts.push(packs)
  }

  counts
}

// One step as the app had it at some later time: its shelf, the packs that had been reported up to
// it, and how many of those are struck now.
data Tally { shelf: Shelf, is_replayed: Bool = false, packs: Size = 0, struck_packs: Size = 0 }

spec fn are_right(tallies: [Tally], then: [Step], struck_now: [Bool]) -> Bool {
  tallies.size <= then.size <= struck_now.size and every number, tally in tallies {
    tally.shelf == shelf_at(then, none, number)
      and tally.is_replayed == (any earlier in 1..=number { is_struck(then, none, earlier) })
      and if number == 0 {
        tally.packs == 0 and tally.struck_packs == 0
      } else {
        (previous, packs) = (tallies[number - 1], packs_reported(then, number))
        tally.packs == previous.packs + packs
          and tally.struck_packs
            == previous.struck_packs + if struck_now[number] { packs } else { 0 }
      }
  }
}

// Adds a tally for each step of `then` that has none.
fn catch_up(edit tallies: List<Tally>, then: [Step], struck_then: [Bool], struck_now: [Bool]) {
  proved require are_right(tallies, then, struck_now) and then.size > 0
  proved require every number in 0..then.size {
    struck_then.get(number) == is_struck(then, none, number)
  }

  claim are_right(tallies, then, struck_now) and tallies.size == then.size

  if tallies.is_empty() { tallies.push(Tally { shelf: then[0].shelf }) }
  for number in tallies.size..then.size {
    invariant are_right(tallies, then, struck_now) and tallies.size == number

    (previous, step) = (tallies[number - 1], then[number])
    was_struck = struck_then[number]
    is_replayed = previous.is_replayed or was_struck
    left = if is_replayed {
      strikes.next_shelf(previous.shelf, step.event, was_struck)
    } else {
      step.shelf
    }

    is_report = step.event is :reported(_, _)
    packs: Size = if is_report { left.short_by - previous.shelf.short_by } else { 0 }
    tallies.push(Tally {
      shelf: left,
      is_replayed,
      packs: previous.packs + packs,
      struck_packs: previous.struck_packs + if struck_now[number] { packs } else { 0 },
    })
  }
}

// The steps after `first` can be taken all at once, by subtracting its tally from the later one.
proof fn tallies_add_up(
  steps: [Step],
  to_strike: Int?,
  then: [Step],
  tallies: [Tally],
  struck_now: [Bool],
  first: Int,
  number: Int,
  packs: Int,
) {
  require are_right(tallies, then, struck_now) and 0 <= first <= number < tallies.size
  require every at in 0..tallies.size { struck_now[at] == is_struck(steps, to_strike, at) }

  spec later = tallies[number].packs - tallies[first].packs
  claim later >= 0
  claim if packs >= later {
    struck_among(steps, to_strike, then, number, packs)
      == tallies[number].struck_packs
        - tallies[first].struck_packs
        + struck_among(steps, to_strike, then, first, packs - later)
  }

  if first < number {
    tallies_add_up(
      steps,
      to_strike,
      then,
      tallies,
      struck_now,
      first,
      number - 1,
      packs - packs_reported(then, number),
    )
  }
}

// ## What users rely on

// A new step only changes the counts before it if it's a strike, and then just as its question
// said.
pub proof fn only_a_strike_changes_past_counts(steps: [Step], next: Step, number: Int) {
  require 0 <= number < steps.size

  claim count_at(steps + [next], none, number)
    == count_at(steps, next.event.struck_number(), number)

  strikes.only_a_strike_changes_the_past(steps, next, number)
  prove (steps + [next])[..number + 1] == steps[..number + 1]
  same_strikes_same_packs(steps, next, steps[..number + 1], number, steps[number].shelf.unreplaced)
}

proof fn same_strikes_same_packs(steps: [Step], next: Step, then: [Step], number: Int, packs: Int) {
  require 0 <= number < then.size and packs >= 0

  claim struck_among(steps + [next], none, then, number, packs)
    == struck_among(steps, next.event.struck_number(), then, number, packs)

  if number > 0 {
    same_strikes_same_packs(
      steps,
      next,
      then,
      number - 1,
      packs - min(packs, packs_reported(then, number)),
    )
  }
}

// Before the first struck report, and so all through a history with none, the saved counts stand.
pub proof fn counts_stand_until_a_struck_report(steps: [Step], to_strike: Int?, number: Int) {
  require 0 <= number < steps.size
    and every earlier in 1..=number { not is_struck(steps, to_strike, earlier) }

  claim count_at(steps, to_strike, number) == steps[number].shelf.unreplaced
}

// The latest count is the shelf's own, so the extra packs that a strike finds do get used up.
pub proof fn the_latest_count_is_the_shelfs(steps: [Step]) {
  require strikes.is_sound(steps)

  claim count_at(steps, none, steps.size - 1) == steps[steps.size - 1].shelf.unreplaced
}
