// How many opened packs were waiting at each step of a history. A replay alone would count too few,
// since it uses up the packs that were bought for a struck report before anyone knew they were
// extra.
import ./shelf { Shelf }
import ./state { Step }
import ./strikes { is_struck, shelf_at }

// The step's count, which the history, waits and advice all go by. `also` is the number of a report
// that's about to be struck, if there is one.
pub spec fn count_at(steps: [Step], also: Int?, number: Int) -> Int {
  require 0 <= number < steps.size

  max(shelf_at(steps, also, number).unreplaced, unstruck_at(steps, also, number))
}

// How many of the packs that were counted as waiting at this step came from reports that stand.
pub spec fn unstruck_at(steps: [Step], also: Int?, number: Int) -> Int {
  require 0 <= number < steps.size

  counted = steps[number].shelf.unreplaced
  counted - struck_among(steps, also, steps[..number + 1], number, counted)
}

// The oldest packs are replaced first, so those waiting were the latest reported. This says how
// many of the latest `packs`, up to step `number` of the history as it was `then`, have since been
// struck.
spec fn struck_among(steps: [Step], also: Int?, then: [Step], number: Int, packs: Int) -> Int {
  require 0 <= number < then.size and packs >= 0
  claim 0 <= result <= packs

  if number == 0 { return 0 }
  own = min(packs, packs_reported(then, number))
  earlier = struck_among(steps, also, then, number - 1, packs - own)
  if is_struck(steps, also, number) { earlier + own } else { earlier }
}

// A report stands for the packs that it took off the shelf. For a "Found none", that depends on
// what had been struck by then, and on which release saved it.
spec fn packs_reported(then: [Step], number: Int) -> Int {
  require 1 <= number < then.size

  if then[number].event is not :reported(_, _) { return 0 }
  max(0, shelf_at(then, none, number).short_by - shelf_at(then, none, number - 1).short_by)
}

pub fn unstruck_counts(steps: [Step], also: Int?) -> List<Int> {
  claim result.size == steps.size
    and every number in 0..steps.size { result[number] == unstruck_at(steps, also, number) }

  struck_now = strikes.struck_flags(steps, also)
  var struck_then = List.filled(steps.size, false), tallies = List<Tally>(), counts = List<Int>()
  for number, step in steps {
    // A strike can change how many packs each later report stands for.
    if step.event is :struck(report, _) {
      struck_then[report] = true
      tallies.truncate(report)
    }

    var packs = step.shelf.unreplaced
    if packs > 0 {
      catch_up(edit tallies, steps[..number + 1], struck_then, struck_now)
      packs -= struck_among_latest(tallies, struck_now, packs)
    }

    counts.push(packs)
  }

  counts
}

// One step as the app had it at some later time: its shelf, the packs that had been reported up to
// it, and how many of those are struck now.
data Tally { shelf: Shelf, is_replayed: Bool = false, packs: Int = 0, struck_packs: Int = 0 }

// Adds a tally for each step of `then` that has none.
fn catch_up(edit tallies: List<Tally>, then: [Step], struck_then: [Bool], struck_now: [Bool]) {
  if tallies.is_empty() { tallies.push(Tally { shelf: then[0].shelf }) }
  for number in tallies.size..then.size {
    (previous, step) = (tallies[number - 1], then[number])
    was_struck = struck_then[number]
    is_replayed = previous.is_replayed or was_struck
    left = if is_replayed {
      strikes.replayed(previous.shelf, step.event, was_struck)
    } else {
      step.shelf
    }

    is_report = step.event is :reported(_, _)
    packs: Size = if is_report { left.short_by - previous.shelf.short_by } else { 0 }
    tallies.push(Tally {
      shelf: left,
      is_replayed,
      packs: previous.packs + packs,
      struck_packs: previous.struck_packs + if struck_now[number] { packs } else { 0 },
    })
  }
}

fn struck_among_latest(tallies: [Tally], struck_now: [Bool], packs: Int) -> Int {
  latest = tallies[tallies.size - 1]
  older = max(0, latest.packs - packs)

  // Only some of this step's packs may be among them.
  first = tallies.partition_point(tally => tally.packs < older)
  from_first = if struck_now[first] { tallies[first].packs - older } else { 0 }
  from_first + latest.struck_packs - tallies[first].struck_packs
}
