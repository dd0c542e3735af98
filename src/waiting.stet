// How many opened packs were waiting at each step of a history. A replay alone would count too few,
// since it uses up the packs that were bought for a struck report before anyone knew they were extra.
import ./state { Step }
import ./strikes { is_struck, shelf_at }

// The step's count, which the history, waits and advice all go by. `also` is the number of a report
// that's about to be struck, if there is one.
pub spec fn count_at(steps: [Step], also: Int?, number: Int) -> Int {
  require 0 <= number < steps.size

  max(shelf_at(steps, also, number).unreplaced, unstruck_at(steps, also, number))
}

// How many of the packs that were counted as waiting at this step came from reports that stand.
pub spec fn unstruck_at(steps: [Step], also: Int?, number: Int) -> Int {
  require 0 <= number < steps.size

  counted = steps[number].shelf.unreplaced
  counted - struck_among(steps, also, steps[..number + 1], number, counted)
}

// The oldest packs are replaced first, so those waiting were the latest reported. This says how many
// of the latest `packs`, up to step `number` of the history as it was `then`, have since been struck.
spec fn struck_among(steps: [Step], also: Int?, then: [Step], number: Int, packs: Int) -> Int {
  require 0 <= number < then.size and packs >= 0
  claim 0 <= result <= packs

  if number == 0 { return 0 }
  own = min(packs, packs_reported(then, number))
  earlier = struck_among(steps, also, then, number - 1, packs - own)
  if is_struck(steps, also, number) { earlier + own } else { earlier }
}

// A report stands for the packs that it took off the shelf. For a "Found none", that depends on what
// had been struck by then, and on which release saved it.
spec fn packs_reported(then: [Step], number: Int) -> Int {
  require 1 <= number < then.size

  if then[number].event is not :reported(_, _) { return 0 }
  max(0, shelf_at(then, none, number).short_by - shelf_at(then, none, number - 1).short_by)
}
