// A supply's history as it would be, had its struck reports never been made. Saved steps are never
// edited, so those from before a strike still count its report. Read their shelves through this,
// and their counts of waiting packs through waiting.stet.
import ./shelf { Event, Shelf }
import ./state { Step }

// Here and in waiting.stet and replay.stet, `to_strike` asks what a strike would do. It's the
// number of a report to leave out as if it were struck, or none for the history as it is.
pub spec fn is_struck(steps: [Step], to_strike: Int?, number: Int) -> Bool {
  to_strike == number or any step in steps { step.event.struck_number() == number }
}

// The shelf after this step. Up to the first struck report that's the saved one, which an earlier
// release may have counted by other rules.
pub spec fn shelf_at(steps: [Step], to_strike: Int?, number: Int) -> Shelf {
  require 0 <= number < steps.size

  if number == 0 or every earlier in 1..=number { not is_struck(steps, to_strike, earlier) } {
    return steps[number].shelf
  }

  previous = shelf_at(steps, to_strike, number - 1)
  if is_struck(steps, to_strike, number) or steps[number].event is :struck(_, _) { return previous }

  // No sound history gets here: see `every_later_step_stands`.
  if previous.refusal(steps[number].event) is some(:not_on_order) { return previous }
  previous.replayed(steps[number].event)
}

// The same steps, with those shelves. Struck reports and strikes stay in, and change nothing.
pub fn standing(take steps: List<Step>, to_strike: Int? = none) -> List<Step> {
  claim result.size == (old steps).size and every number, step in old steps {
    result[number] == Step { ..step, shelf: shelf_at(old steps, to_strike, number) }
  }

  struck = struck_flags(steps, to_strike)
  var is_replaying = false
  for number in 1..steps.size {
    invariant is_replaying == any earlier in 1..number { is_struck(old steps, to_strike, earlier) }
    invariant steps.size == (old steps).size and every at, step in old steps {
      steps[at]
        == if at < number {
          Step { ..step, shelf: shelf_at(old steps, to_strike, at) }
        } else {
          step
        }
    }

    if struck[number] { is_replaying = true }
    if not is_replaying { continue }
    steps[number].shelf = next_shelf(steps[number - 1].shelf, steps[number].event, struck[number])
  }

  steps
}

// Says of each step whether it's a struck report.
pub fn struck_flags(steps: [Step], to_strike: Int?) -> List<Bool> {
  claim result.size == steps.size
    and every number in 0..steps.size { result[number] == is_struck(steps, to_strike, number) }

  var struck = List.filled(steps.size, false)
  for step in steps {
    if step.event is :struck(number, _) { struck[number] = true }
  }

  if to_strike is some(number) { struck[number] = true }
  struck
}

// One step of a replay. A strike has done its work by leaving its report out.
pub fn next_shelf(previous: Shelf, event: Event, is_left_out: Bool) -> Shelf {
  if is_left_out or event is :struck(_, _) { previous } else { previous.replayed(event) }
}

spec fn is_report(steps: [Step], number: Int) -> Bool {
  0 <= number < steps.size and steps[number].event is :reported(_, _)
}

pub spec fn can_be_struck(steps: [Step], number: Int) -> Bool {
  is_report(steps, number) and not is_struck(steps, none, number)
}

// Returns why this step can't be struck out, or none if it can.
pub fn refusal(steps: [Step], number: Int) -> Literal? {
  claim (result is none) == can_be_struck(steps, number)

  if steps.get(number)?.event is not some(:reported(_, _)) {
    return "Only a report can be struck out."
  }

  if steps.any(step => step.event.struck_number() == number) {
    return "That report is already struck out."
  }

  none
}

// The event that strikes out this report.
pub fn strike_of(steps: [Step], number: Int) -> Event {
  :struck(number, standing(steps, to_strike: number)[steps.size - 1].shelf.recount())
}

// ## What users rely on

// Whether the step's order and spares are what its event makes of those before it.
spec fn keeps_the_books(previous: Shelf, step: Step) -> Bool {
  (step.shelf.spares, step.shelf.on_order) == match step.event {
    :ordered(packs) => (previous.spares, previous.on_order + packs)
    :canceled(packs) | :received(packs) => (previous.spares, previous.on_order - packs)
    :spares_set(spares) => (spares, previous.on_order)
    else => (previous.spares, previous.on_order)
  }
}

spec fn has_right_books(steps: [Step]) -> Bool {
  every number in 1..steps.size { keeps_the_books(steps[number - 1].shelf, steps[number]) }
}

spec fn leaves_out_only_reports(steps: [Step], to_strike: Int?) -> Bool {
  (if to_strike is some(number) { is_report(steps, number) }) and every step in steps {
    if step.event is :struck(number, _) { is_report(steps, number) }
  }
}

// As in every other proof, a count that passes 64 bits is left out.
pub spec fn never_overflows(steps: [Step], to_strike: Int?) -> Bool {
  every number in 1..steps.size {
    (previous, event) = (shelf_at(steps, to_strike, number - 1), steps[number].event)
    previous.refusal(event) is some(:not_on_order) or previous.replayed(event) returns _
  }
}

// Whichever reports are left out, every order, delivery and change of spares has its full effect.
pub proof fn every_later_step_stands(steps: [Step], to_strike: Int?, number: Int) {
  require has_right_books(steps) and leaves_out_only_reports(steps, to_strike)
  require never_overflows(steps, to_strike) and 0 <= number < steps.size

  spec left = shelf_at(steps, to_strike, number)
  claim left.spares == steps[number].shelf.spares and left.on_order == steps[number].shelf.on_order

  if number > 0 { every_later_step_stands(steps, to_strike, number - 1) }
}

// A new step only changes the past if it's a strike, and then just as its question said.
pub proof fn only_a_strike_changes_the_past(steps: [Step], next: Step, number: Int) {
  require 0 <= number < steps.size

  claim shelf_at(steps + [next], none, number)
    == shelf_at(steps, next.event.struck_number(), number)

  if number > 0 { only_a_strike_changes_the_past(steps, next, number - 1) }
}

// A step's shelf depends only on the steps up to it, and on which of those are struck.
pub proof fn a_shelf_depends_on_no_later_step(steps: [Step], others: [Step], number: Int) {
  require 0 <= number < min(steps.size, others.size) and every earlier in 0..=number {
    steps[earlier] == others[earlier]
      and is_struck(steps, none, earlier) == is_struck(others, none, earlier)
  }

  claim shelf_at(steps, none, number) == shelf_at(others, none, number)

  if number > 0 { a_shelf_depends_on_no_later_step(steps, others, number - 1) }
}

// Tiles and the list read the latest saved shelf. This says that it's the one that a replay gives.
pub spec fn is_sound(steps: [Step]) -> Bool {
  last = steps.size - 1
  last >= 0
    and has_right_books(steps)
    and leaves_out_only_reports(steps, none)
    and steps[last].shelf.recount() == shelf_at(steps, none, last).recount()
}

pub proof fn a_history_with_no_strike_is_sound(steps: [Step]) {
  require steps.size > 0 and has_right_books(steps)
  require every step in steps { step.event is not :struck(_, _) }

  claim is_sound(steps)
}

// The conditions are those that `State.rules` puts on a new step.
pub proof fn each_step_keeps_it_sound(steps: [Step], next: Step) {
  require is_sound(steps) and next.follows(steps[steps.size - 1])
  require never_overflows(steps + [next], none)
  require if next.event is :struck(number, left) {
    can_be_struck(steps, number) and left == shelf_at(steps, number, steps.size - 1).recount()
  }

  claim is_sound(steps + [next])

  every_later_step_stands(steps + [next], none, steps.size - 1)
  only_a_strike_changes_the_past(steps, next, steps.size - 1)
}
