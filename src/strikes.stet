// A supply's history as it would be, had its struck reports never been made. Saved steps are never
// edited, so those from before a strike still count its report. Read their shelves through this.
import ./shelf { Event, Shelf }
import ./state { Step }

// `also` is the number of a report that's about to be struck, if there is one.
pub spec fn is_struck(steps: [Step], also: Int?, number: Int) -> Bool {
  also == number or any step in steps { step.event.struck_number() == number }
}

// The shelf after this step. Up to the first struck report that's the saved one, which an earlier
// release may have counted by other rules.
pub spec fn shelf_at(steps: [Step], also: Int?, number: Int) -> Shelf {
  if number <= 0 or every earlier in 1..=number { not is_struck(steps, also, earlier) } {
    return steps[number].shelf
  }

  previous = shelf_at(steps, also, number - 1)
  if is_struck(steps, also, number) or steps[number].event is :struck(_, _) { return previous }
  previous.replayed(steps[number].event)
}

// The same steps, with those shelves. Struck reports and strikes stay in, and change nothing.
pub fn standing(take steps: List<Step>, also: Int? = none) -> List<Step> {
  claim result.size == (old steps).size and every number, step in old steps {
    result[number] == Step { ..step, shelf: shelf_at(old steps, also, number) }
  }

  var struck = Set.of(steps.filter_map(step => step.event.struck_number()))
  if also is some(number) { struck.add(number) }
  var is_replaying = false
  for number in 1..steps.size {
    if struck.has(number) { is_replaying = true }
    if not is_replaying { continue }
    (previous, event) = (steps[number - 1].shelf, steps[number].event)
    is_skipped = struck.has(number) or event is :struck(_, _)
    steps[number].shelf = if is_skipped { previous } else { previous.replayed(event) }
  }

  steps
}

// Returns why this step can't be struck out, or none if it can.
pub fn refusal(steps: [Step], number: Int) -> Literal? {
  claim (result is none)
    == (steps.get(number)?.event is some(:reported(_, _)) and not is_struck(steps, none, number))

  if steps.get(number)?.event is not some(:reported(_, _)) {
    return "Only a report can be struck out."
  }

  if steps.any(step => step.event.struck_number() == number) {
    return "That report is already struck out."
  }

  none
}

// The event that strikes out this report.
pub fn strike_of(steps: [Step], number: Int) -> Event {
  :struck(number, standing(steps, also: number)[steps.size - 1].shelf.recount())
}
