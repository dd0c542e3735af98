// Writes a supply's history as plain steps, one a day, for tests that need no server.
import ./shelf { Event, Report, Shelf }
import ./state { Step }

pub fn day(number: Int) -> Moment { Moment.epoch() + 24h * number }

// The history of a supply that has just been added.
pub fn keeping(spares: Int) -> List<Step> {
  [Step { at: day(0), user_id: "bea", event: :spares_set(spares), shelf: Shelf { spares } }]
}

pub fn add(edit steps: List<Step>, event: Event) {
  left = steps[steps.size - 1].shelf.after(event)
  steps.push(Step { at: day(steps.size), user_id: "bea", event, shelf: left })
}

pub fn add_reports(edit steps: List<Step>, report: Report, times: Int = 1) {
  for _ in 0..times {
    add(edit steps, :reported(report, steps[steps.size - 1].shelf.view))
  }
}
