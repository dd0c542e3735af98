import ./diary { add, add_reports, keeping }
import ./waiting

fn counts(steps: [Step]) -> List<Int> { steps.map(step => step.shelf.unreplaced) }

test "each strike leaves out one more report, in whichever order they're made" {
  var steps = keeping(5)
  add_reports(edit steps, :opened, times: 3)
  for number in each([1, 3], [3, 1]) { add(edit steps, strike_of(steps, number)) }
  expect counts(steps) == [0, 1, 2, 3, 2, 1]
  expect counts(standing(steps)) == [0, 0, 1, 1, 1, 1]
  expect List.filled_by(8, it => it - 1).filter(number => refusal(steps, number) is none) == [2]
}

test "a later Found none still says that the shelf was bare" {
  var steps = keeping(3)
  add_reports(edit steps, :opened)
  add_reports(edit steps, :found_bare)
  add(edit steps, strike_of(steps, 1))
  expect steps[3].shelf.stock() == steps[2].shelf.stock()
    and counts(standing(steps)) == [0, 0, 4, 4]
}

test "counts that an earlier release saved are kept, up to the first struck report" {
  var steps = keeping(6)
  add_reports(edit steps, :opened, times: 3)
  add(edit steps, :spares_set(5))

  // Today it would keep all 3.
  steps[4].shelf = Shelf { ..steps[4].shelf, unreplaced: 2, let_off: 1 }
  add_reports(edit steps, :opened, times: 2)
  expect standing(steps) == steps
  expect counts(standing(steps, also: 5)) == [0, 1, 2, 3, 2, 2, 3]
  expect counts(standing(steps, also: 3)) == [0, 1, 2, 2, 2, 3, 4]
}

test "a Found none stands for the packs that an earlier release gave it" {
  var steps = keeping(1)
  add_reports(edit steps, :opened, times: 3)
  add_reports(edit steps, :found_bare)

  // Today it would add the pack in use.
  steps[4].shelf = Shelf { ..steps[4].shelf, short_by: 3, unreplaced: 3 }
  add(edit steps, :ordered(3))
  add(edit steps, :received(2))
  expect waiting.unstruck_counts(steps, 3) == [0, 1, 2, 2, 2, 2, 0]
  expect waiting.unstruck_counts(steps, 4) == [0, 1, 2, 3, 3, 3, 1]
}

test "a Found none that took in a struck opening's pack takes it out again when it's struck" {
  var steps = keeping(3)
  add_reports(edit steps, :opened)
  add(edit steps, :ordered(1))
  add(edit steps, :received(1))
  add_reports(edit steps, :opened)
  add_reports(edit steps, :found_bare)
  add(edit steps, strike_of(steps, 4))
  expect waiting.unstruck_counts(steps, none) == [0, 1, 1, 0, 0, 3, 4]
  expect waiting.unstruck_counts(steps, 5) == [0, 1, 1, 0, 0, 0, 0]
}
