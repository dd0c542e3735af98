// Replays a supply's history, to see how many spares would have seen it through every wait.
import ./state { Step }
import ./strikes
import ./waiting { count_at }

// A time in which opened packs were waiting to be replaced. It ends when any of them are, and the
// rest begin the next one. `packs` is how many were waiting by its end.
pub data Wait { began: Moment, ended: Moment? = none, packs: Int = 0, ran_bare: Bool = false }

// `counts` says how many packs were waiting at each step, and `waits` has the oldest first.
// `has_evidence` says that a delivery has ended one of them. `bare_with` is the most spares that it
// kept at any "Found none" that stands, if there is one.
pub data Replay {
  counts: List<Int>,
  waits: List<Wait>,
  advised: Int,
  has_evidence: Bool,
  bare_with: Int? = none,
}

// Whether the step is a delivery that replaced an opened pack.
spec fn is_replacement(steps: [Step], counts: [Int], number: Int) -> Bool {
  steps[number].event is :received(_) and counts[number] < counts[number - 1]
}

// Give it the steps as they were saved. It leaves out report `to_strike` as if that were struck.
pub fn run(take steps: List<Step>, to_strike: Int? = none) -> Replay {
  claim result.counts.size == (old steps).size and every number in 0..(old steps).size {
    result.counts[number] == count_at(old steps, to_strike, number)
  }

  // The advised number of spares equals the most packs ever opened and not yet replaced at one
  // time.
  claim every count in result.counts { count <= result.advised }
  claim result.advised == 0 or result.counts.has(result.advised)

  // No strike takes it below the packs from other reports that were really counted as waiting.
  claim every number in 0..(old steps).size {
    result.advised >= waiting.unstruck_at(old steps, to_strike, number)
  }

  claim result.has_evidence
    == any at in 1..(old steps).size { is_replacement(old steps, result.counts, at) }

  claim is_most_kept_when_bare(old steps, to_strike, result.bare_with)

  bare_with = most_kept_when_bare(steps, to_strike)
  unstruck = waiting.unstruck_counts(steps, to_strike)
  var counts = List<Int>(), waits = List<Wait>(), advised = 0, has_evidence = false
  var current: Wait? = none
  for done, step in strikes.standing(steps, to_strike) {
    invariant (current?.packs else 0) == if done == 0 { 0 } else { counts[done - 1] }

    packs = max(step.shelf.unreplaced, unstruck[done])
    counts.push(packs)
    advised = max(advised, packs)
    if current is some(wait) and packs < wait.packs {
      waits.push(Wait { ..wait, ended: step.at })
      current = none
      if step.event is :received(_) { has_evidence = true }
    }

    if packs > 0 {
      so_far = current else Wait { began: step.at }
      current = Wait { ..so_far, packs, ran_bare: so_far.ran_bare or step.shelf.is_bare }
    }
  }

  if current is some(wait) { waits.push(wait) }
  Replay { counts, waits, advised, has_evidence, bare_with }
}

// Whether a report that isn't struck found the shelf bare while it kept at least this many.
pub spec fn has_run_bare_with(steps: [Step], to_strike: Int?, spares: Int) -> Bool {
  any number, step in steps {
    step.event is :reported(:found_bare, _)
      and not strikes.is_struck(steps, to_strike, number)
      and step.shelf.spares >= spares
  }
}

pub spec fn is_most_kept_when_bare(steps: [Step], to_strike: Int?, most: Int?) -> Bool {
  spares = most else return not has_run_bare_with(steps, to_strike, 1)
  has_run_bare_with(steps, to_strike, spares)
    and not has_run_bare_with(steps, to_strike, spares + 1)
}

fn most_kept_when_bare(steps: [Step], to_strike: Int?) -> Int? {
  claim is_most_kept_when_bare(steps, to_strike, result)

  struck = strikes.struck_flags(steps, to_strike)
  var most: Int? = none
  for number, step in steps {
    invariant if most is some(spares) { has_run_bare_with(steps, to_strike, spares) }
    invariant every at in 0..number {
      if steps[at].event is :reported(:found_bare, _) and not struck[at] {
        steps[at].shelf.spares <= (most else 0)
      }
    }

    if step.event is :reported(:found_bare, _) and not struck[number] {
      most = max(most else 0, step.shelf.spares)
    }
  }

  most
}

pub type Verdict = too_few | too_many | just_right | too_early(Doubt)

// Why a low count may not be enough to go by.
pub type Doubt =
  // Until a whole wait has been seen, it may only mean that the supply is new.
  | nothing_replaced
  // The cut would be to no more than it once ran bare with. That can happen with a low count, since
  // packs that a correction finds missing aren't counted.
  | found_bare(most_kept: Int)

pub fn Replay.verdict(self, spares: Int) -> Verdict {
  if @advised > spares { return :too_few }
  if not @has_evidence { return :too_early(:nothing_replaced) }
  if @advised == spares { return :just_right }
  if @bare_with is some(kept) and kept >= @advised { return :too_early(:found_bare(kept)) }
  :too_many
}
