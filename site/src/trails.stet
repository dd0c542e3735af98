// What one button has decided on while its screen has been showing, and how much of that the person
// can be taken to know.
import ../../src/history { Mark }

// What a button decides on.
pub trait Choice {
  supply_ids(self) -> List<Text> uses nothing

  // Whether someone who knows this has nothing to learn from a later one that differs.
  covers(self, later: Self) -> Bool uses nothing
}

// How a supply's latest step changed between two drawings of a screen.
pub data Move { supply_id: Text, was: Mark, now: Mark }

// Each is a supply's id and one of its steps.
pub data OwnSteps { made: Set<(Text, Mark)> = Set(), undone: Set<(Text, Mark)> = Set() }

// Whether one of these saves is all that happened.
fn OwnSteps.explain(self, move: Move) -> Bool {
  Move { supply_id, was, now } = move
  (now.number - 1 == was.number and @made.has((supply_id, now)))
    or (now.number == was.number - 1 and @undone.has((supply_id, was)))
}

// `value` is none while the button isn't drawn. `moves` are the changes that led to it.
pub data Sighting<T> { value: T?, since: MonotonicTime, moves: List<Move> = [] }

// The person is sure to have had the first sighting, and the last is what's drawn now.
pub data Trail<T> { sightings: List<Sighting<T>> } where sightings.size > 0

pub fn Trail.latest<T: Copy>(self) -> Sighting<T> { @sightings[@sightings.size - 1] }

// A step that's undone leaves no trace here, as in a history.
pub fn Trail.add<T: Copy + Equal>(edit self, take next: Sighting<T>) {
  is_undo = @sightings.size > 1
    and @sightings[@sightings.size - 2].value == next.value
    and reverses(next.moves, @latest().moves)
  if is_undo { _ = @sightings.pop() } else { @sightings.push(next) }
}

fn reverses(moves: [Move], earlier: [Move]) -> Bool {
  not moves.is_empty()
    and moves.size == earlier.size
    and moves.all(it => earlier.has(Move { supply_id: it.supply_id, was: it.now, now: it.was }))
}

// Takes whatever was drawn by then as known.
pub fn Trail.catch_up_to<T: Copy>(edit self, time: MonotonicTime) {
  last = @sightings.find_last_where(it => it.since <= time) else return
  @sightings.remove_range(0, last)
}

// Returns what the person last knew the button to be for, or none if they know what's drawn now.
pub fn Trail.outdated<T: Choice + Copy + Equal>(self, own: OwnSteps) -> T? {
  // What's given in place of the drawn value is never that value, and was once drawn itself.
  claim if result is some(value) {
    @latest().value != value and any sighting in @sightings { sighting.value == value }
  }

  // If others alone have changed it, and each change is news, they only know what they first saw.
  spec first = @sightings[0].value
  spec is_all_news = first is some(seen) and every sighting in @sightings {
    not sighting.moves.any(move => own.explain(move))
      and if sighting.value is some(now) { not seen.covers(now) }
  }

  claim if is_all_news {
    result == if @latest().value == first { none } else { first }
  }

  var known: T? = none, is_up_to_date = true
  for done, sighting in @sightings {
    invariant if is_all_news and done > 0 {
      known == first and is_up_to_date == (@sightings[done - 1].value == first)
    }

    is_own_doing = not sighting.moves.is_empty() and sighting.moves.all(move => own.explain(move))
    is_up_to_date = match (known, sighting.value) {
      (none, _) => true  // Nobody can mistake a new button for one that they never saw.
      (some(_), none) => is_own_doing
      (some(was), some(now)) => was == now or was.covers(now) or (is_up_to_date and is_own_doing)
    }

    if is_up_to_date { known = sighting.value }
  }

  if is_up_to_date { none } else { known }
}
