// Stops a press once, if someone else has changed what it decides on. Screens catch up within
// seconds, and a page can't tell what has been read. `calls.deciding_on` won't do here: it forgets
// a row that goes and comes back, and counts an undone step, or one's own on another row, as a
// change.
import calls { CallError }
import ../../src/history { Mark }
import ./own_steps
import ./trails { Choice, Move, Sighting, Trail }

// So that a list that's been open all day doesn't stop them at each line.
const time_to_notice = 10m

const please_check =
  "That wasn't saved, because this has changed since you opened it. Please check it and try again."

// A screen has one of these. `shown` has what each of its buttons decides on, under a key that
// stays the same if that goes and returns. `latest` has each supply's latest step.
pub helper watching<T: Choice + Copy + Owned + Equal>(
  shown: Map<Text, T>,
  latest: Map<Text, Mark>,
) {
  var trails = Map<Text, Trail<T>>()
  var last_drawn = latest

  task look {
    restart on shown, latest

    since = Clock.monotonic()
    for key in @trails.keys() {
      (was, value) = (@trails[key].latest().value, shown.get(key))
      if value != was {
        moves = moves_behind(was, value)
        @trails[key].add(Sighting { value, since, moves })
      }
    }

    for key, value in shown {
      if not @trails.has(key) {
        @trails[key] = Trail { sightings: [Sighting { value, since }] }
      }
    }

    @last_drawn = latest
  }

  fn moves_behind(earlier: T?, later: T?) -> List<Move> {
    ids = [earlier, later].flat_map(value => value?.supply_ids() else [])
    var moves = List<Move>()
    for id in Set.of(ids) {
      if (@last_drawn.get(id), latest.get(id)) is (some(was), some(now)) and was != now {
        moves.push(Move { supply_id: id, was, now })
      }
    }

    moves
  }

  // Makes a press that decides on `value`, which is drawn under these keys. If that's news, `send`
  // gets what they last knew, and the server refuses it. Refusing it here would let the second half
  // of a double click through, since the page only drops that after a mutation.
  pub fn decide<R: Owned>(keys: [Text], value: T, send: fn(T) -> R fails CallError) -> R {
    long_ago = Clock.monotonic() - time_to_notice
    for key in @trails.keys() {
      if not keys.has(key) { @trails[key].catch_up_to(long_ago) }
    }

    outdated = keys.filter_map(key => @trails.get(key)?.outdated(own_steps.so_far)).first()
    await send(outdated else value) catch refusal {
      is_stopped = outdated is not none and refusal.kind is :invalid
      if is_stopped or refusal.code == "changed_elsewhere" { await catch_up(keys) }
      fail if is_stopped { CallError { ..refusal, message: please_check } } else { refusal }
    }
  }

  // Says what they mean the button for, though something else may already have taken its place.
  pub fn mean(key: Str, value: T) {
    (drawn, since) = (@trails.get(key)?.latest().value, Clock.monotonic())
    @trails[key] = Trail {
      sightings: [Sighting { value, since }, Sighting { value: drawn, since }],
    }
  }

  // Takes what's drawn under these keys as known, with whatever came in the answer to the last
  // save.
  pub fn catch_up(keys: [Text]) {
    await next_draw()
    now = Clock.monotonic()
    for key in keys {
      if edit @trails.get(key) is some(trail) { trail.catch_up_to(now) }
    }
  }
}
