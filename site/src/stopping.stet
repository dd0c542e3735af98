// Stops a press once, if someone else has changed what its button is for. Screens catch up within
// seconds, and a page can't tell what has been read. NOTES.md has the rules, and they work like so:
//
// 1. A screen's `watching` keeps a trail of all that each of its buttons has been for.
// 2. At a press, the trail says what the person last knew. They know of this tab's own steps.
// 3. That's sent in place of what's drawn, so the server refuses it if it's out of date. Refusing
//    it here would let the second half of a double click through, since the page only drops that
//    after a mutation.
//
// `calls.deciding_on` won't do here: it forgets a row that goes and comes back, and counts an
// undone step, or one's own on another row, as a change.
import calls { CallError, Seen }
import ../../src/advice { Advice }
import ../../src/history { Mark, Undoable }
import ../../src/orders { Batch }

// ## What a button is for

// A button is for a list of these, which has just one unless it's "Ordered all".
pub trait Subject {
  supply(self) -> Text uses nothing

  // Whether someone who last saw `known` has to be told of this.
  is_news(self, known: Self) -> Bool uses nothing
}

// For the buttons on Orders. It's no news that an order, delivery or cancellation has been undone,
// so long as the line's number is the same.
pub Batch is Subject {
  fn supply(self) -> Text { @supply_id }

  fn is_news(self, known: Batch) -> Bool {
    (now, was) = (@last_buying_step, known.last_buying_step)
    is_as_old = now == was or (now.number < was.number and now.at <= was.at)
    @supply_id != known.supply_id or @packs != known.packs or not is_as_old
  }
}

// For "Keep".
pub Advice is Subject {
  fn supply(self) -> Text { @supply_id }
  fn is_news(self, known: Advice) -> Bool { self != known }
}

// For a tile's Undo.
pub Undoable is Subject {
  fn supply(self) -> Text { @supply_id }
  fn is_news(self, known: Undoable) -> Bool { self != known }
}

fn has_news<T: Subject + Equal>(now: List<T>, known: List<T>) -> Bool {
  if now == known { return false }
  if now.size != known.size { return true }
  for i, subject in now {
    if subject.is_news(known[i]) { return true }
  }

  false
}

// ## Watching a screen

// So that a list that's been open all day doesn't stop them at each line.
const time_to_notice = 10m

const please_check =
  "That wasn't saved, because this has changed since you opened it. Please check it and try again."

// The buttons of a screen that has one for each supply, under the supply's id.
pub fn by_supply<T: Subject + Copy + Owned>(subjects: [T]) -> Map<Text, List<T>> {
  Map.of(subjects, subject => (subject.supply(), [subject]))
}

// `buttons` says what each is for, under a key that stays the same if it goes and returns. A screen
// also gives each supply's `latest` step, if its own steps and undone ones shouldn't stop a press.
pub helper watching<T: Subject + Copy + Owned + Equal>(
  buttons: Map<Text, List<T>>,
  latest: Map<Text, Mark> = Map(),
) {
  var trails = Map<Text, Trail<T>>()
  var latest_before = latest

  task extend_trails {
    restart on buttons, latest

    since = Clock.monotonic()
    for key in @trails.keys() {
      was = @trails[key].drawn().subjects
      if buttons.get(key) != was {
        subjects = copy buttons.get(key)
        causes = changes_to((was else []) + (subjects else []))
        @trails[key].add(Sighting { subjects, since, causes })
      }
    }

    for key, subjects in buttons {
      if not @trails.has(key) {
        @trails[key] = Trail { sightings: [Sighting { subjects, since }] }
      }
    }

    @latest_before = latest
  }

  fn changes_to(subjects: [T]) -> List<HistoryChange> {
    var changes = List<HistoryChange>()
    for id in Set.of(subjects.map(subject => subject.supply())) {
      if (@latest_before.get(id), latest.get(id)) is (some(was), some(now)) and was != now {
        changes.push(HistoryChange { supply_id: id, was, now })
      }
    }

    changes
  }

  // Presses the button that has this key. `send` makes its call.
  pub fn press<R: Owned>(key: Text, drawn: T, send: fn(Seen<T>) -> R fails CallError) -> R {
    await send_as_known([key], [drawn], known => await send(as_seen(known[0])))
  }

  // Presses a button for several subjects, which is stopped if any of these keys would be. An old
  // list may be a good one to the server, so `send` is told whether to have it refused.
  pub fn press_for_all<R: Owned>(
    keys: [Text],
    drawn: List<T>,
    send: fn(Seen<List<T>>, Bool) -> R fails CallError,
  ) -> R {
    await send_as_known(keys, drawn, known => await send(as_seen(drawn), known != drawn))
  }

  fn send_as_known<R: Owned>(
    keys: [Text],
    drawn: List<T>,
    send: fn(List<T>) -> R fails CallError,
  ) -> R {
    long_ago = Clock.monotonic() - time_to_notice
    for key in @trails.keys() {
      if not keys.has(key) { @trails[key].start_at(long_ago) }
    }

    outdated = keys.filter_map(key => @trails.get(key)?.outdated(@own_steps))
    await send(outdated.first() else drawn) catch refusal {
      is_stopped = not outdated.is_empty() and refusal.kind is :invalid
      if is_stopped or refusal.code == "changed_elsewhere" { await start_afresh(keys) }
      fail if is_stopped { CallError { ..refusal, message: please_check } } else { refusal }
    }
  }

  // Takes what's drawn under these keys as known, with whatever came in the answer to the last
  // save.
  pub fn start_afresh(keys: [Text]) {
    await next_draw()
    now = Clock.monotonic()
    for key in keys {
      if edit @trails.get(key) is some(trail) { trail.start_at(now) }
    }
  }

  // Takes this as the last that they knew of the button, though it may already be for another.
  pub fn start_from(key: Str, known: T) {
    (drawn, since) = (@trails.get(key)?.drawn().subjects, Clock.monotonic())
    @trails[key] = Trail {
      sightings: [Sighting { subjects: [known], since }, Sighting { subjects: drawn, since }],
    }
  }
}

fn as_seen<T: Copy>(value: T) -> Seen<T> {
  // allow(unchecked-edit): a trail has checked this, in place of `calls.deciding_on`.
  Seen.of(value)
}

// ## This tab's own steps

// Each is a supply's id and one of its steps. One account may have other screens, so the name on a
// step doesn't say that it was made here.
data OwnSteps { made: Set<(Text, Mark)> = Set(), undone: Set<(Text, Mark)> = Set() }

var own_steps = OwnSteps {}

pub fn note_made(steps: [Undoable]) {
  for step in steps { @own_steps.made.add((step.supply_id, step.mark)) }
}

pub fn note_undone(steps: [Undoable]) {
  for step in steps { @own_steps.undone.add((step.supply_id, step.mark)) }
}

// How a supply's latest step changed between two drawings of a screen.
data HistoryChange { supply_id: Text, was: Mark, now: Mark }

// Whether all that happened is that this tab made one step, or undid one.
fn HistoryChange.is_among(self, own: OwnSteps) -> Bool {
  (@now.number - 1 == @was.number and own.made.has((@supply_id, @now)))
    or (@now.number == @was.number - 1 and own.undone.has((@supply_id, @was)))
}

fn HistoryChange.reversed(self) -> HistoryChange { HistoryChange { ..self, was: @now, now: @was } }

// ## One button's trail

// `subjects` is none while the button isn't drawn.
data Sighting<T> { subjects: List<T>?, since: MonotonicTime, causes: List<HistoryChange> = [] }

// The person is sure to have had the first sighting, and the last is what's drawn now.
data Trail<T> { sightings: List<Sighting<T>> } where sightings.size > 0

fn Trail.drawn<T: Copy>(self) -> Sighting<T> { @sightings[@sightings.size - 1] }

// A step that's undone leaves no trace here, as in a history.
fn Trail.add<T: Copy + Equal>(edit self, take next: Sighting<T>) {
  is_undo = @sightings.size > 1
    and @sightings[@sightings.size - 2].subjects == next.subjects
    and are_opposites(next.causes, @drawn().causes)
  if is_undo { _ = @sightings.pop() } else { @sightings.push(next) }
}

fn are_opposites(changes: [HistoryChange], earlier: [HistoryChange]) -> Bool {
  not changes.is_empty()
    and changes.size == earlier.size
    and changes.all(change => earlier.has(change.reversed()))
}

// Takes whatever was drawn at that time as known.
fn Trail.start_at<T: Copy>(edit self, time: MonotonicTime) {
  last = @sightings.find_last_where(it => it.since <= time) else return
  @sightings.remove_range(0, last)
}

// Returns what the person last knew the button to be for, or none if they know what's drawn now.
fn Trail.outdated<T: Subject + Copy + Equal>(self, own: OwnSteps) -> List<T>? {
  // What's given in place of the drawn value is never that value, and was once drawn itself.
  claim if result is some(subjects) {
    @drawn().subjects != subjects and any sighting in @sightings { sighting.subjects == subjects }
  }

  // If others alone have changed it, and each change is news, they only know what they first saw.
  spec first = @sightings[0].subjects
  spec is_all_news = first is some(seen) and every sighting in @sightings {
    not sighting.causes.any(cause => cause.is_among(own))
      and if sighting.subjects is some(now) { now == seen or has_news(now, seen) }
  }

  claim if is_all_news {
    result == if @drawn().subjects == first { none } else { first }
  }

  var known: List<T>? = none, is_up_to_date = true
  for done, sighting in @sightings {
    invariant if is_all_news and done > 0 {
      known == first and is_up_to_date == (@sightings[done - 1].subjects == first)
    }

    is_own_doing = not sighting.causes.is_empty() and sighting.causes.all(it => it.is_among(own))
    is_up_to_date = match (known, sighting.subjects) {
      (none, _) => true  // Nobody can mistake a new button for one that they never saw.
      (some(_), none) => is_own_doing
      (some(was), some(now)) => not has_news(now, was) or (is_up_to_date and is_own_doing)
    }

    if is_up_to_date { known = sighting.subjects }
  }

  if is_up_to_date { none } else { known }
}
