// A made-up closet with four months behind it, since a real one takes weeks to have any advice.
import calls
import random
import server/backend { Staff, Tx }
import ./access
import ./history
import ./shelf { Event, Shelf, Spares }
import ./state { State }
import ./supplies { Details }

// `lasts` is how many days a pack lasts, on average.
table Sample | title: Str           | pack: Str            | place: Str         | shop: Shop | spares: Spares | lasts: Int {
  paper      | "Printer paper"      | "Ream of 500 sheets" | "Copy room"        | :stationer | 4              | 3
  toner      | "Black toner"        | "Cartridge"          | "Copy room"        | :printer   | 1              | 30
  staples    | "Staples"            | "Box of 5,000"       | "Copy room"        | :stationer | 5              | 30
  coffee     | "Coffee beans"       | "1 kg bag"           | "Kitchen"          | :grocer    | 2              | 3
  tea        | "Black tea"          | "Box of 80 bags"     | "Kitchen"          | :grocer    | 2              | 10
  towels     | "Paper towels"       | "Pack of 6 rolls"    | "Kitchen"          | :grocer    | 1              | 6
  markers    | "Whiteboard markers" | "Set of 4 colors"    | "Stationery shelf" | :stationer | 2              | 12
  notes      | "Sticky notes"       | "Pack of 12 pads"    | "Stationery shelf" | :stationer | 6              | 14
  pens       | "Ballpoint pens"     | "Box of 20"          | "Stationery shelf" | :stationer | 2              | 16
}

table Shop  | title: Str      | days_to_deliver: Int {
  stationer | "Quill & Co"    | 3
  grocer    | "Corner Grocer" | 4
  printer   | "Inkworks"      | 8
}

const days_of_history = 120
const days_between_orders = 7

export mutation load(staff: Staff, edit db: State, edit tx: Tx) {
  if access.supplies_to_buy(db, staff).size > 0 {
    fail calls.invalid("The sample can only be loaded into an empty closet.")
  }

  for sample in Sample.all {
    invariant db.has_grown_from(old db)

    id = tx.new_id()
    supplies.save(edit db, id, sample.details(), is_retired: false)
    history.begin(edit db, id, sample.spares, tx.user_id, tx.now - 24h * days_of_history)
    for (age, event) in sample.events() {
      _ = history.record(edit db, id, event, tx.user_id, tx.now - age)
    }
  }
}

fn Sample.details(self) -> Details {
  Details { name: @title, pack: @pack, place: @place, spares: @spares, supplier: @shop.title }
}

// Returns what happened to the supply and how long ago, oldest first.
fn Sample.events(self) -> List<(Duration, Event)> {
  var diary = Diary { now: Shelf { spares: @spares } }, dice = random.new(Int(self))
  for day in 1..days_of_history {
    age = 24h * (days_of_history - day)
    if not diary.now.is_bare and dice.below(@lasts) == 0 {
      diary.note(
        age,
        :reported(if diary.now.spares_left() > 0 { :opened } else { :found_bare }, diary.now.view),
      )
    }

    // A delivery may come after the next day for ordering, which is then skipped.
    if diary.now.on_order > 0 {
      if day == diary.due_day { diary.note(age - 1h, :received(diary.now.on_order)) }
    } else if diary.now.to_order() > 0 and (days_of_history - day) % days_between_orders == 3 {
      diary.note(age - 1h, :ordered(diary.now.to_order()))
      diary.due_day = day + @shop.days_to_deliver
    }
  }

  diary.events
}

type Diary { now: Shelf, due_day: Int = 0, events: List<(Duration, Event)> = [] }

fn Diary.note(edit self, age: Duration, event: Event) {
  @now = @now.after(event)
  @events.push((age, event))
}
