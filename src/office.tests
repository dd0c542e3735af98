// The people and supplies that most scenes begin with.
import calls { Edit, Seen }
import tasks
import server/scenarios { Reply, TestClient, wait }
import ./amendments { StrikeQuestion }
import ./closet { Tile }
import ./history { Mark }
import ./orders { Batch, Line }
import ./people { invited }
import ./shelf { Report }
import ./story { Story }
import ./supplies { Details }
import ./undo
import ./sample

pub const paper_details = Details {
  name: "Paper",
  pack: "Ream",
  place: "Copy room",
  spares: 3,
  supplier: "Acme",
  note: "Account 4471",
}

// Bea is the buyer, and Ann and Bo are staff. `paper` is the id of the one supply.
pub data Office { bea: TestClient, ann: TestClient, bo: TestClient, paper: Text }

pub fn set_up_office() -> Office {
  bea = invited("bea", :buyer).0
  paper = bea.send(Server.supplies.add(paper_details))
  Office { bea, ann: invited("ann").0, bo: invited("bo").0, paper }
}

// Adds a second supply, and returns its id.
pub fn add_tea(buyer: TestClient, spares: Int) -> Text {
  buyer.send(Server.supplies.add(Details { name: "Tea", spares }))
}

pub fn edit_supply(buyer: TestClient, id: Str, changed: fn(Details) -> Details) {
  details = story_of(buyer, id).supply.details
  _ = buyer.send(Server.supplies.update(id, Edit.of(details, changed(details))))
}

pub fn set_spares(buyer: TestClient, id: Str, spares: Int) {
  edit_supply(buyer, id, details => Details { ..details, spares })
}

pub fn advised(buyer: TestClient, id: Str) -> Int {
  buyer.send(Server.story.of_supply(id)).advice.advised
}

pub fn tile_of(person: TestClient, id: Str) -> Tile {
  person.send(Server.closet.tiles()).first_where(tile => tile.id == id)
    else panic("not in the closet")
}

// How many packs of the supply are on the buyer's list.
pub fn listed(person: TestClient, id: Str) -> Int { tile_of(person, id).stock.to_order }

// Makes a report from an up-to-date screen.
pub fn report(person: TestClient, id: Str, kind: Report, times: Int = 1) {
  for _ in 0..times {
    tile = tile_of(person, id)
    _ = person.send(Server.closet.send_report(id, kind, tile.view, tile.marks))
  }
}

// Sends each kind of report from this tile, and expects its sender to be asked to look again.
pub fn expect_out_of_date(person: TestClient, tile: Tile) {
  for kind in Report.all {
    expect person.send(Server.closet.send_report(tile.id, kind, tile.view, tile.marks)) fails e
      and e.message.contains("Please look again")
  }
}

// The supply's listed packs, and those on order, as the buyer's screen would show them now.
pub fn needed(buyer: TestClient, id: Str) -> Seen<Batch> {
  Seen.of(batch_in(buyer.send(Server.orders.board()).to_order, id) else panic("none is listed"))
}

pub fn coming(buyer: TestClient, id: Str) -> Seen<Batch> {
  Seen.of(batch_in(buyer.send(Server.orders.board()).on_the_way, id) else panic("none is coming"))
}

pub fn batch_in(lines: [Line], id: Str) -> Batch? {
  lines.first_where(line => line.supply.id == id)?.batch
}

pub fn order_packs(buyer: TestClient, id: Str, packs: Int) {
  _ = buyer.send(Server.orders.order(needed(buyer, id), packs))
}

pub fn receive_packs(buyer: TestClient, id: Str, packs: Int) {
  _ = buyer.send(Server.orders.receive(coming(buyer, id), packs))
}

// Orders all that's listed for the supply, and receives it.
pub fn replace_all(buyer: TestClient, id: Str) {
  packs = listed(buyer, id)
  order_packs(buyer, id, packs)
  receive_packs(buyer, id, packs)
}

pub fn open_and_replace(reporter: TestClient, buyer: TestClient, id: Str, packs: Int) {
  report(reporter, id, :opened, times: packs)
  replace_all(buyer, id)
}

pub fn story_of(buyer: TestClient, id: Str) -> Story { buyer.send(Server.story.of_supply(id)) }

// `left` counts the spares on the shelf, and `waiting` the packs opened and not yet replaced.
pub data Figures { left: Int, listed: Int, waiting: Int, advised: Int }

pub fn figures(buyer: TestClient, id: Str) -> Figures {
  Story { supply, entries, advice, .. } = story_of(buyer, id)
  Figures {
    left: supply.stock.spares_left,
    listed: supply.stock.to_order,
    waiting: entries[0].unreplaced,
    advised: advice.advised,
  }
}

pub fn latest_step(buyer: TestClient, id: Str) -> Mark { story_of(buyer, id).latest }

pub fn undo_latest(buyer: TestClient, id: Str) {
  step = story_of(buyer, id).undoable else panic("it has nothing to undo")
  buyer.send(Server.undo.take_back(Seen.of(step)))
}

pub fn correct(buyer: TestClient, id: Str, found: Int) {
  _ = buyer.send(Server.amendments.correct(id, latest_step(buyer, id), found))
}

pub fn ask_to_strike(buyer: TestClient, id: Str, number: Int) -> StrikeQuestion {
  mark = story_of(buyer, id).entries.reversed()[number].mark
  buyer.send(Server.amendments.strike_question(id, mark))
}

pub fn strike_out(buyer: TestClient, id: Str, number: Int) {
  _ = buyer.send(Server.amendments.strike(id, ask_to_strike(buyer, id, number).latest, number))
}

// How many milliseconds late each person in a race is. A test that takes this as a parameter is
// run many times, with the server's tasks in another order each time.
pub type Delay = Int where 0 <= it <= 3
pub type Delays = (Delay, Delay, Delay)

// Makes up to three calls at about the same time, and returns their statuses.
pub fn race(count: Int, delays: Delays, press: concurrent fn(Int) -> Reply) -> List<Int> {
  tasks.map_index(count, racer => {
    delay = [delays.0, delays.1, delays.2][racer]
    if delay > 0 { wait(1ms * delay) }
    Int(press(racer).status())
  })
}

// The sample closet, for two buyers and Ann, who is staff.
pub data SampleOffice { bea: TestClient, cy: TestClient, ann: TestClient }

pub fn set_up_sample() -> SampleOffice {
  bea = invited("bea", :buyer).0
  bea.send(Server.sample.load())
  SampleOffice { bea, cy: invited("cy", :buyer).0, ann: invited("ann").0 }
}

pub fn id_of_supply(person: TestClient, name: Str) -> Text {
  person.send(Server.closet.tiles()).first_where(tile => tile.name == name)?.id
    else panic("not in the closet")
}
