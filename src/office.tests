// The people and supplies that most scenes begin with.
import server/scenarios { TestClient }
import ./people { invited }
import ./supplies { Details }

pub const paper_details = Details {
  name: "Paper",
  pack: "Ream",
  place: "Copy room",
  spares: 3,
  supplier: "Acme",
  note: "Account 4471",
}

// Bea is the buyer, and Ann and Bo are staff. `paper` is the id of the one supply.
pub data Office { bea: TestClient, ann: TestClient, bo: TestClient, paper: Text }

pub fn set_up_office() -> Office {
  bea = invited("bea", :buyer).0
  paper = bea.send(Server.supplies.add(paper_details))
  Office { bea, ann: invited("ann").0, bo: invited("bo").0, paper }
}
