// Who may see and do what. Queries and mutations get their rows from these functions, and don't
// test the user themselves. Having a `Staff` at all shows that the caller has been let in.
import calls
import server/backend { Staff }
import ./roles { Role }
import ./state { State, Supply }

pub fn check_buyer(staff: Staff) {
  claim succeeds == (staff.role >= Role.buyer.rank())

  if staff.role < Role.buyer.rank() { fail calls.forbidden("Only a buyer can do that.") }
}

pub fn check_admin(staff: Staff) {
  if staff.role < Role.admin.rank() { fail calls.forbidden("Only an admin can do that.") }
}

// The supplies that are in the closet, by id.
pub fn closet(db: State, _staff: Staff) -> Map<Text, Supply> { db.supplies.all().to_map() }
