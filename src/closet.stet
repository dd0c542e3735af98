// The closet as staff see it.
import server/backend { Staff }
import ./access
import ./state { State }

pub data Tile { key id: Text, name: Text, pack: Text, place: Text }

export query tiles(staff: Staff, db: State) -> List<Tile> {
  access.closet(db, staff)
    .map((id, supply) => Tile { id, name: supply.name, pack: supply.pack, place: supply.place })
}
