// The first screen, which has a tile for each supply.
import ../../src/closet
import ./layout { Shell }

view ClosetScreen() at "/" in Shell {
  live tiles = await Server.closet.tiles()

  <h1>"The closet"</h1>
  if @tiles.is_empty() { <p class="empty">"The closet is empty"</p> }
  <ul class="list">
    for tile in @tiles { <li>{tile.name}</li> }
  </ul>
}
