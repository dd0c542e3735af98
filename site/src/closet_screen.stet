// The first screen, which has a tile for each supply.
import icons { Icon }
import locale
import widgets/dialog
import ../../src/account
import ../../src/closet { Tile }
import ../../src/sample
import ./groups
import ./layout { Shell }
import ./reporting { reporting }
import ./supply_search
import ./supply_tile { SupplyTile }

view ClosetScreen(edit search: Text = "") at "/" in Shell {
  live me = await Server.account.me()
  live tiles = await Server.closet.tiles()
  live found = matching(@tiles, @search)
  live places = groups.by_label(@found, tile => tile.place)
  live reports = reporting(@found.filter_map(tile => tile.undoable))

  <header>
    <hgroup>
      <h1>"What did you open?"</h1>
      <p>"No need to count. One press puts its replacement on the list."</p>
    </hgroup>
    <input
      class="search"
      type="search"
      aria-label="Find a supply"
      placeholder="Find a supply"
      value={edit @search}
    />
  </header>
  if @tiles.is_empty() {
    <EmptyCloset is_buyer={@me.is_buyer}/>
  } else if @places.is_empty() {
    <p class="empty">"Nothing in the closet matches “{@search}”."</p>
  }
  for place in @places {
    <div class="stack place">
      if not place.title.is_empty() {
        <h2>{place.title}</h2>
      } else if @places.size > 1 {
        <h2>"Elsewhere"</h2>
      }
      <ul class="tiles">
        for tile in place.items {
          <SupplyTile
            tile={tile}
            reasons={supply_search.reasons(@search, tile)}
            reports={@reports}
          />
        }
      </ul>
    </div>
  }
}

fn matching(tiles: [Tile], search: Str) -> List<Tile> {
  var found = tiles.filter(tile => supply_search.finds(search, tile))
  locale.sort_by(edit found, tile => tile.name)
  found
}

view EmptyCloset(is_buyer: Bool) {
  <div class="empty">
    <Icon name={icons.boxes}/>
    <h2>"The closet is empty"</h2>
    if is_buyer {
      <p>"Add what your office uses, and say how many spares you keep of each."</p>
      <div class="row">
        <a class="button primary" href="/supplies">"Set up supplies"</a>
        <button on.click={await load_sample()}>"Try a sample closet"</button>
      </div>
    } else {
      <p>"Your buyer hasn't added any supplies yet."</p>
    }
  </div>
}

fn load_sample() {
  detail = "It adds nine supplies, with four months of made-up reports and orders in your name."
  if await dialog.confirm("Load a sample closet?", detail: detail, accept: "Load the sample") {
    await Server.sample.load()
  }
}
