// One supply in the closet, with its two buttons.
import icons { Icon }
import widgets/relative_time { RelativeTime }
import ../../src/closet { Tile }
import ./correction_form { CorrectButton }
import ./reporting { reporting }
import ./stock_views { ShelfPicture, StockBadges, delivery_hint, describe_report }

// `reasons` are the other details that a search found it by.
pub view SupplyTile(tile: Tile, reasons: List<Text>, reports: reporting) {
  <li class="card tile" class.bare={tile.stock.is_bare}>
    <hgroup>
      <h3>{tile.name}</h3>
      <p>{tile.pack}</p>
      for i, reason in reasons key i { <p class="reason">{reason}</p> }
    </hgroup>
    <ShelfPicture stock={tile.stock}/>
    <div class="row counts">
      <StockBadges stock={tile.stock}/>
      if correction_form.shown_on(tile) is some(shelf) {
        <CorrectButton class="link end correct" shelf={shelf}/>
      }
    </div>
    if tile.delivery_may_have_come {
      <p class="bare-note">{delivery_hint}</p>
    } else if tile.stock.is_bare {
      <p class="bare-note">"Already reported. Every pack is being replaced."</p>
    }
    if not tile.stock.is_bare or tile.stock.on_order > 0 {
      <div class="report-buttons">
        <button
          class="opened"
          aria-label="Opened a spare: {tile.name}"
          on.click={await reports.send(tile, :opened)}
        >
          <Icon name={icons.package_open}/>"Opened a spare"
        </button>
        if not tile.stock.is_bare {
          <button
            aria-label="Found none: {tile.name}"
            on.click={await reports.send(tile, :found_bare)}
          >
            "Found none"
          </button>
        }
      </div>
    }
    <div class="last-report">
      if tile.last_report is some(last) {
        <p>"{describe_report(last)} · " <RelativeTime at={last.at} is_past={true}/></p>
      } else {
        <p>"Nothing reported yet"</p>
      }
      if tile.undoable is some(step) {
        <button
          class="link"
          aria-label="Undo the report for {tile.name}"
          on.click={await reports.take_back(step)}
        >
          "Undo"
        </button>
      }
    </div>
  </li>
}
