// What should be on a shelf after a delivery. The buyer is standing there, and can see if it isn't.
import ../../src/closet
import ../../src/history { Undoable }
import ./correction_form { CorrectButton, Shown }
import ./stock_views { spares }

// This follows the supply's tile, so its number stays true, and it goes if the delivery is undone.
pub view JustReceived(delivery: Undoable) {
  live tiles = Server.closet.tiles()

  tile = (@tiles else []).first_where(it => it.id == delivery.supply_id) else return

  if tile.marks.delivery == delivery.mark and correction_form.shown_on(tile) is some(shelf) {
    Shown { name, stock, .. } = shelf
    <div class="card row just-received" role="status">
      <p>"{name}: {spares(stock.spares_left)} should be there now, behind the pack in use."</p>
      <CorrectButton class="small" shelf={shelf}/>
    </div>
  }
}
