// The button and form with which a buyer says how many spares are really there.
import widgets/dialog
import ../../src/amendments
import ../../src/closet { Tile }
import ../../src/history { Mark }
import ../../src/shelf { SparesFound, Stock }
import ./layout { Field }
import ./refusals
import ./stock_views { packs, spares }
import ./undoing

// `latest` is the last step in the supply's history.
pub data Shown { id: Text, name: Text, stock: Stock, latest: Mark }

// Returns none if they may not correct this shelf.
pub fn shown_on(tile: Tile) -> Shown? {
  if not tile.may_amend { return none }
  Shown { id: tile.id, name: tile.name, stock: tile.stock, latest: try tile.latest }
}

pub view CorrectButton(shelf: Shown, ...button) {
  // The correction goes with the shelf as it was when they pressed, however long they count.
  var opened: Shown? = none

  <button aria-label="Correct the shelf: {shelf.name}" on.click={@opened = shelf} ...>
    "Correct the shelf"
  </button>
  if @opened is some(opened) {
    <CorrectionDialog shelf={opened} on.close={@opened = none}/>
  }
}

view CorrectionDialog(shelf: Shown, on.close) {
  fn save(found: SparesFound) {
    step = await Server.amendments.correct(shelf.id, shelf.latest, found) catch refusal {
      refusals.warn_of(refusal)
      return await on.close()
    }

    undoing.note_and_offer("Corrected {shelf.name} to {spares(found)}.", [step])
    await on.close()
  }

  <dialog.Dialog aria-label="Correct the shelf" on.close={on.close()}>
    <form data-never-store="" on.submit={await save(form)}>
      <hgroup>
        <h2>"How many spares of {shelf.name} are there?"</h2>
        <p>"Count those behind the pack in use. The app shows {shelf.stock.spares_left}."</p>
      </hgroup>
      if shelf.stock.on_order > 0 {
        <p class="alert warning">
          "{packs(shelf.stock.on_order)} on order. First receive any that have come, or they'll be counted twice."
        </p>
      }
      <Field label="Spares found" name="found" type="number" required autofocus/>
      <footer>
        <button type="button" on.click={on.close()}>"Cancel"</button>
        <button class="primary">"Save"</button>
      </footer>
    </form>
  </dialog.Dialog>
}
