// One supply in the closet, with its two buttons.
import icons { Icon }
import widgets/dialog
import widgets/relative_time { RelativeTime }
import widgets/toasts
import ../../src/closet { LastReport, Tile }
import ../../src/history { Undoable }
import ../../src/shelf { Report }
import ../../src/undo
import ./correction_form { CorrectButton }
import ./stock_views { ShelfPicture, StockBadges, delivery_hint, spares }
import ./stopping { watching }

// `reasons` are the other details that a search found it by.
pub view SupplyTile(tile: Tile, reasons: List<Text>, watch: watching<Undoable>) {
  <li class="card tile" class.bare={tile.stock.is_bare}>
    <hgroup>
      <h3>{tile.name}</h3>
      <p>{tile.pack}</p>
      for i, reason in reasons key i { <p class="reason">{reason}</p> }
    </hgroup>
    <ShelfPicture stock={tile.stock}/>
    <div class="row counts">
      <StockBadges stock={tile.stock}/>
      if correction_form.shown_on(tile) is some(shelf) {
        <CorrectButton class="link end correct" shelf={shelf}/>
      }
    </div>
    if tile.delivery_may_have_come {
      <p class="bare-note">{delivery_hint}</p>
    } else if tile.stock.is_bare {
      <p class="bare-note">"Already reported. Every pack is being replaced."</p>
    }
    if not tile.stock.is_bare or tile.stock.on_order > 0 {
      <div class="report-buttons">
        <button
          class="opened"
          aria-label="Opened a spare: {tile.name}"
          on.click={await send(tile, :opened, watch)}
        >
          <Icon name={icons.package_open}/>"Opened a spare"
        </button>
        if not tile.stock.is_bare {
          <button
            aria-label="Found none: {tile.name}"
            on.click={await send(tile, :found_bare, watch)}
          >
            "Found none"
          </button>
        }
      </div>
    }
    <div class="last-report">
      if tile.last_report is some(last) {
        <p>"{describe(last)} · " <RelativeTime at={last.at} is_past={true}/></p>
      } else {
        <p>"Nothing reported yet"</p>
      }
      if tile.undoable is some(step) {
        <UndoButton name={tile.name} step={step} watch={watch}/>
      }
    </div>
  </li>
}

view UndoButton(name: Str, step: Undoable, watch: watching<Undoable>) {
  fn take_back() {
    id = copy step.supply_id
    await watch.press(id, step, seen => await Server.undo.take_back(seen))
    await watch.start_afresh([id])
  }

  <button class="link" aria-label="Undo the report for {name}" on.click={await take_back()}>
    "Undo"
  </button>
}

fn describe(last: LastReport) -> Text {
  who = if last.is_mine { "You" } else { last.reporter }
  match last.report {
    :opened => "{who} opened a spare"
    :found_bare => "{who} found none"
  }
}

// The report goes with the tile as it was when they pressed, however long they take to answer.
fn send(take tile: Tile, report: Report, watch: watching<Undoable>) {
  if report is :opened and not await is_another_pack(tile) { return }
  if report is :found_bare and not await is_really_bare(tile) { return }
  step = await Server.closet.send_report(tile.id, report, tile.view, tile.marks) catch refusal {
    if refusal.kind is not :invalid { fail refusal }
    return toasts.show(refusal.message, kind: :warning, duration: 15s)
  }

  watch.start_from(tile.id, step)
  toasts.show("Thanks. That's noted for {tile.name}.", kind: :success)
}

fn is_another_pack(tile: Tile) -> Bool {
  var counted = List<Text>()
  if tile.stock.is_bare {
    counted.push("The delivery's first pack is already counted.")
  }

  if tile.last_report is some(last) and last.report is :opened and last.is_recent {
    counted.push("{describe(last)} in the last few minutes, and that's been counted.")
  }

  if counted.is_empty() { return true }
  await dialog.confirm(
    "Is this another pack of {tile.name}?",
    detail: counted.join(" "),
    accept: "It's another pack",
    decline: if tile.stock.is_bare { "It's already counted" } else { "It's the same one" },
  )
}

fn is_really_bare(tile: Tile) -> Bool {
  left = tile.stock.spares_left
  if left == 0 and not tile.is_delivery_recent { return true }
  delivery = if tile.is_delivery_recent { "A delivery has just come. " } else { "" }
  await dialog.confirm(
    "Is there really no {tile.name} left?",
    detail: "{delivery}{spares(left)} should be there, besides the pack in use.",
    accept: "There's none left",
    decline: "I'll look again",
  )
}
