// The rows of the buyers' list. Each has one button for the usual case, and a menu for the rest.
import icons { Icon }
import widgets/dialog
import widgets/menus
import widgets/relative_time { RelativeTime }
import ../../share/batches { most_packs }
import ../../src/history { Undoable }
import ../../src/orders { Line }
import ../../src/shelf { Packs }
import ./layout { Field }
import ./order_presses { order_presses }
import ./stock_views { SparesBadge, delivery_hint, dotted, packs }
import ./undoing

pub view NeededRow(line: Line, presses: order_presses) {
  live name = line.supply.details.name
  var is_asking = false

  fn order(count: Packs) {
    message = "Ordered {packs(count)} of {@name}."
    undoing.note_and_offer(message, [await presses.order(line.batch, count)])
  }

  <li>
    <Summary line={line} verb="Listed"/>
    if Packs.of(line.batch.packs) is some(count) {
      <button aria-label="Ordered: {@name}" on.click={await order(count)}>"Ordered"</button>
    }
    <menus.Menu class="ghost icon" aria-label="Other ways to order {@name}">
      view label() { <Icon name={icons.ellipsis}/> }
      <menus.MenuItem on.click={@is_asking = true}>"Ordered another number…"</menus.MenuItem>
    </menus.Menu>
    if @is_asking {
      <CountDialog
        question="How many packs of {@name} did you order?"
        hint="Any extra ones are used up before more are listed."
        on.answer={await order(value)}
        on.close={@is_asking = false}
      />
    }
  </li>
}

pub view ComingRow(line: Line, presses: order_presses, on.received: Undoable) {
  live name = line.supply.details.name

  // Several orders can add up to more than one press takes. The rest then stay in the row.
  live at_once = min(line.batch.packs, most_packs)
  var is_asking = false

  fn receive(count: Packs) {
    hint = if line.supply.stock.is_bare { " Put one straight into use." } else { "" }
    message = "Received {packs(count)} of {@name}.{hint}"
    step = await presses.receive(line.batch, count)
    undoing.note_and_offer(message, [step])
    await on.received(step)
  }

  fn cancel(count: Packs) {
    message = "Canceled {packs(count)} of {@name}."
    undoing.note_and_offer(message, [await presses.cancel(line.batch, count)])
  }

  <li>
    <Summary line={line} verb="Ordered"/>
    <button aria-label="Received: {@name}" on.click={await receive(@at_once)}>"Received"</button>
    <menus.Menu class="ghost icon" aria-label="Problems with the order of {@name}">
      view label() { <Icon name={icons.ellipsis}/> }
      <menus.MenuItem on.click={@is_asking = true}>"Only some arrived…"</menus.MenuItem>
      <menus.MenuItem on.click={await cancel(@at_once)}>"The order was canceled"</menus.MenuItem>
    </menus.Menu>
    if @is_asking {
      <CountDialog
        question="How many packs of {@name} arrived?"
        hint="The rest stay on order."
        on.answer={await receive(value)}
        on.close={@is_asking = false}
      />
    }
  </li>
}

view Summary(line: Line, verb: Str) {
  live details = line.supply.details

  <strong class="quantity">"{line.batch.packs} ×"</strong>
  <div class="summary">
    <span class="row">
      <a class="name" href="/supplies/{line.supply.id}">{@details.name}</a>
      <SparesBadge stock={line.supply.stock}/>
    </span>
    <small>{dotted([@details.pack, @details.note])}</small>
    <small>"{verb} " <RelativeTime at={line.since} is_past={true}/></small>
    if line.may_have_come { <p class="delivery-hint">{delivery_hint}</p> }
  </div>
}

view CountDialog(question: Str, hint: Str, on.answer: Packs, on.close) {
  fn answer(count: Packs) {
    await on.answer(count)
    on.close()
  }

  <dialog.Dialog aria-label={question} on.close={on.close()}>
    <form on.submit={await answer(form)}>
      <hgroup>
        <h2>{question}</h2>
        <p>{hint}</p>
      </hgroup>
      <Field label="Packs" name="count" type="number" required autofocus/>
      <footer>
        <button type="button" on.click={on.close()}>"Cancel"</button>
        <button class="primary">"Save"</button>
      </footer>
    </form>
  </dialog.Dialog>
}
