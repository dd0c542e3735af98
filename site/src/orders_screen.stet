// The buyers' list: what to order from each supplier, and what's on its way.
import icons { Icon }
import widgets/toasts
import ../../share/batches { most_packs }
import ../../src/history { Undoable }
import ../../src/orders { Line }
import ./groups
import ./just_received { JustReceived }
import ./layout { Shell }
import ./order_presses { order_presses }
import ./order_rows { ComingRow, NeededRow }
import ./stock_views { packs }
import ./undoing

view OrdersScreen() at "/orders" in Shell {
  live board = await Server.orders.board()
  live suppliers = groups.by_label(@board.to_order, line => line.supply.details.supplier)
  live presses = order_presses(@board)
  var received: Undoable? = none

  <title>"Orders"</title>
  <header>
    <hgroup>
      <h1>"Packs to replace"</h1>
      <p>"{packs(total(@board.to_order))} to order, and {total(@board.on_the_way)} on the way."</p>
    </hgroup>
  </header>
  <div class="columns orders">
    <div class="stack to-order">
      <h2>"To order"</h2>
      if @suppliers.is_empty() {
        <p class="empty">"Nothing to order. Packs show up here as people open them."</p>
      }
      for supplier in @suppliers {
        <SupplierCard supplier={supplier.title} lines={supplier.items} presses={@presses}/>
      }
    </div>
    <div class="stack on-the-way">
      <h2>"On the way"</h2>
      if @received is some(step) { <JustReceived delivery={step}/> }
      if @board.on_the_way.is_empty() {
        <p class="empty">"No deliveries are expected."</p>
      } else {
        <div class="card">
          <ul class="list">
            for line in @board.on_the_way key line.supply.id {
              <ComingRow line={line} presses={@presses} on.received={@received = value}/>
            }
          </ul>
        </div>
      }
    </div>
  </div>
}

fn total(lines: [Line]) -> Int { lines.sum(line => line.batch.packs) }

view SupplierCard(supplier: Str, lines: List<Line>, presses: order_presses) {
  live title = Text(if supplier.is_empty() { "Any supplier" } else { supplier })

  <div class="card">
    <header class="row">
      <h3>{@title}</h3>
      <button
        class="ghost small end"
        aria-label="Copy list: {@title}"
        on.click={await copy_list(lines)}
      >
        <Icon name={icons.clipboard_copy}/>"Copy list"
      </button>
      if lines.size > 1 and lines.all(line => line.batch.packs <= most_packs) {
        <button
          class="small"
          aria-label="Ordered all: {@title}"
          on.click={
            message = "Ordered {packs(total(lines))}."
            steps = await presses.order_all(supplier, lines.map(line => line.batch))
            undoing.note_and_offer(message, steps)
          }
        >
          "Ordered all"
        </button>
      }
    </header>
    <ul class="list">
      for line in lines key line.supply.id { <NeededRow line={line} presses={presses}/> }
    </ul>
  </div>
}

// The text is for pasting into a message to the supplier, so it leaves out the buyers' notes.
fn copy_list(lines: [Line]) {
  if await Clipboard.write(lines.map(describe).join("\n")) {
    toasts.show("The list has been copied.")
  } else {
    toasts.show("Your browser wouldn't copy the list.", kind: :error)
  }
}

fn describe(line: Line) -> Text {
  details = line.supply.details
  item = "{line.batch.packs} × {details.name}"
  if details.pack.is_blank() { item } else { "{item} ({details.pack})" }
}
