// When a press is stopped, on screens that stay showing and so catch up with each other.
import test_tabs { BrowserTab, css }
import server/scenarios { TestClient, wait }
import ./main { play }
import ./office { SampleOffice, add_tea, id_of, order_packs, report, set_up_sample, tile_of }

with scenarios

pub type Outcome = taken | stopped

// Presses the controls in turn, and then lets every screen catch up.
pub fn press(tab: BrowserTab, controls: [Str]) -> Outcome {
  wait(1s)
  for control in controls { tab.click(control) }
  wait(2s)
  if tab.has_text(css("body"), "this has changed since you opened it") { return :stopped }
  expect tab.texts(css("[role=alert]")).join("") == ""
  :taken
}

pub fn cancel(tab: BrowserTab, name: Str) -> Outcome {
  press(tab, ["Problems with the order of {name}", "The order was canceled"])
}

// The spares left, the packs that are listed, and those on the way.
pub fn packs_of(person: TestClient, name: Str) -> (Int, Int, Int) {
  stock = tile_of(person, id_of(person, name)).stock
  (stock.spares_left, stock.to_order, stock.on_order)
}

// ## Someone else got there first

test "a delivery that another buyer has received isn't taken for their next order" with test_tabs {
  play(() => {
    SampleOffice { bea, cy, ann } = set_up_sample()
    tea = add_tea(bea, 2)
    report(ann, tea, :opened)
    order_packs(bea, tea, 1)
    report(ann, tea, :opened)
    (name, left) = each(("Printer paper", 3), ("Tea", 1))
    (hers, his) = (bea.open_tab("/orders"), cy.open_tab("/orders"))
    expect press(his, ["Received: {name}"]) is :taken and press(his, ["Ordered: {name}"]) is :taken

    expect press(hers, ["Received: {name}"]) is :stopped and packs_of(bea, name) == (left, 0, 1)
    expect press(hers, ["Received: {name}"]) is :taken and packs_of(bea, name) == (left + 1, 0, 0)
  })
}

test "a cancellation isn't taken for the order that replaced it" with test_tabs {
  play(() => {
    SampleOffice { bea, cy, .. } = set_up_sample()
    (hers, his) = (bea.open_tab("/orders"), cy.open_tab("/orders"))
    expect cancel(his, "Coffee beans") is :taken and press(his, ["Ordered: Coffee beans"]) is :taken
    expect cancel(hers, "Coffee beans") is :stopped and packs_of(bea, "Coffee beans") == (0, 0, 3)
  })
}

test "a tile's Undo isn't taken for the report that took the place of hers" with test_tabs {
  play(() => {
    SampleOffice { bea, cy, ann } = set_up_sample()
    (staples, tab) = (id_of(bea, "Staples"), bea.open_tab("/"))
    expect press(tab, ["Opened a spare: Staples"]) is :taken
    order_packs(cy, staples, 1)
    wait(3s)
    report(ann, staples, :opened)
    expect press(tab, ["Undo the report for Staples"]) is :stopped
    expect packs_of(bea, "Staples") == (3, 1, 1)
  })
}

// ## Good presses

const paper = "Printer paper"

test "a buyer's own press doesn't stop their next one" with test_tabs {
  play(() => {
    bea = set_up_sample().bea
    tab = bea.open_tab("/orders")
    match each("ordered", "received", "canceled", "corrected") {
      "ordered" => {
        expect press(tab, ["Ordered: {paper}"]) is :taken
        expect press(tab, ["Received: {paper}"]) is :taken and packs_of(bea, paper) == (4, 0, 0)
      }
      "received" => {
        expect press(tab, ["Received: {paper}"]) is :taken
        expect press(tab, ["Ordered: {paper}"]) is :taken and packs_of(bea, paper) == (3, 0, 1)
      }
      "canceled" => {
        expect cancel(tab, paper) is :taken
        expect press(tab, ["Ordered: {paper}"]) is :taken and packs_of(bea, paper) == (0, 0, 4)
      }
      else => {
        expect press(tab, ["Received: {paper}", "Correct the shelf: {paper}"]) is :taken
        tab.type("Spares found", "2")
        expect press(tab, ["Save"]) is :taken
        expect press(tab, ["Ordered: {paper}"]) is :taken and packs_of(bea, paper) == (2, 0, 2)
      }
    }
  })
}

test "nor does a delivery that's been undone, whoever received it" with test_tabs {
  play(() => {
    SampleOffice { bea, cy, .. } = set_up_sample()
    tabs = [bea.open_tab("/orders"), cy.open_tab("/orders")]
    first = tabs[each(0, 1)]
    expect press(first, ["Received: {paper}"]) is :taken and press(first, ["Undo"]) is :taken
    expect press(tabs[0], ["Ordered: {paper}"]) is :taken and packs_of(bea, paper) == (0, 0, 4)
  })
}

test "a buyer's Undo of her own report is taken, just after someone else's" with test_tabs {
  play(() => {
    SampleOffice { bea, ann, .. } = set_up_sample()
    tab = bea.open_tab("/")
    report(ann, id_of(ann, "Ballpoint pens"), :opened)
    expect press(tab, ["Opened a spare: Ballpoint pens", "It's another pack"]) is :taken
    expect press(tab, ["Undo the report for Ballpoint pens"]) is :taken
    tile = tile_of(bea, id_of(bea, "Ballpoint pens"))
    expect tile.stock.to_order == 2 and tile.last_report?.reporter == "ann"
  })
}
