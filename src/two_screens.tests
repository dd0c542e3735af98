// Drives screens that stay showing with drawn presses, and says of each whether it has to be
// stopped. The models are written from NOTES.md, and share no code with the page.
import test_tabs { BrowserTab }
import server/scenarios { wait }
import ./main { play }
import ./office { Office, add_tea, order_packs, report, set_up_office, tile_of, undo_latest }
import ./people { invited }
import ./pressing { Outcome, cancel, press }
import ./supplies { Details }

with scenarios

// ## Two buyers, with Orders showing

type Which = Int where 0 <= it <= 1
type Button = order | order_all | receive | cancel
type Deed = open | press(buyer: Which, Button)

// A step that's undone is first shown on both screens.
data Turn { deed: Deed, supply: Which, is_undone: Bool }
type Turns = List<Turn> where it.size <= 14

const names: List<Text> = ["Paper", "Tape"]

type Control = listed(Int) | coming(Int) | whole_list

// `missed` has each buyer's controls that someone else has changed since they were drawn, until
// that buyer has been told.
data Lists { listed: List<Int>, coming: List<Int>, missed: List<(Int, Control)> = [] }

fn Lists.shows(self, control: Control) -> Bool {
  match control {
    :listed(supply) => @listed[supply] > 0
    :coming(supply) => @coming[supply] > 0
    :whole_list => @listed.all(packs => packs > 0)
  }
}

fn Button.decides_on(self, supply: Int) -> List<Control> {
  match self {
    :order => [:listed(supply)]
    :order_all => [:whole_list, :listed(0), :listed(1)]
    :receive | :cancel => [:coming(supply)]
  }
}

fn Lists.move_packs(edit self, deed: Deed, supply: Int) {
  (listed, coming) = (@listed[supply], @coming[supply])
  (@listed[supply], @coming[supply]) = match deed {
    :open => (listed + 1, coming)
    :press(_, :order | :order_all) => (0, listed + coming)
    :press(_, :receive) => (listed, 0)
    :press(_, :cancel) => (listed + coming, 0)
  }
}

fn Lists.take_step(edit self, deed: Deed, supply: Int) {
  before = copy self
  var touched: List<Control> = [:whole_list]
  for moved in 0..2 {
    if moved != supply and deed is not :press(_, :order_all) { continue }
    @move_packs(deed, moved)
    touched.push(:listed(moved))
    if deed is not :open { touched.push(:coming(moved)) }
  }

  for buyer in 0..2 {
    is_own = deed is :press(presser, _) and presser == buyer
    for control in touched.filter(it => before.shows(it)) {
      if not is_own {
        @missed.push((buyer, control))
      } else if not @shows(control) {
        @missed.retain(it => it != (buyer, control))
      }
    }
  }
}

fn Button.press_in(self, tab: BrowserTab, name: Str) -> Outcome {
  match self {
    :order => press(tab, ["Ordered: {name}"])
    :order_all => press(tab, ["Ordered all: Acme"])
    :receive => press(tab, ["Received: {name}"])
    :cancel => cancel(tab, name)
  }
}

test "a press on Orders is stopped just if someone else's step has changed its line" (turns: Turns)
    with test_tabs {
  set_time_limit(5m)
  play(() => {
    Office { bea, ann, paper, .. } = set_up_office()
    ids = [paper, bea.send(Server.supplies.add(Details { name: "Tape", supplier: "Acme" }))]
    for id in ids {
      report(ann, id, :opened, times: 2)
      order_packs(bea, id, 1)
    }

    tabs = [bea.open_tab("/orders"), invited("cy", :buyer).0.open_tab("/orders")]
    var lists = Lists { listed: [1, 1], coming: [1, 1] }
    for turn in turns {
      Turn { deed, supply, is_undone } = turn
      if deed is :press(buyer, button) {
        decided = button.decides_on(supply)
        if not lists.shows(decided[0]) { continue }
        has_missed = decided.any(control => lists.missed.has((buyer, control)))
        expect (button.press_in(tabs[buyer], names[supply]) is :stopped) == has_missed
        lists.missed.retain(((who, control)) => who != buyer or not decided.has(control))
        if has_missed { continue }
        if is_undone { expect press(tabs[buyer], ["Undo"]) is :taken }
      } else {
        report(ann, ids[supply], :opened)
        wait(2s)
        if is_undone { undo_latest(bea, ids[supply]) }
        wait(2s)
      }

      if not is_undone { lists.take_step(deed, supply) }
      stocks = ids.map(id => tile_of(ann, id).stock)
      expect stocks.map(it => it.to_order) == lists.listed
      expect stocks.map(it => it.on_order) == lists.coming
    }
  })
}

// ## A buyer, with the closet showing

type TileTurn = she_opens | she_undoes | ann_opens | cy_orders | cy_undoes
type TileTurns = List<TileTurn> where it.size <= 12

// She means her own report, or else the first that the tile offered since her last press.
test "a tile's Undo is taken just if it removes the report that she means" (turns: TileTurns)
    with test_tabs {
  set_time_limit(5m)
  play(() => {
    (bea, cy, ann) = (invited("bea", :buyer).0, invited("cy", :buyer).0, invited("ann").0)
    (tea, tab) = (add_tea(bea, 20), bea.open_tab("/"))

    // Each report's serial number, and none for each order.
    var steps = List<Int?>(), meant: Int? = none
    for serial, turn in turns {
      offered = steps.last() else none
      match turn {
        :she_opens => {
          tab.click("Opened a spare: Tea")
          if tab.is_visible("It's another pack") { tab.click("It's another pack") }
          steps.push(serial)
          meant = serial
        }
        :she_undoes if offered is not none => {
          expect (press(tab, ["Undo the report for Tea"]) is :taken) == (offered == meant)
          if offered == meant { _ = steps.pop() }
          meant = none
        }
        :ann_opens => {
          report(ann, tea, :opened)
          steps.push(serial)
        }
        :cy_orders if office.listed(cy, tea) > 0 => {
          order_packs(cy, tea, 1)
          steps.push(none)
        }
        :cy_undoes if not steps.is_empty() => {
          undo_latest(cy, tea)
          _ = steps.pop()
        }
        else => continue
      }

      wait(3s)
      if meant is none { meant = steps.last() else none }
      expect office.story_of(bea, tea).entries.size == 1 + steps.size
    }
  })
}
