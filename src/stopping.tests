// When a press is stopped, on screens that stay showing and so catch up with each other.
import test_tabs { becomes_true, css }
import server/scenarios { TestClient, wait }
import ./main { play }
import ./office {
  SampleOffice, add_tea, id_of_supply, order_packs, receive_packs, report, set_spares,
  set_up_sample, tile_of, undo_latest,
}
import ./pressing { cancel, press }

with scenarios

const paper = "Printer paper"

// `left` counts the spares on the shelf.
data Packs { left: Int, listed: Int, coming: Int }

fn packs_of(person: TestClient, name: Str) -> Packs {
  stock = tile_of(person, id_of_supply(person, name)).stock
  Packs { left: stock.spares_left, listed: stock.to_order, coming: stock.on_order }
}

// ## Someone else got there first

test "a delivery that another buyer has received isn't taken for their next order" with test_tabs {
  play(() => {
    SampleOffice { bea, cy, ann } = set_up_sample()
    tea = add_tea(bea, 2)
    report(ann, tea, :opened)
    order_packs(bea, tea, 1)
    report(ann, tea, :opened)
    (name, left) = each(("Printer paper", 3), ("Tea", 1))
    (hers, his) = (bea.open_tab("/orders"), cy.open_tab("/orders"))
    expect press(his, ["Received: {name}"]) is :taken and press(his, ["Ordered: {name}"]) is :taken

    expect press(hers, ["Received: {name}"]) is :stopped
    expect packs_of(bea, name) == Packs { left, listed: 0, coming: 1 }
    expect press(hers, ["Received: {name}"]) is :taken
    expect packs_of(bea, name) == Packs { left: left + 1, listed: 0, coming: 0 }
  })
}

test "a cancellation isn't taken for the order that replaced it" with test_tabs {
  play(() => {
    SampleOffice { bea, cy, .. } = set_up_sample()
    (hers, his) = (bea.open_tab("/orders"), cy.open_tab("/orders"))
    expect cancel(his, "Coffee beans") is :taken and press(his, ["Ordered: Coffee beans"]) is :taken
    expect cancel(hers, "Coffee beans") is :stopped
    expect packs_of(bea, "Coffee beans") == Packs { left: 0, listed: 0, coming: 3 }
  })
}

test "a tile's Undo isn't taken for the report that took the place of hers" with test_tabs {
  play(() => {
    SampleOffice { bea, cy, ann } = set_up_sample()
    (staples, tab) = (id_of_supply(bea, "Staples"), bea.open_tab("/"))
    expect press(tab, ["Opened a spare: Staples"]) is :taken
    order_packs(cy, staples, 1)
    wait(3s)
    report(ann, staples, :opened)
    expect press(tab, ["Undo the report for Staples"]) is :stopped
    expect packs_of(bea, "Staples") == Packs { left: 3, listed: 1, coming: 1 }
  })
}

test "nor for one that came while hers was on its way, or while a search hid the tile"
    with test_tabs {
  play(() => {
    SampleOffice { bea, ann, .. } = set_up_sample()
    (staples, tab) = (id_of_supply(bea, "Staples"), bea.open_tab("/"))
    is_late = each(true, false)
    if is_late { tab.set_network(:late_reply(1s)) }
    tab.click("Opened a spare: Staples")
    expect becomes_true(
      900ms,
      () => packs_of(ann, "Staples") == Packs { left: 4, listed: 1, coming: 0 },
    )
    if not is_late { tab.type("Find a supply", "tea") }
    report(ann, staples, :opened)
    wait(3s)
    tab.type("Find a supply", "")
    expect press(tab, ["Undo the report for Staples"]) is :stopped
    expect packs_of(bea, "Staples") == Packs { left: 3, listed: 2, coming: 0 }
  })
}

test "an opening stops Ordered once, whatever she has pressed on the other line" with test_tabs {
  play(() => {
    SampleOffice { bea, ann, .. } = set_up_sample()
    tab = bea.open_tab("/orders")
    report(ann, id_of_supply(ann, paper), :opened)

    // With no wait, the opening reaches her screen in the answer to her own press.
    wait(each(0s, 3s))
    tab.click("Received: {paper}")
    expect press(tab, ["Ordered: {paper}"]) is :stopped
    expect packs_of(bea, paper) == Packs { left: 2, listed: 2, coming: 0 }
    expect press(tab, ["Ordered: {paper}"]) is :taken
    expect packs_of(bea, paper) == Packs { left: 2, listed: 0, coming: 2 }
  })
}

test "each line that has changed is stopped once, and none is after a reload" with test_tabs {
  play(() => {
    SampleOffice { bea, cy, ann } = set_up_sample()
    tab = bea.open_tab("/orders")
    report(ann, id_of_supply(ann, paper), :opened)
    receive_packs(cy, id_of_supply(cy, "Coffee beans"), 1)
    buttons: List<Text> = ["Ordered: {paper}", "Received: Coffee beans"]
    if each(false, true) {
      tab.reload()
    } else {
      for button in buttons { expect press(tab, [button]) is :stopped }
    }

    for button in buttons {
      tab.click(button)
      wait(2s)
    }

    expect packs_of(bea, paper) == Packs { left: 0, listed: 0, coming: 5 }
    expect packs_of(bea, "Coffee beans") == Packs { left: 2, listed: 0, coming: 0 }
  })
}

test "a delivery that's received while her own press is on its way stops her next" with test_tabs {
  play(() => {
    SampleOffice { bea, cy, .. } = set_up_sample()
    (id, tab) = (id_of_supply(bea, paper), bea.open_tab("/orders"))
    tab.set_network(:late_reply(1s))
    tab.click("Ordered: {paper}")
    expect becomes_true(900ms, () => packs_of(cy, paper) == Packs { left: 0, listed: 0, coming: 4 })
    receive_packs(cy, id, 3)
    wait(3s)
    expect press(tab, ["Received: {paper}"]) is :stopped
    expect packs_of(bea, paper) == Packs { left: 3, listed: 0, coming: 1 }
  })
}

test "her own presses on another screen stop her too, even if this one was hidden" with test_tabs {
  play(() => {
    bea = set_up_sample().bea
    (here, there) = (bea.open_tab("/orders"), bea.open_tab("/orders"))
    if each(false, true) { here.hide() }
    expect press(there, ["Received: {paper}"]) is :taken
    expect press(there, ["Ordered: {paper}"]) is :taken
    here.show()
    expect press(here, ["Received: {paper}"]) is :stopped
    expect packs_of(bea, paper) == Packs { left: 3, listed: 0, coming: 1 }
  })
}

test "the second half of a double press isn't taken for having checked" with test_tabs {
  play(() => {
    SampleOffice { bea, ann, .. } = set_up_sample()
    (button, tab) = (each("Ordered: {paper}", "Ordered all: Quill & Co"), bea.open_tab("/orders"))
    report(ann, id_of_supply(ann, paper), :opened)
    wait(3s)
    if each(true, false) {
      tab.double_click(button)
      expect press(tab, []) is :stopped
    } else {
      tab.press_in(button, "enter")
      tab.press("enter")
    }

    wait(2s)
    expect packs_of(bea, paper) == Packs { left: 0, listed: 2, coming: 3 }
  })
}

test "a number that's typed is stopped too, and stays in its form" with test_tabs {
  play(() => {
    SampleOffice { bea, cy, .. } = set_up_sample()
    tab = bea.open_tab("/orders")
    expect press(tab, ["Problems with the order of {paper}", "Only some arrived…"]) is :taken
    tab.type("Packs", "1")
    receive_packs(cy, id_of_supply(cy, paper), 1)
    wait(3s)
    expect press(tab, ["Save"]) is :stopped
    expect packs_of(bea, paper) == Packs { left: 1, listed: 1, coming: 2 }
    expect press(tab, ["Save"]) is :taken
    expect packs_of(bea, paper) == Packs { left: 2, listed: 1, coming: 1 }
  })
}

test "Ordered all is stopped once if its list has gained a line or lost one" with test_tabs {
  play(() => {
    SampleOffice { bea, cy, ann } = set_up_sample()
    report(ann, id_of_supply(ann, "Staples"), :opened)
    tab = bea.open_tab("/orders")
    if each(true, false) {
      report(ann, id_of_supply(ann, "Sticky notes"), :opened)
    } else {
      order_packs(cy, id_of_supply(cy, "Staples"), 1)
    }

    wait(2s)
    expect press(tab, ["Ordered all: Quill & Co"]) is :stopped
    expect packs_of(bea, paper) == Packs { left: 0, listed: 1, coming: 3 }
    expect press(tab, ["Ordered all: Quill & Co"]) is :taken
    expect packs_of(bea, paper) == Packs { left: 0, listed: 0, coming: 4 }
  })
}

test "a screen that's behind is stopped by the server, and not again by the page" with test_tabs {
  play(() => {
    SampleOffice { bea, ann, .. } = set_up_sample()
    tab = bea.open_tab("/orders")
    report(ann, id_of_supply(ann, paper), :opened)
    tab.click("Ordered: {paper}")
    expect tab.has_text(css("body"), "The list has changed since you saw it.")
    expect press(tab, ["Ordered: {paper}"]) is :taken
    expect packs_of(bea, paper) == Packs { left: 0, listed: 0, coming: 5 }
  })
}

test "a change stops counting at a press on another line, ten minutes or more after it was shown"
    with test_tabs {
  set_time_limit(2m)
  play(() => {
    SampleOffice { bea, cy, .. } = set_up_sample()
    (id, tab) = (id_of_supply(cy, paper), bea.open_tab("/orders"))
    receive_packs(cy, id, 3)
    wait(3s)
    order_packs(cy, id, 1)
    (delay, presses_another) = (each(590s, 605s), each(true, false))
    wait(delay)
    if presses_another { expect press(tab, ["Received: Black tea"]) is :taken }
    wait(1m)
    expect (press(tab, ["Received: {paper}"]) is :taken) == (presses_another and delay > 10m)
  })
}

test "the undoing of a step that she saw stops her only if her line's number changes"
    with test_tabs {
  play(() => {
    SampleOffice { bea, cy, ann } = set_up_sample()
    (id, is_opening) = (id_of_supply(cy, paper), each(true, false))
    if is_opening { report(ann, id, :opened) } else { receive_packs(cy, id, 3) }
    tab = bea.open_tab("/orders")
    undo_latest(cy, id)
    wait(2s)
    expect (press(tab, ["Ordered: {paper}"]) is :stopped) == is_opening
  })
}

// ## Good presses

test "a buyer's own press doesn't stop their next one" with test_tabs {
  play(() => {
    bea = set_up_sample().bea
    tab = bea.open_tab("/orders")
    match each("ordered", "received", "canceled", "corrected") {
      "ordered" => {
        expect press(tab, ["Ordered: {paper}"]) is :taken
        expect press(tab, ["Received: {paper}"]) is :taken
        expect packs_of(bea, paper) == Packs { left: 4, listed: 0, coming: 0 }
      }
      "received" => {
        expect press(tab, ["Received: {paper}"]) is :taken
        expect press(tab, ["Ordered: {paper}"]) is :taken
        expect packs_of(bea, paper) == Packs { left: 3, listed: 0, coming: 1 }
      }
      "canceled" => {
        expect cancel(tab, paper) is :taken
        expect press(tab, ["Ordered: {paper}"]) is :taken
        expect packs_of(bea, paper) == Packs { left: 0, listed: 0, coming: 4 }
      }
      else => {
        expect press(tab, ["Received: {paper}", "Correct the shelf: {paper}"]) is :taken
        tab.type("Spares found", "2")
        expect press(tab, ["Save"]) is :taken
        expect press(tab, ["Ordered: {paper}"]) is :taken
        expect packs_of(bea, paper) == Packs { left: 2, listed: 0, coming: 2 }
      }
    }
  })
}

test "nor does a delivery that's been undone, whoever received it" with test_tabs {
  play(() => {
    SampleOffice { bea, cy, .. } = set_up_sample()
    tabs = [bea.open_tab("/orders"), cy.open_tab("/orders")]
    first = tabs[each(0, 1)]
    expect press(first, ["Received: {paper}"]) is :taken and press(first, ["Undo"]) is :taken
    expect press(tabs[0], ["Ordered: {paper}"]) is :taken
    expect packs_of(bea, paper) == Packs { left: 0, listed: 0, coming: 4 }
  })
}

test "nor does an opening whose undoing hasn't reached her screen yet" with test_tabs {
  play(() => {
    SampleOffice { bea, cy, ann } = set_up_sample()
    (id, tab) = (id_of_supply(cy, paper), bea.open_tab("/orders"))
    report(ann, id, :opened)
    wait(3s)
    undo_latest(cy, id)
    tab.click("Ordered: {paper}")
    expect press(tab, []) is :taken and tab.is_visible("Ordered 2 packs of {paper}.")
  })
}

test "nor does her press that another buyer undoes, or her Undo of one from another screen"
    with test_tabs {
  play(() => {
    SampleOffice { bea, cy, .. } = set_up_sample()
    tab = bea.open_tab("/orders")
    expect cancel(tab, paper) is :taken
    if each(true, false) {
      undo_latest(cy, id_of_supply(cy, paper))
      wait(2s)
    } else {
      expect press(tab, ["Advice", css("a[href='/orders']"), "Undo"]) is :taken
    }

    expect press(tab, ["Ordered: {paper}"]) is :taken
    expect packs_of(bea, paper) == Packs { left: 0, listed: 0, coming: 4 }
  })
}

test "a buyer's Undo of her own report is taken, just after someone else's" with test_tabs {
  play(() => {
    SampleOffice { bea, ann, .. } = set_up_sample()
    tab = bea.open_tab("/")
    report(ann, id_of_supply(ann, "Ballpoint pens"), :opened)
    expect press(tab, ["Opened a spare: Ballpoint pens", "It's another pack"]) is :taken
    expect press(tab, ["Undo the report for Ballpoint pens"]) is :taken
    tile = tile_of(bea, id_of_supply(bea, "Ballpoint pens"))
    expect tile.stock.to_order == 2 and tile.last_report?.reporter == "ann"
  })
}

// ## The other buttons that decide on what's drawn

// Staples keeps 5 and has needed 1, with nothing waiting.
test "Keep is stopped once by reports that change its number, unless they're undone"
    with test_tabs {
  play(() => {
    SampleOffice { bea, cy, ann } = set_up_sample()
    id = id_of_supply(bea, "Staples")
    tab = bea.open_tab(if each(true, false) { "/advice" } else { "/supplies/{id}" })
    report(ann, id, :opened, times: 2)
    wait(3s)
    kept = each(1, 2)
    if kept == 1 { undo_latest(cy, id) } else { expect press(tab, ["Keep 2: Staples"]) is :stopped }
    expect press(tab, ["Keep {kept}: Staples"]) is :taken and tile_of(bea, id).stock.spares == kept
  })
}

test "Keep is stopped once by another buyer's change of spares, unless she has edited it since"
    with test_tabs {
  play(() => {
    SampleOffice { bea, cy, .. } = set_up_sample()
    id = id_of_supply(bea, "Staples")
    tab = bea.open_tab("/supplies/{id}")
    set_spares(cy, id, 7)
    if each(false, true) {
      expect press(tab, ["Edit"]) is :taken and tab.value("Spares to keep") == "7"
      tab.type("Kept in", "Hall")
      tab.click("Save")
    } else {
      expect press(tab, ["Keep 1: Staples"]) is :stopped and tile_of(bea, id).stock.spares == 7
    }

    expect press(tab, ["Keep 1: Staples"]) is :taken and tile_of(bea, id).stock.spares == 1
    expect packs_of(bea, "Staples") == Packs { left: 5, listed: 0, coming: 0 }
  })
}

test "a tile's Undo is still for her report after she has corrected the shelf" with test_tabs {
  play(() => {
    SampleOffice { bea, ann, .. } = set_up_sample()
    tab = bea.open_tab("/")
    expect press(tab, ["Opened a spare: Staples"]) is :taken
    tab.click("Correct the shelf: Staples")
    tab.type("Spares found", "3")
    expect press(tab, ["Save"]) is :taken
    report(ann, id_of_supply(ann, "Staples"), :opened)
    expect press(tab, ["Undo the report for Staples"]) is :stopped
  })
}

test "Keep isn't stopped by what she has saved on the supply's screen" with test_tabs {
  play(() => {
    SampleOffice { bea, ann, .. } = set_up_sample()
    id = id_of_supply(bea, "Staples")
    report(ann, id, :opened, times: 2)
    tab = bea.open_tab("/supplies/{id}")
    strike = css("tbody tr:first-child button", text: "Strike out")
    (controls, kept): (List<Text>, Int) = each(
      (["Edit"], 2),
      (["Undo the latest step", "Undo it"], 1),
      ([copy strike, "Strike it out"], 1),
      ([copy strike, "Strike it out", css(".toasts button", text: "Undo")], 2),
      (["Keep 2: Staples", "Undo the latest step", "Undo it"], 2),
    )
    for control in controls { expect press(tab, [control]) is :taken }
    if controls == ["Edit"] {
      tab.type("Spares to keep", "7")
      tab.click("Save")
    }

    expect press(tab, ["Keep {kept}: Staples"]) is :taken and tile_of(bea, id).stock.spares == kept
  })
}

test "a history's Undo always asks first, and names the step that it would remove" with test_tabs {
  play(() => {
    SampleOffice { bea, cy, ann } = set_up_sample()
    id = id_of_supply(bea, "Staples")
    report(bea, id, :opened)
    tab = bea.open_tab("/supplies/{id}")
    tab.click("Undo the latest step")
    report(ann, id, :opened)
    wait(3s)
    expect not tab.is_visible("Undo it") and tab.has_text(css("body"), "before you could answer")
    tab.click("Dismiss")

    is_undone = each(true, false)
    if is_undone { undo_latest(cy, id) }
    expect press(tab, ["Undo the latest step"]) is :taken
    expect tab.has_text(css("body"), "as if {if is_undone { "bea" } else { "ann" }} had never")
    expect press(tab, ["Undo it"]) is :taken
    (left, listed) = if is_undone { (5, 0) } else { (4, 1) }
    expect packs_of(bea, "Staples") == Packs { left, listed, coming: 0 }
  })
}
