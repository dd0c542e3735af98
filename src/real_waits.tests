// A strike takes its own report's packs out of the waits, and leaves the others in.
import test_tabs { css }
import server/scenarios { TestClient, kill, start }
import ./main { play }
import ./office {
  Figures, Office, add_tea, figures, open_and_replace, order_packs, receive_packs, replace_all,
  report, set_up_office, story_of, strike_out, undo_latest,
}

with scenarios

// These two have the oldest first.
fn waits(buyer: TestClient, id: Str) -> List<Int> { story_of(buyer, id).waits.map(it => it.packs) }

fn counts(buyer: TestClient, id: Str) -> List<Int> {
  story_of(buyer, id).entries.reversed().map(it => it.unreplaced)
}

fn find_none_and_replace(here: Office, id: Str) {
  report(here.ann, id, :found_bare)
  replace_all(here.bea, id)
}

// Tea keeps five spares. Step 4 is a mistaken "Found none", and four real waits follow it.
fn busy_tea(here: Office) -> Text {
  tea = add_tea(here.bea, 5)
  open_and_replace(here.ann, here.bea, tea, 1)
  find_none_and_replace(here, tea)
  for _ in 0..4 { open_and_replace(here.ann, here.bea, tea, 4) }
  tea
}

test "the waits after a struck Found none stand, also after a restart" {
  play(() => {
    here = set_up_office()
    (bea, tea) = (here.bea, busy_tea(here))
    strike_out(bea, tea, 4)
    expect figures(bea, tea) == Figures { left: 11, listed: 0, waiting: 0, advised: 4 }
    expect waits(bea, tea) == [1, 4, 4, 4, 4]
    kill()
    start([])
    expect figures(bea, tea) == Figures { left: 11, listed: 0, waiting: 0, advised: 4 }
    expect waits(bea, tea) == [1, 4, 4, 4, 4]
    undo_latest(bea, tea)
    expect figures(bea, tea) == Figures { left: 5, listed: 0, waiting: 0, advised: 6 }
    expect waits(bea, tea) == [1, 6, 4, 4, 4, 4]
  })
}

test "the page's question, chart, history and advice all keep those waits" with test_tabs {
  set_time_limit(2m)
  play(() => {
    here = set_up_office()
    tab = here.bea.open_tab("/supplies/{busy_tea(here)}")
    tab.click("Next page")
    tab.click("Strike out step 4: Found the shelf bare")
    expect tab.texts(css("dialog li > *")) == [
      "Spares left", "from 5 to 11", "Packs to order", "stays at 0", "Spares advised",
      "from 6 to 4",
    ]
    tab.click("Strike it out")
    expect tab.texts(css(".facts strong")) == ["5", "4", "0"]
    expect tab.texts(css(".wait .count")) == ["1", "4", "4", "4", "4"]
    tab.click("Previous page")
    expect tab.texts(css("tbody td:nth-child(4)"))[..8] == ["0", "0", "4", "4", "3", "2", "1", "0"]
    tab.click("Waits")
    expect tab.texts(css("tbody td:nth-child(3)")) == List.filled(5, Text("Lasted"))
    tab.visit("/advice")
    expect tab.is_visible("Keep 4: Tea")
  })
}

test "the waits after a struck opening keep their size" {
  play(() => {
    here = set_up_office()
    Office { bea, paper, .. } = here
    for packs in [1, 3, 2] { open_and_replace(here.ann, here.bea, paper, packs) }
    strike_out(bea, paper, 1)
    expect figures(bea, paper) == Figures { left: 4, listed: 0, waiting: 0, advised: 3 }
    expect waits(bea, paper) == [3, 2]
    expect story_of(bea, paper).advice.verdict is :just_right
  })
}

test "a delivery replaces a struck report's packs first, if they were the oldest" {
  play(() => {
    Office { bea, ann, .. } = set_up_office()
    tea = add_tea(bea, 5)
    report(ann, tea, :found_bare)
    order_packs(bea, tea, 6)
    report(ann, tea, :opened, times: 2)
    receive_packs(bea, tea, 6)
    report(ann, tea, :opened, times: 2)
    replace_all(bea, tea)
    strike_out(bea, tea, 1)
    expect counts(bea, tea) == [0, 0, 0, 1, 2, 2, 3, 4, 4, 0, 0] and figures(bea, tea).advised == 4
  })
}

test "two strikes leave the rest of a wait, in either order" {
  play(() => {
    here = set_up_office()
    tea = add_tea(here.bea, 5)
    find_none_and_replace(here, tea)
    open_and_replace(here.ann, here.bea, tea, 4)
    for number in each([1, 4], [4, 1]) { strike_out(here.bea, tea, number) }
    expect figures(here.bea, tea) == Figures { left: 12, listed: 0, waiting: 0, advised: 3 }
  })
}

test "from the strike on, the extra packs are known and get used up" {
  play(() => {
    here = set_up_office()
    Office { bea, ann, .. } = here
    tea = add_tea(bea, 5)
    find_none_and_replace(here, tea)
    report(ann, tea, :opened, times: 3)
    strike_out(bea, tea, 1)
    expect figures(bea, tea) == Figures { left: 8, listed: 0, waiting: 0, advised: 3 }
    expect story_of(bea, tea).advice.verdict is :too_early
    report(ann, tea, :opened, times: 3)
    expect figures(bea, tea) == Figures { left: 5, listed: 0, waiting: 0, advised: 3 }
    report(ann, tea, :opened)
    expect figures(bea, tea) == Figures { left: 4, listed: 1, waiting: 1, advised: 3 }
  })
}

test "a struck opening that had been replaced doesn't lower the wait after it" {
  play(() => {
    Office { bea, ann, .. } = set_up_office()
    tea = add_tea(bea, 5)
    report(ann, tea, :opened, times: 2)
    order_packs(bea, tea, 2)
    receive_packs(bea, tea, 1)
    report(ann, tea, :opened, times: 2)
    for (number, advised) in [(1, 3), (2, 2)] {
      strike_out(bea, tea, number)
      expect figures(bea, tea) == Figures { left: 3, listed: 1, waiting: 2, advised }
      expect story_of(bea, tea).supply.stock.on_order == 1
      undo_latest(bea, tea)
    }
  })
}

test "a Found none takes in a struck opening's pack, if that was a spare that the app knew of" {
  play(() => {
    Office { bea, ann, paper, .. } = set_up_office()
    report(ann, paper, :opened)
    report(ann, paper, :found_bare)
    strike_out(bea, paper, 1)
    expect figures(bea, paper) == Figures { left: 0, listed: 4, waiting: 4, advised: 4 }

    tea = add_tea(bea, 1)
    report(ann, tea, :opened, times: 2)
    report(ann, tea, :found_bare)
    strike_out(bea, tea, 2)
    expect figures(bea, tea) == Figures { left: 0, listed: 2, waiting: 2, advised: 2 }
  })
}

test "with no strike, the extra packs of a large order still replace opened ones at once" {
  play(() => {
    Office { bea, ann, paper, .. } = set_up_office()
    report(ann, paper, :opened)
    order_packs(bea, paper, 3)
    receive_packs(bea, paper, 3)
    report(ann, paper, :opened, times: 3)
    expect figures(bea, paper) == Figures { left: 2, listed: 1, waiting: 1, advised: 1 }
  })
}
