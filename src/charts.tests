// Every wait has a bar that's plain to see. These tests run in Chromium, which has the real sizes.
import test_tabs { BrowserTab, css }
import server/scenarios { TestClient }
import ./main { play }
import ./office { add_tea, correct, listed, order_packs, receive_packs, replace_all, report }
import ./people { invited }
import ./shelf { Report }
import ./supplies { Details }

with scenarios

// A test can't read the screen's pixels, so this goes by wait_chart.css: a bar's background repeats
// in bands, each of which begins with a seam in the card's color.
const seam = 2.0
const plain_to_see = 4.0

// How many pixels of its own color a bar has between two seams.
fn color_in_a_band(tab: BrowserTab, bar: Str) -> F64 {
  style = tab.attribute(bar, "style") else panic("it has no style")
  band = style.cut_text("background-size: 100% ").1?.cut('%').0 else "100"
  tab.bounding_box(bar).height * (band.to_float() else panic("not a percentage")) / 100.0 - seam
}

// A supply, how many spares it keeps, and how many packs each of its waits had.
data Charted { id: Text, kept: Int, counts: List<Int> }

fn Charted.expect_plain_bars(self, tab: BrowserTab, card: Str) {
  expect tab.texts(css("{card} .wait .count")) == @counts.map(it => "{it}")
  expect tab.texts(css("{card} .over .count")) == @counts.filter(it => it > @kept).map(it => "{it}")
  line = tab.bounding_box(css("{card} .kept")).height
  for i, box in tab.bounding_boxes(css("{card} .wait")) {
    expect color_in_a_band(tab, css("{card} .wait:nth-child({i + 1})")) >= plain_to_see
    expect box.width >= plain_to_see
    expect if @counts[i] > @kept { box.height >= line } else { box.height <= line }
  }
}

// Goes through both screens that have charts, on a desk and on a phone.
fn expect_plain_charts(tab: BrowserTab, supplies: [Charted]) {
  tab.visit("/advice")
  for width in [1280, 390] {
    tab.resize(width, 800)
    for it in supplies {
      it.expect_plain_bars(tab, ".finding:has(a[href*='{it.id}'])")
    }
  }

  for it in supplies {
    tab.visit("/supplies/{it.id}")
    for width in [1280, 390] {
      tab.resize(width, 800)
      it.expect_plain_bars(tab, "main")
    }
  }
}

test "a wait of 49 or 100 has a tall red bar, beside a short one for a wait of 1" with test_tabs {
  set_time_limit(2m)
  play(() => {
    (bea, kept) = (invited("bea", :buyer).0, each(48, 99))
    tea = add_tea(bea, kept)
    for kind in Report.all {
      report(bea, tea, kind)
      replace_all(bea, tea)
    }

    tab = bea.open_tab("/")
    expect_plain_charts(tab, [Charted { id: tea, kept, counts: [1, kept + 1] }])
    bars = tab.bounding_boxes(css(".wait"))
    expect bars[1].height > 10.0 * bars[0].height
  })
}

// Its last wait is still going on.
fn add_with_waits(bea: TestClient, kept: Int, most: Int) -> Charted {
  id = bea.send(Server.supplies.add(Details { name: "{most} of {kept}", spares: kept }))

  // A wait goes on through a correction, so all the packs that it finds are added to this one.
  report(bea, id, :opened)
  order_packs(bea, id, 1)
  correct(bea, id, most - 2)
  report(bea, id, :found_bare)
  order_packs(bea, id, kept)
  receive_packs(bea, id, kept + 1)

  report(bea, id, :opened, times: 2)
  replace_all(bea, id)
  report(bea, id, :opened)
  Charted { id, kept, counts: [most, 2, 1] }
}

test "every wait has a plain bar, whatever is kept and however large the largest" with test_tabs {
  set_time_limit(5m)
  play(() => {
    bea = invited("bea", :buyer).0
    sizes = [(1, 2), (2, 12), (12, 13), (1, 30), (40, 44), (99, 2), (1, 100), (99, 1001)]
    supplies = sizes.map(((kept, most)) => add_with_waits(bea, kept, most))
    expect_plain_charts(bea.open_tab("/"), supplies)
  })
}
