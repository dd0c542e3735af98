// Every wait has a bar that's plain to see. These tests run in Chromium, which has the real sizes.
import test_tabs { BrowserTab, css }
import server/scenarios
import ./main { play }
import ./office { add_tea, replace_all, report }
import ./people { invited }
import ./shelf { Report }

with scenarios

// A test can't read the screen's pixels, so this goes by wait_chart.css: a bar's background repeats
// in bands, each of which begins with a seam in the card's color.
const seam = 2.0
const plain_to_see = 4.0

// How many pixels of its own color a bar has between two seams.
fn color_in_a_band(tab: BrowserTab, bar: Str) -> F64 {
  style = tab.attribute(bar, "style") else panic("it has no style")
  band = style.cut_text("background-size: 100% ").1?.cut('%').0 else "100"
  tab.bounding_box(bar).height * (band.to_float() else panic("not a percentage")) / 100.0 - seam
}

// Goes through both screens that have the chart, on a desk and on a phone.
fn expect_plain_bars(tab: BrowserTab, id: Str, counts: [Int], kept: Int) {
  for address in ["/advice", "/supplies/{id}"] {
    tab.visit(address)
    for width in [1280, 390] {
      tab.resize(width, 800)
      expect tab.texts(css(".wait")) == counts.map(count => "{count}")
      expect tab.texts(css(".wait.over")) == counts.filter(it => it > kept).map(it => "{it}")
      line = tab.bounding_box(css(".kept")).height
      for i, count in counts {
        bar = css(".wait:nth-child({i + 1})")
        expect color_in_a_band(tab, bar) >= plain_to_see
        box = tab.bounding_box(bar)
        expect box.width >= plain_to_see
        expect if count > kept { box.height >= line } else { box.height <= line }
      }
    }
  }
}

test "a wait of 49 or 100 has a tall red bar, beside a short one for a wait of 1" with test_tabs {
  set_time_limit(2m)
  play(() => {
    (bea, kept) = (invited("bea", :buyer).0, each(48, 99))
    tea = add_tea(bea, kept)
    for kind in Report.all {
      report(bea, tea, kind)
      replace_all(bea, tea)
    }

    tab = bea.open_tab("/")
    expect_plain_bars(tab, tea, [1, kept + 1], kept)
    bars = tab.bounding_boxes(css(".wait"))
    expect bars[1].height > 10.0 * bars[0].height
  })
}
