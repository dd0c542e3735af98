// A walk through the screens, and what has to be true of every one.
import test_tabs { css, open_tab }
import server/scenarios { wait }
import ./account { sign_in_by_form }
import ./main { play }
import ./office { order_packs, report, set_up_office }
import ./supplies { Details }

with scenarios

test "the example in README.md runs as shown" with test_tabs {
  play(() => {
    tab = open_tab("/")
    sign_in_by_form(tab, "admin", "a-password")
    tab.click("Supplies")
    tab.click("Add a supply")
    tab.type("Name", "Tape")
    tab.type("Spares to keep", "2")
    tab.click("Add to the closet")

    tab.click("Closet")
    tab.click("Opened a spare: Tape")
    expect tab.texts(css(".tile .badge")) == ["1 spare left", "1 to order"]

    tab.click(css("nav a[href='/orders']"))
    expect tab.texts(css(".to-order .quantity, .to-order .name")) == ["1 ×", "Tape"]
    tab.click("Ordered: Tape")
    expect tab.texts(css(".on-the-way .name")) == ["Tape"]
    wait(2s)
    tab.click("Received: Tape")
    expect tab.is_visible("Tape: 2 spares should be there now, behind the pack in use.")

    tab.click("Advice")
    expect tab.texts(css(".advice p, .advice button"))
      == ["Keeps 2 spares, but has never needed more than 1.", "Keep 1"]
  })
}

test "a buyer's Closet link leads back to the closet" with test_tabs {
  play(() => {
    tab = set_up_office().bea.open_tab("/orders")
    tab.click("Closet")
    expect tab.address() == "/" and tab.texts(css("nav [aria-current]")) == ["Closet"]
  })
}

// Each of a buyer's screens, by its address, and its heading.
fn headings(paper: Str) -> Map<Text, Text> {
  screens: List<(Text, Text)> = [
    ("/", "What did you open?"),
    ("/orders", "Packs to replace"),
    ("/advice", "How many spares to keep"),
    ("/supplies", "Supplies"),
    ("/supplies/{paper}", "Paper"),
    ("/supplies/{paper}?section=waits", "Paper"),
    ("/people", "People"),
    ("/account", "Your account"),
  ]
  Map.of(screens, screen => screen)
}

test "every link leads to a screen, and every screen has a link" with test_tabs {
  play(() => {
    here = set_up_office()
    report(here.ann, here.paper, :opened, times: 2)
    order_packs(here.bea, here.paper, 1)
    tab = here.bea.open_tab("/")
    var linked = Set<Text>()
    for address, heading in headings(here.paper) {
      tab.visit(address)
      expect tab.texts(css("h1")) == [heading]
      var other_links = "a"
      for target in headings(here.paper).keys() {
        if tab.count(css("a[href='{target}']")) > 0 { linked.add(target) }
        other_links += ":not([href='{target}'])"
      }

      expect tab.texts(css(other_links)) == []
    }

    expect linked.size == headings(here.paper).size
  })
}

test "a link that's pasted into a buying note fits on a phone" with test_tabs {
  play(() => {
    bea = set_up_office().bea
    note = "https://shop.example/catalog/stationery/item/0123456789/B07QXV6N1B/ref=saved_for_later"
    id = bea.send(Server.supplies.add(Details { name: "Tape", note }))
    tab = bea.open_tab("/supplies/{id}")
    tab.resize(390, 800)
    expect not tab.overflows_horizontally(css("html"))
  })
}

test "the longest words that a buyer can type fit on a phone, on every screen" with test_tabs {
  set_time_limit(2m)
  play(() => {
    bea = set_up_office().bea
    (word, note) = ("W".repeat(60), "W".repeat(300))
    details = Details { name: word, pack: word, place: word, supplier: word, note }
    id = bea.send(Server.supplies.add(details))
    report(bea, id, :opened, times: 2)
    order_packs(bea, id, 1)
    tab = bea.open_tab("/")
    tab.resize(390, 800)
    too_wide = headings(id).keys().filter(address => {
      tab.visit(address)
      tab.overflows_horizontally(css("html"))
    })

    expect too_wide == []
  })
}
