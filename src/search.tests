// "Find a supply", on the closet screen.
import calls { Edit }
import test_tabs { BrowserTab, css }
import server/scenarios { TestClient, wait }
import ./account { signed_in }
import ./main { play }
import ./people { invited }
import ./sample
import ./supplies { Details, Listing }

with scenarios, test_tabs

// Loads the sample closet, gives it two notes, and returns the admin.
fn set_up_sample() -> TestClient {
  admin = signed_in("admin")
  admin.send(Server.sample.load())
  change(admin, "Black toner", it => Details { ..it, note: "Item TN-760, account 4471" })
  change(admin, "Coffee beans", it => Details { ..it, note: "Café Noir, dark roast" })
  admin
}

fn named(buyer: TestClient, name: Str) -> Listing {
  buyer.send(Server.supplies.list()).first_where(it => it.details.name == name)
    else panic("there's no such supply")
}

fn change(buyer: TestClient, name: Str, changed: fn(Details) -> Details) {
  Listing { id, details, .. } = named(buyer, name)
  _ = buyer.send(Server.supplies.update(id, Edit.of(details, changed(details))))
}

fn results(tab: BrowserTab) -> List<Text> { tab.texts(css(".tile h3")) }

fn results_for(tab: BrowserTab, search: Str) -> List<Text> {
  tab.type("Find a supply", search)
  results(tab)
}

test "words are found in a name, a pack and a place, in any order" {
  play(() => {
    tab = set_up_sample().open_tab("/")
    expect results_for(tab, "ream") == ["Printer paper"]
    expect results_for(tab, "kitchen paper") == ["Paper towels"]
    expect results_for(tab, "PAPER  kitchen") == ["Paper towels"]
  })
}

test "a search has to match every word, and one with no words shows the whole closet" {
  play(() => {
    tab = set_up_sample().open_tab("/")
    whole_closet = tab.texts(css(".place"))
    expect results_for(tab, "quill kitchen") == []
    expect tab.is_visible("Nothing in the closet matches “quill kitchen”.")
    expect results_for(tab, "  ").size == 9
    expect tab.texts(css(".place")) == whole_closet
  })
}

test "staff report from a search, and it stays" {
  play(() => {
    _ = set_up_sample()
    tab = invited("ann").0.open_tab("/")
    expect results_for(tab, "kitchen box") == ["Black tea"]
    expect tab.texts(css(".tile .badge")) == ["1 spare left", "1 on the way"]
    tab.click("Opened a spare: Black tea")
    expect tab.texts(css(".tile .badge")) == ["On the last pack", "1 to order", "1 on the way"]
    expect results(tab) == ["Black tea"] and tab.value("Find a supply") == "kitchen box"
  })
}
