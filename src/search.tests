// "Find a supply", on the closet screen.
import test_tabs { BrowserTab, css }
import server/scenarios { TestClient, wait }
import ./account { signed_in }
import ./main { play }
import ./office { edit_supply, id_of_supply, set_up_sample }
import ./people { id_of_account }
import ./supplies { Details }

with scenarios, test_tabs

// Returns the admin of the office's sample closet, in which two supplies now have notes.
fn sample_with_notes() -> TestClient {
  bea = set_up_sample().bea
  change(bea, "Black toner", it => Details { ..it, note: "Item TN-760, account 4471" })
  change(bea, "Coffee beans", it => Details { ..it, note: "Café Noir, dark roast" })
  signed_in("admin")
}

fn change(buyer: TestClient, name: Str, changed: fn(Details) -> Details) {
  edit_supply(buyer, id_of_supply(buyer, name), changed)
}

// Each tile's name, followed by any lines that say why it was found.
fn results(tab: BrowserTab) -> List<Text> { tab.texts(css(".tile h3, .tile .reason")) }

fn results_for(tab: BrowserTab, search: Str) -> List<Text> {
  tab.type("Find a supply", search)
  results(tab)
}

test "words are found in a name, a pack and a place, in any order" {
  play(() => {
    tab = sample_with_notes().open_tab("/")
    expect results_for(tab, "ream") == ["Printer paper"]
    expect results_for(tab, "kitchen paper") == ["Paper towels"]
    expect results_for(tab, "PAPER  kitchen") == ["Paper towels"]
  })
}

const quill = "Bought from Quill & Co"
const grocer = "Bought from Corner Grocer"
const toner_note = "Item TN-760, account 4471"

test "supplies are found by their supplier, and say so" {
  play(() => {
    tab = sample_with_notes().open_tab("/")
    tab.type("Find a supply", "quill")
    expect tab.texts(css(".place h2, .tile h3")) == [
      "Copy room", "Printer paper", "Staples",
      "Stationery shelf", "Ballpoint pens", "Sticky notes", "Whiteboard markers",
    ]
    expect tab.texts(css(".tile .reason")) == [quill; 5]
    expect results_for(tab, "box quill") == ["Staples", quill, "Ballpoint pens", quill]
  })
}

test "supplies are found by their note, also after a reload" {
  play(() => {
    tab = sample_with_notes().open_tab("/")
    searches: List<(Text, List<Text>)> = [
      ("tn-760", ["Black toner", toner_note]),
      ("inkworks 4471", ["Black toner", "Bought from Inkworks", toner_note]),
      ("cafe", ["Coffee beans", "Café Noir, dark roast"]),
    ]
    for (search, expected) in searches {
      expect results_for(tab, search) == expected
      tab.reload()
      expect results(tab) == expected and tab.value("Find a supply") == search
    }
  })
}

test "a tile adds nothing for a word that it already shows" {
  play(() => {
    expect results_for(sample_with_notes().open_tab("/"), "co") == [
      "Black toner", "Printer paper", "Staples",
      "Black tea", grocer, "Coffee beans", "Paper towels", grocer,
      "Ballpoint pens", quill, "Sticky notes", quill, "Whiteboard markers",
    ]
  })
}

test "a search has to match every word, and one with no words shows the whole closet" {
  play(() => {
    tab = sample_with_notes().open_tab("/")
    whole_closet = tab.texts(css(".place"))
    expect results_for(tab, "quill kitchen") == []
    expect tab.is_visible("Nothing in the closet matches “quill kitchen”.")
    expect results_for(tab, "  ").size == 9
    expect tab.texts(css(".place")) == whole_closet
  })
}

test "the results follow another buyer's changes" {
  play(() => {
    (tab, bea) = (sample_with_notes().open_tab("/"), signed_in("bea"))
    expect results_for(tab, "quill").has("Staples")
    change(bea, "Staples", it => Details { ..it, supplier: "Inkworks" })
    wait(3s)
    expect not results(tab).has("Staples")
    bea.send(Server.supplies.set_retired(id_of_supply(bea, "Whiteboard markers"), true))
    wait(3s)
    expect results(tab) == ["Printer paper", quill, "Ballpoint pens", quill, "Sticky notes", quill]
  })
}

test "the longest supplier and note wrap inside their tile" {
  play(() => {
    admin = sample_with_notes()
    (supplier, note) = ("W".repeat(60), each("W".repeat(300), "WWWWW ".repeat(50)))
    change(admin, "Staples", it => Details { ..it, supplier, note })
    tab = admin.open_tab("/?search=ww")
    expect results(tab) == ["Staples", "Bought from {supplier}", note.trim()]
    for width in [320, 390, 1280] {
      tab.resize(width, 800)
      expect not tab.overflows_horizontally(css("html"))
      expect not tab.overflows_horizontally(css(".tile"))
    }
  })
}

test "staff find nothing by a supplier or a note, and are sent neither" {
  play(() => {
    _ = sample_with_notes()
    tab = signed_in("ann").open_tab("/")
    for search in ["quill", "tn-760", "toner 4471", "cafe"] {
      expect results_for(tab, search) == []
      expect tab.is_visible("Nothing in the closet matches “{search}”.")
    }

    expect results_for(tab, "co")
      == ["Black toner", "Printer paper", "Staples", "Coffee beans", "Whiteboard markers"]
    received = tab.received_text()
    expect received.contains("Black toner")
    expect not received.contains("Quill") and not received.contains("TN-760")
  })
}

test "a buyer who is made staff loses the suppliers on their screen" {
  play(() => {
    (admin, bea) = (sample_with_notes(), signed_in("bea"))
    tab = bea.open_tab("/")
    expect results_for(tab, "inkworks") == ["Black toner", "Bought from Inkworks"]
    admin.send(Server.people.set_role(id_of_account(admin, "bea"), :staff))
    wait(3s)
    expect results(tab) == []
  })
}

test "staff report from a search, and it stays" {
  play(() => {
    _ = sample_with_notes()
    tab = signed_in("ann").open_tab("/")
    expect results_for(tab, "kitchen box") == ["Black tea"]
    expect tab.texts(css(".tile .badge")) == ["1 spare left", "1 on the way"]
    tab.click("Opened a spare: Black tea")
    expect tab.texts(css(".tile .badge")) == ["On the last pack", "1 to order", "1 on the way"]
    expect results(tab) == ["Black tea"] and tab.value("Find a supply") == "kitchen box"
  })
}
