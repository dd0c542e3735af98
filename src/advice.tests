import calls { Edit }
import test_tabs { css }
import server/scenarios
import ./main { play }
import ./office {
  Office, add_tea, advised, listed, open_and_replace, order_packs, paper_details, receive_packs,
  replace_all, report, set_spares, set_up_office,
}
import ./supplies { Details }

with scenarios

test "each supply is judged by its busiest wait" with test_tabs {
  play(() => {
    Office { bea, ann, .. } = set_up_office()
    for (name, spares) in [("Tea", 2), ("Tape", 3), ("Pens", 4)] {
      id = bea.send(Server.supplies.add(Details { name, spares }))
      for opened in [1, 3, 2] { open_and_replace(ann, bea, id, opened) }
    }

    tab = bea.open_tab("/advice")
    expect tab.texts(css(".verdict h2, .verdict h3, .advice p")) == [
      "Need more",
      "Tea",
      "Keeps 2 spares, but has needed 3.",
      "Have too many",
      "Pens",
      "Keeps 4 spares, but has never needed more than 3.",
      "Just right",
      "Tape",
      "Keeps 3 spares, and has needed just that.",
      "Too early to say",
      "Paper",
      "Keeps 3 spares, and has needed 0 so far. No replacement has come yet.",
    ]
    expect tab.texts(css(".wait.over")) == ["3"]
    tab.click("Keep 3: Pens")
    expect tab.texts(css(".stats dd")) == ["1", "0", "2", "1"]
  })
}

test "a bare shelf is drawn above the line, and following the advice lists a spare" with test_tabs {
  play(() => {
    Office { bea, ann, paper, .. } = set_up_office()
    report(ann, paper, :found_bare)
    replace_all(bea, paper)
    report(ann, paper, :opened)
    tab = bea.open_tab("/advice")
    expect tab.texts(css(".wait")) == ["4", "1"]
    for (part, height) in [(".wait.over", 100), (".kept", 75), (".wait.ongoing", 25)] {
      expect tab.attribute(css(part), "style") is some(style)
        and style.contains("height: {height}%")
    }

    tab.click("Keep 4: Paper")
    expect tab.is_visible("4 kept") and listed(bea, paper) == 2
  })
}

test "a report that's undone leaves no trace in the advice" {
  play(() => {
    Office { bea, ann, paper, .. } = set_up_office()
    report(ann, paper, :found_bare)
    ann.send(
      Server.undo.take_back(Seen.of(office.tile_of(ann, paper).undoable else panic("it's hers")))
    )
    expect bea.send(Server.advice.findings())[0].advice.advised == 0
  })
}

test "a cut in spares that's put right hides no opened pack from the advice" {
  play(() => {
    Office { bea, ann, paper, .. } = set_up_office()
    report(ann, paper, :opened, times: 2)
    mistyped = Details { ..paper_details, spares: 1 }
    _ = bea.send(Server.supplies.update(paper, Edit.of(paper_details, mistyped)))
    _ = bea.send(Server.supplies.update(paper, Edit.of(mistyped, paper_details)))
    report(ann, paper, :opened)
    expect listed(bea, paper) == 3
    replace_all(bea, paper)
    expect bea.send(Server.advice.findings())[0].advice
      == Advice { supply_id: paper, kept: 3, advised: 3, verdict: :just_right }
  })
}

test "a cut during a wait for a delivery hides none of that wait's openings" with test_tabs {
  play(() => {
    Office { bea, ann, .. } = set_up_office()
    tea = add_tea(bea, 6)
    report(ann, tea, :opened, times: 2)
    order_packs(bea, tea, 2)
    set_spares(bea, tea, 2)
    report(ann, tea, :opened, times: 3)
    tab = bea.open_tab("/?search=Tea")
    expect tab.texts(css(".tile .badge")) == ["1 spare left", "2 on the way"]
    tab.visit("/advice")
    expect tab.texts(css(".verdict h2, .verdict h3, .advice p"))[..3]
      == ["Need more", "Tea", "Keeps 2 spares, but has needed 5."]

    receive_packs(bea, tea, 2)
    tab.visit("/?search=Tea")
    expect tab.texts(css(".tile .badge")) == ["3 spares left"] and advised(bea, tea) == 5
  })
}

test "nor does a cut that leaves packs listed, even if it's first mistyped" {
  play(() => {
    Office { bea, ann, .. } = set_up_office()
    tea = add_tea(bea, 6)
    report(ann, tea, :opened, times: 5)
    if each(false, true) { set_spares(bea, tea, 1) }
    set_spares(bea, tea, 4)
    report(ann, tea, :opened)
    expect (listed(bea, tea), advised(bea, tea)) == (4, 6)
  })
}

test "a cut that leaves nothing listed or on order ends the wait" {
  play(() => {
    Office { bea, ann, .. } = set_up_office()
    tea = add_tea(bea, 6)
    report(ann, tea, :opened, times: 2)
    set_spares(bea, tea, 2)
    report(ann, tea, :opened, times: 3)
    expect (listed(bea, tea), advised(bea, tea)) == (1, 2)
  })
}

test "extra packs replace opened ones at once if none is waiting, even with more on order" {
  play(() => {
    Office { bea, ann, .. } = set_up_office()
    tea = add_tea(bea, 2)
    report(ann, tea, :opened)
    order_packs(bea, tea, 10)
    receive_packs(bea, tea, 9)
    report(ann, tea, :opened, times: 5)
    expect (listed(bea, tea), advised(bea, tea)) == (0, 1)
  })
}

test "advice can't be followed too early, from an old screen or by staff" {
  play(() => {
    Office { bea, ann, paper, .. } = set_up_office()
    report(ann, paper, :opened)
    early = Seen.of(bea.send(Server.advice.findings())[0].advice)
    expect bea.send(Server.advice.follow(early)) fails e
      and e.message.contains("No change is advised")

    replace_all(bea, paper)
    cutting = Server.advice.follow(Seen.of(bea.send(Server.advice.findings())[0].advice))
    expect ann.send(cutting) fails e and e.kind is :forbidden
    expect ann.send(Server.advice.findings()) fails e and e.kind is :forbidden
    report(ann, paper, :opened, times: 2)
    expect bea.send(cutting) fails e and e.message.contains("That advice has changed")
  })
}

test "charts draw the latest twelve waits, but an older one still sets the advice" with test_tabs {
  play(() => {
    Office { bea, ann, paper, .. } = set_up_office()
    for opened in [3, 1, 1, 1, 1, 1, 1, 1, 1, 1, 1, 1, 2] {
      open_and_replace(ann, bea, paper, opened)
    }

    tab = bea.open_tab("/advice")
    expect tab.is_visible("Last 12 of 13 waits")
    expect tab.texts(css(".wait .count")).join("") == "111111111112"
    tab.click("Paper")
    expect tab.texts(css(".wait .count")).join("") == "111111111112"
    expect tab.texts(css(".facts strong")) == ["3", "3", "0"] and tab.count(css("tbody tr")) == 13
  })
}

test "advice to keep 100 states the limit, and has no button" with test_tabs {
  play(() => {
    bea = set_up_office().bea
    report(bea, add_tea(bea, 99), :found_bare)
    tab = bea.open_tab("/advice")
    expect not tab.is_visible("Keep 100: Tea")
    expect tab.is_visible("Keeps 99 spares, but has needed 100. A supply keeps 99 spares at most.")
  })
}

test "on both screens, advice has either a button that works or the limit" with test_tabs {
  set_time_limit(2m)
  play(() => {
    bea = set_up_office().bea
    (kept, opened) = each((1, 0), (98, 0), (99, 0), (50, 100))
    tea = add_tea(bea, kept)
    report(bea, tea, :opened, times: opened)
    report(bea, tea, :found_bare)
    needed = max(kept, opened) + 1
    tab = bea.open_tab(if each(true, false) { "/advice" } else { "/supplies/{tea}" })
    expect tab.has_text(css("main"), "but has needed {needed}.")
    if tab.count(css(".advice button")) > 0 { tab.click("Keep {needed}: Tea") }
    expect tab.count(css(".advice button")) == 0
    expect office.tile_of(bea, tea).stock.spares == if needed <= 99 { needed } else { kept }
    expect tab.has_text(css("main"), "A supply keeps 99 spares at most.") == (needed > 99)
  })
}
