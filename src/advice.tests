import calls { Edit }
import test_tabs { BrowserTab, css }
import server/scenarios { TestClient }
import ./main { play }
import ./office {
  Office, SampleOffice, add_tea, advised, correct, id_of_supply, listed, open_and_replace,
  order_packs, paper_details, receive_packs, replace_all, report, set_spares, set_up_office,
  set_up_sample, strike_out,
}
import ./people { invited }
import ./pressing { press }
import ./supplies { Details }
import ./undo

with scenarios

// ## The number, the verdict and the button

test "each supply is judged by its busiest wait" with test_tabs {
  play(() => {
    Office { bea, ann, .. } = set_up_office()
    for (name, spares) in [("Tea", 2), ("Tape", 3), ("Pens", 4)] {
      id = bea.send(Server.supplies.add(Details { name, spares }))
      for opened in [1, 3, 2] { open_and_replace(ann, bea, id, opened) }
    }

    tab = bea.open_tab("/advice")
    expect tab.texts(css(".verdict h2, .verdict h3, .advice p")) == [
      "Need more",
      "Tea",
      "Keeps 2 spares, but has needed 3.",
      "Have too many",
      "Pens",
      "Keeps 4 spares, but has never needed more than 3.",
      "Just right",
      "Tape",
      "Keeps 3 spares, and has needed just that.",
      "Too early to say",
      "Paper",
      "Keeps 3 spares, and has needed 0 so far. No replacement has come yet.",
    ]
    expect tab.texts(css(".wait.over")) == ["3"]
    tab.click("Keep 3: Pens")
    expect tab.texts(css(".stats dd")) == ["1", "0", "2", "1"]
  })
}

test "a bare shelf is drawn above the line, and following the advice lists a spare" with test_tabs {
  play(() => {
    Office { bea, ann, paper, .. } = set_up_office()
    report(ann, paper, :found_bare)
    replace_all(bea, paper)
    report(ann, paper, :opened)
    tab = bea.open_tab("/advice")
    expect tab.texts(css(".wait")) == ["4", "1"]
    for (part, height) in [(".wait.over", 100), (".kept", 75), (".wait.ongoing", 25)] {
      expect tab.attribute(css(part), "style") is some(style)
        and style.contains("height: {height}%")
    }

    tab.click("Keep 4: Paper")
    expect tab.is_visible("4 kept") and listed(bea, paper) == 2
  })
}

test "a report that's undone leaves no trace in the advice" {
  play(() => {
    Office { bea, ann, paper, .. } = set_up_office()
    report(ann, paper, :found_bare)
    ann.send(
      Server.undo.take_back(Seen.of(office.tile_of(ann, paper).undoable else panic("it's hers")))
    )
    expect bea.send(Server.advice.findings())[0].advice.advised == 0
  })
}

test "a cut in spares that's put right hides no opened pack from the advice" {
  play(() => {
    Office { bea, ann, paper, .. } = set_up_office()
    report(ann, paper, :opened, times: 2)
    mistyped = Details { ..paper_details, spares: 1 }
    _ = bea.send(Server.supplies.update(paper, Edit.of(paper_details, mistyped)))
    _ = bea.send(Server.supplies.update(paper, Edit.of(mistyped, paper_details)))
    report(ann, paper, :opened)
    expect listed(bea, paper) == 3
    replace_all(bea, paper)
    expect bea.send(Server.advice.findings())[0].advice
      == Advice { supply_id: paper, kept: 3, advised: 3, verdict: :just_right }
  })
}

test "a cut during a wait for a delivery hides none of that wait's openings" with test_tabs {
  play(() => {
    Office { bea, ann, .. } = set_up_office()
    tea = add_tea(bea, 6)
    report(ann, tea, :opened, times: 2)
    order_packs(bea, tea, 2)
    set_spares(bea, tea, 2)
    report(ann, tea, :opened, times: 3)
    tab = bea.open_tab("/?search=Tea")
    expect tab.texts(css(".tile .badge")) == ["1 spare left", "2 on the way"]
    tab.visit("/advice")
    expect tab.texts(css(".verdict h2, .verdict h3, .advice p"))[..3]
      == ["Need more", "Tea", "Keeps 2 spares, but has needed 5."]

    receive_packs(bea, tea, 2)
    tab.visit("/?search=Tea")
    expect tab.texts(css(".tile .badge")) == ["3 spares left"] and advised(bea, tea) == 5
  })
}

test "nor does a cut that leaves packs listed, even if it's first mistyped" {
  play(() => {
    Office { bea, ann, .. } = set_up_office()
    tea = add_tea(bea, 6)
    report(ann, tea, :opened, times: 5)
    if each(false, true) { set_spares(bea, tea, 1) }
    set_spares(bea, tea, 4)
    report(ann, tea, :opened)
    expect (listed(bea, tea), advised(bea, tea)) == (4, 6)
  })
}

test "a cut that leaves nothing listed or on order ends the wait" {
  play(() => {
    Office { bea, ann, .. } = set_up_office()
    tea = add_tea(bea, 6)
    report(ann, tea, :opened, times: 2)
    set_spares(bea, tea, 2)
    report(ann, tea, :opened, times: 3)
    expect (listed(bea, tea), advised(bea, tea)) == (1, 2)
  })
}

test "extra packs replace opened ones at once if none is waiting, even with more on order" {
  play(() => {
    Office { bea, ann, .. } = set_up_office()
    tea = add_tea(bea, 2)
    report(ann, tea, :opened)
    order_packs(bea, tea, 10)
    receive_packs(bea, tea, 9)
    report(ann, tea, :opened, times: 5)
    expect (listed(bea, tea), advised(bea, tea)) == (0, 1)
  })
}

test "advice can't be followed too early, from an old screen or by staff" {
  play(() => {
    Office { bea, ann, paper, .. } = set_up_office()
    report(ann, paper, :opened)
    early = Seen.of(bea.send(Server.advice.findings())[0].advice)
    expect bea.send(Server.advice.follow(early)) fails e
      and e.message.contains("No change is advised")

    replace_all(bea, paper)
    cutting = Server.advice.follow(Seen.of(bea.send(Server.advice.findings())[0].advice))
    expect ann.send(cutting) fails e and e.kind is :forbidden
    expect ann.send(Server.advice.findings()) fails e and e.kind is :forbidden
    report(ann, paper, :opened, times: 2)
    expect bea.send(cutting) fails e and e.message.contains("That advice has changed")
  })
}

test "charts draw the latest twelve waits, but an older one still sets the advice" with test_tabs {
  play(() => {
    Office { bea, ann, paper, .. } = set_up_office()
    for opened in [3, 1, 1, 1, 1, 1, 1, 1, 1, 1, 1, 1, 2] {
      open_and_replace(ann, bea, paper, opened)
    }

    tab = bea.open_tab("/advice")
    expect tab.is_visible("Last 12 of 13 waits")
    expect tab.texts(css(".wait .count")).join("") == "111111111112"
    tab.click("Paper")
    expect tab.texts(css(".wait .count")).join("") == "111111111112"
    expect tab.texts(css(".facts strong")) == ["3", "3", "0"] and tab.count(css("tbody tr")) == 13
  })
}

test "advice to keep 100 states the limit, and has no button" with test_tabs {
  play(() => {
    bea = set_up_office().bea
    report(bea, add_tea(bea, 99), :found_bare)
    tab = bea.open_tab("/advice")
    expect not tab.is_visible("Keep 100: Tea")
    expect tab.is_visible("Keeps 99 spares, but has needed 100. A supply keeps 99 spares at most.")
  })
}

test "on both screens, advice has either a button that works or the limit" with test_tabs {
  set_time_limit(2m)
  play(() => {
    bea = set_up_office().bea
    (kept, opened) = each((1, 0), (98, 0), (99, 0), (50, 100))
    tea = add_tea(bea, kept)
    report(bea, tea, :opened, times: opened)
    report(bea, tea, :found_bare)
    needed = max(kept, opened) + 1
    tab = bea.open_tab(if each(true, false) { "/advice" } else { "/supplies/{tea}" })
    expect tab.has_text(css("main"), "but has needed {needed}.")
    if tab.count(css(".advice button")) > 0 { tab.click("Keep {needed}: Tea") }
    expect tab.count(css(".advice button")) == 0
    expect office.tile_of(bea, tea).stock.spares == if needed <= 99 { needed } else { kept }
    expect tab.has_text(css("main"), "A supply keeps 99 spares at most.") == (needed > 99)
  })
}

test "one opening that's ordered and received brings advice to keep one" with test_tabs {
  play(() => {
    SampleOffice { bea, ann, .. } = set_up_sample()
    _ = bea.send(Server.supplies.add(Details { name: "Tape", spares: 2 }))
    (closet, tab) = (ann.open_tab("/?search=Tape"), bea.open_tab("/orders"))
    expect press(closet, ["Opened a spare: Tape"]) is :taken
    expect press(tab, ["Ordered: Tape"]) is :taken and press(tab, ["Received: Tape"]) is :taken
    expect closet.texts(css(".tile .badge")) == ["2 spares left"]
    tab.click("Advice")
    expect tab.is_visible("Keeps 2 spares, but has never needed more than 1.")
    expect tab.is_visible("Keep 1: Tape")
  })
}

test "a retired supply keeps its figures, but has no advice until it's brought back"
    with test_tabs {
  play(() => {
    bea = set_up_sample().bea
    (all, own) = (bea.open_tab("/advice"), bea.open_tab("/supplies/{id_of_supply(bea, "Staples")}"))
    expect all.texts(css(".stats dd")) == ["5", "2", "2", "0"]
    expect press(own, ["Retire", "Retire it"]) is :taken
    expect all.texts(css(".stats dd")) == ["5", "1", "2", "0"]
    expect own.texts(css(".facts strong"))[..2] == ["5", "1"] and own.count(css(".advice")) == 0
    expect press(own, ["Bring back"]) is :taken and own.is_visible("Keep 1: Staples")
    expect all.texts(css(".stats dd")) == ["5", "2", "2", "0"]
  })
}

// ## After a shelf has run bare
// No cut is advised to a number of spares that a supply has been found bare with.

// The one supply's heading, words and any button, which its own screen has to repeat.
fn advice_shown(tab: BrowserTab, id: Str) -> List<Text> {
  tab.visit("/supplies/{id}")
  line = tab.texts(css(".advice p, .advice button"))
  tab.visit("/advice")
  expect tab.texts(css(".advice p, .advice button")) == line
  tab.texts(css(".verdict h2")) + line
}

fn no_cut(kept: Int, then: Int) -> List<Text> {
  [
    "Too early to say",
    "Keeps {kept} spares, and was found bare while keeping {then}, so no cut is advised.",
  ]
}

fn cut(kept: Int, advised: Int) -> List<Text> {
  [
    "Have too many",
    "Keeps {kept} spares, but has never needed more than {advised}.",
    "Keep {advised}",
  ]
}

fn run_bare_unseen(bea: TestClient, id: Str) {
  correct(bea, id, 0)
  report(bea, id, :found_bare)
  replace_all(bea, id)
}

test "a shelf that ran bare after a correction isn't told to keep fewer" with test_tabs {
  play(() => {
    bea = invited("bea", :buyer).0
    tea = add_tea(bea, 6)
    correct(bea, tea, 4)
    report(bea, tea, :opened, times: 4)
    report(bea, tea, :found_bare)
    replace_all(bea, tea)
    expect advice_shown(bea.open_tab("/"), tea) == no_cut(6, 6)

    advice = office.story_of(bea, tea).advice
    expect advice.advised == 5
    expect bea.send(Server.advice.follow(Seen.of(advice))) fails e
      and e.message.contains("No change is advised")
  })
}

test "a cut is advised again once it's to more than the shelf ran bare with" with test_tabs {
  play(() => {
    bea = invited("bea", :buyer).0
    (tea, tab) = (add_tea(bea, 3), bea.open_tab("/"))
    run_bare_unseen(bea, tea)
    expect advice_shown(tab, tea) == no_cut(3, 3) and advised(bea, tea) == 1
    set_spares(bea, tea, 5)
    replace_all(bea, tea)
    open_and_replace(bea, bea, tea, 3)
    expect advice_shown(tab, tea) == no_cut(5, 3) and advised(bea, tea) == 3
    open_and_replace(bea, bea, tea, 4)
    expect advice_shown(tab, tea) == cut(5, 4)
  })
}

test "the words give the most that it kept at any such report" with test_tabs {
  play(() => {
    bea = invited("bea", :buyer).0
    tea = add_tea(bea, 1)
    for spares in [2, 7, 3] {
      set_spares(bea, tea, spares)
      run_bare_unseen(bea, tea)
    }

    expect advice_shown(bea.open_tab("/"), tea) == no_cut(3, 7)
  })
}

test "a Found none that's struck out holds back no cut" with test_tabs {
  play(() => {
    bea = invited("bea", :buyer).0
    (tea, tab) = (add_tea(bea, 3), bea.open_tab("/"))
    open_and_replace(bea, bea, tea, 1)
    run_bare_unseen(bea, tea)
    expect advice_shown(tab, tea) == no_cut(3, 3)
    strike_out(bea, tea, 5)
    expect advice_shown(tab, tea) == cut(3, 1)
  })
}

test "striking out one Found none leaves the words of the other, until that's undone"
    with test_tabs {
  play(() => {
    bea = set_up_sample().bea
    tape = bea.send(Server.supplies.add(Details { name: "Tape", spares: 3 }))
    run_bare_unseen(bea, tape)
    set_spares(bea, tape, 7)
    replace_all(bea, tape)
    run_bare_unseen(bea, tape)
    (tab, words) = (bea.open_tab("/supplies/{tape}"), css(".advice p, .advice button"))
    expect tab.texts(words) == no_cut(7, 7)[1..]
    expect press(tab, ["Strike out step 9: Found the shelf bare", "Strike it out"]) is :taken
    expect tab.texts(words) == no_cut(7, 3)[1..]
    expect press(tab, [css(".toasts button", text: "Undo")]) is :taken
    expect tab.texts(words) == no_cut(7, 7)[1..]
  })
}

test "a bare shelf changes no other verdict, and no other words" with test_tabs {
  play(() => {
    bea = invited("bea", :buyer).0
    (kept, expected) = each(
      (9, cut(9, 7)),
      (7, ["Just right", "Keeps 7 spares, and has needed just that."]),
      (6, ["Need more", "Keeps 6 spares, but has needed 7.", "Keep 7"]),
    )
    tea = add_tea(bea, 6)
    report(bea, tea, :found_bare)
    replace_all(bea, tea)
    set_spares(bea, tea, kept)
    expect advice_shown(bea.open_tab("/"), tea) == expected
  })
}

test "a shelf that's still bare says that no replacement has come" with test_tabs {
  play(() => {
    bea = invited("bea", :buyer).0
    tea = add_tea(bea, 3)
    correct(bea, tea, 0)
    report(bea, tea, :found_bare)
    expect advice_shown(bea.open_tab("/"), tea) == [
      "Too early to say",
      "Keeps 3 spares, and has needed 1 so far. No replacement has come yet.",
    ]
  })
}
