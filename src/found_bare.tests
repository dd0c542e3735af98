// No cut is advised to a number of spares that a supply has been found bare with.
import calls { Seen }
import test_tabs { BrowserTab, css }
import server/scenarios { TestClient }
import ./main { play }
import ./office { add_tea, correct, open_and_replace, replace_all, report, set_spares, strike_out }
import ./people { invited }
import ./advice

with scenarios

// The one supply's heading, words and any button, which its own screen has to repeat.
fn advice_shown(tab: BrowserTab, id: Str) -> List<Text> {
  tab.visit("/supplies/{id}")
  line = tab.texts(css(".advice p, .advice button"))
  tab.visit("/advice")
  expect tab.texts(css(".advice p, .advice button")) == line
  tab.texts(css(".verdict h2")) + line
}

fn no_cut(kept: Int, then: Int) -> List<Text> {
  [
    "Too early to say",
    "Keeps {kept} spares, and was found bare while keeping {then}, so no cut is advised.",
  ]
}

fn cut(kept: Int, advised: Int) -> List<Text> {
  [
    "Have too many",
    "Keeps {kept} spares, but has never needed more than {advised}.",
    "Keep {advised}",
  ]
}

fn run_bare_unseen(bea: TestClient, id: Str) {
  correct(bea, id, 0)
  report(bea, id, :found_bare)
  replace_all(bea, id)
}

test "a shelf that ran bare after a correction isn't told to keep fewer" with test_tabs {
  play(() => {
    bea = invited("bea", :buyer).0
    tea = add_tea(bea, 6)
    correct(bea, tea, 4)
    report(bea, tea, :opened, times: 4)
    report(bea, tea, :found_bare)
    replace_all(bea, tea)
    expect advice_shown(bea.open_tab("/"), tea) == no_cut(6, 6)

    advice = office.story_of(bea, tea).advice
    expect advice.advised == 5
    expect bea.send(Server.advice.follow(Seen.of(advice))) fails e
      and e.message.contains("No change is advised")
  })
}

test "a cut is advised again once it's to more than the shelf ran bare with" with test_tabs {
  play(() => {
    bea = invited("bea", :buyer).0
    (tea, tab) = (add_tea(bea, 3), bea.open_tab("/"))
    run_bare_unseen(bea, tea)
    expect advice_shown(tab, tea) == no_cut(3, 3) and office.advised(bea, tea) == 1
    set_spares(bea, tea, 5)
    replace_all(bea, tea)
    open_and_replace(bea, bea, tea, 3)
    expect advice_shown(tab, tea) == no_cut(5, 3) and office.advised(bea, tea) == 3
    open_and_replace(bea, bea, tea, 4)
    expect advice_shown(tab, tea) == cut(5, 4)
  })
}

test "the words give the most that it kept at any such report" with test_tabs {
  play(() => {
    bea = invited("bea", :buyer).0
    tea = add_tea(bea, 1)
    for spares in [2, 7, 3] {
      set_spares(bea, tea, spares)
      run_bare_unseen(bea, tea)
    }

    expect advice_shown(bea.open_tab("/"), tea) == no_cut(3, 7)
  })
}

test "a Found none that's struck out holds back no cut" with test_tabs {
  play(() => {
    bea = invited("bea", :buyer).0
    (tea, tab) = (add_tea(bea, 3), bea.open_tab("/"))
    open_and_replace(bea, bea, tea, 1)
    run_bare_unseen(bea, tea)
    expect advice_shown(tab, tea) == no_cut(3, 3)
    strike_out(bea, tea, 5)
    expect advice_shown(tab, tea) == cut(3, 1)
  })
}

test "a bare shelf changes no other verdict, and no other words" with test_tabs {
  play(() => {
    bea = invited("bea", :buyer).0
    (kept, expected) = each(
      (9, cut(9, 7)),
      (7, ["Just right", "Keeps 7 spares, and has needed just that."]),
      (6, ["Need more", "Keeps 6 spares, but has needed 7.", "Keep 7"]),
    )
    tea = add_tea(bea, 6)
    report(bea, tea, :found_bare)
    replace_all(bea, tea)
    set_spares(bea, tea, kept)
    expect advice_shown(bea.open_tab("/"), tea) == expected
  })
}

test "a shelf that's still bare says that no replacement has come" with test_tabs {
  play(() => {
    bea = invited("bea", :buyer).0
    tea = add_tea(bea, 3)
    correct(bea, tea, 0)
    report(bea, tea, :found_bare)
    expect advice_shown(bea.open_tab("/"), tea) == [
      "Too early to say",
      "Keeps 3 spares, and has needed 1 so far. No replacement has come yet.",
    ]
  })
}
