import calls { Seen }
import test_tabs { BrowserTab, css }
import server/scenarios { wait }
import ./main { play }
import ./office { Office, order_packs, receive_packs, report, set_up_office }

with scenarios

fn column(tab: BrowserTab, number: Int) -> Text {
  tab.texts(css("tbody td:nth-child({number})")).join("; ")
}

test "a supply's screen has its history and waits, and its latest step can be undone"
    with test_tabs {
  play(() => {
    Office { bea, ann, bo, paper } = set_up_office()
    report(ann, paper, :opened)
    order_packs(bea, paper, 1)
    report(bo, paper, :found_bare)
    wait(48h)
    receive_packs(bea, paper, 1)
    tab = bea.open_tab("/supplies")
    tab.click("Paper")
    expect tab.texts(css(".facts strong")) == ["3", "4", "1"]
    expect column(tab, 1)
      == "Received 1; Found the shelf bare; Ordered 1; Opened a spare; Added it, with 3 spares"
    expect column(tab, 2) == "bea; bo; bea; ann; bea" and column(tab, 4) == "3; 4; 1; 1; 0"
    expect tab.texts(css("tbody td:nth-child(3)")).map(it => Text(it.cut(',').0))
      == ["Mar 3", "Mar 1", "Mar 1", "Mar 1", "Mar 1"]
    expect tab.texts(css(".wait .date")) == ["Mar 1", "Mar 3"]

    tab.click("Waits")
    expect column(tab, 2).starts_with("Still waiting; Mar 3, 2027")
    expect column(tab, 3) == "Lasted; Ran bare" and column(tab, 4) == "3; 4"

    tab.click("History")
    tab.click("Undo the latest step")
    tab.click("Undo it")
    expect tab.texts(css(".stock .badge")) == ["None left", "3 to order", "1 on the way"]
    expect tab.count(css(".pack.coming")) == 1 and tab.count(css(".pack.listed")) == 3
  })
}

test "staff can't read a history, and nobody can undo its first step" {
  play(() => {
    Office { bea, ann, paper, .. } = set_up_office()
    expect ann.send(Server.story.of_supply(paper)) fails e and e.kind is :forbidden
    shown = bea.send(Server.story.of_supply(paper))
    expect shown.undoable is none
    first = Undoable { supply_id: paper, mark: shown.entries[0].mark, event: :spares_set(3) }
    expect bea.send(Server.undo.take_back(Seen.of(first))) fails e
      and e.message == "Adding a supply can't be undone."
  })
}
