import test_tabs { css }
import server/scenarios { TestClient, wait }
import ./main { play }
import ./office { Office, listed, report, set_up_office, tile_of }
import ./supplies { Details }

with scenarios

fn offered(person: TestClient, id: Str) -> Seen<Undoable> {
  Seen.of(tile_of(person, id).undoable else panic("nothing to undo"))
}

test "undoing a report puts the shelf back as it was" with test_tabs {
  play(() => {
    Office { ann, bo, paper, .. } = set_up_office()
    report(bo, paper, :opened)
    tab = ann.open_tab("/")
    tab.click("Found none: Paper")
    tab.click("There's none left")
    tab.click("Undo the report for Paper")
    expect tab.texts(css(".tile .badge")) == ["2 spares left", "1 to order"]
    expect tab.has_text(css(".last-report"), "bo opened a spare")
    expect not tab.is_visible("Undo the report for Paper")
  })
}

test "if one line of a supplier's order can't be undone, none is" with test_tabs {
  play(() => {
    Office { bea, ann, paper, .. } = set_up_office()
    tape = bea.send(Server.supplies.add(Details { name: "Tape", supplier: "Acme" }))
    for id in [copy tape, copy paper] { report(ann, id, :opened) }
    tab = bea.open_tab("/orders")
    tab.click("Ordered all: Acme")
    report(ann, paper, :opened)
    wait(2s)
    tab.click("Undo")
    expect tab.has_text(css("body"), "That can't be undone")
    expect listed(bea, tape) == 0
  })
}

test "an undo takes back every line or none, whichever are reported meanwhile" with test_tabs {
  play(() => {
    Office { bea, ann, .. } = set_up_office()
    ids = ["Tape", "Tea", "Pens"].map(name => bea.send(Server.supplies.add(Details { name })))
    for id in ids { report(ann, id, :opened) }
    tab = bea.open_tab("/orders")
    tab.click("Ordered all: Any supplier")
    reported = ids.filter(_ => each(false, true))
    for id in reported { report(ann, id, :opened) }
    wait(2s)
    if each(false, true) { tab.set_network(:lost_reply(1)) }
    tab.click("Undo")
    wait(5s)

    is_refused = not reported.is_empty()
    expect tab.has_text(css("body"), "That can't be undone") == is_refused
    expect ids.sum(id => tile_of(bea, id).stock.on_order) == if is_refused { 3 } else { 0 }
  })
}

test "a buyer can undo someone else's report, and staff can't" {
  play(() => {
    Office { bea, ann, bo, paper } = set_up_office()
    report(ann, paper, :opened)
    expect bo.send(Server.undo.take_back(offered(ann, paper))) fails e and e.kind is :forbidden
    bea.send(Server.undo.take_back(offered(bea, paper)))
    expect listed(bea, paper) == 0
  })
}

test "a late undo doesn't take back a newer report" {
  play(() => {
    Office { bea, ann, bo, paper } = set_up_office()
    report(ann, paper, :opened)
    undoing = Server.undo.take_back(offered(bea, paper))
    if each(false, true) { ann.send(undoing) }
    wait(1s)
    report(bo, paper, :opened)
    expect bea.send(undoing) fails e and e.message.contains("more has happened since")
  })
}

test "one call can't undo two steps of a supply, or a colleague's report with one's own" {
  play(() => {
    Office { bea, ann, bo, paper } = set_up_office()
    tape = bea.send(Server.supplies.add(Details { name: "Tape" }))
    report(bo, tape, :opened)
    report(ann, paper, :opened)
    (other, status) = each((offered(ann, paper).value, 400), (offered(bo, tape).value, 403))
    report(ann, paper, :opened)
    both: List<Undoable> = [offered(ann, paper).value, other]
    expect ann.post_call(Server.undo.take_back_all(Seen.of(both))).status() == status
    expect (listed(bea, paper), listed(bea, tape)) == (2, 1)
  })
}

test "a report can't be undone after a week" {
  play(() => {
    Office { ann, paper, .. } = set_up_office()
    report(ann, paper, :opened)
    wait(167h)
    undoing = Server.undo.take_back(offered(ann, paper))
    wait(2h)
    expect tile_of(ann, paper).undoable is none
    expect ann.send(undoing) fails e and e.message.contains("over a week ago")
  })
}
