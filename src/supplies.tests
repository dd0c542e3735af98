import test_tabs { css, role }
import server/scenarios
import ./main { play }
import ./office { Office, listed, order_packs, paper_details, report, set_up_office }
import ./closet
import ./orders

with scenarios

test "a buyer adds a supply, and is told of each mistake" with test_tabs {
  play(() => {
    tab = set_up_office().bea.open_tab("/supplies")
    tab.click("Add a supply")
    tab.type("Name", " PAPER")
    tab.type("Spares to keep", "0")
    tab.click("Add to the closet")
    expect tab.is_visible("Keep from 1 to 99 spares.")
    tab.type("Spares to keep", "1")
    tab.click("Add to the closet")
    expect tab.is_visible("The closet already has Paper.")

    tab.type("Name", "Coffee")
    tab.type("Kept in", "Kitchen")
    tab.type("Bought from", "ac")
    tab.click(role(:option, "Acme"))
    tab.click("Add to the closet")
    expect tab.texts(css("tbody tr:first-child td"))[..5]
      == ["Coffee", "Kitchen", "Acme", "1", "1 spare left"]
  })
}

test "keeping more spares lists the new ones" with test_tabs {
  play(() => {
    tab = set_up_office().bea.open_tab("/supplies")
    tab.click("Edit Paper")
    expect tab.value("Note for buyers") == "Account 4471"
    tab.type("Spares to keep", "5")
    tab.click("Save")
    expect tab.texts(css("tbody .badge")) == ["3 spares left", "2 to order"]
  })
}

test "an edit from an old screen doesn't undo another buyer's" {
  play(() => {
    Office { bea, paper, .. } = set_up_office()
    _ = bea.send(Server.supplies.update(paper, Edit.of(paper_details, Details {
      ..paper_details,
      spares: 5,
    })))

    late = Edit.of(paper_details, Details { ..paper_details, name: "Card" })
    expect bea.send(Server.supplies.update(paper, late)) fails e and e.code == "changed_elsewhere"
  })
}

test "staff can't list, add, edit or retire supplies" with test_tabs {
  play(() => {
    Office { ann, paper, .. } = set_up_office()
    expect ann.open_tab("/supplies").is_visible("Only a buyer can do that.")
    expect ann.send(Server.supplies.set_retired(paper, true)) fails e and e.kind is :forbidden
    cake = Details { name: "Cake" }
    expect ann.send(Server.supplies.add(cake)) fails e and e.kind is :forbidden
    expect ann.send(Server.supplies.update(paper, Edit.of(paper_details, cake))) fails e
      and e.kind is :forbidden
  })
}

test "a retired supply leaves the closet and the list, and comes back as it was" with test_tabs {
  play(() => {
    Office { bea, ann, paper, .. } = set_up_office()
    report(ann, paper, :opened)
    tile = office.tile_of(ann, paper)
    late_report = Server.closet.send_report(paper, :opened, tile.view, tile.marks)
    tab = bea.open_tab("/supplies/{paper}")
    tab.click("Retire")
    tab.click("Retire it")
    expect ann.send(Server.closet.tiles()).is_empty()
    expect bea.send(Server.orders.board()).to_order.is_empty()
    expect ann.send(late_report) fails e and e.message == "That supply is no longer in the closet."
    tab.click("Bring back")
    expect listed(ann, paper) == 1
  })
}

test "a supply can't be retired while it's on order, or come back to a name that's taken" {
  play(() => {
    Office { bea, ann, paper, .. } = set_up_office()
    bea.send(Server.supplies.set_retired(paper, true))
    new_paper = bea.send(Server.supplies.add(paper_details))
    expect bea.send(Server.supplies.set_retired(paper, false)) fails e
      and e.message == "The closet already has Paper."
    report(ann, new_paper, :opened)
    order_packs(bea, new_paper, 1)
    expect bea.send(Server.supplies.set_retired(new_paper, true)) fails e
      and e.message.contains("is on order")
  })
}
