import test_tabs { BrowserTab, css, open_tab }
import server/scenarios { TestClient, anonymous, becomes_true, checkpoint, wait }
import ./account { join_by_form, joined, mailed_code, sign_in_by_form, signed_in }
import ./closet
import ./main { play }
import ./office { set_up_sample }
import ./people
import ./reset
import ./roles { Role }

// Returns someone whom the admin has invited, and their account's id.
pub fn invited(name: Str, role: Role = :staff) -> (TestClient, Text) {
  (admin, since) = (signed_in("admin"), checkpoint())
  admin.send(Server.people.invite(name, "{name}@example.com", role))
  anonymous().send(Server.reset.set_password(mailed_code(name, since), "a-password"))
  (signed_in(name), id_of_account(admin, name))
}

pub fn id_of_account(buyer: TestClient, name: Str) -> Text {
  everyone = buyer.send(Server.people.list())
  copy (everyone.first_where(it => it.email == "{name}@example.com") else panic("not listed")).id
}

test "an admin invites someone as a buyer, demotes them, and disables them"
    with scenarios, test_tabs {
  play(() => {
    (tab, since) = (signed_in("admin").open_tab("/account"), checkpoint())
    tab.click("People")
    tab.click("Invite someone")
    tab.type("Their name", "ann")
    tab.type("Their email", "ann@example.com")
    tab.type("Their role", "buyer")
    tab.click("Invite")
    anonymous().send(Server.reset.set_password(mailed_code("ann", since), "a-password"))

    ann = signed_in("ann")
    expect ann.send(Server.people.list()).size == 2
    tab.click("Change ann@example.com")
    tab.click("Make staff")
    expect ann.send(Server.people.list()) fails e and e.kind is :forbidden
    tab.click("Change ann@example.com")
    tab.click("Disable")
    expect ann.send(Server.people.list()) fails e and e.kind is :signed_out
  })
}

test "someone who is disabled and then enabled can sign in again, as staff"
    with scenarios, test_tabs {
  play(() => {
    tab = set_up_sample().bea.open_tab("/people")
    tab.click("Change ann@example.com")
    tab.click("Disable")
    expect anonymous().send(Server.account.sign_in("ann@example.com", "a-password")) fails _
    wait(3s)
    tab.click("Change ann@example.com")
    tab.click("Enable")

    hers = open_tab("/", browser: "phone")
    sign_in_by_form(hers, "ann", "a-password")
    expect hers.count(css(".tile")) == 9 and hers.count(css("nav a")) == 0
  })
}

// Returns the code in their link.
fn invite_by_form(tab: BrowserTab, name: Str) -> Text {
  since = checkpoint()
  tab.click("Invite someone")
  tab.type("Their name", name)
  tab.type("Their email", "{name}@example.com")
  tab.click("Invite")
  mailed_code(name, since)
}

fn accept_by_form(code: Str) -> BrowserTab {
  tab = open_tab("/reset#{code}", browser: "phone")
  tab.type("Password", "a-password")
  tab.click("Set password")
  tab
}

test "a withdrawn invitation's link stops working, and its address can be invited again"
    with scenarios, test_tabs {
  play(() => {
    tab = set_up_sample().bea.open_tab("/people")
    withdrawn = invite_by_form(tab, "dee")
    tab.click("Change dee@example.com")
    tab.click("Withdraw the invitation")
    expect not tab.has_text(css("tbody"), "dee@example.com")
    expect accept_by_form(withdrawn)
      .has_text(css("body"), "This link has been used or has expired.")

    wait(3s)
    expect accept_by_form(invite_by_form(tab, "dee")).is_visible("Your password has been set.")
    expect signed_in("dee").send(Server.closet.tiles()).size == 9
  })
}

test "a buyer can't give a role, or change their equals or an admin" with scenarios {
  play(() => {
    ((ann, _), _) = (invited("ann", :buyer), invited("bo", :buyer))
    inviting = Server.people.invite("cy", "cy@example.com", :buyer)
    expect ann.send(inviting) fails e and e.kind is :forbidden
    for person in ann.send(Server.people.list()) {
      expect ann.send(Server.people.set_disabled(person.id, true)) fails e and e.kind is :forbidden
    }
  })
}

test "an admin can disable another, even the first, but not themselves" with scenarios {
  play(() => {
    ((ann, ann_id), first) = (invited("ann", :admin), signed_in("admin"))
    ann.send(Server.people.set_disabled(id_of_account(ann, "admin"), true))
    expect first.send(Server.people.list()) fails e and e.kind is :signed_out
    expect ann.send(Server.people.set_disabled(ann_id, true)) fails e and e.kind is :forbidden
  })
}

test "a newcomer's page opens on the closet once a buyer lets them in" with scenarios, test_tabs {
  play(() => {
    newcomer = open_tab("/")
    join_by_form(newcomer, "cy")
    expect newcomer.is_visible("Nearly there, cy")
    bea = invited("bea", :buyer).0.open_tab("/people")
    expect bea.texts(css("nav .badge")) == ["1"]
    bea.click("Let in cy@example.com")
    expect becomes_true(15s, () => newcomer.is_visible("What did you open?"))
    expect bea.count(css("nav .badge")) == 0 and newcomer.count(css("nav a")) == 0
  })
}

test "only a buyer lets people in, and doing that late demotes nobody" with scenarios {
  play(() => {
    (cy, ann, admin) = (joined("cy"), invited("ann").0, signed_in("admin"))
    letting_in = Server.people.let_in(id_of_account(admin, "cy"))
    expect cy.send(letting_in) fails e and e.kind is :forbidden
    expect ann.send(letting_in) fails e and e.kind is :forbidden
    admin.send(Server.people.set_role(id_of_account(admin, "cy"), :buyer))
    admin.send(letting_in)
    expect cy.send(Server.account.me()).is_buyer
  })
}

test "a late Turn away leaves someone who was just let in signed in" with scenarios, test_tabs {
  play(() => {
    cy = joined("cy")
    bea = invited("bea", :buyer).0.open_tab("/people")
    bo = invited("bo", :buyer).0.open_tab("/people")
    bo.set_network(:late_request(5s))
    bo.click("Turn away cy@example.com")
    bea.click("Let in cy@example.com")
    wait(7s)
    expect cy.send(Server.closet.tiles()) == [] and not cy.send(Server.account.me()).is_buyer
    expect bo.has_text(css("body"), "cy has already been let in")
  })
}

test "no late answer to a newcomer changes someone who is in, in any role"
    with scenarios, test_tabs {
  play(() => {
    (_, admin) = (joined("cy"), signed_in("admin"))
    tab = invited("bo", each(Role.buyer, Role.admin)).0.open_tab("/people")
    button = each("Let in", "Turn away")
    tab.set_network(:late_request(5s))
    tab.click("{button} cy@example.com")
    admin.send(
      Server.people.set_role(id_of_account(admin, "cy"), each(Role.staff, Role.buyer, Role.admin))
    )
    everyone = admin.send(Server.people.list())
    wait(7s)
    expect admin.send(Server.people.list()) == everyone
    expect tab.has_text(css("body"), "cy has already been let in") == (button == "Turn away")
  })
}

test "a buyer turns away someone who is still waiting" with scenarios, test_tabs {
  play(() => {
    cy = joined("cy")
    tab = invited("bea", :buyer).0.open_tab("/people")
    tab.click("Turn away cy@example.com")
    expect tab.count(css(".newcomer")) == 0 and tab.texts(css("td .badge")) == ["Disabled"]
    expect cy.send(Server.account.me()) fails e and e.kind is :signed_out
  })
}
