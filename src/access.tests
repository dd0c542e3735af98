import calls { Seen }
import server/access_test { Customer }
import server/scenarios { TestClient, anonymous }
import server/two_worlds
import ./account { joined, signed_in }
import ./amendments
import ./main { play }
import ./office { latest_step, needed, paper_details, replace_all, report }
import ./orders { Batch }
import ./people { invited }
import ./shelf { Report }
import ./supplies { Details }
import ./sample
import ./closet

// Everyone who has been let in shares one closet, so this is about roles. It finds each export by
// itself, and fails if a role can use one that isn't listed for it below.
test "each route refuses the roles that may not use it" with scenarios {
  set_time_limit(5m)
  access_test.run(play, set_up_users, [:shared("/*")])
}

// This plays a scene twice, changing only a secret, and fails if any route then sends an outsider
// something different.
test "only buyers can tell what someone's email address is" with scenarios {
  set_time_limit(5m)
  two_worlds.run(play, worlds => {
    (admin, (bo, _)) = (signed_in("admin"), invited("bo"))
    _ = worlds.secretly_either(
      owner: admin,
      outsiders: [bo, anonymous()],
      () => admin.post_call(Server.people.invite("Ann", "ann@example.com", :staff)),
      () => admin.post_call(Server.people.invite("Ann", "amy@example.com", :staff)),
    )
  })
}

test "only buyers can tell where a supply is bought, or what its note says" with scenarios {
  set_time_limit(5m)
  two_worlds.run(play, worlds => {
    (bea, bo) = (invited("bea", :buyer).0, invited("bo").0)
    elsewhere = Details { ..paper_details, supplier: "Zenith", note: "Account 9902" }
    _ = worlds.secretly_either(
      owner: bea,
      outsiders: [bo, anonymous()],
      () => bea.post_call(Server.supplies.add(paper_details)),
      () => bea.post_call(Server.supplies.add(elsewhere)),
    )

    // The calls that are made up afterward don't reach each of a report's refusals.
    tile = copy bo.send(Server.closet.tiles())[0]
    statuses = [Report.opened, :opened, :found_bare, :found_bare].map(kind => {
      bo.post_call(Server.closet.send_report(tile.id, kind, tile.view, tile.marks)).status()
    })

    expect statuses == [200, 400, 200, 400]
    expect bo.send(Server.sample.load()) fails e and e.kind is :forbidden
    latest = latest_step(bea, tile.id)
    expect bo.send(Server.amendments.correct(tile.id, latest, 1)) fails e and e.kind is :forbidden
    expect bo.send(Server.amendments.strike(tile.id, latest, 1)) fails e and e.kind is :forbidden
    expect bo.post_call(Server.amendments.strike_question(tile.id, latest)).status() == 403
    lines: List<Batch> = [needed(bea, tile.id).value]
    expect bo.post_call(Server.orders.order_all(Seen.of(lines))).status() == 403
  })
}

// What a role may use comes after `except`, so a route that's added later is refused too.
const not_for_newcomers =
  "/_calls/* except /_calls/account/* /_calls/reset/* /_calls/session /_calls/sign_out"

const not_for_staff = "{not_for_newcomers} /_calls/closet/* /_calls/undo/*"
const not_for_buyers = """
  /_calls/people/* except /_calls/people/list /_calls/people/invite /_calls/people/withdraw
  /_calls/people/set_disabled /_calls/people/let_in /_calls/people/turn_away
  """

// This is called for each of two names, on one server.
fn set_up_users(name: Str) -> Customer {
  (newcomer, signed_out, admin) = (joined("new-{name}"), joined("old-{name}"), signed_in("admin"))
  expect signed_out.post("/_calls/sign_out", "").status() == 204
  (staff, buyer) = (invited(name).0, invited("buyer-{name}", :buyer).0)
  (leaver, leaver_id) = invited("left-{name}", :buyer)
  admin.send(Server.people.set_disabled(leaver_id, true))
  report_after_a_delivery(staff, buyer, name)
  Customer {
    people: [admin, copy buyer, copy staff],
    refused: [
      (signed_out, "/_calls/account/me"),
      (leaver, not_for_newcomers),
      (newcomer, not_for_newcomers),
      (staff, not_for_staff),
      (buyer, not_for_buyers),
    ],
  }
}

// The test can't make up a report that has a delivery's mark, so this shows it one.
fn report_after_a_delivery(staff: TestClient, buyer: TestClient, name: Str) {
  id = buyer.send(Server.supplies.add(Details { name: "Tea for {name}" }))
  report(staff, id, :opened)
  replace_all(buyer, id)
  report(staff, id, :found_bare)
}
