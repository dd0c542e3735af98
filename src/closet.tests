import test_tabs
import server/scenarios { anonymous }
import ./account { joined }
import ./main { play }
import ./people { invited }

test "the closet starts empty, and only those who've been let in see it" with scenarios, test_tabs {
  play(() => {
    expect invited("ann").0.open_tab("/").is_visible("The closet is empty")
    expect joined("mal").send(Server.closet.tiles()) fails e and e.kind is :forbidden
    expect anonymous().send(Server.closet.tiles()) fails e and e.kind is :signed_out
  })
}
