import test_tabs { css }
import server/scenarios
import ./main { play }
import ./people { invited }
import ./advice

test "a buyer loads the sample, but only into an empty closet" with scenarios, test_tabs {
  play(() => {
    (bea, ann) = (invited("bea", :buyer).0, invited("ann").0)
    expect ann.send(Server.sample.load()) fails e and e.kind is :forbidden
    tab = bea.open_tab("/")
    tab.click("Try a sample closet")
    tab.click("Load the sample")
    expect tab.count(css(".tile")) == 9
    expect bea.send(Server.sample.load()) fails e and e.message.contains("an empty closet")

    verdicts = bea.send(Server.advice.findings()).map(finding => finding.advice.verdict)
    expect verdicts.has(:too_few) and verdicts.has(:too_many) and verdicts.has(:just_right)
  })
}
