// Presses a button on a screen that stays showing, and says whether the page stopped that.
import test_tabs { BrowserTab, css }
import server/scenarios { wait }

pub type Outcome = taken | stopped

// Presses the controls in turn, and then lets every screen catch up.
pub fn press(tab: BrowserTab, controls: [Str]) -> Outcome {
  wait(2s)
  for control in controls { tab.click(control) }
  wait(2s)
  if tab.has_text(css("body"), "this has changed since you opened it") { return :stopped }
  expect tab.texts(css("[role=alert]")).join("") == ""
  :taken
}

pub fn cancel(tab: BrowserTab, name: Str) -> Outcome {
  press(tab, ["Problems with the order of {name}", "The order was canceled"])
}
