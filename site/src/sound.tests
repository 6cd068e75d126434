import test_tabs
import ./player { open_after }

with test_tabs

test "sound can be turned off, and stays off" {
  tab = open_after("")
  expect tab.attribute("Sound", "aria-pressed") == "true"
  tab.click("Sound")
  tab.reload()
  expect tab.attribute("Sound", "aria-pressed") == "false"
}
