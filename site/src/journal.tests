import test_tabs { css }
import ./player { click, open_after }

with test_tabs

test "the moves are listed with the newest first" {
  tab = open_after("D5-E5 K6xJ6")
  click(tab, "F5")
  expect tab.texts(css("[role=log] li"))
    == ["Asha eats 6 salt at F5. F4 cracks!", "Pili eats 3 salt at J6.", "Asha walks to E5."]
}
