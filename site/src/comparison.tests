import test_tabs { css, open_tab }
import ./driving { comparison, set_level, text_of }

with test_tabs

test "the comparison follows the levels, and neither the period nor the swaps" {
  tab = open_tab("/")
  expect text_of(tab, ".comparison th") == "With | Expired | Missed | Substituted"
  expect comparison(tab) == "These levels 275 147 241 No levels 275 147 241"
  set_level(tab, "A+", 2, 3)
  expect comparison(tab) == "These levels 239 135 218 No levels 275 147 241"
  tab.click("All year")
  tab.click(css(".save-period"))
  expect comparison(tab) == "These levels 239 135 218 No levels 275 147 241"
}

test "both sides use the other rules as they stand" {
  tab = open_tab("/")
  tab.click("Same type only")
  expect comparison(tab) == "These levels 477 350 0 No levels 477 350 0"
  tab.click("Plasma-compatible")
  set_level(tab, "A+", 2, 3)
  tab.click("Another year")
  tab.reload()
  expect comparison(tab) == "These levels 218 170 243 No levels 239 163 269"
}
