// Any game that was begun can be found again under "All cups", without knowing its address.
import test_tabs { css, open_tab }
import ./player { hidden_row }

with test_tabs

test "a random cup that was left for another can be taken up again" {
  earlier = open_tab("/?cup=master-5")
  earlier.click("Ask about 5")
  earlier.visit("/?cup=2")
  earlier.click("Ask about 3")
  earlier.close()
  tab = open_tab("/")
  tab.click("All cups")
  tab.click(css(".cup-card .note", text: "No. 5 · begun"))
  expect hidden_row(tab).starts_with("? ? 2 ?")
}
