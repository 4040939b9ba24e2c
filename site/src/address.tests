// The address always names the cup that shows.
import test_tabs { css, open_tab }

with test_tabs

test "the address of a resumed game gives a friend the same cup" {
  earlier = open_tab("/?cup=master-5")
  earlier.click("Ask about 5")
  earlier.close()
  tab = open_tab("/")
  friend = open_tab(tab.address(), browser: "phone")
  expect tab.texts(css("hgroup .eyebrow")) == ["No. 5"]
  expect friend.texts(css("hgroup .eyebrow")) == ["No. 5"]
}
