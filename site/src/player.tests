// What the page tests do and read, in a player's terms.
import test_tabs { BrowserTab, css }

pub fn speech(tab: BrowserTab) -> Text { tab.texts(css(".speech")).join(" ") }
pub fn tally(tab: BrowserTab) -> Text { tab.texts(css(".tally")).join(" ") }
pub fn hidden_row(tab: BrowserTab) -> Text { tab.texts(css(".hidden-count")).join(" ") }
pub fn your_row(tab: BrowserTab) -> Text { tab.texts(css(".your-count")).join(" ") }

pub fn carve(tab: BrowserTab, faces: [Int]) {
  for face in faces { tab.click("Carve {face}") }
}
