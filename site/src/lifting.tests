// "Lift the cup", and how long its question lasts. questions.tests has what it shares with starting
// over.
import test_tabs { BrowserTab, css, open_tab, wait }
import ./player {
  carve, choose, first_dice, hidden_row, is_asking, lift, sets, speech, stars, start_over, sums,
  tally, win, your_row,
}
import ./save_helpers { sleep_through, stored_save }

with test_tabs

const warning = "You'll see the dice, but the game will end with no stars."

fn ending_title(tab: BrowserTab) -> Text { tab.texts(css("#ending-title")).join(" ") }

test "declining changes nothing, and a yes shows the dice and their twins, with no stars" {
  tab = open_tab("/?cup=4")
  tab.click("Ask about 4")
  before = (tab.screen(), stored_save(tab))
  tab.click("Lift the cup")
  expect tab.is_visible(warning)
  tab.click("Cancel")
  expect hidden_row(tab) == "? ? 3 ? ? ? ? ? ? ? ?"
  expect (tab.screen(), stored_save(tab)) == before

  lift(tab)
  for _ in 0..2 {
    tab.click(css("#total-9"))
    expect hidden_row(tab) == "1 2 3 4 3 2 1 0 0 0 0" and your_row(tab) == hidden_row(tab)
    expect tally(tab) == "1 coin spent · par is 5" and tab.count(css(".stars")) == 0
    expect speech(tab) == "Here they are. Better luck with the next cup."
    expect ending_title(tab) == "You lifted the cup" and tab.count(css(".lifted .found")) == 8
    expect sets(tab) == [
      "Under the cup: 1 2 2 3 / 1 3 3 5",
      "Twin · ordinary dice!: 1 2 3 4 / 1 2 3 4",
      "Twin: 1 2 / 1 2 3 3 4 4 5 6",
      "Twin: 1 3 / 1 2 2 3 3 4 4 5",
    ]
    expect tab.has_text(css(".twin-count"), "found 3 twins among sets of two dice,")
    expect not tab.is_visible("Lift the cup") and not tab.is_visible("A question costs 1 coin.")
    tab.reload()
  }

  tab.click("All cups")
  expect tab.texts(css(".cup-card .note"))[3] == "d4 + d4 · lifted"
}

fn unfinished(tab: BrowserTab) -> List<Text> {
  tab.click("All cups")
  notes = tab.texts(css("#unfinished .note"))
  tab.click("Close")
  notes
}

test "a lifted game isn't unfinished, and its hint cost it no star" {
  tab = open_tab("/?cup=master-5")
  tab.click("Ask for a hint")
  expect unfinished(tab) == ["No. 5 · begun"]
  lift(tab)
  expect unfinished(tab).is_empty() and tab.count(css(".lost-star")) == 0
}

test "the question goes when another tab wins, and the stars stand" {
  (first, second) = (open_tab("/"), open_tab("/"))
  first.click("Lift the cup")
  carve(second, [3, 2, 4])
  expect first.is_visible(warning)
  second.click("Guess these dice")
  expect not first.is_visible(warning) and first.is_focused(css("#ending-title"))
  for tab in [first, second] {
    expect ending_title(tab) == "You found the very dice!"
    expect stars(tab) == "★★★"
  }
}

test "the question goes when another tab lifts the cup, and isn't asked of the next game" {
  (first, second) = (open_tab("/"), open_tab("/"))
  first.click("Lift the cup")
  lift(second)
  expect not first.is_visible(warning) and ending_title(first) == "You lifted the cup"
  start_over(second)
  expect not first.is_visible(warning) and hidden_row(first) == "? ? ? ? ? ? ?"
}

test "an old question about lifting goes, even if the new game has the very same moves" {
  (asks, spent) = each((true, "1 coin spent"), (false, "0 coins spent"))
  tab = open_tab("/?cup=1")
  tab.click("Lift the cup")
  sleep_through(tab, other => {
    win(other, first_dice)
    start_over(other)
    if asks { other.click("Ask about 3") }
  })

  expect not is_asking(tab) and tab.count(css(".lifted")) == 0 and tally(tab).starts_with(spent)
}

test "other moves in the same game leave the question open" {
  tab = open_tab("/?cup=1")
  tab.click("Lift the cup")
  sleep_through(tab, other => other.click("Ask about 3"))
  expect is_asking(tab)
  tab.click("Show me the dice")
  expect tab.is_visible("You lifted the cup") and tally(tab).starts_with("1 coin spent")
  expect tab.count(css(".stars")) == 0
}

test "going back while it asks lifts neither cup" {
  tab = open_tab("/")
  carve(tab, [2])
  choose(tab, "Seeing Double")
  tab.click("Lift the cup")
  tab.back()
  expect not tab.is_visible(warning) and hidden_row(tab) == "? ? ? ? ? ? ?"
  tab.forward()
  expect not tab.is_visible(warning) and hidden_row(tab) == "? ? ? ? ? ? ? ? ?"
}

test "a winning twin on the bench isn't yours once the cup is lifted, and Next cup leads on" {
  tab = open_tab("/?cup=4")
  carve(tab, [2, 3, 4, 2, 3, 4])
  lift(tab)
  expect sets(tab).all(card => not card.starts_with("Your twin"))
  expect sums(tab) == "2 4 4 6 3 5 5 7 3 5 5 7 4 6 6 8"
  tab.click("Next cup")
  expect tab.is_focused(css("h2", text: "Missing Teeth")) and tab.is_visible("Lift the cup")
}

test "the focus returns to the button after a no, and goes to the ending after a yes" {
  tab = open_tab("/")
  tab.press_in("Lift the cup", "enter")
  expect tab.is_focused("Cancel")
  tab.press(each("escape", "enter"))
  expect tab.is_focused("Lift the cup")
  tab.press("enter")
  tab.press_in("Show me the dice", "enter")
  expect tab.is_focused(css("#ending-title"))
}

test "on a phone, the button is far from Guess, and a yes leaves the dice and her reply in sight" {
  tab = open_tab("/?cup=12")
  tab.resize(360, 560)
  expect tab.bounding_box("Guess these dice").y - tab.bounding_box("Lift the cup").y > 560.0
  lift(tab)
  wait(1s)
  for box in tab.bounding_boxes(css(".scene, .speech")) {
    expect box.y >= 0.0 and box.y + box.height <= 560.0
  }

  expect not tab.overflows_horizontally(css("html"))
}
