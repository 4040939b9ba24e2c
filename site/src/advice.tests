// The advice beside the bench.
import test_tabs { BrowserTab, css, open_tab }
import ./player { carve, hidden_row, set_bench, sets, speech, tally }

with test_tabs

const approval = "Nothing that you've uncovered rules these dice out."

fn advice(tab: BrowserTab) -> Text { tab.texts(css(".advice")).join(" ") }

test "the advice follows the bench, and blank faces can't be guessed" {
  tab = open_tab("/")
  expect tab.is_visible("3 faces are still blank.") and tab.is_disabled("Guess these dice")
  tab.click("Ask about 3")
  expect tab.is_visible("Your dice need more ways to make 3.")
  carve(tab, [2, 4, 2])
  expect tab.is_visible("Your dice make 3 in too many ways.")
  carve(tab, [4])
  expect tab.is_visible("Nothing that you've uncovered rules these dice out.")
  for _ in 0..3 { tab.click("Raise this face by 1") }
  expect tab.is_visible("Your dice can make a total that's off the chart.")
}

test "dice with too many combinations are warned of, but are judged and charged as usual" {
  warning = "Your dice have 8 combinations, and the hidden dice have 6. Add or take off faces."
  tab = open_tab("/")
  tab.click("Add a face to die 2")
  expect advice(tab) == warning
  carve(tab, [3, 2, 4, 4])
  expect advice(tab) == warning
  tab.click("Guess these dice")
  expect speech(tab)
    == "No. Our charts first disagree at 5, where my dice have 2 ways and your guess had 3."
  expect tally(tab) == "2 coins spent · par is 5" and hidden_row(tab) == "1 1 1 2 ? ? ?"
  expect advice(tab) == warning
  tab.click("Take a face off die 2")
  expect advice(tab) == approval
}

test "dice of another shape aren't warned of, once they have as many combinations" {
  tab = open_tab("/?cup=7")
  tab.click("Remove a die")
  expect advice(tab)
    == "Your dice have 6 combinations, and the hidden dice have 18. Add or take off faces."
  for _ in 0..4 { tab.click("Add a face to die 1") }
  expect advice(tab) == "Your dice can make a total that's off the chart."
  tab.click("Die 1, face 2: blank")
  carve(tab, [2, 2, 4, 5, 5])
  tab.click("Die 2, face 1: 1")
  for face in [2, 4, 6] { tab.press("{face}") }
  expect advice(tab) == approval
  tab.click("Guess these dice")
  expect sets(tab) == ["Under the cup: 1 4 / 1 2 2 / 1 3 5", "Your twin: 2 4 6 / 1 2 2 4 5 5"]
  expect tab.is_visible("The search found no other twins among sets of three dice.")
}

test "dice that can't make the lowest total are warned of, but can still be guessed" {
  warning = "Every hidden die has a 1, so your dice need a way to make 2."
  tab = open_tab("/")
  for (faces, expected) in [
    ("1 3 / 2 3 4", warning),
    ("1 3 / 2 3 _", "1 face is still blank."),
    ("1 3 / 1 3 4", approval),
    ("2 3 / 2 3 4", warning),
  ] {
    set_bench(tab, faces)
    expect advice(tab) == expected
  }

  tab.click("Guess these dice")
  expect speech(tab).starts_with("No. Our charts first disagree at 2,")
  expect tally(tab) == "2 coins spent · par is 5"
  expect advice(tab) == "Your dice need more ways to make 2."
}

test "against three dice the lowest total is 3, which two dice can make though one has no 1" {
  tab = open_tab("/?cup=7")
  set_bench(tab, "2 4 / 1 2 2 / 1 3 5")
  expect advice(tab) == "Every hidden die has a 1, so your dice need a way to make 3."
  set_bench(tab, "2 3 3 5 6 6 / 1 3 5")
  expect advice(tab) == approval
  tab.click("Guess these dice")
  expect tab.is_visible("You carved a twin!")
}
