// The little charts in "All cups".
import test_tabs { BoundingBox, BrowserTab, css, open_tab, wait }
import ./player { carve, lift, start_over, tally, uncover_all }
import ./save_helpers { store_save, stored_save }

with test_tabs

fn shelf_card(number: Int) -> Text { ".sheet-title + .cups > .cup-card:nth-child({number})" }

fn description(tab: BrowserTab, card: Str) -> Text? { tab.attribute(css(card), "aria-description") }

// Each place as it's laid out, from the left: "?" if it's covered, "-" if it has no bar, and else
// its bar's height, in which the picture's own is `full`.
fn heights(tab: BrowserTab, card: Str, full: Int) -> Text {
  frame = tab.bounding_box(css("{card} .picture"))
  (bars, covers) = (boxes(tab, "{card} .bar"), boxes(tab, "{card} .covered"))
  boxes(tab, "{card} .place")
    .sorted_by(place => place.x.to_int_clamped(0, 9999))
    .map(place => {
      if covers.any(cover => cover.overlaps(place)) { return "?" }
      bar = bars.first_where(bar => bar.overlaps(place)) else return "-"
      expect (bar.y + bar.height - frame.y - frame.height).abs() < 0.01
      (bar.height / frame.height * F64(full)).to_fixed(2).replace(".00", "")
    })
    .join(" ")
}

fn boxes(tab: BrowserTab, selector: Str) -> List<BoundingBox> {
  if tab.count(css(selector)) == 0 { [] } else { tab.bounding_boxes(css(selector)) }
}

fn has_no_pictures(tab: BrowserTab) -> Bool {
  tab.count(css(".cup-card")) >= 16 and tab.count(css(".picture, .cup-card[aria-description]")) == 0
}

test "carving alone earns no picture" {
  tab = open_tab("/")
  tab.click("All cups")
  expect has_no_pictures(tab)
  tab.click("Close")
  carve(tab, [3, 2])
  tab.click("All cups")
  expect tab.texts(css("{shelf_card(1)} .note")) == ["d2 + d3 · begun"] and has_no_pictures(tab)
}

test "a win for no coins earns a picture, which lasts until the cup is played again" {
  set_time_limit(120s)
  tab = open_tab("/")
  carve(tab, [3, 2, 4])
  tab.click("Guess these dice")
  for is_reloaded in [false, true] {
    if is_reloaded { tab.reload() }
    expect tally(tab).starts_with("0 coins spent")
    tab.click("All cups")
    wait(1s)
    expect tab.texts(css("{shelf_card(1)} .note")) == ["d2 + d3 ★★★"]
    expect heights(tab, shelf_card(1), 2) == "1 1 1 2 - 1 -"
    expect description(tab, shelf_card(1)) == "Chart from 2: 1 1 1 2 0 1 0"
    expect tab.count(css(".picture")) == 1 and tab.count(css(".picture :not(rect)")) == 0
  }

  tab.click("Close")
  start_over(tab)
  tab.click("All cups")
  expect has_no_pictures(tab)
}

test "lifting a cup and winning it with a twin give the same picture" {
  set_time_limit(120s)
  tab = open_tab("/?cup=4")
  lift(tab)
  for note in ["d4 + d4 · lifted", "d4 + d4 ★★★"] {
    tab.click("All cups")
    wait(1s)
    expect tab.texts(css("{shelf_card(4)} .note")) == [note]
    expect description(tab, shelf_card(4)) == "Chart from 2: 1 2 3 4 3 2 1 0 0 0 0"
    expect heights(tab, shelf_card(4), 4) == "1 2 3 4 3 2 1 - - - -"
    tab.click("Close")
    start_over(tab)
    carve(tab, [2, 3, 4, 2, 3, 4])
    tab.click("Guess these dice")
  }
}

test "an unfinished random cup has a picture that opens it, and the card that deals one has none" {
  tab = open_tab("/?cup=apprentice-0")
  _ = uncover_all(tab)
  tab.click("All cups")
  expect description(tab, "#unfinished .cup-card") == "Chart from 2: 2 0 3 0 1 3 2 2 1 0 1 1 0"
  expect tab.count(css(".picture")) == 1 and tab.count(css(".cup-card[aria-description]")) == 1
  tab.visit("/?cup=1")
  tab.click("All cups")
  tab.click(css("#unfinished .picture"))
  expect tab.address() == "/?cup=apprentice-0" and tally(tab).starts_with("13 coins spent")
}

test "a picture keeps up with another tab" {
  (watcher, tab) = (open_tab("/"), open_tab("/?cup=2"))
  watcher.click("All cups")
  carve(tab, [2, 2, 4, 4])
  expect has_no_pictures(watcher)
  tab.click("Guess these dice")
  expect description(watcher, shelf_card(2)) == "Chart from 2: 1 2 0 2 4 0 0 0 0"
  expect watcher.count(css(".picture .bar")) == 4
  start_over(tab)
  expect has_no_pictures(watcher)
}

test "the widest pictures show whole on a phone" {
  set_time_limit(120s)
  width = each(390, 320)
  tab = open_tab("/?cup=master--9223372036854775807")
  tab.resize(width, 800)
  tab.click("Ask about 5")
  for number in [11, 12] {
    tab.visit("/?cup={number}")
    lift(tab)
  }

  tab.click("All cups")
  wait(1s)
  expect heights(tab, shelf_card(11), 3) == "1 2 - 1 3 2 1 3 3 3 3 3 2 1 3 2 - 1 2 - - - -"
  expect description(tab, shelf_card(12))
    == "Chart from 3: 1 3 3 4 6 7 9 9 9 9 9 8 6 5 3 3 2 0 0 0 0 0"
  expect heights(tab, shelf_card(12), 9) == "1 3 3 4 6 7 9 9 9 9 9 8 6 5 3 3 2 - - - - -"
  expect not tab.overflows_horizontally(css("html, dialog, .cups, .cup-card, .cup-card strong"))
  for card in [shelf_card(11), shelf_card(12), "#unfinished .cup-card"] {
    outer = tab.bounding_box(css(card))
    expect outer.x >= 0.0 and outer.x + outer.width <= F64(width)
    parts = tab.bounding_boxes(css("{card} > *"))
    expect parts.size == 4
    for part in parts {
      expect outer.x <= part.x and part.x + part.width <= outer.x + outer.width
      expect outer.y <= part.y and part.y + part.height <= outer.y + outer.height
      expect parts.count(other => other.overlaps(part)) == 1
    }
  }
}

test "covered bars stay covered on a card, which is scaled to the others" {
  set_time_limit(120s)
  (watcher, tab) = (open_tab("/"), open_tab("/?cup=4"))
  watcher.click("All cups")
  wait(1s)
  for (move, expected) in [
    ("Ask for a hint", "? ? ? ? ? ? ? ? ? ? ?"),
    ("Ask about 9", "? ? ? ? ? ? ? - ? ? ?"),
    ("Ask about 2", "2 ? ? ? ? ? ? - ? ? ?"),
    ("Ask about 7", "1 ? ? ? ? 2 ? - ? ? ?"),
  ] {
    tab.click(move)
    expect heights(watcher, shelf_card(4), 2) == expected
  }

  expect description(watcher, shelf_card(4))
    == "Chart from 2: 1 covered covered covered covered 2 covered 0 covered covered covered"
}

// A test begins on 2027-03-01.
test "today's cup and an earlier day's have pictures" {
  (date, card) = each(("2027-03-01", ".cups:not(#unfinished)"), ("2027-02-28", "#unfinished"))
  tab = open_tab("/?cup={date}")
  counts = uncover_all(tab)
  tab.click("All cups")
  expect tab.texts(css("{card} .cup-card:has(.picture) strong")) == ["The Daily Cup"]
  expect description(tab, ".cup-card:has(.picture)") == "Chart from 2: {counts}"
}

test "an old save gets its pictures, and looking at them changes nothing" {
  tab = open_tab("/?cup=2")
  save = `{"cups":{"1":{"moves":[{"guess":[[1,3],[1,2,4]]}]},"2":{"moves":[{"ask":6}]}}}`
  store_save(tab, save)
  tab.reload()
  before = tab.screen()
  tab.click("All cups")
  expect description(tab, shelf_card(1)) == "Chart from 2: 1 1 1 2 0 1 0"
  expect tab.count(css("{shelf_card(2)} .bar")) == 1
  tab.click("Close")
  expect tab.screen() == before and stored_save(tab) == save
}
