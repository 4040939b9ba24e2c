// Any game that was begun can be found again under "All cups", without knowing its address.
import test_tabs { css, open_tab }
import ./player { choose, hidden_row, stars, win, written }
import ./rules/cup_id { CupId }

with test_tabs

test "a random cup that was left for another can be taken up again" {
  earlier = open_tab("/?cup=master-5")
  earlier.click("Ask about 5")
  earlier.visit("/?cup=2")
  earlier.click("Ask about 3")
  earlier.close()
  tab = open_tab("/")
  tab.click("All cups")
  expect tab.is_visible("Left unfinished")
  tab.click(css(".cup-card .note", text: "No. 5 · begun"))
  expect hidden_row(tab).starts_with("? ? 2 ?")
}

test "a random cup that's won has no card, but its address still leads to its stars" {
  tab = open_tab("/?cup=apprentice-0")
  win(tab, "1 1 3 6 / 1 3 6 7")
  choose(tab, "First Shavings")
  tab.click("All cups")
  expect tab.count(css(".cup-card")) == 16 and not tab.is_visible("Left unfinished")
  tab.visit("/?cup=apprentice-0")
  expect tab.is_visible("You found the very dice!") and stars(tab) == "★★★"
}

type Kind = on_shelf | today | yesterday | random
type Play = looks | asks | carves | wins
data Visit { kind: Kind, play: Play }
type Visits = List<Visit> where it.size <= 4

// A test begins on 2027-03-01.
table code(kind: Kind) -> Str {
  :on_shelf  => "1"
  :today     => "2027-03-01"
  :yesterday => "2027-02-28"
  :random    => "apprentice-0"
}

fn hidden_dice(kind: Kind) -> Text {
  id = CupId.parse(code(kind)) else panic("it's a cup's code")
  written(id.puzzle().cup.dice.map(die => die.map(face => Int(face))))
}

test "the cards that say begun lead to just the unfinished games" (visits: Visits) {
  set_time_limit(120s)
  tab = open_tab("/")
  var played = Set<Kind>(), won = Set<Kind>()
  for visit in visits {
    tab.visit("/?cup={code(visit.kind)}")
    if won.has(visit.kind) { continue }
    match visit.play {
      :looks => continue
      :asks => tab.click(css("#total-3"))
      :carves => tab.click("Carve 2")
      :wins => {
        win(tab, hidden_dice(visit.kind))
        won.add(visit.kind)
      }
    }

    played.add(visit.kind)
  }

  tab.click("All cups")
  var reached = List<Text>()
  for note in tab.texts(css(".cup-card .note")).filter(note => note.ends_with("begun")) {
    tab.click(css(".cup-card .note", text: note))
    reached.push(tab.address())
    tab.click("All cups")
  }

  left = Kind.all.filter(kind => played.has(kind) and not won.has(kind))
  expect reached.sorted() == left.map(kind => "/?cup={code(kind)}").sorted()
}
