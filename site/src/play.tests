// No claim says what the page hands to the rules, or what it draws. So these tests play on the
// page, and compare what it shows with a model that shares no code with the rules.
import test_tabs { BrowserTab, css, open_tab }
import ./player { hidden_row, set_bench, speech, tally, written, your_row }
import ./save_helpers { stored_save }

with test_tabs

const will_do = "Those dice will do. Guess them."

type Numbers = List<List<Int>>

data Model {
  hidden: Numbers,
  top: Int,
  par: Int,
  known: Set<Int> = Set(),
  coins: Int = 0,
  hinted: Set<Numbers> = Set(),
  is_won: Bool = false,
  is_lifted: Bool = false,
  reply: Text = "",
  carved: Numbers? = none,
  approved: Numbers? = none,
}

fn totals(set: Numbers) -> List<Int> {
  var found: List<Int> = [0]
  for die in set {
    found = found.flat_map(total => die.map(face => total + face))
  }

  found
}

fn count(set: Numbers, total: Int) -> Int { totals(set).count(other => other == total) }

fn Model.columns(self) -> List<Int> {
  List.filled_by(@hidden.size * (@top - 1) + 1, i => @hidden.size + i)
}

fn Model.uncover(edit self, bars: [Int], price: Int) {
  if bars.any(total => not @known.has(total)) { @coins += price }
  for total in bars { @known.add(total) }
}

fn Model.is_over(self) -> Bool { @is_won or @is_lifted }

fn Model.ask(edit self, total: Int) {
  if @is_over() { return }
  @uncover([total], 1)
  @reply = match count(@hidden, total) {
    0 => "There's no way at all for my dice to make {total}."
    ways => "My dice make {total} in exactly {ways.with_noun("way", "ways")}."
  }
}

fn Model.guess(edit self, set: Numbers) {
  @carved = set
  for total in 0..=72 {
    (hers, yours) = (count(@hidden, total), count(set, total))
    if hers == yours { continue }
    @uncover(@columns().filter(column => column <= total), 2)
    @reply = "No. Our charts first disagree at {total}, where my dice have {hers.with_noun("way", "ways")} and your guess had {yours}."
    return
  }

  @uncover(@columns(), 0)
  @is_won = true
}

fn Model.can_hint(self, set: Numbers) -> Bool {
  set.map(die => die.size).sorted() == @hidden.map(die => die.size).sorted()
}

// Dice of the right shape are at most one face from winning here. Returns whether she changes them.
fn Model.hint(edit self, set: Numbers) -> Bool {
  if totals(set).sorted() == totals(@hidden).sorted() {
    @reply = will_do
    @approved = set
    return false
  }

  faces = set.map(die => die.sorted())
  if not @hinted.has(faces) { @coins += 2 }
  @hinted.add(faces)
  @reply = "I've rubbed out 1 face. Carry on from there."
  true
}

fn Model.lift(edit self) {
  @uncover(@columns(), 0)
  @is_lifted = true
  @reply = "Here they are. Better luck with the next cup."
  @carved = @hidden
}

fn Model.speech(self) -> Text {
  if @reply == will_do and @carved != @approved {
    return "You've changed your dice since I looked."
  }

  @reply
}

fn Model.stars(self) -> List<Text> {
  if not @is_won { return [] }
  if @coins <= @par and @hinted.is_empty() { return ["★★★"] }
  if @coins * 2 <= @par * 3 { ["★★☆"] } else { ["★☆☆"] }
}

fn Model.advice(self, set: Numbers) -> Text {
  (yours, hers) = (totals(set).size, totals(@hidden).size)
  if yours != hers {
    return "Your dice have {yours} combinations, and the hidden dice have {hers}. Add or take off faces."
  }

  seen = @columns().filter(total => @known.has(total))
  if seen.first_where(total => count(set, total) > count(@hidden, total)) is some(total) {
    "Your dice make {total} in too many ways."
  } else if seen.first_where(total => count(set, total) < count(@hidden, total)) is some(total) {
    "Your dice need more ways to make {total}."
  } else if totals(set).any(total => not @columns().has(total)) {
    "Your dice can make a total that's off the chart."
  } else if count(set, @hidden.size) == 0 {
    "Every hidden die has a 1, so your dice need a way to make {@hidden.size}."
  } else {
    "Nothing that you've uncovered rules these dice out."
  }
}

fn Model.picture(self) -> Text? {
  if @coins == 0 and not @is_over() { return none }
  bars =
    @columns().map(total => if @known.has(total) { "{count(@hidden, total)}" } else { "covered" })
  "Chart from {@hidden.size}: {bars.join(" ")}"
}

fn Model.expect_on(self, tab: BrowserTab) {
  bars = @columns().map(total => if @known.has(total) { "{count(@hidden, total)}" } else { "?" })
  expect hidden_row(tab) == bars.join(" ")
  expect tab.count(css(".block")) == totals(@hidden).count(total => @known.has(total))
  expect tally(tab).starts_with("{@coins.with_noun("coin", "coins")} spent ")
  expect tab.count(css(".coin.spent")) == @coins
  expect tab.count(css(".found")) == if @is_over() { @hidden.sum(die => die.size) } else { 0 }
  expect tab.texts(css(".stars")) == @stars()
  expect @is_won or @reply == "" or speech(tab) == @speech()
  set = @carved else return
  expect your_row(tab) == @columns().map(total => "{count(set, total)}").join(" ")
  expect tab.texts(css(".sum")).sorted() == totals(set).map(total => "{total}").sorted()
  expect @is_over() or tab.texts(css(".advice")) == [@advice(set)]
}

type Digit = Int where 1 <= it <= 9

// Dice that are picked freely go wrong at once, so most of these are close to the hidden ones.
type Trial = exact | recut(die: u8, side: u8, Digit) | extra_face(die: u8, Digit) | other_die(Digit)

type Step =
  | ask(column: u8)
  | carve(Trial)
  | guess(Trial)
  | guess_again
  | hint(Trial)
  | lift
  | reload
  | change_tab
  | change_cup

type Steps = List<Step> where it.size <= 6

fn Trial.of(self, hidden: Numbers) -> Numbers {
  var set = copy hidden
  match self {
    :exact => set.reverse()
    :recut(die, side, face) => {
      edit faces = set[Int(die) % hidden.size]
      faces[Int(side) % faces.size] = face
    }
    :extra_face(die, face) => set[Int(die) % hidden.size].push(face)
    :other_die(face) => if set.size == 3 { set.truncate(2) } else { set.push([1, face]) }
  }

  set
}

fn play_out(steps: [Step]) {
  codes = ["7", "2"]
  var games = [
    Model { hidden: [[1, 4], [1, 2, 2], [1, 3, 5]], top: 5, par: 7 },
    Model { hidden: [[1, 2, 2], [1, 4, 4]], top: 5, par: 4 },
  ]

  var cup = 0, active = 0
  tabs = [open_tab("/?cup=7"), open_tab("/?cup=7")]
  for step in steps {
    tab = tabs[active]
    match step {
      :ask(column) => {
        columns = games[cup].columns()
        total = columns[Int(column) % columns.size]
        tab.click(css("#total-{total}"))
        games[cup].ask(total)
      }
      :carve(trial) => if not games[cup].is_over() {
        set = trial.of(games[cup].hidden)
        set_bench(tab, written(set))
        games[cup].carved = set
      }
      :guess(trial) => if not games[cup].is_over() {
        set = trial.of(games[cup].hidden)
        set_bench(tab, written(set))
        tab.click("Guess these dice")
        games[cup].guess(set)
      }
      :guess_again => if not games[cup].is_over() and games[cup].carved is some(set) {
        tab.click("Guess these dice")
        games[cup].guess(set)
      }
      :hint(trial) => if not games[cup].is_over() {
        set = trial.of(games[cup].hidden)
        set_bench(tab, written(set))
        games[cup].carved = set
        expect tab.is_enabled("Ask for a hint") == games[cup].can_hint(set)
        if games[cup].can_hint(set) {
          tab.click("Ask for a hint")
          if games[cup].hint(set) { tab.click("Undo") }
        }
      }
      :lift => if not games[cup].is_over() {
        player.lift(tab)
        games[cup].lift()
      }
      :reload => tab.reload()
      :change_tab => active = 1 - active
      :change_cup => {
        cup = 1 - cup
        for either in tabs { either.visit("/?cup={codes[cup]}") }
      }
    }

    games[cup].expect_on(tabs[active])
  }

  tab = tabs[active]
  before = stored_save(tab)
  tab.click("All cups")
  for i, code in codes {
    card = css(".sheet-title + .cups > :nth-child({code})")
    expect tab.attribute(card, "aria-description") == games[i].picture()
  }

  expect stored_save(tab) == before
}

test "two tabs show what the model does, after any moves" (steps: Steps) {
  set_time_limit(120s)
  play_out(steps)
}

test "two tabs show what the model does, through a game with every kind of move" {
  set_time_limit(120s)
  play_out([
    :guess(:other_die(1)),
    :carve(:recut(0, 0, 2)),
    :ask(3),
    :guess(:recut(2, 1, 4)),
    :hint(:recut(2, 1, 4)),
    :change_tab,
    :ask(9),
    :hint(:recut(2, 1, 4)),
    :guess_again,
    :change_cup,
    :guess(:other_die(2)),
    :guess(:extra_face(1, 9)),
    :reload,
    :ask(8),
    :change_cup,
    :guess(:recut(2, 2, 6)),
    :guess(:exact),
    :ask(12),
    :change_cup,
    :hint(:exact),
    :carve(:recut(1, 1, 5)),
    :carve(:exact),
    :lift,
    :change_tab,
    :ask(7),
  ])
}
