// One game: the questions, guesses and hints about a cup, and what they uncovered and cost.
import ./aim
import ./bench { Bench, are_alike }
import ./chart { Chart }
import ./cup { Clues, Cup }
import ./dice { Dice, Die, roll_alike, ways }
import ./hint
import ./par

pub const question_price = 1
pub const miss_price = 2
pub const hint_price = 2
pub const max_stars_with_a_hint = 2

// Where a guess first went wrong, and the ways that each set of dice has to make that total.
pub data Miss { total: Int, hidden: Int, yours: Int }

pub type Verdict = won | missed(Miss)

// A Game tells of its dice only through `bar`, `revealed` and a Miss. The Cup that it was made from
// is public, though, so only tests keep a view from showing them.
pub type Game {
  hidden: Dice,
  chart: Chart,
  pub readonly clues: Clues,
  pub readonly asked: List<Int> = [],
  // The totals at which the guesses that were paid for went wrong.
  pub readonly misses: List<Int> = [],
  // The benches on which a hint was paid for, as they were before it.
  pub readonly hinted: List<Bench> = [],
  pub readonly winner: Dice? = none,
  // Whether the player gave up, and lifted the cup.
  pub readonly is_lifted: Bool = false,
}
  claim every total: Int { @chart.at(total) == ways(@hidden, total) }
  claim every total: Int { @clues.allows(total) or ways(@hidden, total) == 0 }
  // Nobody ever wins with dice that roll differently.
  claim if @winner is some(carved) { roll_alike(carved, @hidden) }
  // A game ends in just one way.
  claim not @is_lifted or @winner is none

pub fn Game.new(hiding: Cup) -> Game {
  claim result.hidden == hiding.dice and result.clues == hiding.clues()
  claim every total: Int { not result.is_uncovered(total) }
  claim result.coins_spent() == 0 and not result.is_over() and result.hinted.is_empty()

  prove every total: Int {
    hiding.clues().allows(total) or ways(hiding.dice, total) == 0
  } by {
    cup.chart_is_complete(hiding, total)
  }

  Game { hidden: hiding.dice, chart: Chart.of(hiding.dice), clues: hiding.clues() }
}

// This lets other modules' claims name the dice. No code can call it.
pub spec fn Game.hides(self, hiding: Cup) -> Bool {
  @hidden == hiding.dice and @clues == hiding.clues()
}

pub fn Game.is_won(self) -> Bool { @winner is not none }
pub fn Game.is_over(self) -> Bool { @is_won() or @is_lifted }

pub fn Game.coins_spent(self) -> Int {
  @asked.size * question_price + @misses.size * miss_price + @hinted.size * hint_price
}

pub fn Game.stars(self, par_coins: Int) -> Int {
  spec earned = par.stars(@coins_spent(), par_coins)
  claim (result == 0) == not @is_won()
  claim if @is_won() {
    result == if @hinted.is_empty() { earned } else { min(earned, 2) }
  }

  if not @is_won() { return 0 }
  by_coins = par.stars(@coins_spent(), par_coins)
  if @hinted.is_empty() { by_coins } else { min(by_coins, max_stars_with_a_hint) }
}

pub fn Game.hint_cost_a_star(self, par_coins: Int) -> Bool {
  claim result == (@is_won() and not @hinted.is_empty() and @coins_spent() <= par_coins)

  @is_won() and @stars(par_coins) < par.stars(@coins_spent(), par_coins)
}

// A guess that first went wrong at some total was right at every lower one, so the player knows
// those bars too.
pub fn Game.is_uncovered(self, total: Int) -> Bool {
  @is_over() or @asked.has(total) or @misses.any(miss => total <= miss)
}

// The height of a bar, or none while it's covered.
pub fn Game.bar(self, total: Int) -> Int? {
  claim (result is not none) == @is_uncovered(total)
  claim if result is some(count) { count == ways(@hidden, total) }

  if @is_uncovered(total) { @chart.at(total) } else { none }
}

pub fn Game.revealed(self) -> Dice? {
  claim if @is_over() { result == @hidden } else { result is none }

  if @is_over() { @hidden } else { none }
}

pub fn Game.ask(edit self, total: Int) {
  spec is_news = (old @clues).allows(total) and not old @is_uncovered(total)

  // It uncovers that bar and no other.
  claim every other: Int {
    @is_uncovered(other) == (old @is_uncovered(other) or (is_news and other == total))
  }

  claim @asked.size == old @asked.size + Int(is_news)
  claim @coins_spent() == old @coins_spent() + if is_news { 1 } else { 0 }
  claim identical(self, Game { ..old self, asked: @asked })

  if @clues.allows(total) and not @is_uncovered(total) { @asked.push(total) }
}

pub fn Game.guess(edit self, carved: [Die]) -> Verdict {
  claim (result == :won) == roll_alike(carved, @hidden)
  claim @is_won() == (old @is_won() or (result == :won and not old @is_lifted))
  claim if result == :won and not old @is_over() {
    @winner == carved
  } else {
    @winner == old @winner
  }

  claim if result is :missed(miss) {
    ways(carved, miss.total) != ways(@hidden, miss.total) and every lower: Int {
      lower >= miss.total or ways(carved, lower) == ways(@hidden, lower)
    }
  }

  // Both counts are exact, even at a total that's off the chart.
  claim if result is :missed(miss) {
    miss.hidden == ways(@hidden, miss.total) and miss.yours == ways(carved, miss.total)
  }

  // A miss uncovers the bars up to that total, and gives away nothing above it.
  claim if result is :missed(miss) {
    every other: Int {
      not @clues.allows(other)
        or @is_uncovered(other) == (old @is_uncovered(other) or other <= miss.total)
    }
  }

  // Nobody pays for a guess that wins, or for one that uncovers nothing. Any other costs two coins,
  // however many bars it uncovers.
  claim if result != :won and @shows_more_than(old self) {
    @coins_spent() == old @coins_spent() + 2
  } else {
    @coins_spent() == old @coins_spent() and @misses == old @misses
  }

  claim identical(self, Game { ..old self, misses: @misses, winner: @winner })

  yours = Chart.of(carved)
  total = @chart.first_difference(yours) else {
    if not @is_over() { @winner = carved }
    return :won
  }

  // A miss that teaches nothing, such as the same guess made twice, is free.
  if @has_cover_up_to(total) { @misses.push(total) }
  :missed(Miss { total, hidden: @chart.at(total), yours: yours.at(total) })
}

pub fn Game.charge_for_hint(edit self, trial: Bench) {
  require aim.is_possible(trial, @clues)

  spec is_new = not old @is_over()
    and not (trial.finished() is some(set) and roll_alike(set, old @hidden))
    and not any paid in old @hinted { are_alike(paid, trial) }

  claim @hinted == if is_new { old @hinted + [trial] } else { old @hinted }
  claim @coins_spent() == old @coins_spent() + if is_new { 2 } else { 0 }

  // It uncovers no bar, and never ends the game.
  claim identical(self, Game { ..old self, hinted: @hinted })

  if @is_over() or hint.would_win(trial, @chart) { return }
  if not @hinted.any(paid => paid.is_like(trial)) { @hinted.push(trial) }
}

pub fn Game.lift(edit self) {
  claim identical(self, Game { ..old self, is_lifted: not old @is_won() })

  if not @is_won() { @is_lifted = true }
}

spec fn Game.shows_more_than(self, before: Game) -> Bool {
  any total in @clues.lowest()..=@clues.highest() {
    @is_uncovered(total) and not before.is_uncovered(total)
  }
}

fn Game.has_cover_up_to(self, last: Int) -> Bool {
  for total in @clues.lowest()..=min(last, @clues.highest()) {
    if not @is_uncovered(total) { return true }
  }

  false
}
