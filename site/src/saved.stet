// What the browser keeps between visits.
import json { Json }
import storage
import ./rules/bench { Bench, Spot }
import ./rules/cup_id { CupId }
import ./rules/progress { Move, Progress }

// Cups are named by their codes.
data Saved { cups: Map<Text, Progress> = Map(), last_played: Text = "" }
Saved is Json

live slot = storage.slot("dice-under-the-cup", Saved {}, from_text: read_save)

fn read_save(text: Str) -> Saved? { json.try_decode<Saved>(text) else salvage(text) }

// A move or a bench that can't be read is left out, so that it doesn't cost every other game.
fn salvage(text: Str) -> Saved? {
  save = json.parse(text) catch _ { return none }
  var kept = Saved { last_played: save.at("last_played").as_text() else "" }
  for cup in try save.at("cups").as_object() {
    var progress = Progress {
      bench: readable<Bench>(cup.value.at("bench")),
      restarts: readable<Int>(cup.value.at("restarts")) else 0,
    }

    if progress.bench is not none {
      progress.marked = readable<List<Spot>>(cup.value.at("marked")) else []
    }

    if cup.value.at("moves").as_list() is some(moves) {
      for node in moves {
        if readable<Move>(node) is some(move) { progress.moves.push(move) }
      }
    }

    kept.cups[cup.name] = progress
  }

  kept
}

fn readable<T: Json + Owned>(node: json.Node) -> T? {
  node.decode<T>() catch _ { return none }
}

pub fn last_played() -> CupId? { CupId.parse(@slot.value.last_played) }

pub fn progress_of(id: CupId) -> Progress { @slot.value.cups.get(id.code()) else Progress {} }

// The one that was begun last comes first.
pub fn unfinished() -> List<CupId> {
  @slot.value.cups.keys().reversed().filter_map(code => {
    id = try CupId.parse(code)

    // The page never saves under another spelling, such as "master-05", or reads from one.
    if id.code() == code and progress_of(id).is_unfinished(id.puzzle().cup) { id } else { none }
  })
}

// Only `start_over` takes a move away, and app.stet has a claim about when it's called.
pub fn ask(id: CupId, total: Int) { change(id, it => it.record(:ask(total))) }
pub fn guess(id: CupId, trial: Bench) { change(id, it => it.guess(trial)) }

pub fn ask_for_hint(id: CupId, trial: Bench) {
  change(id, it => it.ask_for_hint(id.puzzle().cup, trial))
}

pub fn keep_bench(id: CupId, trial: Bench) { change(id, it => it.keep_bench(trial)) }

// These go by the newest save, which may have a later game than this tab has heard of.
pub fn lift(id: CupId, asked_about: Progress) { change(id, it => it.lift(asked_about)) }
pub fn start_over(id: CupId, asked_about: Progress) { change(id, it => it.start_over(asked_about)) }

fn change(id: CupId, make_change: fn(edit Progress)) {
  code = id.code()
  @slot.change(all => {
    make_change(edit all.cups.get_or_insert(code, Progress {}))
    all.last_played = code
  })
}
