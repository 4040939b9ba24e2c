// What the browser keeps between visits.
import json { Json }
import storage
import ./rules/bench { Bench }
import ./rules/cup_id { CupId }
import ./rules/progress { Progress }

// Cups are named by their codes.
data Saved { cups: Map<Text, Progress> = Map(), last_played: Text = "" }
Saved is Json

live slot = storage.slot("dice-under-the-cup", Saved {})

pub fn last_played() -> CupId? { CupId.parse(@slot.value.last_played) }

pub fn progress_of(id: CupId) -> Progress { @slot.value.cups.get(id.code()) else Progress {} }

// Only `erase` takes a move away, and app.stet has a claim about when it's called.
pub fn ask(id: CupId, total: Int) { change(id, it => it.record(:ask(total))) }
pub fn guess(id: CupId, trial: Bench) { change(id, it => it.guess(trial)) }
pub fn keep_bench(id: CupId, trial: Bench) { change(id, it => it.bench = trial) }
pub fn erase(id: CupId) { change(id, it => it = Progress {}) }

fn change(id: CupId, make_change: fn(edit Progress)) {
  code = id.code()
  @slot.change(all => {
    make_change(edit all.cups.get_or_insert(code, Progress {}))
    all.last_played = code
  })
}
