// What the dice maker says: her reply, with the rest of what her words depend on. A replay leaves
// that out, since a hint takes a search and only the latest is ever spoken of.
import ./bench { Bench }
import ./cup { Cup }
import ./game { Miss }
import ./hint { Hint }
import ./progress { Reply }

pub type Remark =
  | greeting
  | count(total: Int, ways: Int)
  | miss(Miss)
  | hint(seen: Bench, given: Hint)
  | very_dice
  | twin
  | lifted

pub fn of(hiding: Cup, reply: Reply, found_twin: Bool) -> Remark {
  match reply {
    :greeting => :greeting
    :count(total, ways) => :count(total, ways)
    :miss(miss) => :miss(miss)
    :hint(seen) => :hint(seen, hint.of(hiding, seen))
    :win => if found_twin { :twin } else { :very_dice }
    :lifted => :lifted
  }
}
