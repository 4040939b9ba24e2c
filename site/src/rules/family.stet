// The sets that the ending shows: the hidden dice, the player's if they differ, and other twins.
import ./cup { Cup }
import ./dice { Dice, Die, are_same, in_order, is_in_order, roll_alike }
import ./twins

pub type Role = hidden | yours | twin
pub data Member { role: Role, dice: Dice }

pub fn of(hiding: Cup, winner: [Die]) -> List<Member> {
  // The first card is "Under the cup". If the winner carved other dice, the next is "Your twin".
  claim result.size > 0 and result[0].role == :hidden and are_same(result[0].dice, hiding.dice)
  claim if not are_same(winner, hiding.dice) {
    result.size > 1 and result[1].role == :yours and are_same(result[1].dice, winner)
  }

  claim every i, member in result {
    member.role == :twin or i == 0 or (i == 1 and not are_same(winner, hiding.dice))
  }

  // Every card has the hidden chart, and no two have the same dice, in whatever order.
  claim every member in result { member.role != :twin or roll_alike(member.dice, hiding.dice) }
  claim if roll_alike(winner, hiding.dice) {
    every member in result { roll_alike(member.dice, hiding.dice) }
  }

  claim every later in 0..result.size {
    every earlier in 0..later { not are_same(result[earlier].dice, result[later].dice) }
  }

  // No twin that the search found is left out.
  claim every twin in twins.find(hiding) {
    any member in result { member.dice == twin }
  }

  (hidden, yours) = (in_order(hiding.dice), in_order(winner))
  proof dice.order_tells_sets_apart(yours, hidden)
  var members: List<Member> = [Member { role: :hidden, dice: hidden }]
  if yours != hidden { members.push(Member { role: :yours, dice: yours }) }
  found = twins.find(hiding)
  for at, twin in found {
    // No card is a twin that's still to come, so none is added twice.
    invariant every member in members {
      member.dice == hidden or member.dice == yours or found[..at].has(member.dice)
    }

    if twin != yours { members.push(Member { role: :twin, dice: twin }) }
  }

  members
}
