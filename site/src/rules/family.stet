// The sets that the ending shows: the hidden dice, the player's if they differ, and other twins.
import ./cup { Cup }
import ./dice { Dice, are_same, in_order, is_in_order, roll_alike }
import ./twins

pub type Role = hidden | yours | twin
pub data Member { role: Role, dice: Dice }

// There's no winner if the cup was lifted.
pub fn of(hiding: Cup, winner: Dice?) -> List<Member> {
  spec has_other_dice = winner is some(carved) and not are_same(carved, hiding.dice)

  // The first card is "Under the cup". If the winner carved other dice, the next is "Your twin".
  claim result.size > 0 and result[0].role == :hidden and are_same(result[0].dice, hiding.dice)
  claim if has_other_dice and winner is some(carved) {
    result.size > 1 and result[1].role == :yours and are_same(result[1].dice, carved)
  }

  claim every i, member in result {
    member.role == :twin or i == 0 or (i == 1 and has_other_dice)
  }

  // Every card has the hidden chart, and no two have the same dice, in whatever order.
  claim every member in result { member.role != :twin or roll_alike(member.dice, hiding.dice) }
  claim if winner is none or (winner is some(carved) and roll_alike(carved, hiding.dice)) {
    every member in result { roll_alike(member.dice, hiding.dice) }
  }

  claim every later in 0..result.size {
    every earlier in 0..later { not are_same(result[earlier].dice, result[later].dice) }
  }

  // No twin that the search found is left out.
  claim every twin in twins.find(hiding) {
    any member in result { member.dice == twin }
  }

  (hidden, yours) = (in_order(hiding.dice), winner.map(set => in_order(set)))
  var members: List<Member> = [Member { role: :hidden, dice: hidden }]
  if yours is some(set) {
    proof dice.order_tells_sets_apart(set, hidden)
    if set != hidden { members.push(Member { role: :yours, dice: set }) }
  }

  found = twins.find(hiding)
  for at, twin in found {
    // No card is a twin that's still to come, so none is added twice.
    invariant every member in members {
      member.dice == hidden or member.dice == yours or found[..at].has(member.dice)
    }

    if twin != yours { members.push(Member { role: :twin, dice: twin }) }
  }

  members
}
