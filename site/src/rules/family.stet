// The sets that the ending shows: the hidden dice, the player's if they differ, and other twins.
import ./cup { Cup }
import ./dice { Dice, Die, in_order, roll_alike }
import ./twins

pub type Role = hidden | yours | twin
pub data Member { role: Role, dice: Dice }

pub fn of(hiding: Cup, winner: [Die]) -> List<Member> {
  claim every member in result { member.role != :twin or roll_alike(member.dice, hiding.dice) }

  (hidden, yours) = (in_order(hiding.dice), in_order(winner))
  var members: List<Member> = [Member { role: :hidden, dice: hidden }]
  if yours != hidden { members.push(Member { role: :yours, dice: yours }) }
  for twin in twins.find(hiding) {
    if twin != yours { members.push(Member { role: :twin, dice: twin }) }
  }

  members
}
