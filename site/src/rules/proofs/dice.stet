// Why the order of dice and of faces makes no difference, and why a chart fixes the number of
// combinations.
part of dice

// `ways` picks a face of the last die first, but any other die would do.
proof fn any_die_can_go_first(dice: [Die], first: Int, total: Int) {
  require 0 <= first < dice.size

  claim ways(dice, total) == dice[first].sum(face => ways(dice.without(first), total - face))

  others = dice[..dice.size - 1]
  last = dice[dice.size - 1]
  if first < others.size {
    rest = others.without(first)
    prove every y in last {
      ways(others, total - y) == dice[first].sum(x => ways(rest, total - y - x))
    } by {
      any_die_can_go_first(others, first, total - y)
    }

    // The sum over the last die and the sum over the chosen one can swap places.
    sum_by_rows_or_columns(
      last,
      dice[first],
      (y, x) => ways(rest, total - y - x),
      y => ways(others, total - y),
      x => ways(dice.without(first), total - x),
    )
  }
}

proof fn order_of_dice_is_ignored(a: [Die], b: [Die], total: Int) {
  require is_permutation(a, b)

  claim ways(a, total) == ways(b, total)

  if a.last() is some(last) {
    others = a[..a.size - 1]
    if b.find(last) is some(at) {
      any_die_can_go_first(b, at, total)
      prove every face in last {
        ways(others, total - face) == ways(b.without(at), total - face)
      } by {
        order_of_dice_is_ignored(others, b.without(at), total - face)
      }
    }
  }
}

pub proof fn order_of_faces_is_ignored(a: [Die], b: [Die], total: Int) {
  require a.size == b.size and every i in 0..a.size { is_permutation(a[i], b[i]) }

  claim ways(a, total) == ways(b, total)

  if a.size > 0 {
    last = a.size - 1
    prove every face in a[last] {
      ways(a[..last], total - face) == ways(b[..last], total - face)
    } by {
      order_of_faces_is_ignored(a[..last], b[..last], total - face)
    }
  }
}

pub proof fn ways_are_never_negative(dice: [Die], total: Int) {
  claim ways(dice, total) >= 0

  if dice.last() is some(last) {
    others = dice[..dice.size - 1]
    prove every face in last { ways(others, total - face) >= 0 } by {
      ways_are_never_negative(others, total - face)
    }
  }
}

// Each combination is in just one bar. `spent` is what the faces that were already picked come to.
pub proof fn bars_add_up(dice: [Die], top: Face, from: Int, to: Int, spent: Int) {
  require every die in dice {
    every face in die { face <= top }
  }

  require from <= spent + dice.size and spent + dice.size * top < to

  claim range_list(from, to).sum(total => ways(dice, total - spent))
    == product(dice.map(die => die.size))

  if dice.last() is some(last) {
    others = dice[..dice.size - 1]
    each_face = product(others.map(die => die.size))
    prove every face in last {
      range_list(from, to).sum(total => ways(others, total - (spent + face))) == each_face
    } by {
      bars_add_up(others, top, from, to, spent + face)
    }

    sum_by_rows_or_columns(
      range_list(from, to),
      last,
      (total, face) => ways(others, total - (spent + face)),
      total => ways(dice, total - spent),
      _ => each_face,
    )
  } else {
    no_dice_have_one_bar(dice, from, to, spent)
  }
}

proof fn no_dice_have_one_bar(dice: [Die], from: Int, to: Int, spent: Int) {
  require dice.is_empty() and from <= to
  decreases to - from

  claim range_list(from, to).sum(total => ways(dice, total - spent)) == Int(from <= spent < to)

  if from < to { no_dice_have_one_bar(dice, from, to - 1, spent) }
}

pub proof fn twins_have_as_many_combinations(a: [Die], b: [Die]) {
  require roll_alike(a, b)

  claim product(a.map(die => die.size)) == product(b.map(die => die.size))

  beyond = max(a.size, b.size) * max_face + 1
  bars_add_up(a, max_face, 0, beyond, 0)
  bars_add_up(b, max_face, 0, beyond, 0)
}
