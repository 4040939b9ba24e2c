// Why the order of dice and of faces makes no difference.
part of dice

// `ways` picks a face of the last die first, but any other die would do.
proof fn any_die_can_go_first(dice: [Die], first: Int, total: Int) {
  require 0 <= first < dice.size

  claim ways(dice, total) == dice[first].sum(face => ways(dice.without(first), total - face))

  others = dice[..dice.size - 1]
  last = dice[dice.size - 1]
  if first < others.size {
    rest = others.without(first)
    prove dice.without(first) == rest + [last]
    prove (rest + [last])[..rest.size] == rest
    prove every y in last {
      ways(others, total - y) == dice[first].sum(x => ways(rest, total - y - x))
    } by {
      any_die_can_go_first(others, first, total - y)
    }

    prove every x in dice[first] {
      ways(dice.without(first), total - x) == last.sum(y => ways(rest, total - y - x))
    }

    sum_by_rows_or_columns(
      last,
      dice[first],
      (y, x) => ways(rest, total - y - x),
      y => ways(others, total - y),
      x => ways(dice.without(first), total - x),
    )
  } else {
    prove dice.without(first) == others
  }
}

proof fn order_of_dice_is_ignored(a: [Die], b: [Die], total: Int) {
  require is_permutation(a, b)

  claim ways(a, total) == ways(b, total)

  if a.last() is some(last) {
    others = a[..a.size - 1]
    prove b.has(last)
    if b.find(last) is some(at) {
      any_die_can_go_first(b, at, total)
      prove is_permutation(others, b.without(at))
      prove every face in last {
        ways(others, total - face) == ways(b.without(at), total - face)
      } by {
        order_of_dice_is_ignored(others, b.without(at), total - face)
      }
    }
  }
}

proof fn order_of_faces_is_ignored(a: [Die], b: [Die], total: Int) {
  require a.size == b.size and every i in 0..a.size { is_permutation(a[i], b[i]) }

  claim ways(a, total) == ways(b, total)

  if a.size > 0 {
    last = a.size - 1
    prove every face in a[last] {
      ways(a[..last], total - face) == ways(b[..last], total - face)
    } by {
      order_of_faces_is_ignored(a[..last], b[..last], total - face)
    }

    permutation_sum(a[last], b[last], face => ways(b[..last], total - face))
  }
}
