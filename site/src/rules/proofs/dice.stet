// Why the order of dice and of faces makes no difference.
part of dice

// `ways` picks a face of the last die first, but any other die would do.
proof fn any_die_can_go_first(dice: [Die], first: Int, total: Int) {
  require 0 <= first < dice.size

  claim ways(dice, total) == dice[first].sum(face => ways(dice.without(first), total - face))

  others = dice[..dice.size - 1]
  last = dice[dice.size - 1]
  if first < others.size {
    rest = others.without(first)
    prove every y in last {
      ways(others, total - y) == dice[first].sum(x => ways(rest, total - y - x))
    } by {
      any_die_can_go_first(others, first, total - y)
    }

    // The sum over the last die and the sum over the chosen one can swap places.
    sum_by_rows_or_columns(
      last,
      dice[first],
      (y, x) => ways(rest, total - y - x),
      y => ways(others, total - y),
      x => ways(dice.without(first), total - x),
    )
  }
}

proof fn order_of_dice_is_ignored(a: [Die], b: [Die], total: Int) {
  require is_permutation(a, b)

  claim ways(a, total) == ways(b, total)

  if a.last() is some(last) {
    others = a[..a.size - 1]
    if b.find(last) is some(at) {
      any_die_can_go_first(b, at, total)
      prove every face in last {
        ways(others, total - face) == ways(b.without(at), total - face)
      } by {
        order_of_dice_is_ignored(others, b.without(at), total - face)
      }
    }
  }
}

proof fn order_of_faces_is_ignored(a: [Die], b: [Die], total: Int) {
  require a.size == b.size and every i in 0..a.size { is_permutation(a[i], b[i]) }

  claim ways(a, total) == ways(b, total)

  if a.size > 0 {
    last = a.size - 1
    prove every face in a[last] {
      ways(a[..last], total - face) == ways(b[..last], total - face)
    } by {
      order_of_faces_is_ignored(a[..last], b[..last], total - face)
    }
  }
}
