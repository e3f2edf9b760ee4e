// Lemmas that turn a total over a list of scenes into one over all the story's scenes.

// `members` lists each number below `size` that `is_member` picks, once and in any order.
pub proof fn sum_of_members(
  members: [Size],
  size: Int,
  is_member: fn(Int) -> Bool,
  amount: fn(Int) -> Int,
) {
  require members.all_distinct(number => number), every number in members { number < size }
  require every number in 0..size {
    is_member(number) == any member in members { member == number }
  }

  claim members.sum(number => amount(number)) == range_list(0, size).filter(is_member).sum(amount)

  sum_over_range(members, size, amount)
  sum_same(
    range_list(0, size),
    number => amount_if_in(members, number, amount),
    number => if is_member(number) { amount(number) } else { 0 },
  )
}

spec fn amount_if_in(members: [Size], number: Int, amount: fn(Int) -> Int) -> Int {
  if any member in members { member == number } { amount(number) } else { 0 }
}

proof fn sum_over_range(members: [Size], size: Int, amount: fn(Int) -> Int) {
  require members.all_distinct(number => number), every number in members { number < size }
  claim members.sum(number => amount(number))
    == range_list(0, size).sum(number => amount_if_in(members, number, amount))

  if members.last() is some(last) {
    rest = members[..members.size - 1]
    sum_over_range(rest, size, amount)
    sum_differs_at(
      range_list(0, size),
      last,
      number => amount_if_in(members, number, amount),
      number => amount_if_in(rest, number, amount),
    )
  }
}
