// The first ewe would rather have the first ram, who's the only one that the second may have.
const rivals = Problem { costs: [[0, 5], [1, barred]], capacities: [1, 1] }

test "the best plan passes the check, with prices that show it" {
  expect rivals.is_certified([1, 0], [5, 0])
  expect not rivals.is_certified([1, 0], [4, 0])

  // The second ram's price makes the first as cheap, but he doesn't rank as high.
  expect Problem { costs: [[5, 0]], capacities: [1, 1] }.is_certified([1], [0, 5])
}

test "no prices get a worse or a forbidden plan past the check" {
  prices: List<i128> = [-1, 0, 1, 5, penalty - 5, penalty - 1, penalty, penalty + 1]
  choices: List<Size?> = [none, 0, 1, 2]
  plan = [each(choices), each(choices)]
  for first in prices {
    for second in prices {
      expect plan == [1, 0] or not rivals.is_certified(plan, [first, second])
    }
  }
}

test "a tie has to go to the earlier ram, if he has room" {
  expect Problem { costs: [[3, 3]], capacities: [1, 1] }.is_certified([0], [0, 0])
  expect not Problem { costs: [[3, 3]], capacities: [1, 1] }.is_certified([1], [0, 0])
  expect Problem { costs: [[3, 3]], capacities: [0, 1] }.is_certified([1], [0, 0])
}
