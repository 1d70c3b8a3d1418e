// Counts the binary places that a number has to spare, for proofs that nothing is rounded.

// The number can be halved that many times with no remainder.
pub spec fn halves_evenly(number: Int, times: Int) -> Bool {
  decreases times

  times <= 0 or (number % 2 == 0 and halves_evenly(number / 2, times - 1))
}

pub spec fn doubled(number: Int, times: Int) -> Int {
  decreases times
  claim halves_evenly(result, times) and (result > 0) == (number > 0)

  if times <= 0 { number } else { 2 * doubled(number, times - 1) }
}

pub proof fn of_zero(times: Int) {
  decreases times
  claim halves_evenly(0, times)

  if times > 0 { of_zero(times - 1) }
}

pub proof fn fewer_times(number: Int, times: Int, fewer: Int) {
  require halves_evenly(number, times), fewer <= max(times, 0)
  decreases fewer
  claim halves_evenly(number, fewer)

  if fewer > 0 { fewer_times(number / 2, times - 1, fewer - 1) }
}

pub proof fn of_sum(first: Int, second: Int, times: Int) {
  require halves_evenly(first, times), halves_evenly(second, times)
  decreases times
  claim halves_evenly(first + second, times) and halves_evenly(first - second, times)

  if times > 0 { of_sum(first / 2, second / 2, times - 1) }
}

pub proof fn of_product(first: Int, first_times: Int, second: Int, second_times: Int) {
  require halves_evenly(first, first_times), halves_evenly(second, second_times)
  require first_times >= 0, second_times >= 0
  decreases first_times + second_times
  claim halves_evenly(first * second, first_times + second_times)

  if first_times > 0 {
    of_product(first / 2, first_times - 1, second, second_times)
  } else {
    if second_times > 0 { of_product(first, 0, second / 2, second_times - 1) }
  }
}

pub proof fn of_power_of_two(times: Int) {
  require 0 <= times <= 60
  decreases times
  claim halves_evenly(1 << times, times)

  if times > 0 { of_power_of_two(times - 1) }
}

pub proof fn of_quotient(number: Int, times: Int, places: Int) {
  require number >= 0, 0 <= places <= min(times, 60), halves_evenly(number, times)
  decreases places
  claim number % (1 << places) == 0 and halves_evenly(number / (1 << places), times - places)

  if places > 0 { of_quotient(number, times, places - 1) }
}
