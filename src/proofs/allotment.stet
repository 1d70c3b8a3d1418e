// Why prices can show that no plan is better. This is the weak duality of linear programming.
part of allotment

spec fn price_of(prices: [i128], hers: Size?) -> Int {
  if hers is some(ram) and prices.get(ram) is some(price) { price } else { 0 }
}

spec fn Problem.paid(self, prices: [i128], ewe: Int, hers: Size?) -> Int {
  if hers is some(ram) { @cost(ewe, ram) + price_of(prices, hers) } else { penalty }
}

spec fn Problem.all_paid(self, prices: [i128], rams: [Size?]) -> Int {
  range_list(0, rams.size).sum(ewe => @paid(prices, ewe, rams.get(ewe) else none))
}

spec fn takings(prices: [i128], rams: [Size?]) -> Int {
  range_list(0, prices.size).sum(ram => (prices.get(ram) else 0) * load(rams, ram))
}

spec fn Problem.is_cheapest(self, prices: [i128], ewe: Int, hers: Size?) -> Bool {
  @paid(prices, ewe, hers) <= penalty and every other, price in prices {
    if @allows(ewe, other) { @paid(prices, ewe, hers) <= @cost(ewe, other) + price }
  }
}

spec fn Problem.are_fair(self, prices: [i128], rams: [Size?]) -> Bool {
  prices.size == @capacities.size
    and (every ram, price in prices {
      price == 0 or (price > 0 and load(rams, ram) == @capacities[ram])
    })
    and every ewe, hers in rams { @is_cheapest(prices, ewe, hers) }
}

// What the ewes pay is their kinships, the penalties and what the rams take.
proof fn payments_add_up(problem: Problem, prices: [i128], rams: [Size?]) {
  decreases rams.size
  claim problem.all_paid(prices, rams)
    == problem.total(rams) + penalty * (rams.size - served(rams)) + takings(prices, rams)

  hers = rams.last() else return
  earlier = rams[..rams.size - 1]
  payments_add_up(problem, prices, earlier)
  takings_grow(prices, earlier, hers)
  prove problem.all_paid(prices, rams)
    == problem.all_paid(prices, earlier) + problem.paid(prices, earlier.size, hers)
  prove problem.total(rams)
    == problem.total(earlier) + if hers is some(ram) { problem.cost(earlier.size, ram) } else { 0 }
}

proof fn takings_grow(prices: [i128], rams: [Size?], hers: Size?) {
  claim takings(prices, rams + [hers]) == takings(prices, rams) + price_of(prices, hers)

  if hers is some(ram) and ram < prices.size {
    sum_differs_at(
      range_list(0, prices.size),
      ram,
      each => (prices.get(each) else 0) * load(rams + [hers], each),
      each => (prices.get(each) else 0) * load(rams, each),
    )
  }
}

proof fn is_no_worse(problem: Problem, rams: [Size?], prices: [i128], other: [Size?]) {
  require problem.is_within_rules(rams), problem.are_fair(prices, rams)
  require problem.is_within_rules(other), rams.size <= 1 << 56
  claim served(other) < served(rams)
    or (served(other) == served(rams) and problem.total(other) >= problem.total(rams))

  payments_add_up(problem, prices, rams)
  payments_add_up(problem, prices, other)
  prove problem.all_paid(prices, rams) <= problem.all_paid(prices, other)
  prove takings(prices, other) <= takings(prices, rams)
  total_is_bounded(problem, rams)
}

proof fn total_is_bounded(problem: Problem, rams: [Size?]) {
  require problem.is_within_rules(rams)
  claim 0 <= problem.total(rams) <= one * rams.size

  sum_bounds(
    range_list(0, rams.size),
    ewe => if rams.get(ewe) is some(some(ram)) { problem.cost(ewe, ram) } else { 0 },
    0,
    one,
  )
}

proof fn prices_show_best(problem: Problem, rams: [Size?], prices: [i128]) {
  require problem.is_within_rules(rams), problem.are_fair(prices, rams), rams.size <= 1 << 56
  claim problem.is_unbeaten(rams)

  prove every other: Allotment {
    if problem.is_within_rules(other) {
      served(other) < served(rams)
        or (served(other) == served(rams) and problem.total(other) >= problem.total(rams))
    }
  } by {
    is_no_worse(problem, rams, prices, other)
  }
}
