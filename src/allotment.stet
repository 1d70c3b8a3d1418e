// What the best plan is, and a check that shows a plan to be one. Here ewes and rams are known by
// their positions, and the rams are in the order that breaks ties.
part proofs/allotment

import ./flock { RamCapacity }
import ./fraction { one }

// A pair's kinship, or `barred` if that's above the limit.
pub type Cost = Int where 0 <= it <= barred
pub const barred = 1 << 62

// Each ewe has a row of costs, with one for each ram.
pub data Problem { costs: List<List<Cost>>, capacities: List<RamCapacity> }

// Each ewe's ram, if she gets one.
pub type Allotment = List<Size?>

pub spec fn Problem.cost(self, ewe: Int, ram: Int) -> Int {
  if @costs.get(ewe) is some(row) and row.get(ram) is some(cost) { cost } else { barred }
}

pub spec fn Problem.allows(self, ewe: Int, ram: Int) -> Bool {
  0 <= ram < @capacities.size and @cost(ewe, ram) <= one
}

pub spec fn load(rams: [Size?], ram: Int) -> Int {
  rams.count(each => each is some(his) and his == ram)
}

pub spec fn served(rams: [Size?]) -> Int { rams.count(each => each is not none) }

pub spec fn Problem.total(self, rams: [Size?]) -> Int {
  range_list(0, rams.size)
    .sum(ewe => if rams.get(ewe) is some(some(ram)) { @cost(ewe, ram) } else { 0 })
}

// No mating is barred, and no ram has more ewes than his capacity.
pub spec fn Problem.is_within_rules(self, rams: [Size?]) -> Bool {
  rams.size == @costs.size
    and (every ewe, hers in rams {
      if hers is some(ram) { @allows(ewe, ram) }
    })
    and every ram, capacity in @capacities { load(rams, ram) <= capacity }
}

// No plan within the rules serves more ewes, or as many with less total kinship.
pub spec fn Problem.is_unbeaten(self, rams: [Size?]) -> Bool {
  every other: Allotment {
    if @is_within_rules(other) {
      served(other) < served(rams)
        or (served(other) == served(rams) and @total(other) >= @total(rams))
    }
  }
}

// Every ram who ranks higher for a ewe than the one she gets, if she gets any, is full.
pub spec fn Problem.leaves_no_move(self, rams: [Size?]) -> Bool {
  every ewe, hers in rams {
    every other, capacity in @capacities {
      if @allows(ewe, other) and load(rams, other) < capacity {
        hers is some(ram)
          and (@cost(ewe, ram) < @cost(ewe, other)
            or (@cost(ewe, ram) == @cost(ewe, other) and ram <= other))
      }
    }
  }
}

pub spec fn Problem.is_best(self, rams: [Size?]) -> Bool {
  @is_within_rules(rams) and @is_unbeaten(rams) and @leaves_no_move(rams)
}

// The price of going without a ram. It's more than all of the kinships in any plan together.
pub const penalty: i128 = i128(1) << 120

// Suppose that each ewe pays her kinship plus her ram's price, or else the penalty. If only full
// rams have a price, and no ewe could pay less, then no other plan is better.
pub fn Problem.is_certified(self, rams: [Size?], prices: [i128]) -> Bool {
  claim if result { @is_best(rams) }

  if rams.size != @costs.size or prices.size != @capacities.size { return false }
  loads = count_loads(rams, @capacities.size)
  has_room = List.filled_by(loads.size, ram => loads[ram] < @capacities[ram])
  for ram, price in prices {
    if loads[ram] > @capacities[ram] or price < 0 or (price > 0 and has_room[ram]) { return false }
  }

  for ewe, hers in rams {
    if not pays_least(@costs[ewe], hers, prices) { return false }
    if hers is some(ram) and ties_with_earlier(@costs[ewe], ram, has_room) { return false }
  }

  proof prices_show_best(self, rams, prices)
  true
}

pub fn count_loads(rams: [Size?], ram_count: Size) -> List<Size> {
  claim result.size == ram_count and every ram, count in result { count == load(rams, ram) }

  var loads = List<Size>.filled(ram_count, 0)
  for hers in rams {
    if hers is some(ram) and ram < ram_count { loads[ram] += 1 }
  }

  loads
}

fn pays_least(costs: [Cost], hers: Size?, prices: [i128]) -> Bool {
  if costs.size != prices.size { return false }
  var paid = penalty
  if hers is some(ram) {
    if ram >= costs.size or costs[ram] > one { return false }
    paid = prices[ram] + costs[ram]
  }

  for other, cost in costs {
    if cost <= one and prices[other] + cost < paid { return false }
  }

  paid <= penalty
}

fn ties_with_earlier(costs: [Cost], ram: Size, has_room: [Bool]) -> Bool {
  for earlier in 0..ram {
    if costs[earlier] == costs[ram] and has_room[earlier] { return true }
  }

  false
}
