// Shares out the ewes among the rams, as a flow of least cost.
//
// Each ram has a price, and each ewe is always where her kinship plus the price is least. A ram who
// has too many passes one on, along the cheapest chain of moves that ends at a ram with room. The
// prices change just enough to make each of those moves a tie. Having no ram is one more place,
// which always has room, and whose price is the penalty. A ram whose capacity is 0 stays at that
// price too, so that no ewe goes to him, and the search runs just as it would without him.
//
// Two shortcuts save time, and neither changes the plan. If every ewe's cheapest ram has room for
// her, there's no search at all. If no ewe is allowed more than one ram, as among those whose rams
// are chosen, the search skips the work of moving ewes between rams.
import random
import ./allotment { Allotment, Cost, Problem, count_loads, penalty }
import ./flock { RamCapacity }
import ./fraction { one }
import ./mob { Mob, Place, is_barred }

pub fn share_out(problem: Problem) -> Allotment {
  claim problem.is_best(result)

  var market = Market.new(problem)
  rams = market.cheapest_if_all_fit(problem.capacities) else market.search(problem)
  if not problem.is_certified(rams, market.prices[..problem.capacities.size]) {
    panic("the plan that was found isn't the best")
  }

  rams
}

type Market {
  costs: [List<Cost>],

  // Some ewe is allowed two rams. Otherwise every move is between a ram and having none.
  has_moves_between_rams: Bool,

  // Each of these has an item for each place.
  capacities: List<Size>,
  prices: List<i128>,
  mobs: List<Mob>,
}

fn Market.new(problem: Problem) -> Market {
  ram_count = problem.capacities.size
  Market {
    costs: problem.costs,
    has_moves_between_rams: problem.costs.any(row => row.count(cost => cost <= one) > 1),
    capacities: List<Size>.filled(ram_count, 0) + [problem.costs.size + 1],
    prices: problem.capacities.map(capacity => if capacity == 0 { penalty } else { 0 }) + [penalty],
    mobs: List.filled_by(ram_count + 1, place => Mob.new(place)),
  }
}

fn Market.no_ram(self) -> Place { @mobs.size - 1 }

fn Market.has_room(self, place: Place) -> Bool { @mobs[place].count < @capacities[place] }

// Gives each ewe the ram who ranks first for her, or returns none if they don't all fit. If they
// do, no other plan is the best, so there's nothing to search for.
fn Market.cheapest_if_all_fit(self, capacities: [RamCapacity]) -> Allotment? {
  var rams = List<Size?>.filled(@costs.size, none), room = copy capacities
  for ewe, edit hers in rams {
    place = @cheapest_place(ewe)
    if place == @no_ram() { continue }
    if room[place] == 0 { return none }
    room[place] -= 1
    hers = place
  }

  rams
}

fn Market.search(edit self, problem: Problem) -> Allotment {
  // The seed is fixed, so that the plan is always the same.
  var ewes = List<Size>.filled_by(problem.costs.size, ewe => ewe), rng = random.new(1)
  rng.shuffle(edit ewes)
  @place_all(ewes, problem.capacities)

  // A tie is between two rams who are both allowed for one ewe. If there's no such ewe, looking for
  // one would go through all of the costs and move nobody.
  var rams = @allotment()
  if @has_moves_between_rams { settle_ties(edit rams, problem) }
  rams
}

// From prices of 0, each of the later ewes could set off a chain through hundreds of rams. So half
// of the ewes are placed first, with half of each capacity. If they're a fair sample, that leaves
// the prices nearly right for the rest.
fn Market.place_all(edit self, ewes: [Size], capacities: [RamCapacity]) {
  half = if ewes.size > max(capacities.count(capacity => capacity > 0), 1) {
    ewes.size / 2
  } else {
    0
  }

  if half > 0 {
    @place_all(ewes[..half], capacities.map(capacity => RamCapacity(capacity.ceil_div(2))))
  }

  for ram, capacity in capacities { @capacities[ram] = capacity }
  for ewe in ewes[half..] { @admit(ewe) }
  while @has_overpriced_ram() { @cut_prices() }
}

fn Market.admit(edit self, ewe: Size) {
  place = @cheapest_place(ewe)
  @mobs[place].add(@costs, ewe)
  if @mobs[place].count > @capacities[place] { @relieve(place) }
}

// In a tie, a place with room saves a search.
fn Market.cheapest_place(self, ewe: Size) -> Place {
  var best = @no_ram(), least = penalty
  for ram, cost in @costs[ewe] {
    if cost > one { continue }
    paid = @prices[ram] + cost
    if paid < least or (paid == least and @has_room(ram) and not @has_room(best)) {
      (best, least) = (ram, paid)
    }
  }

  best
}

// The cheapest chain of moves that's known to bring a ewe to a place. Its cost counts the prices
// too.
type Chain { end: Place, cost: i128, previous: Place? = none }

const unreached = 4 * penalty

fn Market.relieve(edit self, ram: Place) {
  @move_along(
    @find_chains(place => if place == ram { 0 } else { unreached }, place => @has_room(place))
  )
}

// In the best plan, only a ram who's full has a price.
fn Market.is_overpriced(self, place: Place) -> Bool {
  place != @no_ram() and @has_room(place) and @prices[place] > 0
}

fn Market.has_overpriced_ram(self) -> Bool {
  for ram in 0..@no_ram() {
    if @is_overpriced(ram) { return true }
  }

  false
}

// Cuts prices until an overpriced ram gains a ewe, or his price is 0. A chain may start at any ram,
// but he's left with room, so it costs him all of his price.
fn Market.cut_prices(edit self) {
  chains = @find_chains(
    place => if place == @no_ram() { 0 } else { @prices[place] },
    place => @is_overpriced(place),
  )

  @move_along(chains)

  // Only the differences between prices matter, and the penalty has to stay as it was.
  rise = @prices[@no_ram()] - penalty
  for place, edit price in @prices {
    if @capacities[place] > 0 { price -= rise }
  }
}

// This is Dijkstra's search, which works because no ewe has a move that's cheaper than staying.
// It returns the chains that it has finished, each after the one that it extends. The last one ends
// at a goal.
fn Market.find_chains(
  self,
  start_cost: fn(Place) -> i128,
  is_goal: fn(Place) -> Bool,
) -> List<Chain> {
  // The goals are first, so that they win ties.
  var open = List<Chain>(), others = List<Chain>(), finished = List<Chain>()
  for end in 0..@mobs.size {
    if @capacities[end] == 0 { continue }
    chain = Chain { end, cost: start_cost(end) }
    if is_goal(end) { open.push(chain) } else { others.push(chain) }
  }

  open.append(others)
  loop {
    nearest = open.swap_remove(open.find_min_by(chain => chain.cost) else panic("there's a goal"))
    finished.push(nearest)
    if is_goal(nearest.end) { return finished }
    if @mobs[nearest.end].count > 0 { @extend_chains(edit open, nearest) }

    // With no moves between rams, an open chain could only be extended to having no ram. Once that
    // place is finished, no open chain can get any cheaper, so they needn't be taken one at a time.
    if nearest.end == @no_ram() and not @has_moves_between_rams {
      return finished + finish_at_once(open, is_goal)
    }
  }
}

// Given that their costs are final, returns the chains that are cheaper than the nearest goal, and
// then that goal. One that ties with it can be left out, since its price wouldn't change.
fn finish_at_once(open: [Chain], is_goal: fn(Place) -> Bool) -> List<Chain> {
  goals = open.filter(chain => is_goal(chain.end))
  goal = goals.min_by(chain => chain.cost) else panic("there's a goal")
  open.filter(chain => chain.cost < goal.cost) + [goal]
}

fn Market.extend_chains(self, edit open: [Chain], from: Chain) {
  extra_costs = @mobs[from.end].extra_costs()
  so_far = from.cost - @prices[from.end]
  for edit chain in open {
    if is_barred(extra_costs[chain.end]) { continue }
    cost = so_far + extra_costs[chain.end] + @prices[chain.end]
    if cost < chain.cost { (chain.cost, chain.previous) = (cost, from.end) }
  }
}

// Moves a ewe along each link of the last chain.
fn Market.move_along(edit self, chains: [Chain]) {
  var link = chains[chains.size - 1]
  for chain in chains { @prices[chain.end] += link.cost - chain.cost }
  for chain in reverse chains {
    if link.previous != chain.end { continue }
    ewe = @mobs[chain.end].remove_cheapest(@costs, link.end)
    @mobs[link.end].add(@costs, ewe)
    link = chain
  }
}

fn Market.allotment(self) -> Allotment {
  var rams = List<Size?>.filled(@costs.size, none)
  for ram in 0..@no_ram() {
    for ewe in @mobs[ram].ewes() { rams[ewe] = ram }
  }

  rams
}

// Each ram in turn fills his room with ewes who have the same kinship with a later ram. That only
// makes room with later rams, so one pass is enough.
fn settle_ties(edit rams: [Size?], problem: Problem) {
  var loads = count_loads(rams, problem.capacities.size)
  for ram, capacity in problem.capacities {
    for ewe, row in problem.costs {
      if loads[ram] == capacity { break }
      if rams[ewe] is some(later) and later > ram and row[later] == row[ram] {
        rams[ewe] = ram
        loads[ram] += 1
        loads[later] -= 1
      }
    }
  }
}
