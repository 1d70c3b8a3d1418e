// Shares out the ewes among the rams, as a flow of least cost.
//
// Each ram has a price, and each ewe is always where her kinship plus the price is least. A ram who
// has too many passes one on, along the cheapest chain of moves that ends at a ram with room. The
// prices change just enough to make each of those moves a tie. Having no ram is one more place,
// which always has room, and whose price is the penalty.
import ./allotment { Allotment, Cost, Problem, count_loads, penalty }
import ./fraction { one }
import ./mob { Mob, Place, is_barred }

pub fn share_out(problem: Problem) -> Allotment {
  claim problem.is_best(result)

  var market = Market.new(problem)
  for ewe in 0..problem.costs.size { market.admit(ewe) }

  var rams = market.allotment()
  settle_ties(edit rams, problem)
  if not problem.is_certified(rams, market.prices[..problem.capacities.size]) {
    panic("the plan that was found isn't the best")
  }

  rams
}

// Each list has an item for each place.
type Market { costs: [List<Cost>], capacities: List<Size>, prices: List<i128>, mobs: List<Mob> }

fn Market.new(problem: Problem) -> Market {
  ram_count = problem.capacities.size
  Market {
    costs: problem.costs,
    capacities: problem.capacities.map(capacity => Size(capacity)) + [problem.costs.size + 1],
    prices: List.filled(ram_count, i128(0)) + [penalty],
    mobs: List.filled_by(ram_count + 1, place => Mob.new(place)),
  }
}

fn Market.no_ram(self) -> Place { @mobs.size - 1 }

fn Market.has_room(self, place: Place) -> Bool { @mobs[place].count < @capacities[place] }

fn Market.admit(edit self, ewe: Size) {
  place = @cheapest_place(ewe)
  @mobs[place].add(@costs, ewe)
  if @mobs[place].count > @capacities[place] { @relieve(place) }
}

// In a tie, a place with room saves a search.
fn Market.cheapest_place(self, ewe: Size) -> Place {
  var best = @no_ram(), least = penalty
  for ram, cost in @costs[ewe] {
    if cost > one { continue }
    paid = @prices[ram] + cost
    if paid < least or (paid == least and @has_room(ram) and not @has_room(best)) {
      (best, least) = (ram, paid)
    }
  }

  best
}

// The cheapest chain of moves that's known to bring a ewe to a place. Its cost counts the prices
// too.
type Chain { end: Place, cost: i128, previous: Place? = none }

const unreached = 4 * penalty

fn Market.relieve(edit self, ram: Place) {
  @move_along(
    @find_chains(place => if place == ram { 0 } else { unreached }, place => @has_room(place))
  )
}

// This is Dijkstra's search, which works because no ewe has a move that's cheaper than staying.
// It returns the chains that it has finished, from the cheapest on. The last one ends at a goal.
fn Market.find_chains(
  self,
  start_cost: fn(Place) -> i128,
  is_goal: fn(Place) -> Bool,
) -> List<Chain> {
  // The goals are first, so that they win ties.
  var open = List<Chain>(), others = List<Chain>(), finished = List<Chain>()
  for end in 0..@mobs.size {
    chain = Chain { end, cost: start_cost(end) }
    if is_goal(end) { open.push(chain) } else { others.push(chain) }
  }

  open.append(others)
  loop {
    nearest = open.swap_remove(open.find_min_by(chain => chain.cost) else panic("there's a goal"))
    finished.push(nearest)
    if is_goal(nearest.end) { return finished }
    if @mobs[nearest.end].count > 0 { @extend_chains(edit open, nearest) }
  }
}

fn Market.extend_chains(self, edit open: [Chain], from: Chain) {
  extra_costs = @mobs[from.end].extra_costs()
  so_far = from.cost - @prices[from.end]
  for edit chain in open {
    if is_barred(extra_costs[chain.end]) { continue }
    cost = so_far + extra_costs[chain.end] + @prices[chain.end]
    if cost < chain.cost { (chain.cost, chain.previous) = (cost, from.end) }
  }
}

// Moves a ewe along each link of the last chain.
fn Market.move_along(edit self, chains: [Chain]) {
  var link = chains[chains.size - 1]
  for chain in chains { @prices[chain.end] += link.cost - chain.cost }
  for chain in reverse chains {
    if link.previous != chain.end { continue }
    ewe = @mobs[chain.end].remove_cheapest(@costs, link.end)
    @mobs[link.end].add(@costs, ewe)
    link = chain
  }
}

fn Market.allotment(self) -> Allotment {
  var rams = List<Size?>.filled(@costs.size, none)
  for ram in 0..@no_ram() {
    for ewe in @mobs[ram].ewes() { rams[ewe] = ram }
  }

  rams
}

// Each ram in turn fills his room with ewes who have the same kinship with a later ram. That only
// makes room with later rams, so one pass is enough.
fn settle_ties(edit rams: [Size?], problem: Problem) {
  var loads = count_loads(rams, problem.capacities.size)
  for ram, capacity in problem.capacities {
    for ewe, row in problem.costs {
      if loads[ram] == capacity { break }
      if rams[ewe] is some(later) and later > ram and row[later] == row[ram] {
        rams[ewe] = ram
        loads[ram] += 1
        loads[later] -= 1
      }
    }
  }
}
