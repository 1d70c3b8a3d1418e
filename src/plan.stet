// Plans a season's matings, with one ram at most for each ewe.
import ./accuracy
import ./allotment { Cost, Problem, load }
import ./definition { scale, true_kinship }
import ./flock { Flock, RamCapacity }
import ./fraction { Fraction, one }
import ./gaps { Gaps }
import ./matings { are_different, ewes_before }
import ./pedigree { Entry, animal_at }
import ./ranking { cost_of }
import ./rounds { Threads, own_results_come_back }
import ./sharing
import ./shortlist { Mating }

// The capacity is for any ram who has none of his own.
pub data Terms { limit: Fraction, capacity: RamCapacity }

pub type Outcome = mated(Mating) | none_within_limit | all_full

pub data Placing { ewe: Entry, outcome: Outcome }

// The rams are in the order that breaks ties.
pub fn place_ewes(flock: Flock, rams: [Entry], terms: Terms, threads: Threads) -> List<Placing> {
  spec whole = flock.pedigree
  spec listed = ewes_before(flock, flock.sheep.size)
  proved require are_different(rams)

  // Every ewe is listed once, in the book's order.
  claim result.map(each => each.ewe) == listed

  // No ram gets more ewes than his capacity.
  claim every ram in rams {
    result.count(each => each.is_with(ram)) <= (flock.capacities.get(ram) else terms.capacity)
  }

  // No mating is with a ram that wasn't among those given.
  claim every each in result {
    if each.outcome is :mated(mating) { rams.has(mating.ram) }
  }

  // No mating's true kinship is above the limit, however it was rounded.
  claim if own_results_come_back() {
    every each in result {
      if each.outcome is :mated(mating) {
        true_kinship(whole, mating.ram + 1, each.ewe + 1) <= terms.limit * scale(whole)
      }
    }
  }

  // It's the best plan. The threads play no part in the problem, or in how that's solved.
  claim if own_results_come_back() {
    any problem: Problem {
      is_problem_for(problem, flock, rams, terms)
        and problem.is_best(sharing.share_out(problem))
        and shows(result, problem, sharing.share_out(problem), rams)
    }
  }

  ewes = matings.listed_ewes(flock)
  problem = Problem {
    costs: matings.cost_table(flock.pedigree, rams, ewes, terms.limit, threads),
    capacities: rams.map(ram => flock.capacity_of(ram, terms.capacity)),
  }

  allotment = sharing.share_out(problem)
  placings = List.filled_by(ewes.size, at => Placing {
    ewe: ewes[at],
    outcome: outcome_of(problem.costs[at], allotment[at], rams),
  })

  prove shows(placings, problem, allotment, rams)
  prove every at, ram in rams {
    placings.count(each => each.is_with(ram)) == load(allotment, at)
  } by {
    counts_agree(placings, problem, allotment, rams, at)
  }

  prove every each in placings {
    if each.outcome is :mated(mating) and is_problem_for(problem, flock, rams, terms) {
      true_kinship(whole, mating.ram + 1, each.ewe + 1) <= terms.limit * scale(whole)
    }
  } by {
    if each.outcome is :mated(mating) {
      accuracy.rounding_up_is_a_bound(whole, mating.ram + 1, each.ewe + 1)
    }
  }

  placings
}

spec fn Placing.is_with(self, ram: Int) -> Bool { @outcome is :mated(mating) and mating.ram == ram }

// The problem has each listed ewe's cost with each of the rams, and their capacities.
spec fn is_problem_for(problem: Problem, flock: Flock, rams: [Entry], terms: Terms) -> Bool {
  ewes = ewes_before(flock, flock.sheep.size)
  problem.costs.size == ewes.size
    and problem.capacities.size == rams.size
    and (every at, ram in rams {
      problem.capacities[at] == (flock.capacities.get(ram) else terms.capacity)
    })
    and every ewe, row in problem.costs {
      row.size == rams.size and every ram, cost in row {
        cost == cost_of(flock.pedigree, ewes[ewe], rams[ram], terms.limit)
      }
    }
}

// Each ewe is shown her ram and their kinship, or else the true reason why she has none.
spec fn shows(placings: [Placing], problem: Problem, allotment: [Size?], rams: [Entry]) -> Bool {
  placings.size == allotment.size and every ewe, each in placings {
    match each.outcome {
      :mated(mating) => allotment[ewe] is some(at)
        and rams.get(at) == mating.ram
        and mating.kinship == problem.cost(ewe, at)
      :none_within_limit => allotment[ewe] is none
        and every ram in 0..rams.size { not problem.allows(ewe, ram) }
      :all_full => allotment[ewe] is none and any ram in 0..rams.size { problem.allows(ewe, ram) }
    }
  }
}

proof fn counts_agree(
  placings: [Placing],
  problem: Problem,
  allotment: [Size?],
  rams: [Entry],
  at: Size,
) {
  require shows(placings, problem, allotment, rams), are_different(rams), at < rams.size
  claim placings.count(each => each.is_with(rams[at])) == load(allotment, at)

  // No ram is listed twice, so his entry and his position pick out the same ewes.
  prove every ewe, each in placings {
    each.is_with(rams[at]) == (allotment[ewe] is some(his) and his == at)
  }
}

fn outcome_of(costs: [Cost], hers: Size?, rams: [Entry]) -> Outcome {
  if hers is some(at) {
    return :mated(Mating { ram: rams[at], kinship: u64(costs[at]) })
  }

  if costs.any(cost => cost <= one) { :all_full } else { :none_within_limit }
}

// One ram's part in a plan.
pub data Workload {
  ram: Entry,
  capacity: RamCapacity,
  ewes: Size = 0,
  flagged_ewes: Size = 0,
  total_kinship: i128 = 0,
}

// Returns a workload for each of the rams, in the book's order.
pub fn by_ram(
  flock: Flock,
  gaps: Gaps,
  rams: [Entry],
  terms: Terms,
  placings: [Placing],
) -> List<Workload> {
  var workloads = Map.of(
    rams.sorted(),
    ram => (ram, Workload { ram, capacity: flock.capacity_of(ram, terms.capacity) }),
  )
  for Placing { ewe, outcome } in placings {
    :mated(mating) = outcome else continue
    edit his = workloads.get(mating.ram) else panic("a plan only has the rams on offer")
    his.ewes += 1
    if gaps.flagged(animal_at(ewe)) is not none { his.flagged_ewes += 1 }
    his.total_kinship += mating.kinship
  }

  workloads.values()
}
