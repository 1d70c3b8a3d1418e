// Plans a season's matings, with one ram at most for each ewe.
import ./allotment { Cost, Problem }
import ./flock { Flock, RamCapacity }
import ./fraction { Fraction, one }
import ./gaps { Gaps }
import ./matings
import ./pedigree { Entry, animal_at }
import ./rounds { Threads }
import ./sharing
import ./shortlist { Mating }

// The capacity is for any ram who has none of his own.
pub data Terms { limit: Fraction, capacity: RamCapacity }

pub type Outcome = mated(Mating) | none_within_limit | all_full

pub data Placing { ewe: Entry, outcome: Outcome }

// The rams are in the order that breaks ties.
pub fn place_ewes(flock: Flock, rams: [Entry], terms: Terms, threads: Threads) -> List<Placing> {
  ewes = matings.listed_ewes(flock)
  problem = Problem {
    costs: matings.cost_table(flock.pedigree, rams, ewes, terms.limit, threads),
    capacities: rams.map(ram => flock.capacity_of(ram, terms.capacity)),
  }

  allotment = sharing.share_out(problem)
  List.filled_by(ewes.size, at => Placing {
    ewe: ewes[at],
    outcome: outcome_of(problem.costs[at], allotment[at], rams),
  })
}

fn outcome_of(costs: [Cost], hers: Size?, rams: [Entry]) -> Outcome {
  if hers is some(at) {
    return :mated(Mating { ram: rams[at], kinship: u64(costs[at]) })
  }

  if costs.any(cost => cost <= one) { :all_full } else { :none_within_limit }
}

// One ram's part in a plan.
pub data Workload {
  ram: Entry,
  capacity: RamCapacity,
  ewes: Size = 0,
  flagged_ewes: Size = 0,
  total_kinship: i128 = 0,
}

// Returns a workload for each of the rams, in the book's order.
pub fn by_ram(
  flock: Flock,
  gaps: Gaps,
  rams: [Entry],
  terms: Terms,
  placings: [Placing],
) -> List<Workload> {
  var workloads = Map.of(
    rams.sorted(),
    ram => (ram, Workload { ram, capacity: flock.capacity_of(ram, terms.capacity) }),
  )
  for Placing { ewe, outcome } in placings {
    :mated(mating) = outcome else continue
    edit his = workloads.get(mating.ram) else panic("a plan only has the rams on offer")
    his.ewes += 1
    if gaps.flagged(animal_at(ewe)) is not none { his.flagged_ewes += 1 }
    his.total_kinship += mating.kinship
  }

  workloads.values()
}
