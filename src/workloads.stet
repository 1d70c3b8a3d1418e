// Sums up a plan for each ram, for `--by-ram`.
import ./flock { Flock, RamCapacity }
import ./gaps { Gaps }
import ./pedigree { Entry, animal_at }
import ./plan { Placing, Terms }

// One ram's part in a plan.
pub data Workload {
  ram: Entry,
  capacity: RamCapacity,
  ewes: Size = 0,
  flagged_ewes: Size = 0,
  total_kinship: i128 = 0,
}

// Returns a workload for each of the rams, in the book's order.
pub fn by_ram(
  flock: Flock,
  gaps: Gaps,
  rams: [Entry],
  terms: Terms,
  placings: [Placing],
) -> List<Workload> {
  var workloads = Map.of(
    rams.sorted(),
    ram => (ram, Workload { ram, capacity: flock.capacity_of(ram, terms.capacity) }),
  )
  for Placing { ewe, outcome } in placings {
    :mated(mating) = outcome else continue
    edit his = workloads.get(mating.ram) else panic("a plan only has the rams on offer")
    his.ewes += 1
    if gaps.flagged(animal_at(ewe)) is not none { his.flagged_ewes += 1 }
    his.total_kinship += mating.kinship
  }

  workloads.values()
}
