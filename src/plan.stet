// Plans a season's matings, with one ram at most for each ewe. This file has the claims about a
// plan, and the terms that they use.
part plan_groups, proofs/plan

import ./accuracy
import ./allotment { Cost, Problem, barred, count_loads, load }
import ./definition { scale, true_kinship }
import ./flock { Flock, RamCapacity }
import ./fraction { Fraction, one }
import ./matings
import ./pedigree { Entry }
import ./ranking { cost_of }
import ./roster { are_different, ewes_before, listed_ewes }
import ./rounds { Threads, own_results_come_back }
import ./sharing
import ./shortlist { Mating }

// The capacity is for any ram who has none of his own.
pub data Terms { limit: Fraction, capacity: RamCapacity }

// If a ewe's ram is chosen, the reason why she has none is about him alone.
pub type Outcome = mated(Mating) | none_within_limit | all_full | chosen_not_on_offer

pub data Placing { ewe: Entry, outcome: Outcome }

// The rams are in the order that breaks ties.
pub fn place_ewes(flock: Flock, rams: [Entry], terms: Terms, threads: Threads) -> List<Placing> {
  spec whole = flock.pedigree
  spec listed = ewes_before(flock, flock.sheep.size)
  proved require are_different(rams)

  // Every ewe is listed once, in the book's order.
  claim result.map(each => each.ewe) == listed

  // A dam with no row is never given a ram.
  claim every each in result { each.ewe < flock.row_count }

  // No ram gets more ewes than his capacity.
  claim every ram in rams {
    result.count(each => each.is_with(ram)) <= capacity_for(flock, terms, ram)
  }

  // No mating is with a ram that wasn't among those given.
  claim every each in result {
    if each.outcome is :mated(mating) { rams.has(mating.ram) }
  }

  // A ewe whose ram is chosen is never planned with a different one.
  claim every each in result {
    if each.outcome is :mated(mating) and flock.chosen_rams.get(each.ewe) is some(chosen) {
      mating.ram == chosen
    }
  }

  // If he's on offer and within the limit, she gets him, unless other ewes for whom he's chosen
  // have all of his places.
  claim if own_results_come_back() {
    chosen = with_choices(result, flock)
    every ram in rams {
      if result.any(each => each.is_denied(ram, flock, terms.limit)) {
        chosen.count(each => each.is_with(ram)) == capacity_for(flock, terms, ram)
      }
    }
  }

  // No mating's true kinship is above the limit, however it was rounded.
  claim if own_results_come_back() {
    every each in result {
      if each.outcome is :mated(mating) {
        true_kinship(whole, mating.ram + 1, each.ewe + 1) <= terms.limit * scale(whole)
      }
    }
  }

  // The ewes whose rams are chosen get the best plan that's possible with all of the places, and
  // the others get the best with the places that remain.
  claim if own_results_come_back() {
    chosen = with_choices(result, flock)
    others = without_choices(result, flock)
    are_best(chosen, flock, rams, places_left(flock, rams, terms, []), terms.limit)
      and are_best(others, flock, rams, places_left(flock, rams, terms, chosen), terms.limit)
  }

  ewes = listed_ewes(flock)
  var room = rams.map(ram => flock.capacity_of(ram, terms.capacity))
  chosen_ewes = ewes.filter(ewe => flock.has_chosen_ram(ewe))
  other_ewes = ewes.filter(ewe => not flock.has_chosen_ram(ewe))
  chosen = place_group(flock, chosen_ewes, rams, edit room, terms.limit, threads)
  others = place_group(flock, other_ewes, rams, edit room, terms.limit, threads)
  merge(ewes, ewe => flock.has_chosen_ram(ewe), chosen, others)
}

// The terms below read the flock for themselves, so that they can't share a slip with the code.

spec fn capacity_for(flock: Flock, terms: Terms, ram: Entry) -> Int {
  flock.capacities.get(ram) else terms.capacity
}

spec fn with_choices(placings: [Placing], flock: Flock) -> List<Placing> {
  placings.filter(each => flock.chosen_rams.has(each.ewe))
}

spec fn without_choices(placings: [Placing], flock: Flock) -> List<Placing> {
  placings.filter(each => not flock.chosen_rams.has(each.ewe))
}

spec fn is_ruled_out(flock: Flock, ewe: Entry, ram: Entry) -> Bool {
  flock.chosen_rams.get(ewe) is some(chosen) and chosen != ram
}

spec fn Placing.is_with(self, ram: Int) -> Bool { @outcome is :mated(mating) and mating.ram == ram }

// He's chosen for her and is within the limit, but she doesn't get him.
spec fn Placing.is_denied(self, ram: Entry, flock: Flock, limit: Int) -> Bool {
  flock.chosen_rams.get(@ewe) == ram
    and cost_of(flock.pedigree, @ewe, ram, limit) <= one
    and not @is_with(ram)
}

spec fn places_left(flock: Flock, rams: [Entry], terms: Terms, placed: [Placing]) -> List<Int> {
  rams.map(ram => capacity_for(flock, terms, ram) - placed.count(each => each.is_with(ram)))
}

// It's the best plan for these ewes. The threads play no part in the problem, or in how that's
// solved.
spec fn are_best(
  placings: [Placing],
  flock: Flock,
  rams: [Entry],
  room: [Int],
  limit: Int,
) -> Bool {
  placings.size == 0 or any problem: Problem {
    is_problem_for(problem, placings, flock, rams, room, limit)
      and problem.is_best(sharing.share_out(problem))
      and shows(placings, problem, sharing.share_out(problem), flock, rams)
  }
}

// The problem has each ewe's cost with each of the rams, and their room. If her ram is chosen,
// she's barred from all of the others.
spec fn is_problem_for(
  problem: Problem,
  placings: [Placing],
  flock: Flock,
  rams: [Entry],
  room: [Int],
  limit: Int,
) -> Bool {
  problem.costs.size == placings.size
    and problem.capacities.size == rams.size
    and room.size == rams.size
    and (every at, places in room { problem.capacities[at] == places })
    and every at, row in problem.costs {
      row.size == rams.size
        and every ram, cost in row { cost == cost_for(flock, placings[at].ewe, rams[ram], limit) }
    }
}

spec fn cost_for(flock: Flock, ewe: Entry, ram: Entry, limit: Int) -> Int {
  if is_ruled_out(flock, ewe, ram) { barred } else { cost_of(flock.pedigree, ewe, ram, limit) }
}

// Each ewe is shown her ram and their kinship, or else the true reason why she has none.
spec fn shows(
  placings: [Placing],
  problem: Problem,
  allotment: [Size?],
  flock: Flock,
  rams: [Entry],
) -> Bool {
  placings.size == allotment.size and every ewe, each in placings {
    match each.outcome {
      :mated(mating) => allotment[ewe] is some(at)
        and rams.get(at) == mating.ram
        and mating.kinship == problem.cost(ewe, at)
      :chosen_not_on_offer => allotment[ewe] is none and is_withheld(flock, each.ewe, rams)
      :none_within_limit => allotment[ewe] is none
        and not is_withheld(flock, each.ewe, rams)
        and every ram in 0..rams.size { not problem.allows(ewe, ram) }
      :all_full => allotment[ewe] is none and any ram in 0..rams.size { problem.allows(ewe, ram) }
    }
  }
}

spec fn is_withheld(flock: Flock, ewe: Entry, rams: [Entry]) -> Bool {
  flock.chosen_rams.get(ewe) is some(chosen) and not rams.has(chosen)
}
