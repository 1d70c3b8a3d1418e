// Places the ewes a group at a time, and merges the groups. The claims here only serve those of
// `place_ewes`.
part of plan

// Shares out some of the ewes, and takes the places that they fill from each ram's room.
fn place_group(
  flock: Flock,
  ewes: [Entry],
  rams: [Entry],
  edit room: List<RamCapacity>,
  limit: Fraction,
  threads: Threads,
) -> List<Placing> {
  spec whole = flock.pedigree
  proved require are_different(rams), room.size == rams.size
  claim are_for(result, ewes) and room.size == rams.size
  claim every at, ram in rams {
    room[at] == (old room)[at] - result.count(each => each.is_with(ram))
  }

  claim every each in result {
    if each.outcome is :mated(mating) {
      rams.has(mating.ram) and not is_ruled_out(flock, each.ewe, mating.ram)
    }
  }

  claim if own_results_come_back() {
    every each in result {
      if each.outcome is :mated(mating) {
        true_kinship(whole, mating.ram + 1, each.ewe + 1) <= limit * scale(whole)
      }
    }
  }

  claim if own_results_come_back() {
    every at, ram in rams {
      if result.any(each => each.is_denied(ram, flock, limit)) { room[at] == 0 }
    }
  }

  claim if own_results_come_back() { are_best(result, flock, rams, old room, limit) }

  // Even with no ewes, a table of costs would trace the rams' ancestors.
  if ewes.is_empty() { return [] }

  var costs = matings.cost_table(flock.pedigree, rams, ewes, limit, threads)
  bar_unchosen(edit costs, flock, ewes, rams)
  problem = Problem { costs, capacities: room }
  allotment = sharing.share_out(problem)
  placings = List.filled_by(ewes.size, at => Placing {
    ewe: ewes[at],
    outcome: outcome_of(problem.costs[at], allotment[at], rams, flock.chosen_rams.get(ewes[at])),
  })

  prove shows(placings, problem, allotment, flock, rams)

  // No ram is listed twice, so his entry and his position pick out the same ewes.
  prove every at, ram in rams {
    placings.count(each => each.is_with(ram)) == load(allotment, at)
  }

  prove every each in placings {
    if each.outcome is :mated(mating)
        and is_problem_for(problem, placings, flock, rams, room, limit) {
      true_kinship(whole, mating.ram + 1, each.ewe + 1) <= limit * scale(whole)
    }
  } by {
    if each.outcome is :mated(mating) {
      accuracy.rounding_up_is_a_bound(whole, mating.ram + 1, each.ewe + 1)
    }
  }

  loads = count_loads(allotment, rams.size)
  room = List.filled_by(rams.size, ram => RamCapacity(room[ram] - loads[ram]))
  placings
}

// A ewe whose ram is chosen is barred from all of the others.
fn bar_unchosen(edit costs: [List<Cost>], flock: Flock, ewes: [Entry], rams: [Entry]) {
  proved require costs.size == ewes.size and every row in costs { row.size == rams.size }
  claim every ewe, row in costs {
    row.size == rams.size and every ram, cost in row {
      cost == if is_ruled_out(flock, ewes[ewe], rams[ram]) { barred } else { (old costs)[ewe][ram] }
    }
  }

  for ewe, edit row in costs {
    if flock.chosen_rams.get(ewes[ewe]) is some(chosen) { bar_all_but(edit row, chosen, rams) }
  }
}

fn bar_all_but(edit row: [Cost], chosen: Entry, rams: [Entry]) {
  proved require row.size == rams.size
  claim every ram, cost in row {
    cost == if rams[ram] == chosen { (old row)[ram] } else { barred }
  }

  for ram, edit cost in row {
    if rams[ram] != chosen { cost = barred }
  }
}

fn outcome_of(costs: [Cost], hers: Size?, rams: [Entry], chosen: Entry?) -> Outcome {
  if hers is some(at) {
    return :mated(Mating { ram: rams[at], kinship: u64(costs[at]) })
  }

  if chosen is some(ram) and not rams.has(ram) { return :chosen_not_on_offer }
  if costs.any(cost => cost <= one) { :all_full } else { :none_within_limit }
}

// Merges two groups back into the order of the ewes.
fn merge(
  ewes: [Entry],
  is_in_first: fn(Entry) -> Bool,
  first: [Placing],
  second: [Placing],
) -> List<Placing> {
  proved require are_for(first, ewes.filter(ewe => is_in_first(ewe)))
  proved require are_for(second, ewes.filter(ewe => not is_in_first(ewe)))
  claim are_for(result, ewes)
  claim result.filter(each => is_in_first(each.ewe)) == first
  claim result.filter(each => not is_in_first(each.ewe)) == second

  var placings = List<Placing>(), from_first: Size = 0
  for at, ewe in ewes {
    invariant from_first == ewes[..at].filter(each => is_in_first(each)).size
    invariant at - from_first == ewes[..at].filter(each => not is_in_first(each)).size
    invariant from_first <= first.size and at - from_first <= second.size
    invariant are_for(placings, ewes[..at])
    invariant placings.filter(each => is_in_first(each.ewe)) == first[..from_first]
    invariant placings.filter(each => not is_in_first(each.ewe)) == second[..at - from_first]

    proof filter_keeps_position(ewes, at, each => is_in_first(each))
    proof filter_keeps_position(ewes, at, each => not is_in_first(each))
    if is_in_first(ewe) {
      placings.push(first[from_first])
      from_first += 1
    } else {
      placings.push(second[at - from_first])
    }
  }

  placings
}
