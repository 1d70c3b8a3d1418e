import random
import ./allotment { barred }
import ./flock { RamCapacity }
import ./plain_sharing { Score, best_score }

test "a ewe gives up her best ram, if that's the only way to serve another" {
  expect share_out(Problem { costs: [[0, 5], [1, barred]], capacities: [1, 1] }) == [1, 0]
}

test "when there's too little room, the more related ewe goes without" {
  expect share_out(Problem { costs: [[7], [2], [barred], [3]], capacities: [2] })
    == [none, 0, none, 0]
}

test "one more ewe is served, however much it adds to the total" {
  // Each ewe has to move to the next ram, at the highest kinship, for the last to have the first.
  count = 40
  costs = List.filled_by(count, ewe => List<Cost>.filled_by(count, ram => {
    if ram == (ewe + 1) % count {
      Int(one)
    } else if ram == ewe and ewe < count - 1 {
      0
    } else {
      barred
    }
  }))

  expect share_out(Problem { costs, capacities: List.filled(count, 1) })
    == List<Size?>.filled_by(count, ewe => (ewe + 1) % count)
}

test "the last binary place decides between two plans" {
  high = Int(one)
  expect share_out(Problem { costs: [[high - 2, high - 1], [high - 2, high]], capacities: [1, 1] })
    == [1, 0]
}

// How far apart the kinships are, and how many in eight are barred.
type Spread = equal | tied | fine | extreme
type Eighths = Int where 0 <= it <= 7
type Kind { seed: u64, spread: Spread, barred_share: Eighths }

fn Kind.problem(self, most_ewes: Size, most_rams: Size, most_capacity: Size) -> Problem {
  var rng = random.new(@seed)
  capacities =
    List.filled_by(rng.below(most_rams + 1), _ => RamCapacity(rng.below(most_capacity + 1)))
  costs = List.filled_by(
    rng.below(most_ewes + 1),
    _ => List<Cost>.filled_by(capacities.size, ram => {
      if rng.below(8) < @barred_share { return barred }
      match @spread {
        :equal => 0
        :tied => rng.below(3)
        :fine => rng.below(1000 * (ram + 1))
        :extreme => rng.below(2) * (Int(one) - 2) + rng.below(3)
      }
    }),
  )

  Problem { costs, capacities }
}

test "no plan is better, and no ewe could move to a ram that she'd prefer" (kind: Kind) {
  problem = kind.problem(14, 4, 4)
  rams = share_out(problem)
  kinships =
    problem.costs.map(row => row.map(cost => if cost == barred { none } else { some(Int(cost)) }))
  var score = Score {}, room = problem.capacities.map(capacity => Int(capacity))
  best = best_score(kinships, room)
  for ewe, hers in rams {
    ram = hers else continue
    score.served += 1
    score.total += kinships[ewe][ram] else panic("the mating is barred")
    room[ram] -= 1
  }

  expect score == best and room.all(left => left >= 0)
  for ewe, hers in rams {
    ram = hers else continue
    for other, cost in problem.costs[ewe] {
      expect room[other] == 0 or (cost, other) >= (problem.costs[ewe][ram], ram)
    }
  }
}

test "a larger plan passes its own check" (kind: Kind, is_roomy: Bool) {
  problem = kind.problem(200, 20, if is_roomy { 40 } else { 10 })
  expect share_out(problem).size == problem.costs.size
}

test "when every ewe's cheapest ram has room, that's the plan that a search finds" (kind: Kind) {
  problem = kind.problem(12, 6, 8)
  var market = Market.new(problem)
  if market.cheapest_if_all_fit(problem.capacities) is some(rams) {
    expect rams == market.search(problem)
  }
}

test "when each ewe may have just one ram, ties go as they do in the full search" (kind: Kind) {
  var problem = kind.problem(120, 12, 12), rng = random.new(kind.seed)
  for edit row in problem.costs {
    chosen = rng.below(row.size + 1)
    for ram, edit cost in row {
      if ram != chosen { cost = barred }
    }
  }

  var market = Market { ..Market.new(problem), has_moves_between_rams: true }
  expect share_out(problem) == market.search(problem)
}

// So a ram who's filled by chosen matings is like one whose capacity was lowered to 0 by hand.
test "a ram with no room doesn't change how any tie is broken" (kind: Kind) {
  problem = kind.problem(30, 8, 3)
  kept = List<Size>
    .filled_by(problem.capacities.size, ram => ram)
    .filter(ram => problem.capacities[ram] > 0)
  without = Problem {
    costs: problem.costs.map(row => kept.map(ram => row[ram])),
    capacities: kept.map(ram => problem.capacities[ram]),
  }

  expect share_out(problem) == share_out(without).map(hers => hers.map(at => kept[at]))
}
