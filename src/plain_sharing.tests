// The plain way to find how good the best plan is: try every ram for every ewe in turn.

pub data Score { served: Int = 0, total: i128 = 0 }

// Each ewe has a kinship with each ram, or none if she may not have him.
pub fn best_score(kinships: [List<Int?>], capacities: [Int]) -> Score {
  // Of the plans so far that leave the rams the same room, only the one with the least total
  // matters.
  var plans = Map.of_pairs([(copy capacities, Score {})])
  for row in kinships {
    var longer = copy plans
    for room, score in plans {
      for ram, kinship in row {
        if kinship is none or room[ram] == 0 { continue }
        var left = copy room
        left[ram] -= 1
        next = Score { served: score.served + 1, total: score.total + (kinship else 0) }
        if next.total < longer.get_or_insert(left, next).total { longer[left] = next }
      }
    }

    plans = longer
  }

  plans.values().min_by(score => (-score.served, score.total)) else panic("there's an empty plan")
}
