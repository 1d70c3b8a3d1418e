import random
import ./allotment { barred }

type Small = Int where 0 <= it <= 3

test "a mob always knows its cheapest moves, as a plain list does" (seed: u64, place: Small) {
  var rng = random.new(seed), mob = Mob.new(place), plain = List<Size>()
  costs = List.filled_by(150, _ => List<Cost>.filled_by(3, ram => {
    if ram != place and rng.below(3) == 0 { barred } else { rng.below(100) }
  }))

  // It grows to several levels, empties, and grows again.
  for ewe in 0..costs.size {
    mob.add(costs, ewe)
    plain.push(ewe)
    for _ in 0..if ewe == 90 { plain.size } else { Int(rng.below(3) == 0) } {
      extras = List.filled_by(
        4,
        to => plain.map(each => cost_at(costs[each], to) - cost_at(costs[each], place)),
      )
      expect mob.extra_costs() == extras.map(column => column.min() else barred)

      to = rng.below(4)
      at = plain.find(mob.remove_cheapest(costs, to)) else panic("she wasn't in the mob")
      expect extras[to][at] == extras[to].min()
      plain.remove(at)
    }

    expect mob.count == plain.size and mob.ewes().sorted() == plain
  }
}
