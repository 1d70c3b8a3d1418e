// The ewes that are with one ram, kept so that the cheapest to move to any other is quick to find.
//
// A ram may have tens of thousands of ewes, and there's no time to look at them all after each
// move. So they're kept in small pens, which form a binary tree.
import ./allotment { Cost }
import ./fraction { one }

// A ram's position, or the number of rams for the ewes who have none.
pub type Place = Size

pub fn cost_at(row: [Cost], place: Place) -> Cost {
  if place == row.size { 0 } else { row[place] }
}

const pen_size = 8

// This is above any extra cost, even a barred one, so that a search never goes into an empty pen.
const no_ewe = Int.max_value()

// For each place, `least` has the least that a move would add, for any ewe in this pen or below it.
type Pen { ewes: List<Size> = [], least: List<Int> }

pub type Mob {
  place: Place,
  pub readonly count: Size = 0,
  pens: List<Pen> = [],  // The two below pen n are 2n + 1 and 2n + 2.
  pens_with_room: List<Size> = [],
}

pub fn Mob.new(place: Place) -> Mob { Mob { place } }

pub fn Mob.ewes(self) -> List<Size> { @pens.flat_map(pen => pen.ewes) }

// Returns the least that it would add to the total to move one ewe to each place.
pub fn Mob.extra_costs(self) -> [Int] {
  require @count > 0

  @pens[0].least
}

// An extra cost is only this high if every ewe is barred from that place.
pub fn is_barred(extra_cost: Int) -> Bool { extra_cost > one }

pub fn Mob.add(edit self, costs: [List<Cost>], ewe: Size) {
  if @pens_with_room.is_empty() {
    @pens_with_room.push(@pens.size)
    @pens.push(Pen { least: List.filled(costs[ewe].size + 1, no_ewe) })
  }

  var at = @pens_with_room[@pens_with_room.size - 1]
  @pens[at].ewes.push(ewe)
  if @pens[at].ewes.size == pen_size { _ = @pens_with_room.pop() }
  @count += 1
  loop {
    lower_for_ewe(edit @pens[at].least, costs[ewe], @place)
    if at == 0 { return }
    at = (at - 1) / 2
  }
}

// Takes out the ewe who's the cheapest to move to that place.
pub fn Mob.remove_cheapest(edit self, costs: [List<Cost>], to: Place) -> Size {
  var (at, position) = @find_cheapest(costs, to)
  if @pens[at].ewes.size == pen_size { @pens_with_room.push(at) }
  ewe = @pens[at].ewes.swap_remove(position)
  @count -= 1
  loop {
    @refresh(costs, at)
    if at == 0 { return ewe }
    at = (at - 1) / 2
  }
}

// Returns her pen, and her position in it.
fn Mob.find_cheapest(self, costs: [List<Cost>], to: Place) -> (Size, Size) {
  least = @extra_costs()[to]
  var at: Size = 0
  loop {
    found = @pens[at].ewes.find_where(
      ewe => cost_at(costs[ewe], to) - cost_at(costs[ewe], @place) == least
    )
    if found is some(position) { return (at, position) }
    at = if @pens[2 * at + 1].least[to] == least { 2 * at + 1 } else { 2 * at + 2 }
  }
}

simd fn Mob.refresh(edit self, costs: [List<Cost>], at: Size) {
  var least = List.filled(@pens[at].least.size, no_ewe)
  for ewe in @pens[at].ewes { lower_for_ewe(edit least, costs[ewe], @place) }
  for below in 2 * at + 1..min(2 * at + 3, @pens.size) {
    for to, extra in @pens[below].least { least[to] = min(least[to], extra) }
  }

  @pens[at].least = least
}

simd fn lower_for_ewe(edit least: [Int], row: [Cost], from: Place) {
  require least.size == row.size + 1

  own = cost_at(row, from)
  for ram, cost in row { least[ram] = min(least[ram], cost - own) }
  least[row.size] = min(least[row.size], -own)
}
