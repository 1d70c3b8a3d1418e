// Picks out the matings of one batch of rams that could make a ewe's shortlist.
//
// This runs on the thread that traced the rams. Another would have to fetch every row from that
// one's cache, which takes several times as long as the trace.
import masks
import ./fraction { Fraction }
import ./shortlist { Capacity }
import ./tracing { Row, at_most_one, lanes }

pub data Rules {
  ram_count: Size,
  limit: Fraction,
  top: Capacity,
  margin: u64,  // Each true kinship is at most this far above its bound.
}

// A kinship is within the limit, but its margin isn't.
pub data InDoubt {}

// Each ewe has a bit for each lane that's offered to her. The kinships follow in the same order.
pub data Offers { lanes: List<u16>, kinships: List<Fraction> }

// Each list has an item for each ewe. She has no use for a kinship that isn't below her cutoff.
pub simd fn pick(values: [Row], bounds: [Row], cutoffs: [u64], rules: Rules) -> Offers {
  require rules.ram_count <= lanes

  has_ram = u16((1 << rules.ram_count) - 1)
  var offers = Offers { lanes: List.filled(values.size, 0), kinships: [] }
  for ewe, cutoff in cutoffs {
    row = values[ewe]
    var picked = has_ram & masks.bitmask_x16(lane => at_most_one(row[lane]) < cutoff)
    if picked == 0 { continue }

    bound = bounds[ewe]
    picked &= masks.bitmask_x16(lane => at_most_one(bound[lane]) <= rules.limit)
    unsure = masks.bitmask_x16(lane => at_most_one(bound[lane] + rules.margin) > rules.limit)
    if picked & unsure != 0 { fail InDoubt {} }
    if picked.count_ones() > rules.top { picked = best(row, picked, rules.top) }

    offers.lanes[ewe] = picked
    while picked != 0 {
      offers.kinships.push(at_most_one(row[picked.trailing_zeros()]))
      picked &= picked - 1
    }
  }

  offers
}

// Drops each lane that has `top` others among those picked that are less related.
inline fn best(row: Row, picked: u16, top: Capacity) -> u16 {
  var kept: u16 = 0
  for candidate in 0..lanes {
    kinship = at_most_one(row[candidate])
    better = picked & masks.bitmask_x16(lane => row[lane] < kinship)
    kept |= u16(better.count_ones() < top) << candidate
  }

  picked & kept
}
