// Picks out the matings of one batch of rams that could make a ewe's shortlist.
//
// This runs on the thread that traced the rams. Another would have to fetch every row from that
// one's cache, which takes several times as long as the trace.
part proofs/offers

import masks
import ./bit_facts { bits_below, counts_bit, lowest_bit }
import ./fraction { Fraction, one }
import ./pedigree { Entry }
import ./ranking { Lineup }
import ./shortlist { Mating, Shortlist, TopCount, is_inserted }
import ./tracing { Row, at_most_one, lanes }

pub data Rules {
  ram_count: Size,
  limit: Fraction,
  top: TopCount,
  margin: u64,  // Each true kinship is at most this far above its bound.
}

// A kinship is within the limit, but its margin isn't.
pub data InDoubt {}

// Each ewe has a bit for each lane that's offered to her. The kinships follow in the same order.
pub type Offers {
  masks: List<u16>,
  kinships: List<Fraction>,
  starts: ProofOnly<List<Size>>,  // Each ewe's kinships begin here, and then the last one's end.
}

// The row has her kinship with the rams from `start` on, and their upper bounds are within the
// margin.
pub spec fn is_traced(lineup: Lineup, start: Int, row: Row, bound: Row, rules: Rules) -> Bool {
  opaque

  rules.ram_count == min(lineup.rams.size - start, lanes)
    and rules.limit == lineup.limit
    and rules.top == lineup.top
    and every lane in 0..rules.ram_count {
      min(row[lane], one) == lineup.kinship(start + lane)
        and min(bound[lane], one)
          <= lineup.bound(start + lane)
          <= min(bound[lane] + rules.margin, one)
    }
}

// Of the rams from `start` on, she's offered none that isn't allowed, and misses none that she
// needs.
pub spec fn Offers.are_fair_to(self, ewe: Int, lineup: Lineup, start: Int, cutoff: Int) -> Bool {
  0 <= ewe < @masks.size
    and is_fair(lineup, start, cutoff, @masks[ewe])
    and @lists(ewe, wanted(lineup, start, @masks[ewe]))
}

// Each list has an item for each ewe. She has no use for a kinship that isn't below her cutoff.
pub simd fn pick(
  values: [Row],
  bounds: [Row],
  cutoffs: [u64],
  rules: Rules,
  lineups: ProofOnly<List<Lineup>>,
  start: ProofOnly<Size>,
) -> Offers {
  require rules.ram_count <= lanes
  claim if succeeds {
    result.start_of(0) == 0
      and every ewe in 0..min(min(values.size, bounds.size), min(cutoffs.size, lineups.size)) {
        if is_traced(lineups[ewe], start, values[ewe], bounds[ewe], rules) {
          result.are_fair_to(ewe, lineups[ewe], start, cutoffs[ewe])
        }
      }
  }

  var offered = List<u16>.filled(values.size, 0), kinships = List<Fraction>()
  spec var starts: List<Size> = [0]
  for ewe, cutoff in cutoffs {
    invariant ewe <= min(values.size, bounds.size)
      and starts.size == ewe + 1
      and starts[0] == 0
      and starts[ewe] == kinships.size
    invariant every done in 0..ewe {
      is_picked(values[done], bounds[done], cutoffs[done], rules, offered[done])
        and is_listed(
          kinships,
          starts[done],
          starts[done + 1],
          in_lanes(values[done], offered[done]),
        )
    }

    row = values[ewe]
    picked = pick_lanes(row, bounds[ewe], cutoff, rules)
    if picked != 0 {
      offered[ewe] = picked
      add_kinships(edit kinships, row, picked)
    }

    spec starts = starts + [kinships.size]
  }

  offers = Offers { masks: offered, kinships, starts: proof_only(starts) }
  prove every ewe in 0..min(cutoffs.size, lineups.size) {
    if is_traced(lineups[ewe], start, values[ewe], bounds[ewe], rules) {
      offers.are_fair_to(ewe, lineups[ewe], start, cutoffs[ewe])
    }
  } by {
    picks_fairly(
      lineups[ewe],
      start,
      values[ewe],
      bounds[ewe],
      cutoffs[ewe],
      rules,
      offers.masks[ewe],
    )
  }

  offers
}

inline fn pick_lanes(row: Row, bound: Row, cutoff: u64, rules: Rules) -> u16 {
  require rules.ram_count <= lanes
  claim if succeeds { is_picked(row, bound, cutoff, rules, result) }
  claim if rules.margin == 0 { succeeds }

  has_ram = u16((1 << rules.ram_count) - 1)
  prove every lane in 0..64 { has_bit(has_ram, lane) == (lane < rules.ram_count) }
  var picked = has_ram & masks.bitmask_x16(lane => at_most_one(row[lane]) < cutoff)
  prove every lane in 0..lanes {
    has_bit(picked, lane) == (lane < rules.ram_count and min(row[lane], one) < cutoff)
  }

  if picked == 0 {
    proof is_picked_from(row, bound, cutoff, rules, 0, 0)
    return 0
  }

  picked &= masks.bitmask_x16(lane => at_most_one(bound[lane]) <= rules.limit)
  unsure = masks.bitmask_x16(lane => at_most_one(bound[lane] + rules.margin) > rules.limit)
  if picked & unsure != 0 { fail InDoubt {} }
  prove every lane in 0..lanes { not has_bit(picked, lane) or not has_bit(unsure, lane) }
  kept = if picked.count_ones() > rules.top { best(row, picked, rules.top) } else { picked }
  proof is_picked_from(row, bound, cutoff, rules, picked, kept)
  kept
}

// Drops each lane that has `top` others among those picked that are less related.
inline fn best(row: Row, picked: u16, top: TopCount) -> u16 {
  claim every lane in 0..lanes {
    has_bit(result, lane)
      == (has_bit(picked, lane) and count_below(row, picked, min(row[lane], one), lanes) < top)
  }

  var kept: u16 = 0
  for candidate in 0..lanes {
    invariant every lane in 0..lanes {
      has_bit(kept, lane)
        == (lane < candidate and count_below(row, picked, min(row[lane], one), lanes) < top)
    }

    kinship = at_most_one(row[candidate])
    better = picked & masks.bitmask_x16(lane => row[lane] < kinship)
    proof counts_lanes(row, picked, kinship, better, lanes)
    kept |= u16(better.count_ones() < top) << candidate
  }

  picked & kept
}

inline fn add_kinships(edit kinships: List<Fraction>, row: Row, picked: u16) {
  claim kinships == old kinships + in_lanes(row, picked)

  var remaining: u64 = picked
  while remaining != 0 {
    kinships.push(at_most_one(row[remaining.trailing_zeros()]))
    remaining &= remaining - 1
  }
}

// Offers one ewe her matings with the rams from `start` on. Her kinships begin at `next`, which is
// moved past them.
pub inline fn Offers.make(
  self,
  ewe: Size,
  edit next: Size,
  edit shortlist: Shortlist,
  rams: [Entry],
  start: Size,
  lineup: ProofOnly<Lineup>,
  cutoff: ProofOnly<u64>,
) {
  spec is_due = rams == lineup.rams
    and old next == @start_of(ewe)
    and @are_fair_to(ewe, lineup, start, cutoff)
    and is_best_so_far(lineup, old shortlist, start, cutoff)
  claim shortlist.limit == old shortlist.limit
  claim every mating in shortlist.matings {
    rams.has(mating.ram) or (old shortlist.matings).has(mating)
  }

  claim if is_due {
    next == @start_of(ewe + 1) and is_best_so_far(lineup, shortlist, start + lanes, cutoff)
  }

  var remaining: u64 = @masks[ewe]
  spec offered = remaining
  spec var from = 0
  while remaining != 0 {
    invariant 0 <= from <= lanes and every lane in 0..64 {
      has_bit(remaining, lane) == (lane >= from and has_bit(offered, lane))
    }

    invariant if is_due {
      is_listed(@kinships, next, @start_of(ewe + 1), wanted(lineup, start, remaining))
        and is_best_in_batch(lineup, shortlist, start, cutoff, offered, from)
    }

    lane = remaining.trailing_zeros()
    mating = Mating { ram: rams[start + lane], kinship: @kinships[next] }
    spec before = shortlist
    shortlist.offer(mating)
    proof if is_due {
      takes_offer(lineup, before, shortlist, start, cutoff, offered, from, lane, mating)
    }

    spec from = lane + 1
    next += 1
    remaining &= remaining - 1
  }

  proof if is_due { ends_batch(lineup, shortlist, start, cutoff, offered, from) }
}
