// Why the rams that `pick` drops could never have made a ewe's shortlist.
part of offers

pub spec fn Offers.start_of(self, ewe: Int) -> Int { @starts.get(ewe) else 0 }

spec fn Offers.lists(self, ewe: Int, expected: [Int]) -> Bool {
  is_listed(@kinships, @start_of(ewe), @start_of(ewe + 1), expected)
}

spec fn is_listed(kinships: [Fraction], start: Int, end: Int, expected: [Int]) -> Bool {
  0 <= start
    and end == start + expected.size
    and end <= kinships.size
    and every at, kinship in expected { kinships[start + at] == kinship }
}

spec fn in_lanes(row: Row, mask: u64) -> List<Fraction> {
  decreases mask

  if mask == 0 { return [] }
  [at_most_one(row.get(mask.trailing_zeros()) else 0)] + in_lanes(row, mask & (mask - 1))
}

spec fn wanted(lineup: Lineup, start: Int, mask: u64) -> List<Int> {
  decreases mask

  if mask == 0 { return [] }
  [lineup.kinship(start + mask.trailing_zeros())] + wanted(lineup, start, mask & (mask - 1))
}

// Counts the lanes before `end` that are in the mask and below the kinship.
spec fn count_below(row: Row, mask: u64, kinship: Int, end: Int) -> Int {
  if end <= 0 or end > lanes { return 0 }
  count_below(row, mask, kinship, end - 1) + Int(has_bit(mask, end - 1) and row[end - 1] < kinship)
}

// Counts the rams from `start` up to `start + end` that are allowed and below the kinship.
spec fn count_better(lineup: Lineup, start: Int, kinship: Int, end: Int) -> Int {
  if end <= 0 { return 0 }
  position = start + end - 1
  count_better(lineup, start, kinship, end - 1)
    + Int(lineup.allows(position) and lineup.kinship(position) < kinship)
}

proof fn counts_lanes(row: Row, mask: u64, kinship: Int, better: u64, end: Int) {
  require 0 <= end <= lanes
  require every lane in 0..lanes {
    has_bit(better, lane) == (has_bit(mask, lane) and row[lane] < kinship)
  }

  decreases end
  claim bits_below(better, end) == count_below(row, mask, kinship, end)

  if end > 0 {
    counts_lanes(row, mask, kinship, better, end - 1)
    counts_bit(better, end - 1)
  }
}

spec fn is_kept(row: Row, bound: Row, cutoff: Int, rules: Rules, eligible: u16, kept: u16) -> Bool {
  every lane in 0..lanes {
    kinship = min(row[lane], one)
    if lane < rules.ram_count and kinship < cutoff and min(bound[lane], one) <= rules.limit {
      has_bit(eligible, lane)
        and min(bound[lane] + rules.margin, one) <= rules.limit
        and (has_bit(kept, lane) or count_below(row, eligible, kinship, lanes) >= rules.top)
    } else {
      not has_bit(eligible, lane) and not has_bit(kept, lane)
    }
  }
}

spec fn is_picked(row: Row, bound: Row, cutoff: Int, rules: Rules, kept: u16) -> Bool {
  opaque

  any eligible: u16 { is_kept(row, bound, cutoff, rules, eligible, kept) }
}

proof fn is_picked_from(row: Row, bound: Row, cutoff: Int, rules: Rules, eligible: u16, kept: u16) {
  require is_kept(row, bound, cutoff, rules, eligible, kept)
  claim is_picked(row, bound, cutoff, rules, kept)
}

spec fn is_fair(lineup: Lineup, start: Int, cutoff: Int, offered: u64) -> Bool {
  opaque

  (every lane in lanes..64 { not has_bit(offered, lane) }) and every lane in 0..lanes {
    kinship = lineup.kinship(start + lane)
    if lineup.allows(start + lane) and kinship < cutoff {
      has_bit(offered, lane) or count_better(lineup, start, kinship, lanes) >= lineup.top
    } else {
      not has_bit(offered, lane)
    }
  }
}

proof fn lanes_agree(lineup: Lineup, start: Int, row: Row, mask: u64) {
  require every lane in 0..64 {
    if has_bit(mask, lane) {
      lane < lanes and min(row[lane], one) == lineup.kinship(start + lane)
    }
  }

  decreases mask
  claim in_lanes(row, mask).size == wanted(lineup, start, mask).size
  claim every at, kinship in in_lanes(row, mask) {
    wanted(lineup, start, mask).get(at) == Int(kinship)
  }

  if mask != 0 { lanes_agree(lineup, start, row, mask & (mask - 1)) }
}

proof fn picks_fairly(
  lineup: Lineup,
  start: Int,
  row: Row,
  bound: Row,
  cutoff: Int,
  rules: Rules,
  kept: u16,
) {
  require is_traced(lineup, start, row, bound, rules), is_picked(row, bound, cutoff, rules, kept)
  claim is_fair(lineup, start, cutoff, kept)
  claim in_lanes(row, kept).size == wanted(lineup, start, kept).size
  claim every at, kinship in in_lanes(row, kept) {
    wanted(lineup, start, kept).get(at) == Int(kinship)
  }

  prove every eligible: u16 {
    if is_kept(row, bound, cutoff, rules, eligible, kept) { is_fair(lineup, start, cutoff, kept) }
  }

  lanes_agree(lineup, start, row, kept)
}

// No ram is listed twice, and no bound is below its kinship.
pub spec fn is_sound(lineup: Lineup) -> Bool {
  opaque

  every later, ram in lineup.rams {
    0 <= lineup.kinship(later) <= lineup.bound(later)
      and every earlier in 0..later { lineup.rams[earlier] != ram }
  }
}

spec fn suits(lineup: Lineup, shortlist: Shortlist, cutoff: Int) -> Bool {
  is_sound(lineup)
    and shortlist.limit == lineup.limit
    and shortlist.top == lineup.top
    and shortlist.cutoff() <= cutoff
    and lineup.is_ranked(shortlist.matings)
}

// It's her answer for the rams before `end`, and its own cutoff is no higher than this one.
pub spec fn is_best_so_far(lineup: Lineup, shortlist: Shortlist, end: Int, cutoff: Int) -> Bool {
  opaque

  end >= 0
    and suits(lineup, shortlist, cutoff)
    and (every mating in shortlist.matings { lineup.position(mating) < end })
    and every position in 0..end {
      if lineup.allows(position) { lineup.has_or_beats(shortlist.matings, position) }
    }
}

// It's her answer for the rams before `start`, and those offered in the lanes before `from`.
spec fn is_best_in_batch(
  lineup: Lineup,
  shortlist: Shortlist,
  start: Int,
  cutoff: Int,
  offered: u64,
  from: Int,
) -> Bool {
  opaque

  start >= 0
    and suits(lineup, shortlist, cutoff)
    and (every mating in shortlist.matings {
      lineup.position(mating) < start
        or (lineup.position(mating) < start + from and mating.kinship < cutoff)
    })
    and every position in 0..start + from {
      if lineup.allows(position) and (position < start or has_bit(offered, position - start)) {
        lineup.has_or_beats(shortlist.matings, position)
      }
    }
}

proof fn inserting_keeps_best(
  lineup: Lineup,
  before: [Mating],
  after: [Mating],
  offered: Mating,
  rank: Int,
) {
  require lineup.is_ranked(before), is_inserted(before, after, lineup.top, offered, rank)
  require lineup.allows(lineup.position(offered)),
    offered.kinship == lineup.kinship(lineup.position(offered))
  require every mating in before { lineup.position(mating) < lineup.position(offered) }
  claim is_no_worse(lineup, before, after, offered)
}

spec fn is_no_worse(lineup: Lineup, before: [Mating], after: [Mating], offered: Mating) -> Bool {
  lineup.is_ranked(after)
    and lineup.has_or_beats(after, lineup.position(offered))
    and (every mating in after { mating == offered or before.has(mating) })
    and every position in 0..lineup.rams.size {
      if lineup.has_or_beats(before, position) { lineup.has_or_beats(after, position) }
    }
}

proof fn takes_offer(
  lineup: Lineup,
  before: Shortlist,
  after: Shortlist,
  start: Int,
  cutoff: Int,
  offered: u64,
  from: Int,
  lane: Int,
  mating: Mating,
) {
  require is_best_in_batch(lineup, before, start, cutoff, offered, from),
    is_fair(lineup, start, cutoff, offered)
  require 0 <= from <= lane,
    has_bit(offered, lane),
    every skipped in from..lane { not has_bit(offered, skipped) }
  require lineup.rams.get(start + lane) == mating.ram,
    mating.kinship == lineup.kinship(start + lane)
  require after.limit == before.limit, after.top == before.top, after.cutoff() <= before.cutoff()
  require if mating.kinship >= before.cutoff() {
    after.matings == before.matings
  } else {
    any rank in 0..after.matings.size {
      is_inserted(before.matings, after.matings, after.top, mating, rank)
    }
  }

  claim is_best_in_batch(lineup, after, start, cutoff, offered, lane + 1)

  prove lineup.position(mating) == start + lane and mating.kinship <= lineup.limit

  prove every rank in 0..after.matings.size {
    if is_inserted(before.matings, after.matings, after.top, mating, rank) {
      is_no_worse(lineup, before.matings, after.matings, mating)
    }
  } by {
    inserting_keeps_best(lineup, before.matings, after.matings, mating, rank)
  }
}

// Counts the matings before `size` whose rams are before `end` and below the kinship.
spec fn count_listed(lineup: Lineup, matings: [Mating], kinship: Int, end: Int, size: Int) -> Int {
  require size <= matings.size
  claim 0 <= result <= max(size, 0)
  claim result < size or every rank in 0..size { matings[rank].kinship < kinship }

  if size <= 0 { return 0 }
  last = matings[size - 1]
  count_listed(lineup, matings, kinship, end, size - 1)
    + Int(lineup.position(last) < end and last.kinship < kinship)
}

proof fn better_rams_take_room(
  lineup: Lineup,
  matings: [Mating],
  start: Int,
  kinship: Int,
  end: Int,
) {
  require lineup.is_ranked(matings),
    every position in start..start + end {
      if lineup.allows(position) and lineup.kinship(position) < kinship {
        any mating in matings { lineup.position(mating) == position }
      }
    }

  decreases end
  claim count_better(lineup, start, kinship, end)
    <= count_listed(lineup, matings, kinship, start + end, matings.size)

  if end > 0 {
    better_rams_take_room(lineup, matings, start, kinship, end - 1)
  }
}

// A ram that wasn't offered is no better than the cutoff, or has `top` better ones in his batch.
proof fn misses_no_ram(
  lineup: Lineup,
  shortlist: Shortlist,
  start: Int,
  cutoff: Int,
  offered: u64,
  from: Int,
  position: Int,
) {
  require is_best_in_batch(lineup, shortlist, start, cutoff, offered, from),
    is_fair(lineup, start, cutoff, offered)
  require from >= 0, every lane in from..64 { not has_bit(offered, lane) }
  require 0 <= position < start + lanes, lineup.allows(position)
  decreases max(lineup.kinship(position), 0)
  claim lineup.has_or_beats(shortlist.matings, position)

  if position < start or has_bit(offered, position - start) { return }
  (matings, kinship) = (shortlist.matings, lineup.kinship(position))
  if kinship >= cutoff or lineup.beats(matings, position) { return }

  prove every better in start..start + lanes {
    if lineup.allows(better) and lineup.kinship(better) < kinship {
      lineup.has_or_beats(matings, better)
    }
  } by {
    misses_no_ram(lineup, shortlist, start, cutoff, offered, from, better)
  }

  better_rams_take_room(lineup, matings, start, kinship, lanes)
}

proof fn ends_batch(
  lineup: Lineup,
  shortlist: Shortlist,
  start: Int,
  cutoff: Int,
  offered: u64,
  from: Int,
) {
  require is_best_in_batch(lineup, shortlist, start, cutoff, offered, from),
    is_fair(lineup, start, cutoff, offered)
  require 0 <= from <= lanes, every lane in from..64 { not has_bit(offered, lane) }
  claim is_best_so_far(lineup, shortlist, start + lanes, cutoff)

  prove every position in 0..start + lanes {
    if lineup.allows(position) { lineup.has_or_beats(shortlist.matings, position) }
  } by {
    misses_no_ram(lineup, shortlist, start, cutoff, offered, from, position)
  }
}
