// The method with its own variances, but with no other rounding. That's between a trace that rounds
// down and one that rounds up, and is never below the true kinship.
part of accuracy

// The whole of an animal's genes is `one * room`.
spec fn exact_share(pedigree: Pedigree, animal: Int, ancestor: Int) -> Int {
  opaque

  decreases pedigree.generation(animal)
  claim result >= 0

  if not pedigree.has(animal) { return 0 }
  through_sire = exact_share(pedigree, pedigree.sire(animal), ancestor)
  inherited = (through_sire + exact_share(pedigree, pedigree.dam(animal), ancestor)) / 2
  if animal == ancestor { inherited + one * room(pedigree) } else { inherited }
}

// These two are in the units of a true kinship.
spec fn own_term(pedigree: Pedigree, source: Int, target: Int) -> Int {
  opaque

  claim result >= 0

  exact_share(pedigree, source, target) * variance(pedigree, target) * room(pedigree)
}

spec fn unrounded(pedigree: Pedigree, source: Int, target: Int) -> Int {
  opaque

  decreases pedigree.generation(target)
  claim result >= 0

  if not pedigree.has(target) { return 0 }
  from_sire = unrounded(pedigree, source, pedigree.sire(target))
  (from_sire + unrounded(pedigree, source, pedigree.dam(target))) / 2
    + own_term(pedigree, source, target)
}

proof fn exact_share_halves(pedigree: Pedigree, animal: Int, ancestor: Int, times: Int) {
  require times <= pedigree.generation_count + 1 - pedigree.generation(animal)
  decreases pedigree.generation(animal)
  claim halves_evenly(exact_share(pedigree, animal, ancestor), times)

  halving.of_zero(times)
  if not pedigree.has(animal) or times <= 0 { return }
  (sire, dam) = (pedigree.sire(animal), pedigree.dam(animal))
  (of_sire, of_dam) = (exact_share(pedigree, sire, ancestor), exact_share(pedigree, dam, ancestor))
  exact_share_halves(pedigree, sire, ancestor, times + 1)
  exact_share_halves(pedigree, dam, ancestor, times + 1)
  halving.of_sum(of_sire, of_dam, times + 1)
  room_halves(pedigree, one, times)
}

proof fn room_halves(pedigree: Pedigree, factor: Int, times: Int) {
  require 0 <= times <= pedigree.generation_count
  claim halves_evenly(factor * room(pedigree), times)

  halving.fewer_times(room(pedigree), pedigree.generation_count, times)
  halving.of_product(factor, 0, room(pedigree), times)
}

proof fn unrounded_halves(pedigree: Pedigree, source: Int, target: Int, times: Int) {
  require times <= pedigree.generation_count + 1 - pedigree.generation(target)
  decreases pedigree.generation(target)
  claim halves_evenly(unrounded(pedigree, source, target), times)

  halving.of_zero(times)
  if not pedigree.has(target) or times <= 0 { return }
  (sire, dam) = (pedigree.sire(target), pedigree.dam(target))
  (of_sire, of_dam) = (unrounded(pedigree, source, sire), unrounded(pedigree, source, dam))
  unrounded_halves(pedigree, source, sire, times + 1)
  unrounded_halves(pedigree, source, dam, times + 1)
  halving.of_sum(of_sire, of_dam, times + 1)
  room_halves(pedigree, exact_share(pedigree, source, target) * variance(pedigree, target), times)
}

proof fn share_is_mean(pedigree: Pedigree, animal: Int, ancestor: Int) {
  spec own = if animal == ancestor and pedigree.has(animal) { one * room(pedigree) } else { 0 }
  claim 2 * (exact_share(pedigree, animal, ancestor) - own)
    == exact_share(pedigree, pedigree.sire(animal), ancestor)
      + exact_share(pedigree, pedigree.dam(animal), ancestor)

  exact_share_halves(pedigree, pedigree.sire(animal), ancestor, 1)
  exact_share_halves(pedigree, pedigree.dam(animal), ancestor, 1)
}

proof fn share_is_at_most_all(pedigree: Pedigree, animal: Int, ancestor: Int) {
  spec found = exact_share(pedigree, animal, ancestor)

  decreases pedigree.generation(animal)

  claim found <= one * room(pedigree) and (found == 0 or descends(pedigree, animal, ancestor))
  claim if animal == ancestor and pedigree.has(animal) { found == one * room(pedigree) }

  if pedigree.has(animal) {
    share_is_at_most_all(pedigree, pedigree.sire(animal), ancestor)
    share_is_at_most_all(pedigree, pedigree.dam(animal), ancestor)
  }
}

// Adds up the exact shares of the parent's lambs that are numbered below `end`.
spec fn lambs_shares(pedigree: Pedigree, source: Int, parent: Int, end: Int) -> Int {
  if end <= 0 { return 0 }
  lambs_shares(pedigree, source, parent, end - 1)
    + per_role(pedigree, end - 1, parent, exact_share(pedigree, source, end - 1))
}

proof fn lambs_shares_are_mean(pedigree: Pedigree, source: Int, parent: Int, end: Int) {
  spec own = if source < end { per_role(pedigree, source, parent, one * room(pedigree)) } else { 0 }

  decreases end

  claim if pedigree.has(source) {
    2 * (lambs_shares(pedigree, source, parent, end) - own)
      == lambs_shares(pedigree, pedigree.sire(source), parent, end)
        + lambs_shares(pedigree, pedigree.dam(source), parent, end)
  } else {
    lambs_shares(pedigree, source, parent, end) == 0
  }

  if end > 0 {
    lambs_shares_are_mean(pedigree, source, parent, end - 1)
    share_is_mean(pedigree, source, end - 1)
  }
}

// A share is the same whether it's inherited from above or handed up from below.
proof fn share_is_handed_up(pedigree: Pedigree, source: Int, parent: Int) {
  spec own = if source == parent { one * room(pedigree) } else { 0 }

  require pedigree.has(parent)
  decreases pedigree.generation(source)

  claim 2 * (exact_share(pedigree, source, parent) - own)
    == lambs_shares(pedigree, source, parent, pedigree.parents.size)

  lambs_shares_are_mean(pedigree, source, parent, pedigree.parents.size)
  share_is_mean(pedigree, source, parent)
  if pedigree.has(source) {
    share_is_handed_up(pedigree, pedigree.sire(source), parent)
    share_is_handed_up(pedigree, pedigree.dam(source), parent)
  }
}

// The exact number is from `low` to `high` of those units.
spec fn brackets(low: Int, exact: Int, high: Int, unit: Int) -> Bool {
  low * unit <= exact <= high * unit
}

proof fn halves_bracket(low: Int, exact: Int, high: Int, unit: Int) {
  require brackets(low, exact, high, unit), low >= 0, high >= 0, unit > 0
  claim brackets(2 * half(low, :down), exact, 2 * half(high, :up), unit)
}

proof fn share_brackets(pedigree: Pedigree, source: Int, animal: Int) {
  spec low = share(pedigree, source, animal, :down)
  spec high = share(pedigree, source, animal, :up)

  decreases (pedigree.generation_count - pedigree.generation(animal), 1, 0)

  claim brackets(low, exact_share(pedigree, source, animal), high, room(pedigree))

  share_is_at_most_all(pedigree, source, animal)
  if pedigree.has(animal) {
    share_is_handed_up(pedigree, source, animal)
    handed_brackets(pedigree, source, animal, pedigree.parents.size)
  }
}

proof fn handed_brackets(pedigree: Pedigree, source: Int, parent: Int, end: Int) {
  spec low = handed(pedigree, source, parent, :down, end)
  spec high = handed(pedigree, source, parent, :up, end)

  require pedigree.has(parent)
  decreases (pedigree.generation_count - pedigree.generation(parent), 0, end)

  claim brackets(2 * low, lambs_shares(pedigree, source, parent, end), 2 * high, room(pedigree))

  if end <= 0 { return }
  lamb = end - 1
  handed_brackets(pedigree, source, parent, lamb)
  if parent == pedigree.sire(lamb) or parent == pedigree.dam(lamb) {
    (least, most) = (share(pedigree, source, lamb, :down), share(pedigree, source, lamb, :up))
    share_brackets(pedigree, source, lamb)
    halves_bracket(least, exact_share(pedigree, source, lamb), most, room(pedigree))
  }
}

proof fn weighed_brackets(low: Int, exact: Int, high: Int, unit: Int, weight: Int) {
  require brackets(low, exact, high, unit), low >= 0, high >= 0, unit > 0, weight >= 0
  claim brackets(
    weighed(low, weight, :down),
    exact * weight * unit,
    weighed(high, weight, :up),
    one * unit * unit,
  )

  mul_monotonic(weighed(low, weight, :down) * one, low * weight, unit * unit)
  mul_monotonic(high * weight, weighed(high, weight, :up) * one, unit * unit)
}

proof fn traced_brackets(pedigree: Pedigree, source: Int, target: Int) {
  spec low = traced(pedigree, source, target, :down)
  spec high = traced(pedigree, source, target, :up)

  decreases pedigree.generation(target)

  claim brackets(low, unrounded(pedigree, source, target), high, scale(pedigree))

  if not pedigree.has(target) { return }

  (sire, dam) = (pedigree.sire(target), pedigree.dam(target))
  traced_brackets(pedigree, source, sire)
  traced_brackets(pedigree, source, dam)
  halves_bracket(
    traced(pedigree, source, sire, :down) + traced(pedigree, source, dam, :down),
    unrounded(pedigree, source, sire) + unrounded(pedigree, source, dam),
    traced(pedigree, source, sire, :up) + traced(pedigree, source, dam, :up),
    scale(pedigree),
  )

  share_brackets(pedigree, source, target)
  (least, most) = (share(pedigree, source, target, :down), share(pedigree, source, target, :up))
  weight = variance(pedigree, target)
  prove brackets(
    weighed(least, weight, :down),
    own_term(pedigree, source, target),
    weighed(most, weight, :up),
    scale(pedigree),
  ) by {
    weighed_brackets(least, exact_share(pedigree, source, target), most, room(pedigree), weight)
  }
}

proof fn mean_over_target(pedigree: Pedigree, source: Int, target: Int) {
  claim 2 * (unrounded(pedigree, source, target) - own_term(pedigree, source, target))
    == unrounded(pedigree, source, pedigree.sire(target))
      + unrounded(pedigree, source, pedigree.dam(target))
  claim descends(pedigree, source, target) or own_term(pedigree, source, target) == 0
  claim pedigree.has(target) or unrounded(pedigree, source, target) == 0

  share_is_at_most_all(pedigree, source, target)
  unrounded_halves(pedigree, source, pedigree.sire(target), 1)
  unrounded_halves(pedigree, source, pedigree.dam(target), 1)
}

proof fn own_term_is_mean(pedigree: Pedigree, source: Int, target: Int) {
  require source != target
  claim 2 * own_term(pedigree, source, target)
    == own_term(pedigree, pedigree.sire(source), target)
      + own_term(pedigree, pedigree.dam(source), target)

  share_is_mean(pedigree, source, target)
}

// Both directions come to the mean of the four pairs of parents, and the two animals' own terms.
proof fn unrounded_is_symmetric(pedigree: Pedigree, first: Int, second: Int) {
  decreases pedigree.generation(first) + pedigree.generation(second)
  claim unrounded(pedigree, first, second) == unrounded(pedigree, second, first)

  if first == second { return }
  (sire, dam) = (pedigree.sire(first), pedigree.dam(first))
  (ram, ewe) = (pedigree.sire(second), pedigree.dam(second))
  mean_over_target(pedigree, first, second)
  mean_over_target(pedigree, second, first)
  own_term_is_mean(pedigree, first, second)
  own_term_is_mean(pedigree, second, first)
  if pedigree.has(first) {
    unrounded_is_symmetric(pedigree, sire, second)
    unrounded_is_symmetric(pedigree, dam, second)
  }

  if pedigree.has(second) {
    unrounded_is_symmetric(pedigree, first, ram)
    unrounded_is_symmetric(pedigree, first, ewe)
  }

  if pedigree.has(first) and pedigree.has(second) {
    unrounded_is_symmetric(pedigree, sire, ram)
    unrounded_is_symmetric(pedigree, sire, ewe)
    unrounded_is_symmetric(pedigree, dam, ram)
    unrounded_is_symmetric(pedigree, dam, ewe)
  }
}

// Twice the amount by which an animal's kinship with itself is above what its parents' implies.
spec fn excess(pedigree: Pedigree, animal: Int) -> Int {
  of_parents = unrounded(pedigree, pedigree.sire(animal), pedigree.dam(animal))
  2 * unrounded(pedigree, animal, animal) - one * scale(pedigree) - of_parents
}

// A parent passes on its own excess, and what rounding took off its inbreeding.
spec fn excess_from(pedigree: Pedigree, parent: Int) -> Int {
  if not pedigree.has(parent) { return 0 }
  of_parents = unrounded(pedigree, pedigree.sire(parent), pedigree.dam(parent))
  excess(pedigree, parent) + of_parents - method.inbreeding(pedigree, parent) * scale(pedigree)
}

proof fn excess_is_inherited(pedigree: Pedigree, animal: Int) {
  spec sire = pedigree.sire(animal)
  spec dam = pedigree.dam(animal)
  spec rounded_up =
    8 * variance(pedigree, animal) - variance_from(pedigree, sire) - variance_from(pedigree, dam)
  spec added =
    4 * excess(pedigree, animal) - excess_from(pedigree, sire) - excess_from(pedigree, dam)

  require pedigree.has(animal)

  claim 0 <= added <= 7 * scale(pedigree) and (added == 0 or rounded_up != 0)

  mean_over_target(pedigree, animal, animal)
  unrounded_is_symmetric(pedigree, animal, sire)
  mean_over_target(pedigree, sire, animal)
  mean_over_target(pedigree, dam, animal)
  prove own_term(pedigree, animal, animal) == variance(pedigree, animal) * scale(pedigree)

  prove rounded_up >= 0 by { unfold variance(pedigree, animal) }
  prove added == rounded_up * scale(pedigree)
}

proof fn excess_is_not_negative(pedigree: Pedigree, animal: Int) {
  decreases pedigree.generation(animal)
  claim excess_from(pedigree, animal) >= 0
  claim if pedigree.has(animal) { excess(pedigree, animal) >= 0 }

  if not pedigree.has(animal) { return }
  excess_is_not_negative(pedigree, pedigree.sire(animal))
  excess_is_not_negative(pedigree, pedigree.dam(animal))
  excess_is_inherited(pedigree, animal)
  traced_brackets(pedigree, pedigree.sire(animal), pedigree.dam(animal))
}

proof fn mean_over_source(pedigree: Pedigree, source: Int, target: Int) {
  require not descends(pedigree, target, source)
  claim 2 * unrounded(pedigree, source, target)
    == unrounded(pedigree, pedigree.sire(source), target)
      + unrounded(pedigree, pedigree.dam(source), target)
  claim pedigree.has(source) or unrounded(pedigree, source, target) == 0

  mean_over_target(pedigree, target, source)
  unrounded_is_symmetric(pedigree, source, target)
}

proof fn unrounded_is_not_too_low(pedigree: Pedigree, first: Int, second: Int) {
  decreases pedigree.generation(first) + pedigree.generation(second)
  claim true_kinship(pedigree, first, second) <= unrounded(pedigree, first, second)

  if not pedigree.has(first) or not pedigree.has(second) { return }
  if first == second {
    excess_is_not_negative(pedigree, first)
    unrounded_is_not_too_low(pedigree, pedigree.sire(first), pedigree.dam(first))
    return
  }

  if pedigree.generation(first) > pedigree.generation(second) {
    mean_over_source(pedigree, first, second)
    unrounded_is_not_too_low(pedigree, pedigree.sire(first), second)
    unrounded_is_not_too_low(pedigree, pedigree.dam(first), second)
  } else {
    unrounded_is_not_too_low(pedigree, first, pedigree.sire(second))
    unrounded_is_not_too_low(pedigree, first, pedigree.dam(second))
  }
}
