// How far apart the two ways of rounding can be.
//
// Each animal hands on two rounded halves, so no share differs by more than twice the number of
// animals. Weighing at least halves that, and each generation on the way down adds one weighed
// share and three roundings.
part of accuracy

proof fn margin_is_enough(pedigree: Pedigree, animals: [Animal], source: Animal, target: Int) {
  spec generations = pedigree.generation_count
  claim if generations <= exact_generations { is_within(pedigree, Int(source), target, 0) }
  claim if has_own_ancestors(pedigree, animals) and animals.has(source) {
    is_within(pedigree, Int(source), target, generations * (animals.size + 3))
  }

  if generations <= exact_generations { traced_is_not_rounded(pedigree, Int(source), target) }
  if has_own_ancestors(pedigree, animals) and animals.has(source) {
    traced_brackets(pedigree, Int(source), target)
    traced_differs(pedigree, animals, source, target, generations)
  }
}

proof fn has_ancestor(pedigree: Pedigree, animals: [Animal], animal: Animal, ancestor: Int) {
  require has_own_ancestors(pedigree, animals), animals.has(animal)
  decreases pedigree.generation(Int(animal))
  claim if descends(pedigree, Int(animal), ancestor) { animals.has(Animal(ancestor)) }

  if pedigree.has(Int(animal)) {
    has_ancestor(pedigree, animals, Animal(pedigree.sire(Int(animal))), ancestor)
    has_ancestor(pedigree, animals, Animal(pedigree.dam(Int(animal))), ancestor)
  }
}

// An error in an animal's share reaches an ancestor in proportion to that ancestor's share in it.
// This adds up those proportions for the first `count` animals.
spec fn reach(pedigree: Pedigree, animals: [Animal], count: Int, ancestor: Int) -> Int {
  require count <= animals.size
  claim result >= 0

  if count <= 0 { return 0 }
  reach(pedigree, animals, count - 1, ancestor)
    + exact_share(pedigree, Int(animals[count - 1]), ancestor)
}

spec fn lambs_reach(
  pedigree: Pedigree,
  animals: [Animal],
  count: Int,
  parent: Int,
  end: Int,
) -> Int {
  require count <= animals.size

  if end <= 0 { return 0 }
  lambs_reach(pedigree, animals, count, parent, end - 1)
    + per_role(pedigree, end - 1, parent, reach(pedigree, animals, count, end - 1))
}

proof fn lambs_reach_grows(
  pedigree: Pedigree,
  animals: [Animal],
  count: Int,
  parent: Int,
  end: Int,
) {
  require count <= animals.size
  decreases end
  claim lambs_reach(pedigree, animals, count, parent, end)
    == if count <= 0 {
      0
    } else {
      lambs_reach(pedigree, animals, count - 1, parent, end)
        + lambs_shares(pedigree, Int(animals[count - 1]), parent, end)
    }

  if end > 0 { lambs_reach_grows(pedigree, animals, count, parent, end - 1) }
}

proof fn reach_is_handed_up(pedigree: Pedigree, animals: [Animal], count: Int, parent: Int) {
  spec all = one * room(pedigree)

  require 0 <= count <= animals.size, pedigree.has(parent)
  decreases count

  claim reach(pedigree, animals, count, parent) <= count * all
  claim lambs_reach(pedigree, animals, count, parent, pedigree.parents.size)
      + (if animals[..count].has(Animal(parent)) { 2 * all } else { 0 })
    <= 2 * reach(pedigree, animals, count, parent)

  lambs_reach_grows(pedigree, animals, count, parent, pedigree.parents.size)
  if count > 0 {
    reach_is_handed_up(pedigree, animals, count - 1, parent)
    share_is_handed_up(pedigree, Int(animals[count - 1]), parent)
    share_is_at_most_all(pedigree, Int(animals[count - 1]), parent)
  }
}

proof fn share_differs(pedigree: Pedigree, animals: [Animal], source: Animal, animal: Int) {
  spec low = share(pedigree, Int(source), animal, :down)
  spec high = share(pedigree, Int(source), animal, :up)
  spec all = one * room(pedigree)

  require has_own_ancestors(pedigree, animals), animals.has(source)
  decreases (pedigree.generation_count - pedigree.generation(animal), 1, 0)

  claim high - low <= 2 * animals.size
  claim (half(high, :up) - half(low, :down)) * all <= reach(pedigree, animals, animals.size, animal)

  if not descends(pedigree, Int(source), animal) {
    method.only_ancestors_share(pedigree, Int(source), animal, :down)
    return
  }

  prove (high - low + 2) * all
      <= 2 * reach(pedigree, animals, animals.size, animal)
      <= 2 * animals.size * all by {
    has_ancestor(pedigree, animals, source, animal)
    reach_is_handed_up(pedigree, animals, animals.size, animal)
    handed_differs(pedigree, animals, source, animal, pedigree.parents.size)
  }
}

proof fn handed_differs(
  pedigree: Pedigree,
  animals: [Animal],
  source: Animal,
  parent: Int,
  end: Int,
) {
  spec low = handed(pedigree, Int(source), parent, :down, end)
  spec high = handed(pedigree, Int(source), parent, :up, end)

  require has_own_ancestors(pedigree, animals), animals.has(source), pedigree.has(parent)
  decreases (pedigree.generation_count - pedigree.generation(parent), 0, end)

  claim (high - low) * one * room(pedigree)
    <= lambs_reach(pedigree, animals, animals.size, parent, end)

  if end <= 0 { return }
  handed_differs(pedigree, animals, source, parent, end - 1)
  if parent == pedigree.sire(end - 1) or parent == pedigree.dam(end - 1) {
    share_differs(pedigree, animals, source, end - 1)
  }
}

proof fn weighed_differs(low: Int, high: Int, weight: Int, count: Int) {
  require low >= 0, high >= 0, count >= 0, high - low <= 2 * count, 0 <= weight <= one / 2
  claim weighed(high, weight, :up) - weighed(low, weight, :down) <= count + 2
}

proof fn traced_differs(
  pedigree: Pedigree,
  animals: [Animal],
  source: Animal,
  target: Int,
  generations: Int,
) {
  require has_own_ancestors(pedigree, animals), animals.has(source)
  require pedigree.generation(target) <= generations
  decreases generations
  claim traced(pedigree, Int(source), target, :up) - traced(pedigree, Int(source), target, :down)
    <= generations * (animals.size + 3)

  if not pedigree.has(target) { return }
  traced_differs(pedigree, animals, source, pedigree.sire(target), generations - 1)
  traced_differs(pedigree, animals, source, pedigree.dam(target), generations - 1)
  share_differs(pedigree, animals, source, target)
  low = share(pedigree, Int(source), target, :down)
  high = share(pedigree, Int(source), target, :up)
  weighed_differs(low, high, variance(pedigree, target), animals.size)
}

proof fn handed_is_not_rounded(pedigree: Pedigree, source: Int, parent: Int, end: Int) {
  require pedigree.generation(source) <= exact_generations
  decreases (pedigree.generation_count - pedigree.generation(parent), end)
  claim handed(pedigree, source, parent, :up, end) == handed(pedigree, source, parent, :down, end)

  if end <= 0 or not pedigree.has(parent) { return }
  lamb = end - 1
  handed_is_not_rounded(pedigree, source, parent, lamb)
  if parent == pedigree.sire(lamb) or parent == pedigree.dam(lamb) {
    handed_is_not_rounded(pedigree, source, lamb, pedigree.parents.size)
    method.places_of_share(pedigree, source, lamb, :down, 1)
  }
}

proof fn traced_is_not_rounded(pedigree: Pedigree, source: Int, target: Int) {
  require max(pedigree.generation(source), pedigree.generation(target)) <= exact_generations
  decreases pedigree.generation(target)
  claim traced(pedigree, source, target, :up) == traced(pedigree, source, target, :down)

  if not pedigree.has(target) { return }
  (sire, dam) = (pedigree.sire(target), pedigree.dam(target))
  traced_is_not_rounded(pedigree, source, sire)
  traced_is_not_rounded(pedigree, source, dam)
  method.places_of_traced(pedigree, source, sire, :down, 1)
  method.places_of_traced(pedigree, source, dam, :down, 1)
  handed_is_not_rounded(pedigree, source, target, pedigree.parents.size)
  method.places_of_variance(pedigree, target)
  method.places_of_weighed(pedigree, source, target, variance(pedigree, target), :down, 0)
}

proof fn traced_is_true(pedigree: Pedigree, first: Int, second: Int) {
  spec found = traced(pedigree, first, second, :down)

  require max(pedigree.generation(first), pedigree.generation(second)) <= exact_generations
  decreases (pedigree.generation(first) + pedigree.generation(second), 2)

  claim found <= one and found * scale(pedigree) == true_kinship(pedigree, first, second)
  claim found * scale(pedigree) == unrounded(pedigree, first, second)

  traced_is_not_rounded(pedigree, first, second)
  traced_brackets(pedigree, first, second)
  unrounded_is_true(pedigree, first, second)
}

proof fn unrounded_is_true(pedigree: Pedigree, first: Int, second: Int) {
  require max(pedigree.generation(first), pedigree.generation(second)) <= exact_generations
  decreases (pedigree.generation(first) + pedigree.generation(second), 1)
  claim unrounded(pedigree, first, second) == true_kinship(pedigree, first, second)

  if first == second and pedigree.has(first) {
    has_no_excess(pedigree, first)
    unrounded_is_true(pedigree, pedigree.sire(first), pedigree.dam(first))
    return
  }

  mean_over_target(pedigree, first, second)
  if not descends(pedigree, second, first) { mean_over_source(pedigree, first, second) }
  if not pedigree.has(first) or not pedigree.has(second) { return }
  if pedigree.generation(first) > pedigree.generation(second) {
    unrounded_is_true(pedigree, pedigree.sire(first), second)
    unrounded_is_true(pedigree, pedigree.dam(first), second)
  } else {
    unrounded_is_true(pedigree, first, pedigree.sire(second))
    unrounded_is_true(pedigree, first, pedigree.dam(second))
  }
}

proof fn has_no_excess(pedigree: Pedigree, animal: Int) {
  require pedigree.generation(animal) <= exact_generations
  decreases (2 * pedigree.generation(animal), 0)
  claim excess_from(pedigree, animal) == 0
  claim if pedigree.has(animal) { excess(pedigree, animal) == 0 }

  if not pedigree.has(animal) { return }
  has_no_excess(pedigree, pedigree.sire(animal))
  has_no_excess(pedigree, pedigree.dam(animal))
  excess_is_inherited(pedigree, animal)
  method.places_of_variance(pedigree, animal)
  traced_is_true(pedigree, pedigree.sire(animal), pedigree.dam(animal))
}

proof fn is_not_far_below(pedigree: Pedigree, source: Int, target: Int, margin: Int) {
  require 0 <= source < pedigree.parents.size,
    margin == pedigree.generation_count * (pedigree.parents.size + 3)
  claim true_kinship(pedigree, source, target)
    <= (kinship(pedigree, source, target, :down) + margin) * scale(pedigree)

  all = range_list(0, pedigree.parents.size).map(number => Animal(number))
  prove every number in 0..all.size { all[number] == Animal(number) and all.has(Animal(number)) }
  margin_is_enough(pedigree, all, Animal(source), target)
  rounding_up_is_a_bound(pedigree, source, target)
}

spec fn overstated(pedigree: Pedigree, first: Int, second: Int) -> Int {
  unrounded(pedigree, first, second) - true_kinship(pedigree, first, second)
}

proof fn excess_is_small(pedigree: Pedigree, parent: Int, margin: Int) {
  require margin == pedigree.generation_count * (pedigree.parents.size + 3)
  claim excess_from(pedigree, parent)
    <= 2 * overstated(pedigree, parent, parent) + margin * scale(pedigree)

  is_not_far_below(pedigree, pedigree.sire(parent), pedigree.dam(parent), margin)
}

proof fn unrounded_is_not_too_high(
  pedigree: Pedigree,
  first: Int,
  second: Int,
  margin: Int,
  depth: Int,
) {
  require margin == pedigree.generation_count * (pedigree.parents.size + 3)
  require pedigree.generation(first) + pedigree.generation(second) <= depth
  decreases depth
  claim overstated(pedigree, first, second) <= depth * (margin + 2) * scale(pedigree)

  (sire, dam) = (pedigree.sire(first), pedigree.dam(first))
  if first == second and pedigree.has(first) {
    excess_is_inherited(pedigree, first)
    excess_is_small(pedigree, sire, margin)
    excess_is_small(pedigree, dam, margin)
    unrounded_is_not_too_high(pedigree, sire, sire, margin, depth - 1)
    unrounded_is_not_too_high(pedigree, sire, dam, margin, depth - 1)
    unrounded_is_not_too_high(pedigree, dam, dam, margin, depth - 1)
    return
  }

  mean_over_target(pedigree, first, second)
  if not descends(pedigree, second, first) { mean_over_source(pedigree, first, second) }
  if not pedigree.has(first) or not pedigree.has(second) { return }

  if pedigree.generation(first) > pedigree.generation(second) {
    unrounded_is_not_too_high(pedigree, sire, second, margin, depth - 1)
    unrounded_is_not_too_high(pedigree, dam, second, margin, depth - 1)
  } else {
    unrounded_is_not_too_high(pedigree, first, pedigree.sire(second), margin, depth - 1)
    unrounded_is_not_too_high(pedigree, first, pedigree.dam(second), margin, depth - 1)
  }
}
