// The method gives the same bits on an excerpt as on the whole pedigree.
part of method

pub proof fn closed_set_holds_ancestors(
  pedigree: Pedigree,
  set: AnimalSet,
  animal: Int,
  ancestor: Int,
) {
  require pedigree.is_closed(set), animal == 0 or set.holds(animal)
  decreases pedigree.generation(animal)
  claim if descends(pedigree, animal, ancestor) { set.holds(ancestor) }

  unfold descends(pedigree, animal, ancestor)
  if pedigree.has(animal) {
    prove pedigree.is_followed(set, animal)
    closed_set_holds_ancestors(pedigree, set, pedigree.sire(animal), ancestor)
    closed_set_holds_ancestors(pedigree, set, pedigree.dam(animal), ancestor)
  }
}

pub proof fn part_has_ancestors(
  part: Pedigree,
  whole: Pedigree,
  originals: [Animal],
  animal: Int,
  ancestor: Int,
) {
  require part.is_part_of(whole, originals), 0 <= animal < originals.size
  decreases part.generation(animal)
  claim if descends(whole, Int(originals[animal]), ancestor) { originals.has(Animal(ancestor)) }

  unfold descends(whole, Int(originals[animal]), ancestor)
  if part.has(animal) {
    part_has_ancestors(part, whole, originals, part.sire(animal), ancestor)
    part_has_ancestors(part, whole, originals, part.dam(animal), ancestor)
  }
}

proof fn same_share(
  part: Pedigree,
  whole: Pedigree,
  originals: [Animal],
  source: Int,
  animal: Int,
  rounding: Rounding,
) {
  require part.is_part_of(whole, originals),
    0 <= source < originals.size,
    0 <= animal < originals.size
  decreases (part.generation_count - part.generation(animal), 1, 0)
  claim share(part, source, animal, rounding)
    == share(whole, Int(originals[source]), Int(originals[animal]), rounding)

  unfold share(part, source, animal, rounding)
  unfold share(whole, Int(originals[source]), Int(originals[animal]), rounding)
  if part.has(animal) {
    same_handed(
      part, whole, originals, source, animal, rounding, originals.size, whole.parents.size,
    )
  }
}

// The part's animals below `end` are those that it has of the whole's below `whole_end`.
proof fn same_handed(
  part: Pedigree,
  whole: Pedigree,
  originals: [Animal],
  source: Int,
  parent: Int,
  rounding: Rounding,
  end: Int,
  whole_end: Int,
) {
  require part.is_part_of(whole, originals), 0 <= source < originals.size, part.has(parent)
  require 0 <= end <= originals.size, end == 0 or Int(originals[end - 1]) < whole_end
  require end == originals.size or whole_end <= Int(originals[end])
  decreases (part.generation_count - part.generation(parent), 0, whole_end)
  claim handed(part, source, parent, rounding, end)
    == handed(whole, Int(originals[source]), Int(originals[parent]), rounding, whole_end)

  unfold handed(whole, Int(originals[source]), Int(originals[parent]), rounding, whole_end)
  lamb = whole_end - 1
  if lamb < 0 {
    unfold handed(part, source, parent, rounding, end)
    return
  }

  if end > 0 and Int(originals[end - 1]) == lamb {
    unfold handed(part, source, parent, rounding, end)
    same_handed(part, whole, originals, source, parent, rounding, end - 1, lamb)
    prove (part.sire(end - 1) == parent) == (whole.sire(lamb) == Int(originals[parent]))
    prove (part.dam(end - 1) == parent) == (whole.dam(lamb) == Int(originals[parent]))
    if parent == part.sire(end - 1) or parent == part.dam(end - 1) {
      same_share(part, whole, originals, source, end - 1, rounding)
    }
  } else {
    same_handed(part, whole, originals, source, parent, rounding, end, lamb)
    part_has_ancestors(part, whole, originals, source, lamb)
    only_ancestors_share(whole, Int(originals[source]), lamb, rounding)
  }
}

pub proof fn same_traced(
  part: Pedigree,
  whole: Pedigree,
  originals: [Animal],
  source: Int,
  target: Int,
  rounding: Rounding,
) {
  require part.is_part_of(whole, originals),
    0 <= source < originals.size,
    0 <= target < originals.size
  decreases (part.generation(target), 1)
  claim traced(part, source, target, rounding)
    == traced(whole, Int(originals[source]), Int(originals[target]), rounding)

  unfold traced(part, source, target, rounding)
  unfold traced(whole, Int(originals[source]), Int(originals[target]), rounding)
  if not part.has(target) { return }
  same_traced(part, whole, originals, source, part.sire(target), rounding)
  same_traced(part, whole, originals, source, part.dam(target), rounding)
  same_share(part, whole, originals, source, target, rounding)
  prove variance(part, target) == variance(whole, Int(originals[target])) by {
    unfold variance(part, target)
    unfold variance(whole, Int(originals[target]))
    same_inbreeding(part, whole, originals, part.sire(target))
    same_inbreeding(part, whole, originals, part.dam(target))
  }
}

pub proof fn same_inbreeding(part: Pedigree, whole: Pedigree, originals: [Animal], lamb: Int) {
  require part.is_part_of(whole, originals), 0 <= lamb < originals.size
  decreases (part.generation(lamb), 0)
  claim inbreeding(part, lamb) == inbreeding(whole, Int(originals[lamb]))

  unfold inbreeding(part, lamb)
  unfold inbreeding(whole, Int(originals[lamb]))
  if part.has(lamb) {
    same_traced(part, whole, originals, part.sire(lamb), part.dam(lamb), :down)
  }
}
