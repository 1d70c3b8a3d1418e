// The method gives the same bits on an excerpt as on the whole pedigree.
part of method

pub proof fn closed_set_holds_ancestors(
  pedigree: Pedigree,
  set: AnimalSet,
  animal: Int,
  ancestor: Int,
) {
  require pedigree.is_closed(set), animal == 0 or set.holds(animal)
  decreases pedigree.generation(animal)
  claim if descends(pedigree, animal, ancestor) { set.holds(ancestor) }

  if pedigree.has(animal) {
    closed_set_holds_ancestors(pedigree, set, pedigree.sire(animal), ancestor)
    closed_set_holds_ancestors(pedigree, set, pedigree.dam(animal), ancestor)
  }
}

pub proof fn part_has_ancestors(
  part: Pedigree,
  whole: Pedigree,
  originals: [Animal],
  animal: Int,
  ancestor: Int,
) {
  require part.is_part_of(whole, originals), 0 <= animal < originals.size
  decreases part.generation(animal)
  claim if descends(whole, Int(originals[animal]), ancestor) { originals.has(Animal(ancestor)) }

  if part.has(animal) {
    part_has_ancestors(part, whole, originals, part.sire(animal), ancestor)
    part_has_ancestors(part, whole, originals, part.dam(animal), ancestor)
  }
}

proof fn same_share(
  part: Pedigree,
  whole: Pedigree,
  originals: [Animal],
  source: Int,
  animal: Int,
  rounding: Rounding,
) {
  require part.is_part_of(whole, originals),
    0 <= source < originals.size,
    0 <= animal < originals.size
  decreases (part.generation_count - part.generation(animal), 1, 0)
  claim share(part, source, animal, rounding)
    == share(whole, Int(originals[source]), Int(originals[animal]), rounding)

  if part.has(animal) {
    same_handed(
      part, whole, originals, source, animal, rounding, originals.size, whole.parents.size,
    )
  }
}

// The part's animals below `end` are those that it has of the whole's below `whole_end`.
proof fn same_handed(
  part: Pedigree,
  whole: Pedigree,
  originals: [Animal],
  source: Int,
  parent: Int,
  rounding: Rounding,
  end: Int,
  whole_end: Int,
) {
  require part.is_part_of(whole, originals), 0 <= source < originals.size, part.has(parent)
  require 0 <= end <= originals.size, end == 0 or Int(originals[end - 1]) < whole_end
  require end == originals.size or whole_end <= Int(originals[end])
  decreases (part.generation_count - part.generation(parent), 0, whole_end)
  claim handed(part, source, parent, rounding, end)
    == handed(whole, Int(originals[source]), Int(originals[parent]), rounding, whole_end)

  lamb = whole_end - 1
  if lamb < 0 { return }

  if end > 0 and Int(originals[end - 1]) == lamb {
    same_handed(part, whole, originals, source, parent, rounding, end - 1, lamb)
  } else {
    same_handed(part, whole, originals, source, parent, rounding, end, lamb)
    part_has_ancestors(part, whole, originals, source, lamb)
    only_ancestors_share(whole, Int(originals[source]), lamb, rounding)
  }
}

pub proof fn same_traced(
  part: Pedigree,
  whole: Pedigree,
  originals: [Animal],
  source: Int,
  target: Int,
  rounding: Rounding,
) {
  require part.is_part_of(whole, originals),
    0 <= source < originals.size,
    0 <= target < originals.size
  decreases (part.generation(target), 1)
  claim traced(part, source, target, rounding)
    == traced(whole, Int(originals[source]), Int(originals[target]), rounding)

  if not part.has(target) { return }
  same_traced(part, whole, originals, source, part.sire(target), rounding)
  same_traced(part, whole, originals, source, part.dam(target), rounding)
  same_share(part, whole, originals, source, target, rounding)
}

pub proof fn same_inbreeding(part: Pedigree, whole: Pedigree, originals: [Animal], lamb: Int) {
  require part.is_part_of(whole, originals), 0 <= lamb < originals.size
  decreases (part.generation(lamb), 0)
  claim inbreeding(part, lamb) == inbreeding(whole, Int(originals[lamb]))

  if part.has(lamb) {
    same_traced(part, whole, originals, part.sire(lamb), part.dam(lamb), :down)
  }
}
