// The weights that a trace gives to each ancestor's share.
import parallel
import ./ancestry { Ancestry, generations_rise, know_slot, step_is_older }
import ./fraction { Fraction, one }
import ./method { descends, descends_from_parent }
import ./pedigree { Animal, Parents, Pedigree, unknown }

// The part of an animal's kinship with itself that its parents don't account for, which comes from
// the luck of which gene copies they passed on. It's known as the Mendelian sampling variance.
pub type Variance = u64 where it <= one / 2

pub type Variances {
  pub readonly by_step: List<Variance> = [],

  // This weighs a member's share for all of its steps at once, which is only the same where nothing
  // is rounded. Each step back has half the share, and passes half as much on, so counts a quarter.
  // The total is at most 1/2 too, since a step that has a known dam adds no more than 3/8.
  pub readonly by_member: List<Variance> = [],
}

pub fn Variances.new() -> Variances { Variances {} }

// They're the method's for all of the source's ancestors, as far as they go. No other has a share.
pub spec fn Variances.are_right_for(self, ancestry: Ancestry, source: Int) -> Bool {
  are_right_by_step(ancestry, @by_step, source)
    and are_right_by_member(ancestry, @by_member, source)
}

pub spec fn Variances.are_right(self, ancestry: Ancestry) -> Bool {
  every source in 0..ancestry.pedigree.parents.size { @are_right_for(ancestry, source) }
}

pub spec fn are_right_by_step(ancestry: Ancestry, by_step: [Variance], source: Int) -> Bool {
  every step, own in by_step {
    if descends(ancestry.pedigree, source, ancestry.animal(step)) {
      own == method.variance(ancestry.pedigree, ancestry.animal(step))
    }
  }
}

pub spec fn are_right_by_member(ancestry: Ancestry, by_member: [Variance], source: Int) -> Bool {
  every slot, total in by_member {
    if descends(ancestry.pedigree, source, ancestry.member(slot)) {
      total == line_variance(ancestry, ancestry.first(slot), ancestry.end(slot))
    }
  }
}

pub spec fn line_variance(ancestry: Ancestry, first: Int, end: Int) -> Int {
  decreases end - first
  claim result >= 0

  if end <= first { return 0 }
  line_variance(ancestry, first, end - 1) / 4
    + method.variance(ancestry.pedigree, ancestry.animal(end - 1))
}

// Covers the members before `end`. The inbreeding of their steps' parents has to be known.
pub inline fn Variances.grow_to(
  edit self,
  pedigree: Pedigree,
  ancestry: Ancestry,
  end: Size,
  inbreeding_of: pure fn(Animal) -> Fraction,
) {
  proved require identical(ancestry.pedigree, pedigree)
  claim every source in 0..pedigree.parents.size {
    is_known = every parent in 1..pedigree.parents.size {
      if descends(pedigree, source, parent)
          and pedigree.generation(parent) < ancestry.generation(end - 1) {
        if inbreeding_of(Animal(parent)) returns given {
          given == method.inbreeding(pedigree, parent)
        }
      }
    }

    if is_known and (old self).are_right_for(ancestry, source) { @are_right_for(ancestry, source) }
  }

  steps = ancestry.animals[@by_step.size..ancestry.members[end - 1].end_step()]
  spec before = self
  added = parallel.map(steps, animal => variance(pedigree.parents_of(animal), inbreeding_of))
  prove every at, animal in steps {
    pedigree.generation(Int(animal)) <= ancestry.generation(end - 1)
  } by {
    step_is_no_later(ancestry, before.by_step.size + at, end - 1)
  }

  prove every source in 0..pedigree.parents.size {
    every animal in steps { has_parents_too(pedigree, source, Int(animal)) }
  } by {
    descends_from_parents(pedigree, source, Int(animal))
  }

  prove every at, animal in steps {
    (sire, dam) = (pedigree.sire(Int(animal)), pedigree.dam(Int(animal)))
    knows_sire = if inbreeding_of(Animal(sire)) returns given {
      sire == 0 or given == method.inbreeding(pedigree, sire)
    }

    knows_dam = if inbreeding_of(Animal(dam)) returns given {
      dam == 0 or given == method.inbreeding(pedigree, dam)
    }

    if knows_sire and knows_dam { added[at] == method.variance(pedigree, Int(animal)) }
  } by {
    unfold method.variance(pedigree, Int(animal))
  }

  @by_step.append(added)
  @add_members(ancestry, end)
}

fn Variances.add_members(edit self, ancestry: Ancestry, end: Size) {
  claim every source: Int {
    if (old self).are_right_for(ancestry, source) { @are_right_for(ancestry, source) }
  }

  for slot in @by_member.size..end { @by_member.push(add_up_line(ancestry, @by_step, slot)) }
}

inline fn add_up_line(ancestry: Ancestry, by_step: [Variance], slot: Size) -> Variance {
  claim every source: Int {
    if are_right_by_step(ancestry, by_step, source)
        and descends(ancestry.pedigree, source, ancestry.member(slot)) {
      result == line_variance(ancestry, ancestry.first(slot), ancestry.end(slot))
    }
  }

  member = ancestry.members[slot]
  var total: Variance = 0
  for step in Int(member.first_step)..member.end_step() {
    invariant every source: Int {
      if are_right_by_step(ancestry, by_step, source)
          and descends(ancestry.pedigree, source, ancestry.member(slot)) {
        total == line_variance(ancestry, ancestry.first(slot), step)
      }
    }

    prove every source: Int {
      if descends(ancestry.pedigree, source, ancestry.member(slot)) {
        descends(ancestry.pedigree, source, ancestry.animal(step))
      }
    } by {
      descends_from_step(ancestry, source, slot, step)
    }

    total = total / 4 + by_step[step]
  }

  total
}

pub proof fn descends_from_step(ancestry: Ancestry, source: Int, slot: Int, step: Int) {
  require ancestry.first(slot) <= step < ancestry.end(slot)
  decreases ancestry.end(slot) - step
  claim if descends(ancestry.pedigree, source, ancestry.member(slot)) {
    descends(ancestry.pedigree, source, ancestry.animal(step))
  }

  if step + 1 == ancestry.end(slot) { return }
  descends_from_step(ancestry, source, slot, step + 1)
  descends_from_parent(ancestry.pedigree, source, ancestry.animal(step + 1), ancestry.animal(step))
}

// This rounds up, from inbreeding that was rounded down. So the variances give each animal at least
// the kinship with itself that it should have, and so overstate every kinship if anything. The
// upper bound relies on that.
inline fn variance(parents: Parents, inbreeding_of: fn(Animal) -> Fraction) -> Variance {
  from_sire = variance_from(parents.sire, inbreeding_of(parents.sire))
  from_dam = variance_from(parents.dam, inbreeding_of(parents.dam))
  (from_sire + from_dam).ceil_div(8)
}

// Returns eight times one parent's part. An inbred parent's two copies are more often alike.
fn variance_from(parent: Animal, inbreeding: Fraction) -> u64 {
  if parent == unknown { 2 * one } else { one - inbreeding }
}

proof fn step_is_no_later(ancestry: Ancestry, step: Int, slot: Int) {
  require 0 <= slot < ancestry.members.size, 0 <= step < ancestry.end(slot)
  decreases slot
  claim ancestry.pedigree.generation(ancestry.animal(step)) <= ancestry.generation(slot)

  if slot == 0 { return }
  generations_rise(ancestry, slot - 1, slot)
  if step < ancestry.first(slot) {
    step_is_no_later(ancestry, step, slot - 1)
  } else {
    step_is_older(ancestry, slot, step)
  }
}

spec fn has_parents_too(pedigree: Pedigree, source: Int, lamb: Int) -> Bool {
  (sire, dam) = (pedigree.sire(lamb), pedigree.dam(lamb))
  not descends(pedigree, source, lamb)
    or ((sire == 0 or descends(pedigree, source, sire))
      and (dam == 0 or descends(pedigree, source, dam)))
}

pub proof fn descends_from_parents(pedigree: Pedigree, source: Int, lamb: Int) {
  claim has_parents_too(pedigree, source, lamb)

  if pedigree.sire(lamb) != 0 {
    descends_from_parent(pedigree, source, lamb, pedigree.sire(lamb))
  }
}
