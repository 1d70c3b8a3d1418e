// The weights that a trace gives to each ancestor's share.
import parallel
import ./ancestry { Ancestry }
import ./fraction { Fraction, one }
import ./pedigree { Animal, Parents, Pedigree, unknown }

// The part of an animal's kinship with itself that its parents don't account for, which comes from
// the luck of which gene copies they passed on. It's known as the Mendelian sampling variance.
pub type Variance = u64 where it <= one / 2

pub type Variances {
  pub readonly by_step: List<Variance> = [],

  // This weighs a member's share for all of its steps at once, which is only the same where nothing
  // is rounded. Each step back has half the share, and passes half as much on, so counts a quarter.
  // The total is at most 1/2 too, since a step that has a known dam adds no more than 3/8.
  pub readonly by_member: List<Variance> = [],
}

pub fn Variances.new() -> Variances { Variances {} }

// Covers the members before `end`. The inbreeding of their steps' parents has to be known.
pub fn Variances.grow_to(
  edit self,
  pedigree: Pedigree,
  ancestry: Ancestry,
  end: Size,
  inbreeding_of: pure fn(Animal) -> Fraction,
) {
  members = ancestry.members[@by_member.size..end]
  steps = ancestry.animals[@by_step.size..ancestry.members[end - 1].end_step()]
  @by_step.append(
    parallel.map(steps, animal => variance(pedigree.parents_of(animal), inbreeding_of))
  )
  for member in members {
    var total: Variance = 0
    for own in @by_step[Int(member.first_step)..member.end_step()] { total = total / 4 + own }
    @by_member.push(total)
  }
}

// This rounds up, from inbreeding that was rounded down. So the variances give each animal at least
// the kinship with itself that it should have, and so overstate every kinship if anything. The
// upper bound relies on that.
inline fn variance(parents: Parents, inbreeding_of: fn(Animal) -> Fraction) -> Variance {
  from_sire = variance_from(parents.sire, inbreeding_of(parents.sire))
  from_dam = variance_from(parents.dam, inbreeding_of(parents.dam))
  (from_sire + from_dam).ceil_div(8)
}

// Returns eight times one parent's part. An inbred parent's two copies are more often alike.
fn variance_from(parent: Animal, inbreeding: Fraction) -> u64 {
  if parent == unknown { 2 * one } else { one - inbreeding }
}
