// Inbreeding and kinship for a whole pedigree.
//
// An animal's inbreeding is the kinship of its parents, and that depends on the inbreeding of their
// ancestors. So the generations are done in order, and the work within each is shared among
// threads. A thread writes only its own batch of lambs and reads only earlier generations, and the
// batches don't depend on how many threads there are.
import parallel
import ./ancestry { Ancestry }
import ./fraction { Fraction }
import ./pedigree { Animal, Generation, Parents, Pedigree, unknown }
import ./tracing { Rounding, Trace, Variance, lanes }

// Both lists are indexed by Animal.
pub type Kinship { pedigree: read Pedigree, inbreeding: List<Fraction>, variances: List<Variance> }

pub fn Kinship.new(pedigree: Pedigree) -> Kinship {
  var inbreeding = List<Fraction>.filled(pedigree.parents.size, 0)
  var variances: List<Variance> = [0]
  for Generation { start, end } in pedigree.generations {
    lambs = pedigree.parents[start..end]
    bounds = batch_bounds(lambs)
    parallel.parts(edit inbreeding[start..end], bounds, (batch, edit results) => {
      fill_batch(pedigree, variances, lambs[bounds[batch]..bounds[batch + 1]], edit results)
    })

    for parents in lambs { variances.push(tracing.variance(parents, inbreeding)) }
  }

  Kinship { pedigree, inbreeding, variances }
}

pub fn Kinship.inbreeding_of(self, animal: Animal) -> Fraction { @inbreeding[Int(animal)] }

pub fn Kinship.trace(self, ancestry: Ancestry, sources: [Animal], rounding: Rounding) -> Trace {
  Trace.new(ancestry, @variances, sources, rounding)
}

// The last bits can depend on which is the source, so commands go through the pairs module.
pub fn Kinship.trace_pair(self, source: Animal, target: Animal) -> Fraction {
  ancestry = Ancestry.of(@pedigree, [source, target])
  @trace(ancestry, [source], :down).kinship(0, ancestry.slot(target))
}

// Divides a generation into batches that each have as many sires as a trace has lanes.
fn batch_bounds(lambs: [Parents]) -> List<Int> {
  var bounds: List<Int> = [0], sire_count = 0, last_sire = unknown
  for at, parents in lambs {
    if not parents.are_known() or parents.sire == last_sire { continue }
    if sire_count == lanes {
      bounds.push(at)
      sire_count = 0
    }

    sire_count += 1
    last_sire = parents.sire
  }

  bounds + [lambs.size]
}

// One trace from the batch's sires reaches all of their mates. A lamb with an unknown parent is
// left at 0.
fn fill_batch(
  pedigree: Pedigree,
  variances: [Variance],
  lambs: [Parents],
  edit results: [Fraction],
) {
  var families = lambs.filter(parents => parents.are_known())
  families.dedup()  // Full siblings are side by side, and share one entry.
  var sires = families.map(family => family.sire)
  sires.dedup()

  ancestry = Ancestry.of(pedigree, sires + families.map(family => family.dam))
  trace = Trace.new(ancestry, variances, sires, :down)
  var lane = 0
  for at, parents in lambs {
    if not parents.are_known() { continue }
    if at > 0 and parents == lambs[at - 1] {
      results[at] = results[at - 1]
    } else {
      if parents.sire != sires[lane] { lane += 1 }
      results[at] = trace.kinship(lane, ancestry.slot(parents.dam))
    }
  }
}
