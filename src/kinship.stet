// Inbreeding and kinship for a whole pedigree.
//
// An animal's inbreeding is the kinship of its parents, and a trace from its sire only needs the
// inbreeding of his ancestors. So the sires are traced a generation at a time, each to all of his
// mates at once, and the work within a generation is shared among threads. A thread writes only its
// own sires' families, and reads only what earlier generations wrote.
import parallel
import ./ancestry { Ancestry }
import ./families { Families, Sire }
import ./fraction { Fraction }
import ./pedigree { Animal, Pedigree }
import ./tracing { Rounding, Trace, Variance, lanes }

pub type Kinship {
  pedigree: read Pedigree,
  families: Families,
  inbreeding: List<Fraction>,  // This is indexed by Family.
  variances: List<Variance>,   // This is indexed by Animal.
}

pub fn Kinship.new(pedigree: Pedigree) -> Kinship { Kinship.among(pedigree, pedigree.animals()) }

// Only finds the inbreeding that a trace from these animals needs, and leaves the rest at 0.
pub fn Kinship.for_sources(pedigree: Pedigree, sources: [Animal]) -> Kinship {
  Kinship.among(pedigree, pedigree.with_ancestors(sources).list())
}

// The lambs have to include all of their own ancestors.
fn Kinship.among(pedigree: Pedigree, lambs: [Animal]) -> Kinship {
  families = Families.new(pedigree, lambs)
  var inbreeding = List<Fraction>.filled(families.dams.size, 0)
  var variances: List<Variance> = [0]
  for generation, members in pedigree.generations {
    for parents in pedigree.parents[members.start..members.end] {
      variances.push(tracing.variance(parents, parent => inbreeding[families.family_of(parent)]))
    }

    sires = families.sires.filter(sire => sire.generation == generation)
    batches = sires.chunks(lanes).list()
    bounds = batches.map(batch => Int(batch[0].start)) + [sires.last()?.end else 0]
    parallel.parts(edit inbreeding, bounds, (batch, edit results) => {
      fill_batch(pedigree, variances, families, batches[batch], edit results)
    })
  }

  Kinship { pedigree, families, inbreeding, variances }
}

pub fn Kinship.inbreeding_of(self, animal: Animal) -> Fraction {
  @inbreeding[@families.family_of(animal)]
}

pub fn Kinship.trace(self, ancestry: Ancestry, sources: [Animal], rounding: Rounding) -> Trace {
  Trace.new(ancestry, @variances, sources, rounding)
}

// The last bits can depend on which is the source, so commands go through the pairs module.
pub fn trace_pair(pedigree: Pedigree, source: Animal, target: Animal) -> Fraction {
  // Only the ancestors that they share add to their kinship, so no other inbreeding matters.
  of_target = pedigree.with_ancestors([target])
  shared = pedigree.with_ancestors([source]).list().filter(animal => of_target.has(animal))
  ancestry = Ancestry.of(pedigree, [source, target])
  Kinship.among(pedigree, shared).trace(ancestry, [source], :down).kinship(0, ancestry.slot(target))
}

// One trace from the batch's sires reaches all of their mates.
fn fill_batch(
  pedigree: Pedigree,
  variances: [Variance],
  families: Families,
  sires: [Sire],
  edit results: [Fraction],
) {
  first = sires[0].start
  sources = sires.map(sire => sire.animal)
  ancestry = Ancestry.of(pedigree, sources + families.dams[first..first + results.size])
  trace = Trace.new(ancestry, variances, sources, :down)
  for lane, sire in sires {
    for family in sire.start..sire.end {
      results[family - first] = trace.kinship(lane, ancestry.slot(families.dams[family]))
    }
  }
}
