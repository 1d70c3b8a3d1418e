// Inbreeding and kinship for a whole pedigree.
//
// An animal's inbreeding is the kinship of its parents, and a trace from its sire only needs the
// inbreeding of his ancestors. So the sires are traced a generation at a time, each to all of his
// mates at once, and the work within a generation is shared among threads. A thread returns only
// its own sires' families, and reads only what earlier generations found.
import parallel
import ./ancestry { Ancestry }
import ./excerpt { Excerpt }
import ./families { Families }
import ./fraction { Fraction }
import ./lines { Lines }
import ./pedigree { Animal, Pedigree }
import ./rounds { Results, Round, Threads }
import ./routes { Ends, Routes }
import ./tracing { Trace }
import ./variances { Variances }

pub type Kinship {
  families: Families,
  inbreeding: List<Fraction>,  // This is indexed by Family.
}

pub fn Kinship.new(pedigree: Pedigree, threads: Threads = 1) -> Kinship {
  Kinship.by(pedigree, threads, (round, edit traces) => round.run_on_demand(edit traces, threads))
}

fn Kinship.by(
  pedigree: Pedigree,
  threads: Threads,
  run: fn(Round, edit List<Trace>) -> List<Results>,
) -> Kinship {
  (families, ancestry) =
    parallel.both_complete(() => Families.new(pedigree), () => Ancestry.new(pedigree))
  var inbreeding = List<Fraction>.filled(families.dams.size, 0)
  var variances = Variances.new(), traces = List<Trace>()
  for sires in families.sires.chunks_by(sire => sire.generation) {
    end = ancestry.generation_ends[sires[0].generation]
    variances.grow_to(pedigree, ancestry, end, parent => inbreeding[families.family_of(parent)])
    for part in sires.chunks(rounds.most_sires(threads)) {
      round = Round.new(pedigree, ancestry, variances, part, families.dams, threads)
      for results in run(round, edit traces) {
        inbreeding[results.start..][..results.inbreeding.size].copy_from(results.inbreeding)
      }
    }
  }

  Kinship { families, inbreeding }
}

pub fn Kinship.inbreeding_of(self, animal: Animal) -> Fraction {
  @inbreeding[@families.family_of(animal)]
}

// This is the kinship of an excerpt of the pedigree. It returns the variances of an ancestry's
// steps, for traces that only depend on the inbreeding in that excerpt. Any other is taken to be 0.
pub fn Kinship.variances(
  self,
  excerpt: Excerpt,
  pedigree: Pedigree,
  ancestry: Ancestry,
) -> Variances {
  var variances = Variances.new()
  end = ancestry.members.size
  variances.grow_to(pedigree, ancestry, end, parent => @inbreeding_of(excerpt.number_of(parent)))
  variances
}

// The last bits can depend on which is the source, so commands go through the pairs module.
pub fn trace_pair(
  pedigree: Pedigree,
  source: Animal,
  target: Animal,
  threads: Threads = 1,
) -> Fraction {
  both = Excerpt.new(pedigree, [source, target])
  (first, second) = (both.number_of(source), both.number_of(target))
  ancestry = Ancestry.new(both.pedigree, [first])

  // Only the ancestors that they share add to their kinship, so no other inbreeding matters.
  var shared = both.pedigree.with_ancestors([first])
  shared.keep_only(both.pedigree.with_ancestors([second]))
  excerpt = Excerpt.of(both.pedigree, shared)
  kinship = Kinship.by(
    excerpt.pedigree,
    threads,
    (round, edit traces) => round.run_in_turn(edit traces, threads),
  )
  variances = kinship.variances(excerpt, both.pedigree, ancestry)

  line = Lines.new(both.pedigree, ancestry, [second])
  (sources, targets) = ([ancestry.slot(first)], line.members())
  routes = Routes.new(ancestry, [Ends { sources, targets }])
  var trace = Trace.new(ancestry)
  trace.find_pairs(ancestry, variances, routes.route(0), line, [0])[0]
}
