// Inbreeding and kinship for a whole pedigree.
//
// An animal's inbreeding is the kinship of its parents, and a trace from its sire only needs the
// inbreeding of his ancestors. So the sires are traced a generation at a time, each to all of his
// mates at once, and the work within a generation is shared among threads. A thread writes only its
// own sires' families, and reads only what earlier generations wrote.
import parallel
import ./ancestry { Ancestry }
import ./families { Families, Sire }
import ./fraction { Fraction }
import ./lines { Lines }
import ./pedigree { Animal, Pedigree }
import ./routes { Ends, Route, Routes, most_routes }
import ./tracing { Lane, Trace, Variance, lanes }

pub type Threads = Int where it >= 1

pub type Kinship {
  families: Families,
  inbreeding: List<Fraction>,  // This is indexed by Family.
}

pub fn Kinship.new(pedigree: Pedigree, threads: Threads = 1) -> Kinship {
  Kinship.among(pedigree, pedigree.animals(), threads)
}

// Only finds the inbreeding that a trace from these animals needs, and leaves the rest at 0.
pub fn Kinship.for_sources(pedigree: Pedigree, sources: [Animal], threads: Threads) -> Kinship {
  Kinship.among(pedigree, pedigree.with_ancestors(sources).list(), threads)
}

// One thread's part of a generation.
type Worker { trace: Trace, results: List<Fraction> = [] }

// The lambs have to include all of their own ancestors.
fn Kinship.among(pedigree: Pedigree, take lambs: List<Animal>, threads: Threads) -> Kinship {
  families = Families.new(pedigree, lambs)
  ancestry = Ancestry.new(pedigree, [], lambs)
  lambs = []
  var kinship = Kinship { inbreeding: List.filled(families.dams.size, 0), families }
  var variances = List<Variance>(), workers = List<Worker>()
  for sires in kinship.families.sires.chunks_by(sire => sire.generation) {
    youngest = sires.map(sire => ancestry.slot(sire.animal)).max() else 0
    for animal in ancestry.animals[variances.size..ancestry.members[youngest].end_step()] {
      variances.push(kinship.variance(pedigree, animal))
    }

    batch_count = sires.size.ceil_div(lanes)
    worker_count = min(threads, batch_count)
    while workers.size < worker_count { workers.push(Worker { trace: Trace.new(ancestry) }) }
    workers[..worker_count].parallel_each((index, edit worker) => {
      share = sires[sires.size * index / worker_count..sires.size * (index + 1) / worker_count]
      worker.results.clear()
      for group in share.chunks(most_routes * lanes) {
        worker.trace_sires(ancestry, variances, kinship.families.dams, group)
      }
    })

    var family = sires[0].start
    for worker in workers[..worker_count] {
      kinship.inbreeding[family..family + worker.results.size].copy_from(worker.results)
      family += worker.results.size
    }
  }

  kinship
}

fn Worker.trace_sires(
  edit self,
  ancestry: Ancestry,
  variances: [Variance],
  dams: [Animal],
  sires: [Sire],
) {
  batches = sires.chunks(lanes).list()
  mates = batches.map(batch => Lines.new(ancestry, dams[batch[0].start..batch[batch.size - 1].end]))
  routes = Routes.new(ancestry, List.filled_by(batches.size, index => Ends {
    sources: batches[index].map(sire => ancestry.slot(sire.animal)),
    targets: mates[index].members(),
  }))

  for index, batch in batches {
    var mate_lanes = List<Lane>()
    for lane, sire in batch { mate_lanes.grow_by(sire.end - sire.start, lane) }
    route = routes.route(index)
    @results.append(@trace.find_pairs(ancestry, variances, route, mates[index], mate_lanes))
  }
}

pub fn Kinship.inbreeding_of(self, animal: Animal) -> Fraction {
  @inbreeding[@families.family_of(animal)]
}

fn Kinship.variance(self, pedigree: Pedigree, animal: Animal) -> Variance {
  tracing.variance(pedigree.parents_of(animal), parent => @inbreeding_of(parent))
}

// Returns the variance of each of the ancestry's steps.
pub fn Kinship.variances(self, ancestry: Ancestry) -> List<Variance> {
  parallel.map(ancestry.animals, animal => @variance(ancestry.pedigree, animal))
}

// The last bits can depend on which is the source, so commands go through the pairs module.
pub fn trace_pair(
  pedigree: Pedigree,
  source: Animal,
  target: Animal,
  threads: Threads = 1,
) -> Fraction {
  // Only the ancestors that they share add to their kinship, so no other inbreeding matters.
  of_target = pedigree.with_ancestors([target])
  shared = pedigree.with_ancestors([source]).list().filter(animal => of_target.has(animal))
  kinship = Kinship.among(pedigree, shared, threads)

  ancestry = Ancestry.new(pedigree, [source], pedigree.with_ancestors([source, target]).list())
  line = Lines.new(ancestry, [target])
  route = Route.new(ancestry, Ends { sources: [ancestry.slot(source)], targets: line.members() })
  var trace = Trace.new(ancestry)
  trace.find_pairs(ancestry, kinship.variances(ancestry), route, line, [0])[0]
}
