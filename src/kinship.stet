// Inbreeding and kinship for a whole pedigree.
//
// An animal's inbreeding is the kinship of its parents, and a trace from its sire only needs the
// inbreeding of his ancestors. So the sires are traced a generation at a time, each to all of his
// mates at once, and the work within a generation is shared among threads. A thread writes only its
// own sires' families, and reads only what earlier generations wrote.
import ./ancestry { Ancestry }
import ./families { Families, Sire }
import ./fraction { Fraction }
import ./lines { Lines }
import ./pedigree { Animal, Pedigree }
import ./routes { Ends, Routes, most_routes }
import ./tracing { Lane, Trace, lanes }
import ./variances { Variances }

pub type Threads = Int where it >= 1

pub type Kinship {
  families: Families,
  inbreeding: List<Fraction>,  // This is indexed by Family.
}

pub fn Kinship.new(pedigree: Pedigree, threads: Threads = 1) -> Kinship {
  Kinship.among(pedigree, pedigree.animals(), threads)
}

// Only finds the inbreeding that a trace from these animals needs, and leaves the rest at 0.
pub fn Kinship.for_sources(pedigree: Pedigree, sources: [Animal], threads: Threads) -> Kinship {
  Kinship.among(pedigree, pedigree.with_ancestors(sources).list(), threads)
}

// One thread's part of a generation.
type Worker { trace: Trace, results: List<List<Fraction>> = [] }

// The lambs have to include all of their own ancestors.
fn Kinship.among(pedigree: Pedigree, take lambs: List<Animal>, threads: Threads) -> Kinship {
  families = Families.new(pedigree, lambs)
  ancestry = Ancestry.new(pedigree, [], lambs)
  lambs = []
  var kinship = Kinship { inbreeding: List.filled(families.dams.size, 0), families }
  var variances = Variances.new(), workers = List<Worker>()
  for sires in kinship.families.sires.chunks_by(sire => sire.generation) {
    end = ancestry.generation_ends[sires[0].generation]
    variances.grow_to(ancestry, end, parent => kinship.inbreeding_of(parent))

    batches = sires.chunks(lanes).list()
    worker_count = min(threads, batches.size)
    while workers.size < worker_count { workers.push(Worker { trace: Trace.new(ancestry) }) }

    // The batches are dealt out in turn, since neighbors cost about the same.
    workers[..worker_count].parallel_each((first, edit worker) => {
      var share = List<[Sire]>()
      for batch in first..batches.size by worker_count { share.push(batches[batch]) }
      worker.results.clear()
      for group in share.chunks(most_routes) {
        worker.trace_sires(ancestry, variances, kinship.families.dams, group)
      }
    })

    for index, batch in batches {
      results = workers[index % worker_count].results[index / worker_count]
      kinship.inbreeding[batch[0].start..][..results.size].copy_from(results)
    }
  }

  kinship
}

fn Worker.trace_sires(
  edit self,
  ancestry: Ancestry,
  variances: Variances,
  dams: [Animal],
  batches: [[Sire]],
) {
  mates = batches.map(batch => Lines.new(ancestry, dams[batch[0].start..batch[batch.size - 1].end]))
  sources = batches.map(batch => batch.map(sire => ancestry.slot(sire.animal)))
  targets = mates.map(lines => lines.members())
  routes = Routes.new(ancestry, List.filled_by(batches.size, index => Ends {
    sources: sources[index],
    targets: targets[index],
  }))

  for index, batch in batches {
    var mate_lanes = List<Lane>()
    for lane, sire in batch { mate_lanes.grow_by(sire.end - sire.start, lane) }
    route = routes.route(index)
    @results.push(@trace.find_pairs(ancestry, variances, route, mates[index], mate_lanes))
  }
}

pub fn Kinship.inbreeding_of(self, animal: Animal) -> Fraction {
  @inbreeding[@families.family_of(animal)]
}

pub fn Kinship.variances(self, ancestry: Ancestry) -> Variances {
  var variances = Variances.new()
  variances.grow_to(ancestry, ancestry.members.size, parent => @inbreeding_of(parent))
  variances
}

// The last bits can depend on which is the source, so commands go through the pairs module.
pub fn trace_pair(
  pedigree: Pedigree,
  source: Animal,
  target: Animal,
  threads: Threads = 1,
) -> Fraction {
  // Only the ancestors that they share add to their kinship, so no other inbreeding matters.
  of_target = pedigree.with_ancestors([target])
  shared = pedigree.with_ancestors([source]).list().filter(animal => of_target.has(animal))
  kinship = Kinship.among(pedigree, shared, threads)

  ancestry = Ancestry.new(pedigree, [source], pedigree.with_ancestors([source, target]).list())
  line = Lines.new(ancestry, [target])
  (sources, targets) = ([ancestry.slot(source)], line.members())
  routes = Routes.new(ancestry, [Ends { sources, targets }])
  var trace = Trace.new(ancestry)
  trace.find_pairs(ancestry, kinship.variances(ancestry), routes.route(0), line, [0])[0]
}
