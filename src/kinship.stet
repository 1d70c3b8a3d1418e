// Inbreeding and kinship for a whole pedigree.
//
// An animal's inbreeding is the kinship of its parents, and a trace from its sire only needs the
// inbreeding of his ancestors. So the sires are traced a generation at a time, each to all of his
// mates at once, and the work within a generation is shared among threads. A thread writes only its
// own sires' families, and reads only what earlier generations wrote.
import parallel
import ./ancestry { Ancestry }
import ./excerpt { Excerpt }
import ./families { Families, Sire }
import ./fraction { Fraction }
import ./lines { Lines }
import ./pedigree { Animal, Pedigree }
import ./routes { Ends, Routes, most_routes }
import ./tracing { Lane, Trace, lanes }
import ./variances { Variances }

pub type Threads = Int where it >= 1

pub type Kinship {
  families: Families,
  inbreeding: List<Fraction>,  // This is indexed by Family.
}

// One thread's part of a generation.
type Worker { trace: Trace, results: List<List<Fraction>> = [] }

pub fn Kinship.new(pedigree: Pedigree, threads: Threads = 1) -> Kinship {
  (families, ancestry) =
    parallel.both_complete(() => Families.new(pedigree), () => Ancestry.new(pedigree))
  var kinship = Kinship { inbreeding: List.filled(families.dams.size, 0), families }
  var variances = Variances.new(), workers = List<Worker>()
  for sires in kinship.families.sires.chunks_by(sire => sire.generation) {
    end = ancestry.generation_ends[sires[0].generation]
    variances.grow_to(pedigree, ancestry, end, parent => kinship.inbreeding_of(parent))

    batches = sires.chunks(lanes).list()
    worker_count = min(threads, batches.size)
    while workers.size < worker_count { workers.push(Worker { trace: Trace.new(ancestry) }) }

    // The batches are dealt out in turn, since neighbors cost about the same.
    workers[..worker_count].parallel_each((first, edit worker) => {
      var share = List<[Sire]>()
      for batch in first..batches.size by worker_count { share.push(batches[batch]) }
      worker.results.clear()
      for group in share.chunks(most_routes) {
        worker.trace_sires(pedigree, ancestry, variances, kinship.families.dams, group)
      }
    })

    for index, batch in batches {
      results = workers[index % worker_count].results[index / worker_count]
      kinship.inbreeding[batch[0].start..][..results.size].copy_from(results)
    }
  }

  kinship
}

fn Worker.trace_sires(
  edit self,
  pedigree: Pedigree,
  ancestry: Ancestry,
  variances: Variances,
  dams: [Animal],
  batches: [[Sire]],
) {
  mates = batches.map(
    batch => Lines.new(pedigree, ancestry, dams[batch[0].start..batch[batch.size - 1].end])
  )
  sources = batches.map(batch => batch.map(sire => ancestry.slot(sire.animal)))
  targets = mates.map(lines => lines.members())
  routes = Routes.new(ancestry, List.filled_by(batches.size, index => Ends {
    sources: sources[index],
    targets: targets[index],
  }))

  for index, batch in batches {
    var mate_lanes = List<Lane>()
    for lane, sire in batch { mate_lanes.grow_by(sire.end - sire.start, lane) }
    route = routes.route(index)
    @results.push(@trace.find_pairs(ancestry, variances, route, mates[index], mate_lanes))
  }
}

pub fn Kinship.inbreeding_of(self, animal: Animal) -> Fraction {
  @inbreeding[@families.family_of(animal)]
}

// Returns the variances of an ancestry's steps, for traces that only depend on the inbreeding of
// the animals in the excerpt. Any other animal is taken not to be inbred.
pub fn variances_within(
  pedigree: Pedigree,
  ancestry: Ancestry,
  excerpt: Excerpt,
  threads: Threads,
) -> Variances {
  kinship = Kinship.new(excerpt.pedigree, threads)
  var variances = Variances.new()
  variances.grow_to(
    pedigree,
    ancestry,
    ancestry.members.size,
    parent => kinship.inbreeding_of(excerpt.number_of(parent)),
  )
  variances
}

// The last bits can depend on which is the source, so commands go through the pairs module.
pub fn trace_pair(
  pedigree: Pedigree,
  source: Animal,
  target: Animal,
  threads: Threads = 1,
) -> Fraction {
  both = Excerpt.new(pedigree, [source, target])
  (first, second) = (both.number_of(source), both.number_of(target))
  ancestry = Ancestry.new(both.pedigree, [first])

  // Only the ancestors that they share add to their kinship, so no other inbreeding matters.
  var shared = both.pedigree.with_ancestors([first])
  shared.keep_only(both.pedigree.with_ancestors([second]))
  variances = variances_within(both.pedigree, ancestry, Excerpt.of(both.pedigree, shared), threads)

  line = Lines.new(both.pedigree, ancestry, [second])
  (sources, targets) = ([ancestry.slot(first)], line.members())
  routes = Routes.new(ancestry, [Ends { sources, targets }])
  var trace = Trace.new(ancestry)
  trace.find_pairs(ancestry, variances, routes.route(0), line, [0])[0]
}
