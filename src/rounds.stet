// Some sires of one generation, in batches that threads can trace side by side.
import parallel
import ./ancestry { Ancestry }
import ./families { Sire }
import ./fraction { Fraction }
import ./lines { Lines }
import ./pedigree { Animal, Pedigree }
import ./routes { Ends, Routes, most_routes }
import ./tracing { Lane, Trace, lanes }
import ./variances { Variances }

pub type Threads = Int where it >= 1

// A round keeps all of its routes in memory, so a very wide generation takes several.
pub fn most_sires(threads: Threads) -> Int { 4 * threads * most_routes * lanes }

// The routes of a group of batches are found together.
type Group { mates: List<Lines>, routes: Routes }

pub type Round {
  ancestry: read Ancestry,
  variances: read Variances,
  batches: List<[Sire]>,
  group_size: Size,
  groups: List<Group>,
}

// The inbreeding of one batch's families, which begin at `start`.
pub data Results { start: Size, inbreeding: List<Fraction> }

// The dams are indexed by Family.
pub fn Round.new(
  pedigree: Pedigree,
  ancestry: Ancestry,
  variances: Variances,
  sires: [Sire],
  dams: [Animal],
  threads: Threads,
) -> Round {
  batches = sires.chunks(lanes).list()
  group_size = min(batches.size.ceil_div(threads), most_routes)
  groups = parallel.map(
    batches.chunks(group_size).list(),
    group => Group.new(pedigree, ancestry, group, dams),
  )
  Round { ancestry, variances, batches, group_size, groups }
}

fn Group.new(pedigree: Pedigree, ancestry: Ancestry, batches: [[Sire]], dams: [Animal]) -> Group {
  mates = batches.map(
    batch => Lines.new(pedigree, ancestry, dams[batch[0].start..batch[batch.size - 1].end])
  )
  sources = batches.map(batch => batch.map(sire => ancestry.slot(sire.animal)))
  targets = mates.map(lines => lines.members())
  ends = List.filled_by(batches.size, at => Ends { sources: sources[at], targets: targets[at] })
  Group { mates, routes: Routes.new(ancestry, ends) }
}

fn Round.trace(self, batch: Size, edit trace: Trace) -> Results {
  var mate_lanes = List<Lane>()
  for lane, sire in @batches[batch] { mate_lanes.grow_by(sire.end - sire.start, lane) }
  (group, at) = (@groups[batch / @group_size], batch % @group_size)
  inbreeding =
    trace.find_pairs(@ancestry, @variances, group.routes.route(at), group.mates[at], mate_lanes)
  Results { start: @batches[batch][0].start, inbreeding }
}

// Each thread needs a Trace, and they're kept from one round to the next.
fn Round.add_traces(self, edit traces: List<Trace>, threads: Threads) {
  while traces.size < min(threads, @batches.size) { traces.push(Trace.new(@ancestry)) }
}

// Deals the batches out in turn. Unlike `run_on_demand`, this is pure, so a proof can call it.
pub fn Round.run_in_turn(self, edit traces: List<Trace>, threads: Threads) -> List<Results> {
  @add_traces(edit traces, threads)
  count = traces.size
  var shares = List.filled(count, List<Results>())
  parallel.each_index(count, first => {
    for batch in first..@batches.size by count {
      shares[first].push(@trace(batch, edit traces[first]))
    }
  })

  shares.flatten()
}

type Job { batch: Size, trace: Trace }

type Agenda { idle: List<Trace>, batches_left: Size, finished: List<Results> = [] }

// Gives each batch to the next thread that's free, which is quicker if some cores are slower than
// others. The results may come in any order, but each is the same whoever traces it.
pub fn Round.run_on_demand(self, edit traces: List<Trace>, threads: Threads) -> List<Results> {
  @add_traces(edit traces, threads)
  Agenda { idle, finished, .. } = take parallel.work_through(
    Agenda { idle: traces.take(), batches_left: @batches.size },
    at_once: threads,
    next: (edit agenda) => agenda.next(),
    run: (take job) => {
      results = @trace(job.batch, edit job.trace)
      (take job.trace, results)
    },
    finish: (edit agenda, take done) => {
      agenda.idle.push(take done.0)
      agenda.finished.push(take done.1)
    },
  )

  traces = idle
  finished
}

fn Agenda.next(edit self) -> Job? {
  if @batches_left == 0 { return none }
  trace = try @idle.pop()
  @batches_left -= 1
  Job { batch: @batches_left, trace }
}
