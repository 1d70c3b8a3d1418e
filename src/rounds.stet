// Some sires of one generation, in batches that threads can trace side by side.
import parallel
import ./ancestry { Ancestry, Slot, know_slot }
import ./families { Families, start_of }
import ./fraction { Fraction }
import ./lines { Lines }
import ./method
import ./pedigree { Pedigree }
import ./routes { Ends, Routes, most_routes }
import ./tracing { Lane, Trace, lanes, task_of }
import ./variances { Variances }

pub type Threads = Int where it >= 1

// A round keeps all of its routes in memory, so a very wide generation takes several.
pub fn most_sires(threads: Threads) -> Int { 4 * threads * most_routes * lanes }

// What a round's results are worked out from.
pub spec data Basis { families: Families, has_right_variances: Bool }

// These are the method's values for the families from `start` on.
pub spec fn Basis.implies(self, start: Int, inbreeding: [Fraction]) -> Bool {
  not @has_right_variances or every at, found in inbreeding {
    found == method.kinship(
      @families.pedigree,
      @families.sire(start + at),
      @families.dam(start + at),
      :down,
    )
  }
}

// The inbreeding of one batch's families, which begin at `start`.
pub type Results { start: Size, inbreeding: List<Fraction>, basis: ProofOnly<Basis> }
  claim @basis.implies(@start, @inbreeding)

pub spec fn are_based_on(found: [Results], basis: Basis) -> Bool {
  every results in found { identical(results.basis, basis) }
}

// `parallel.work_through` has no claims, so a proof can't know that the results which it hands back
// are those of the jobs that it was given. A claim that rests on them has this as its condition.
// It takes all of `run_on_demand` on trust, so only tests would catch a mistake there.
pub spec fn own_results_come_back() -> Bool {
  every Round.run_on_demand(round, _, _) returned found { are_based_on(found, round.basis) }
}

// As many sires as a trace has lanes, and their mates, whose families begin at `start`.
type Batch { start: Size, sources: List<Slot>, mates: Lines, mate_lanes: List<Lane> }

spec fn Batch.is_from(self, families: Families, ancestry: Ancestry) -> Bool {
  identical(@mates.ancestry, ancestry)
    and (every source in @sources { 1 <= source < ancestry.members.size })
    and @mates.targets().size == @mate_lanes.size
    and every at, lane in @mate_lanes {
      lane < @sources.size
        and ancestry.member(@sources[lane]) == families.sire(@start + at)
        and Int(@mates.targets()[at]) == families.dam(@start + at)
    }
}

// Takes the sires from `first` up to `end`.
fn Batch.new(
  pedigree: Pedigree,
  ancestry: Ancestry,
  families: Families,
  first: Size,
  end: Size,
) -> Batch {
  require first < end <= families.sires.size
  proved require identical(ancestry.pedigree, pedigree) and identical(families.pedigree, pedigree)
  claim result.is_from(families, ancestry)

  start = families.sires[first].start
  var sources = List<Slot>(), mate_lanes = List<Lane>()
  for position in first..end {
    invariant sources.size == position - first
      and start + mate_lanes.size == start_of(families.sires, position)

    sire = families.sires[position]
    mate_lanes.grow_by(sire.end - sire.start, position - first)
    sources.push(ancestry.slot(sire.animal))
  }

  mates = Lines.new(pedigree, ancestry, families.dams[start..start + mate_lanes.size])
  Batch { start, sources, mates, mate_lanes }
}

// The routes of a group of batches are found together.
type Group { batches: List<Batch>, routes: Routes }

spec fn Group.is_from(self, families: Families, ancestry: Ancestry) -> Bool {
  identical(@routes.ancestry, ancestry) and every at, batch in @batches {
    batch.is_from(families, ancestry)
      and @routes.sources.get(at) == batch.sources
      and @routes.reaches(at, batch.mates.needs())
  }
}

fn Group.new(
  pedigree: Pedigree,
  ancestry: Ancestry,
  families: Families,
  first: Size,
  end: Size,
) -> Group {
  proved require identical(ancestry.pedigree, pedigree) and identical(families.pedigree, pedigree)
  claim result.is_from(families, ancestry)

  var batches = List<Batch>()
  for start in first..end by lanes {
    batches.push(Batch.new(pedigree, ancestry, families, start, min(start + lanes, end)))
  }

  targets = batches.map(batch => batch.mates.members())
  ends =
    List.filled_by(batches.size, at => Ends { sources: batches[at].sources, targets: targets[at] })
  routes = Routes.new(ancestry, ends)

  Group { batches, routes }
}

pub type Round {
  ancestry: read Ancestry,
  variances: read Variances,
  batch_count: Size,
  group_size: Size,
  groups: List<Group>,
  pub readonly basis: ProofOnly<Basis>,
}
  claim identical(@basis.families.pedigree, @ancestry.pedigree)
  claim if @basis.has_right_variances { @variances.are_right(@ancestry) }
  claim every group in @groups { group.is_from(@basis.families, @ancestry) }

// Takes the sires from `first` up to `end`.
pub fn Round.new(
  pedigree: Pedigree,
  ancestry: Ancestry,
  variances: Variances,
  families: Families,
  first: Size,
  end: Size,
  threads: Threads,
) -> Round {
  proved require identical(ancestry.pedigree, pedigree) and identical(families.pedigree, pedigree)
  claim identical(result.basis, Basis {
    families,
    has_right_variances: variances.are_right(ancestry),
  })

  batch_count = (end - first).ceil_div(lanes)
  group_size = min(batch_count.ceil_div(threads), most_routes)
  groups = parallel.filled_by(batch_count.ceil_div(group_size), group => {
    start = first + group * group_size * lanes
    Group.new(pedigree, ancestry, families, start, min(start + group_size * lanes, end))
  })

  spec basis = Basis { families, has_right_variances: variances.are_right(ancestry) }
  Round { ancestry, variances, batch_count, group_size, groups, basis: proof_only(basis) }
}

fn Round.trace(self, index: Size, edit trace: Trace) -> Results {
  claim identical(result.basis, @basis)

  (group, at) = (@groups[index / @group_size], index % @group_size)
  batch = group.batches[at]
  route = group.routes.route(at)
  proof batch.mates.needs_are_enough(route.down)
  spec task = task_of(route, @variances, :down)
  prove every mate, lane in batch.mate_lanes {
    if @basis.has_right_variances { task.is_sure(lane, Int(batch.mates.targets()[mate])) }
  } by {
    task.makes_sure(lane, Int(batch.mates.targets()[mate]), Int(batch.mates.targets()[mate]))
  }

  inbreeding = trace.find_pairs(@ancestry, @variances, route, batch.mates, batch.mate_lanes)
  Results { start: batch.start, inbreeding, basis: @basis }
}

// Adds a round's results to the inbreeding of the families before them.
pub fn add_results(
  edit inbreeding: List<Fraction>,
  take found: List<Results>,
  basis: ProofOnly<Basis>,
) {
  claim if are_based_on(old found, basis) and basis.implies(0, old inbreeding) {
    basis.implies(0, inbreeding)
  }

  found.sort_by_int(results => results.start)
  for results in found {
    if results.start != inbreeding.size { panic("each batch is traced just once") }
    inbreeding.extend(results.inbreeding)
  }
}

// Each thread needs a Trace, and they're kept from one round to the next.
fn Round.add_traces(self, edit traces: List<Trace>, threads: Threads) {
  while traces.size < min(threads, @batch_count) { traces.push(Trace.new(@ancestry)) }
}

// Deals the batches out in turn. Unlike `run_on_demand`, this is pure, so a proof can call it.
pub fn Round.run_in_turn(self, edit traces: List<Trace>, threads: Threads) -> List<Results> {
  claim are_based_on(result, @basis)

  @add_traces(edit traces, threads)
  count = traces.size
  var shares = List.filled(count, List<Results>())
  parallel.each_index(count, first => {
    invariant every share in shares { are_based_on(share, @basis) }

    shares[first] = @trace_share(first, count, edit traces[first])
  })

  shares.flatten()
}

fn Round.trace_share(self, first: Size, stride: Size, edit trace: Trace) -> List<Results> {
  claim are_based_on(result, @basis)

  var found = List<Results>()
  for batch in first..@batch_count by stride { found.push(@trace(batch, edit trace)) }
  found
}

type Job { batch: Size, trace: Trace }

type Agenda { idle: List<Trace>, batches_left: Size, finished: List<Results> = [] }

// Gives each batch to the next thread that's free, which is quicker if some cores are slower than
// others. The results may come in any order, but each is the same whoever traces it.
pub fn Round.run_on_demand(self, edit traces: List<Trace>, threads: Threads) -> List<Results> {
  @add_traces(edit traces, threads)
  Agenda { idle, finished, .. } = take parallel.work_through(
    Agenda { idle: traces.take(), batches_left: @batch_count },
    at_once: threads,
    next: (edit agenda) => agenda.next(),
    run: (take job) => {
      results = @trace(job.batch, edit job.trace)
      (take job.trace, results)
    },
    finish: (edit agenda, take done) => {
      agenda.idle.push(take done.0)
      agenda.finished.push(take done.1)
    },
  )

  traces = idle
  finished
}

fn Agenda.next(edit self) -> Job? {
  if @batches_left == 0 { return none }
  trace = try @idle.pop()
  @batches_left -= 1
  Job { batch: @batches_left, trace }
}
