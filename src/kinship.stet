// Inbreeding and kinship for a whole pedigree.
//
// An animal's inbreeding is the kinship of its parents, and a trace from its sire only needs the
// inbreeding of his ancestors. So the sires are traced a generation at a time, each to all of his
// mates at once, and the work within a generation is shared among threads. A thread returns only
// its own sires' families, and reads only what earlier generations found.
import parallel
import ./ancestry { Ancestry, know_slot }
import ./excerpt { Excerpt }
import ./families { Families }
import ./fraction { Fraction }
import ./lines { Lines }
import ./method { descends }
import ./pedigree { Animal, Pedigree }
import ./rounds { Basis, Results, Round, Threads, are_based_on, own_results_come_back }
import ./routes { Ends, Routes }
import ./tracing { Trace, task_of }
import ./variances { Variances }

pub type Kinship {
  families: Families,
  inbreeding: List<Fraction>,  // This is indexed by Family.
}

// Each animal's inbreeding is the method's.
pub spec fn Kinship.is_right_for(self, pedigree: Pedigree) -> Bool {
  identical(@families.pedigree, pedigree)
    and Basis { families: @families, has_right_variances: true }.implies(0, @inbreeding)
}

pub fn Kinship.new(pedigree: Pedigree, threads: Threads = 1) -> Kinship {
  claim if own_results_come_back() { result.is_right_for(pedigree) }

  var work = Work.new(pedigree), traces = List<Trace>()
  while work.next_round(pedigree, threads) {
    invariant work.is_on(pedigree) and (work.is_right(pedigree) or not own_results_come_back())

    found = work.round(pedigree, threads).run_on_demand(edit traces, threads)
    work.add(found)
  }

  take work.kinship
}

// Unlike `new`, this is pure.
fn Kinship.in_turn(pedigree: Pedigree, threads: Threads) -> Kinship {
  claim result.is_right_for(pedigree)

  var work = Work.new(pedigree), traces = List<Trace>()
  while work.next_round(pedigree, threads) {
    invariant work.is_on(pedigree) and work.is_right(pedigree)

    found = work.round(pedigree, threads).run_in_turn(edit traces, threads)
    work.add(found)
  }

  take work.kinship
}

// A Kinship that's being found. The sires from `first` up to `end` are in the current round.
type Work {
  kinship: Kinship,
  ancestry: Ancestry,
  variances: Variances,
  first: Size = 0,
  end: Size = 0,
}

spec fn Work.is_on(self, pedigree: Pedigree) -> Bool {
  identical(@ancestry.pedigree, pedigree) and identical(@kinship.families.pedigree, pedigree)
}

spec fn Work.is_right(self, pedigree: Pedigree) -> Bool {
  @kinship.is_right_for(pedigree) and @variances.are_right(@ancestry)
}

spec fn Work.basis(self) -> Basis {
  Basis { families: @kinship.families, has_right_variances: @variances.are_right(@ancestry) }
}

fn Work.new(pedigree: Pedigree) -> Work {
  claim result.is_on(pedigree) and result.is_right(pedigree)

  (families, ancestry) =
    parallel.both_complete(() => Families.new(pedigree), () => Ancestry.new(pedigree))
  var inbreeding: List<Fraction> = [0]
  inbreeding.reserve(families.dams.size)
  proof method.unknown_has_no_kin(pedigree, families.sire(0), :down)
  Work { kinship: Kinship { families, inbreeding }, ancestry, variances: Variances.new() }
}

// Chooses the next sires, and finds the variances that they need. Returns false if none are left.
fn Work.next_round(edit self, pedigree: Pedigree, threads: Threads) -> Bool {
  proved require @is_on(pedigree)
  claim @is_on(pedigree) and (@is_right(pedigree) or not (old self).is_right(pedigree))

  sires = @kinship.families.sires[@end..].first_items(rounds.most_sires(threads))
  generation = (sires.first() else return false).generation
  (@first, @end) = (@end, @end + sires.partition_point(sire => sire.generation == generation))
  kinship = @kinship
  @variances.grow_to(
    pedigree,
    @ancestry,
    @ancestry.generation_ends[generation],
    parent => kinship.inbreeding_of(parent),
  )
  true
}

fn Work.round(self, pedigree: Pedigree, threads: Threads) -> Round {
  from self, pedigree
  proved require @is_on(pedigree)
  claim identical(result.basis, @basis())

  Round.new(pedigree, @ancestry, @variances, @kinship.families, @first, @end, threads)
}

fn Work.add(edit self, take found: List<Results>) {
  spec pedigree = old @ancestry.pedigree
  claim @is_on(pedigree) == (old self).is_on(pedigree)
  claim if (old self).is_right(pedigree) and are_based_on(old found, (old self).basis()) {
    @is_right(pedigree)
  }

  spec basis = @basis()
  rounds.add_results(edit @kinship.inbreeding, found, proof_only(basis))
}

pub fn Kinship.inbreeding_of(self, animal: Animal) -> Fraction {
  claim every pedigree: Pedigree {
    if @is_right_for(pedigree) { result == method.inbreeding(pedigree, Int(animal)) }
  }

  spec own = @families.pedigree
  proof method.unknown_has_no_kin(own, own.dam(Int(animal)), :down)
  @inbreeding[@families.family_of(animal)]
}

// This is the kinship of an excerpt of the pedigree. It returns the variances of an ancestry's
// steps, for traces that only depend on the inbreeding in that excerpt. Any other is taken to be 0.
pub fn Kinship.variances(
  self,
  excerpt: Excerpt,
  pedigree: Pedigree,
  ancestry: Ancestry,
) -> Variances {
  proved require identical(ancestry.pedigree, pedigree) and excerpt.is_from(pedigree)
  claim if @is_right_for(excerpt.pedigree) {
    every source in 0..pedigree.parents.size {
      if excerpt.has(source) { result.are_right_for(ancestry, source) }
    }
  }

  prove every source in 0..pedigree.parents.size {
    every parent in 1..pedigree.parents.size {
      if excerpt.has(source) and descends(pedigree, source, parent) {
        method.inbreeding(excerpt.pedigree, excerpt.number(parent))
          == method.inbreeding(pedigree, parent)
      }
    }
  } by {
    excerpt.has_ancestors(pedigree, source, parent)
    method.same_inbreeding(excerpt.pedigree, pedigree, excerpt.originals, excerpt.number(parent))
  }

  var variances = Variances.new()
  end = ancestry.members.size
  variances.grow_to(pedigree, ancestry, end, parent => @inbreeding_of(excerpt.number_of(parent)))
  variances
}

// The last bits can depend on which is the source, so commands go through the pairs module.
pub fn trace_pair(
  pedigree: Pedigree,
  source: Animal,
  target: Animal,
  threads: Threads = 1,
) -> Fraction {
  require 1 <= Int(source) < pedigree.parents.size, 1 <= Int(target) < pedigree.parents.size
  claim result == method.kinship(pedigree, Int(source), Int(target), :down)

  both = Excerpt.new(pedigree, [source, target])
  (first, second) = (both.number_of(source), both.number_of(target))
  proof method.same_traced(both.pedigree, pedigree, both.originals, Int(first), Int(second), :down)
  trace_within(both.pedigree, first, second, threads)
}

fn trace_within(pedigree: Pedigree, source: Animal, target: Animal, threads: Threads) -> Fraction {
  proved require pedigree.has(Int(source)) and pedigree.has(Int(target))
  claim result == method.kinship(pedigree, Int(source), Int(target), :down)

  ancestry = Ancestry.new(pedigree, [source])
  shared = shared_ancestors(pedigree, source, target)
  variances = Kinship.in_turn(shared.pedigree, threads).variances(shared, pedigree, ancestry)

  line = Lines.new(pedigree, ancestry, [target])
  (sources, targets) = ([ancestry.slot(source)], line.members())
  routes = Routes.new(ancestry, [Ends { sources, targets }])
  route = routes.route(0)
  proof task_of(route, variances, :down).makes_sure(0, Int(target), Int(target))
  var trace = Trace.new(ancestry)
  trace.find_pairs(ancestry, variances, route, line, [0])[0]
}

// Only the ancestors that they share add to their kinship, so no other inbreeding matters.
fn shared_ancestors(pedigree: Pedigree, first: Animal, second: Animal) -> Excerpt {
  claim result.is_from(pedigree) and every animal in 1..pedigree.parents.size {
    if descends(pedigree, Int(first), animal) and descends(pedigree, Int(second), animal) {
      result.has(animal)
    }
  }

  var shared = pedigree.with_ancestors([first])
  of_second = pedigree.with_ancestors([second])
  prove every animal in 1..pedigree.parents.size {
    if descends(pedigree, Int(first), animal) and descends(pedigree, Int(second), animal) {
      shared.holds(animal) and of_second.holds(animal)
    }
  } by {
    // Each set has the parents of its animals, and so all of their ancestors.
    method.closed_set_holds_ancestors(pedigree, shared, Int(first), animal)
    method.closed_set_holds_ancestors(pedigree, of_second, Int(second), animal)
  }

  shared.keep_only(of_second)
  Excerpt.of(pedigree, shared)
}
