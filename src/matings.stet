// Ranks the available rams for every ewe.
//
// Each thread traces a batch of rams to all of the ewes, and picks out the promising matings. Those
// are then offered to each ewe's shortlist, and the traces are reused for the next round.
part cost_table, proofs/matings

import parallel
import ./accuracy
import ./allotment { Cost, barred }
import ./ancestry { Ancestry, Slot, know_slot, know_step }
import ./definition { scale, true_kinship }
import ./excerpt { Excerpt }
import ./flock { Flock }
import ./fraction { Fraction }
import ./kinship { Kinship }
import ./lines { Lines }
import ./method
import ./offers { InDoubt, Offers, Rules, is_best_so_far }
import ./pedigree { Animal, Entry, Pedigree, animal_at }
import ./ranking { Lineup, cost_of, lineup_for }
import ./roster { are_different, ewes_before, listed_ewes }
import ./rounds { Threads, own_results_come_back }
import ./routes { Ends, Routes, visits }
import ./shortlist { Mating, Shortlist, TopCount }
import ./tracing { Row, Task, Trace, at_most_one, lanes }
import ./variances { Variances }

pub data Advice { ewe: Entry, shortlist: Shortlist }

pub data Request { limit: Fraction, top: TopCount }

// This many ewes' kinships with a batch of rams fit in the fastest cache.
const group_size = 128

pub fn rank(flock: Flock, rams: [Entry], request: Request, threads: Threads) -> List<Advice> {
  spec whole = flock.pedigree
  proved require are_different(rams)

  // No mating is above the limit, or with a ram that wasn't among those given.
  claim every each in result {
    every mating in each.shortlist.matings {
      mating.kinship <= request.limit and rams.has(mating.ram)
    }
  }

  // Every ewe is listed once, in the book's order.
  claim result.map(each => each.ewe) == ewes_before(flock, flock.sheep.size)

  // A dam with no row is never offered a ram.
  claim every each in result { each.ewe < flock.row_count }

  // Each gets her least related rams. There's just one such list, on any number of threads.
  claim if own_results_come_back() {
    every each in result {
      lineup_for(whole, each.ewe, rams, request.limit, request.top)
        .is_answer(each.shortlist.matings)
    }
  }

  // No mating's true kinship is above the limit, however it was rounded.
  claim if own_results_come_back() {
    every each in result {
      every mating in each.shortlist.matings {
        true_kinship(whole, mating.ram + 1, each.ewe + 1) <= request.limit * scale(whole)
      }
    }
  }

  ewes = listed_ewes(flock)
  paths = Paths.new(flock.pedigree, rams, ewes, threads)
  spec lineups = ewes.map(ewe => lineup_for(whole, ewe, rams, request.limit, request.top))
  proof if paths.are_between(whole, rams, ewes) {
    paths_serve(paths, whole, rams, ewes, request, lineups)
  }

  advice = paths.advise(ewes, rams, request, :margin, threads, proof_only(lineups)) catch _ {
    paths.advise(ewes, rams, request, :upper_bounds, threads, proof_only(lineups)) catch _ {
      panic("an upper bound leaves no doubt")
    }
  }

  prove every each in advice {
    if lineup_for(whole, each.ewe, rams, request.limit, request.top)
        .is_answer(each.shortlist.matings) {
      every mating in each.shortlist.matings {
        true_kinship(whole, mating.ram + 1, each.ewe + 1) <= request.limit * scale(whole)
      }
    }
  } by {
    ranking.none_is_truly_above(
      whole, each.ewe, rams, request.limit, request.top, each.shortlist.matings,
    )
  }

  advice
}

// What it takes to trace the rams to the ewes.
type Paths {
  ancestry: Ancestry,
  variances: Variances,
  sources: List<Slot>,
  groups: List<Lines>,
  targets: List<Slot>,
  margin: u64,
  ewes: ProofOnly<List<Animal>>,
}
  claim every source in @sources { 1 <= source < @ancestry.members.size }
  claim every group, lines in @groups {
    lead_to(lines, @ancestry, @ewes, group) and are_among(lines.needs(), @targets)
  }
  claim every source in @sources { is_margin_for(@ancestry, source, @margin) }

fn Paths.new(whole: Pedigree, rams: [Entry], ewes: [Entry], threads: Threads) -> Paths {
  claim if own_results_come_back() { result.are_between(whole, rams, ewes) }

  (sires, dams) = (animals(whole, rams), animals(whole, ewes))
  excerpt = Excerpt.new(whole, sires + dams)

  (sources, targets) =
    (sires.map(ram => excerpt.number_of(ram)), dams.map(ewe => excerpt.number_of(ewe)))
  paths = Paths.within(excerpt.pedigree, sources, targets, threads)
  prove every ewe in 0..ewes.size {
    every ram in 0..rams.size {
      paths.stand_for(ram, ewe, whole, rams[ram] + 1, ewes[ewe] + 1)
    }
  } by {
    method.same_traced(
      excerpt.pedigree,
      whole,
      excerpt.originals,
      Int(sources[ram]),
      Int(targets[ewe]),
      :down,
    )
    method.same_traced(
      excerpt.pedigree,
      whole,
      excerpt.originals,
      Int(sources[ram]),
      Int(targets[ewe]),
      :up,
    )
  }

  paths
}

fn animals(whole: Pedigree, entries: [Entry]) -> List<Animal> {
  require every entry in entries { entry + 1 < whole.parents.size }
  claim result.size == entries.size
    and every at, animal in result { Int(animal) == entries[at] + 1 and whole.has(Int(animal)) }

  entries.map(animal_at)
}

fn Paths.within(pedigree: Pedigree, rams: [Animal], ewes: [Animal], threads: Threads) -> Paths {
  proved require (every ram in rams { pedigree.has(Int(ram)) })
    and every ewe in ewes { pedigree.has(Int(ewe)) }
  claim identical(result.ancestry.pedigree, pedigree) and result.ewes == ewes
  claim result.sources.size == rams.size and every at, ram in rams { result.ram(at) == Int(ram) }
  claim if own_results_come_back() { result.have_right_variances() }

  (ancestry, of_rams) = parallel.both_complete(
    () => Ancestry.new(pedigree, rams, ewes),
    () => Excerpt.new(pedigree, rams),
  )
  groups = parallel.filled_by(
    ewes.size.ceil_div(group_size),
    group => lines_of(pedigree, ancestry, ewes, group),
  )
  variances = Kinship.new(of_rams.pedigree, threads).variances(of_rams, pedigree, ancestry)
  sources = rams.map(ram => ancestry.slot(ram))
  margin = accuracy.most_error(
    pedigree,
    ancestry.animals[..ancestry.members[ancestry.members.size - 1].end_step()],
  )
  proof know_slot(ancestry, 0)
  prove every source in sources { 1 <= source < ancestry.members.size }
  prove every source in sources { is_margin_for(ancestry, source, margin) } by {
    steps_have_own_ancestors(ancestry, source)
  }

  prove every ram in rams {
    every ancestor in 1..pedigree.parents.size {
      if method.descends(pedigree, Int(ram), ancestor) { of_rams.has(ancestor) }
    }
  } by {
    of_rams.has_ancestors(pedigree, Int(ram), ancestor)
  }

  targets = needed_members(groups, ancestry.members.size)
  Paths { ancestry, variances, sources, groups, targets, margin, ewes: proof_only(ewes) }
}

fn lines_of(pedigree: Pedigree, ancestry: Ancestry, ewes: [Animal], group: Size) -> Lines {
  proved require identical(ancestry.pedigree, pedigree)
  proved require every ewe in ewes {
    pedigree.has(Int(ewe)) and ancestry.leaves_at_member(Int(ewe))
  }

  claim lead_to(result, ancestry, ewes, group)

  Lines.new(pedigree, ancestry, ewes.chunk_up_to(group, group_size))
}

fn needed_members(groups: [Lines], member_count: Size) -> List<Slot> {
  claim every lines in groups { are_among(lines.needs(), result) }

  var is_needed = List.filled(member_count, false)
  for group, lines in groups {
    invariant every earlier in groups[..group] { are_set(earlier.needs(), is_needed) }

    members = lines.members()
    for at, slot in members {
      invariant are_set(members[..at], is_needed)

      is_needed[slot] = true
    }
  }

  var needed = List<Slot>()
  for slot in 0..member_count {
    invariant every earlier in 0..slot {
      if is_needed[earlier] { visits(needed, earlier) }
    }

    if is_needed[slot] { needed.push(u32(slot)) }
  }

  needed
}

// A value that was rounded down could slip under the limit. Nearly always, it's under by a margin
// that rules that out. If one isn't, the ranking starts again, and traces upper bounds as well.
type Check = margin | upper_bounds

// One thread's traces, and what it has picked from them for each group of ewes.
type Worker {
  values: Trace,
  upper_bounds: Trace?,
  offers: List<Offers> = [],
  is_in_doubt: Bool = false,
}

fn Paths.advise(
  self,
  ewes: [Entry],
  rams: [Entry],
  request: Request,
  check: Check,
  threads: Threads,
  lineups: ProofOnly<List<Lineup>>,
) -> List<Advice> {
  spec is_sound = @serve(lineups, rams, request) and lineups.size == ewes.size
  claim if succeeds { are_allowed(result, ewes, request.limit, rams) }
  claim if succeeds and is_sound {
    every at, each in result { lineups[at].is_answer(each.shortlist.matings) }
  }

  var advice = ewes.map(ewe => Advice { ewe, shortlist: Shortlist.new(request.limit, request.top) })
  var cutoffs = advice.map(each => each.shortlist.cutoff())
  var workers = List.filled_by(min(threads, rams.size.ceil_div(lanes)), _ => Worker {
    values: Trace.new(@ancestry),
    upper_bounds: if check is :upper_bounds { Trace.new(@ancestry) } else { none },
  })

  var start: Size = 0
  while start < rams.size {
    invariant are_allowed(advice, ewes, request.limit, rams) and cutoffs.size == ewes.size
    invariant if is_sound { are_best(advice, rams, cutoffs, lineups, start) }

    workers.truncate((rams.size - start).ceil_div(lanes))
    @trace_round(edit workers, start, cutoffs, request, proof_only(rams), lineups)
    if workers.any(worker => worker.is_in_doubt) { fail InDoubt {} }
    offer_round(edit advice, edit cutoffs, workers, rams, start, lineups)
    start += workers.size * lanes
  }

  prove every at, each in advice {
    if is_sound { lineups[at].is_answer(each.shortlist.matings) }
  } by {
    unfold is_best_so_far(lineups[at], each.shortlist, start, cutoffs[at])
  }

  advice
}

// Each worker takes a batch of the rams from `start` on.
fn Paths.trace_round(
  self,
  edit workers: [Worker],
  start: Size,
  cutoffs: [u64],
  request: Request,
  rams: ProofOnly<List<Entry>>,
  lineups: ProofOnly<List<Lineup>>,
) {
  spec is_sound = @serve(lineups, rams, request) and lineups.size == cutoffs.size
  claim every batch, worker in workers {
    if is_sound and not worker.is_in_doubt {
      are_fair(worker.offers, lineups, start + batch * lanes, cutoffs)
    }
  }

  parallel.each_index(workers.size, batch => {
    workers[batch].trace(self, start + batch * lanes, cutoffs, request, rams, lineups)
  })
}

fn Worker.trace(
  edit self,
  paths: Paths,
  start: Size,
  cutoffs: [u64],
  request: Request,
  rams: ProofOnly<List<Entry>>,
  lineups: ProofOnly<List<Lineup>>,
) {
  spec is_sound = paths.serve(lineups, rams, request) and lineups.size == cutoffs.size
  claim if is_sound and not @is_in_doubt { are_fair(@offers, lineups, start, cutoffs) }

  sources = paths.sources[start..min(start + lanes, paths.sources.size)]
  routes = Routes.new(paths.ancestry, [Ends { sources, targets: paths.targets }])
  route = routes.route(0)
  @values.run(paths.ancestry, paths.variances, route, :down)
  if edit @upper_bounds is some(bounds) { bounds.run(paths.ancestry, paths.variances, route, :up) }

  @offers.clear()
  for group in 0..paths.groups.size {
    @offers.push(
      paths.pick(@values, @upper_bounds, start, group, cutoffs, request, rams, lineups) catch _ {
        @is_in_doubt = true
        return
      }
    )
  }
}

fn Paths.pick(
  self,
  trace: Trace,
  upper_bounds: Trace?,
  start: Size,
  group: Size,
  cutoffs: [u64],
  request: Request,
  rams: ProofOnly<List<Entry>>,
  lineups: ProofOnly<List<Lineup>>,
) -> Offers {
  spec is_sound = @serve(lineups, rams, request) and lineups.size == cutoffs.size
  spec first = group * group_size
  proved require @are_traced(trace, start, :down)
  proved require if upper_bounds is some(other) { @are_traced(other, start, :up) }
  claim if succeeds and is_sound { are_fair_to_group(result, lineups, start, cutoffs, group) }

  (lines, theirs) = (@groups[group], cutoffs.chunk_up_to(group, group_size))
  spec their_lineups = lineups[min(first, lineups.size)..]
  rules = Rules {
    ram_count: min(@sources.size - start, lanes),
    limit: request.limit,
    top: request.top,
    margin: @margin,
  }

  values = trace.kinships(lines)
  if upper_bounds is some(other) {
    proof lines.needs_are_enough(other.down)
    (bounds, strict) = (other.kinships(lines), Rules { ..rules, margin: 0 })
    prove every at, row in values {
      if is_sound {
        offers.is_traced(their_lineups[at], start, row, bounds[at], strict)
      }
    } by {
      rows_are_traced(self, lineups, rams, request, start, first + at, row, bounds[at], strict)
    }

    return offers.pick(values, bounds, theirs, strict, proof_only(their_lineups), proof_only(start))
  }

  prove every at, row in values {
    if is_sound { offers.is_traced(their_lineups[at], start, row, row, rules) }
  } by {
    rows_are_traced(self, lineups, rams, request, start, first + at, row, row, rules)
  }

  offers.pick(values, values, theirs, rules, proof_only(their_lineups), proof_only(start))
}

// Offers the ewes what the workers have picked, in the order of the rams.
fn offer_round(
  edit advice: [Advice],
  edit cutoffs: [u64],
  workers: [Worker],
  rams: [Entry],
  start: Size,
  lineups: ProofOnly<List<Lineup>>,
) {
  spec end = start + workers.size * lanes
  spec is_due = are_best(old advice, rams, old cutoffs, lineups, start)
    and every batch, worker in workers {
      are_fair(worker.offers, lineups, start + batch * lanes, old cutoffs)
    }

  proved require cutoffs.size == advice.size
  claim every at, each in advice { each.follows((old advice)[at], rams) }
  claim if is_due { are_best(advice, rams, cutoffs, lineups, end) }

  spec before = advice
  spec stale = cutoffs
  spec was_due = is_due
  parallel.each_index(advice.size.ceil_div(group_size), group => {
    invariant every at, each in advice {
      if at < group * group_size {
        each.follows(before[at], rams)
          and (not was_due or is_best_so_far(lineups[at], each.shortlist, end, cutoffs[at]))
      } else {
        identical(each, before[at]) and cutoffs[at] == stale[at]
      }
    }

    offer_to_group(
      edit advice.chunk_up_to(group, group_size),
      edit cutoffs.chunk_up_to(group, group_size),
      workers,
      group,
      rams,
      start,
      lineups,
    )
  })
}

fn offer_to_group(
  edit advice: [Advice],
  edit cutoffs: [u64],
  workers: [Worker],
  group: Size,
  rams: [Entry],
  start: Size,
  lineups: ProofOnly<List<Lineup>>,
) {
  spec theirs = of_group(lineups, group)
  spec is_due = are_best(old advice, rams, old cutoffs, theirs, start)
    and every batch, worker in workers {
      if worker.offers.get(group) is some(picked) {
        are_fair_to_all(picked, theirs, start + batch * lanes, old cutoffs)
      }
    }

  claim every at, each in advice { each.follows((old advice)[at], rams) }
  claim if is_due {
    are_best(advice, rams, cutoffs, theirs, start + workers.size * lanes)
  }

  for batch, worker in workers {
    invariant if is_due {
      are_best(advice, rams, cutoffs, theirs, start + batch * lanes)
    }

    offer(
      edit advice,
      worker.offers[group],
      rams,
      start + batch * lanes,
      proof_only(theirs),
      proof_only(cutoffs),
    )
  }

  for ewe, each in advice { cutoffs[ewe] = each.shortlist.cutoff() }
}

fn offer(
  edit advice: [Advice],
  picked: Offers,
  rams: [Entry],
  start: Size,
  lineups: ProofOnly<List<Lineup>>,
  cutoffs: ProofOnly<List<u64>>,
) {
  spec is_due = are_best(old advice, rams, cutoffs, lineups, start)
    and are_fair_to_all(picked, lineups, start, cutoffs)
  claim every at, each in advice { each.follows((old advice)[at], rams) }
  claim if is_due { are_best(advice, rams, cutoffs, lineups, start + lanes) }

  var next: Size = 0
  for ewe in 0..advice.size {
    invariant if is_due { next == picked.start_of(ewe) }
    invariant every at, each in advice {
      if at < ewe {
        each.follows((old advice)[at], rams)
          and (not is_due
            or is_best_so_far(lineups[at], each.shortlist, start + lanes, cutoffs[at]))
      } else {
        identical(each, (old advice)[at])
      }
    }

    spec lineup = lineups.get(ewe) else no_lineup()
    picked.make(
      ewe,
      edit next,
      edit advice[ewe].shortlist,
      rams,
      start,
      proof_only(lineup),
      proof_only(cutoffs.get(ewe) else 0),
    )
  }
}
