// Ranks the available rams for every ewe.
//
// Each thread traces a batch of rams to all of the ewes, and picks out the promising matings. Those
// are then offered to each ewe's shortlist, and the traces are reused for the next round.
import parallel
import ./accuracy
import ./ancestry { Ancestry, Slot }
import ./excerpt { Excerpt }
import ./flock { Flock }
import ./fraction { Fraction }
import ./gaps { Gaps }
import ./kinship { Kinship }
import ./lines { Lines }
import ./offers { Offers, Rules }
import ./pedigree { Animal, Entry, Pedigree, animal_at }
import ./rounds { Threads }
import ./routes { Ends, Routes }
import ./shortlist { Capacity, Mating, Shortlist }
import ./tracing { Trace, lanes }
import ./variances { Variances }

pub data Advice { ewe: Entry, shortlist: Shortlist }

pub data Request { limit: Fraction, top: Capacity }

// This many ewes' kinships with a batch of rams fit in the fastest cache.
const group_size = 128

// Returns the rams in the order that breaks ties. The one whose ancestry is better known is first,
// since his kinship is less likely to be understated.
pub fn available_rams(flock: Flock, gaps: Gaps) -> List<Entry> {
  claim every ram in result {
    flock.sheep[ram].sex == :ram and flock.sheep[ram].is_available == true
  }

  // No available ram is left out, or listed twice.
  claim every entry, sheep in flock.sheep {
    if sheep.sex == :ram and sheep.is_available == true { result.count_of(entry) == 1 }
  }

  claim every at in 1..result.size {
    gaps.complete_generations_of(animal_at(result[at - 1]))
      >= gaps.complete_generations_of(animal_at(result[at]))
  }

  var rams = List<Entry>()
  for entry, sheep in flock.sheep {
    invariant every ram in rams { ram < entry and rams.count_of(ram) == 1 }

    if sheep.is_available == true and sheep.sex == :ram { rams.push(entry) }
  }

  rams.sort_by(ram => (-gaps.complete_generations_of(animal_at(ram)), flock.id(ram)))
  rams
}

// The ewes are in the book's order. They're offered the rams in the same order for any `threads`.
pub fn rank(flock: Flock, rams: [Entry], request: Request, threads: Threads) -> List<Advice> {
  // No mating is above the limit, or with a ram that wasn't among those given.
  claim every each in result {
    every mating in each.shortlist.matings {
      mating.kinship <= request.limit and rams.has(mating.ram)
    }
  }

  var ewes = List<Entry>()
  for entry, sheep in flock.sheep {
    if sheep.is_available != false and sheep.sex == :ewe { ewes.push(entry) }
  }

  excerpt = Excerpt.new(flock.pedigree, (rams + ewes).map(animal_at))
  paths = Paths.new(excerpt.pedigree, numbers(excerpt, rams), numbers(excerpt, ewes), threads)
  paths.advise(
    ewes,
    rams,
    request,
    :margin(accuracy.most_error(excerpt.pedigree, paths.ancestry.animals)),
    threads,
  ) catch _ {
    paths.advise(ewes, rams, request, :upper_bounds, threads) catch _ {
      panic("an upper bound leaves no doubt")
    }
  }
}

fn numbers(excerpt: Excerpt, entries: [Entry]) -> List<Animal> {
  entries.map(entry => excerpt.number_of(animal_at(entry)))
}

// What it takes to trace the rams to the ewes.
type Paths {
  ancestry: Ancestry,
  variances: Variances,
  sources: List<Slot>,
  groups: List<Lines>,
  targets: List<Slot>,
}

fn Paths.new(pedigree: Pedigree, rams: [Animal], ewes: [Animal], threads: Threads) -> Paths {
  (ancestry, of_rams) = parallel.both_complete(
    () => Ancestry.new(pedigree, rams, ewes),
    () => Excerpt.new(pedigree, rams),
  )
  groups =
    parallel.map(ewes.chunks(group_size).list(), group => Lines.new(pedigree, ancestry, group))
  var is_target = List.filled(ancestry.members.size, false)
  for group in groups {
    for slot in group.members() { is_target[slot] = true }
  }

  var targets = List<Slot>()
  for slot in 0..is_target.size {
    if is_target[slot] { targets.push(u32(slot)) }
  }

  variances = Kinship.new(of_rams.pedigree, threads).variances(of_rams, pedigree, ancestry)
  sources = rams.map(ram => ancestry.slot(ram))
  Paths { ancestry, variances, sources, groups, targets }
}

// A value that was rounded down could slip under the limit. Nearly always, it's under by a margin
// that rules that out. If one isn't, the ranking starts again, and traces upper bounds as well.
type Check = margin(u64) | upper_bounds

// One thread's traces, and what it has picked from them for each group of ewes.
type Worker { values: Trace, upper_bounds: Trace?, offers: List<Offers> = [] }

fn Paths.advise(
  self,
  ewes: [Entry],
  rams: [Entry],
  request: Request,
  check: Check,
  threads: Threads,
) -> List<Advice> {
  claim if succeeds {
    every listed in result { is_allowed(listed.shortlist, request.limit, rams) }
  }

  var advice = ewes.map(ewe => Advice { ewe, shortlist: Shortlist.new(request.limit, request.top) })
  var cutoffs = advice.map(each => each.shortlist.cutoff())
  var workers = List.filled_by(min(threads, rams.size.ceil_div(lanes)), _ => Worker {
    values: Trace.new(@ancestry),
    upper_bounds: if check is :upper_bounds { Trace.new(@ancestry) } else { none },
  })

  margin = if check is :margin(error) { error } else { 0 }
  for start in 0..rams.size by threads * lanes {
    invariant every listed in advice { is_allowed(listed.shortlist, request.limit, rams) }

    round = rams[start..].first_items(threads * lanes)
    edit busy = workers[..round.size.ceil_div(lanes)]
    busy.parallel_each((batch, edit worker) => {
      sources = @sources[start + batch * lanes..].first_items(lanes)
      rules = Rules { ram_count: sources.size, limit: request.limit, top: request.top, margin }
      worker.trace(self, sources, cutoffs, rules)
    })

    parallel.each_index(@groups.size, group => {
      for batch, worker in busy {
        offer(
          edit advice.chunk_up_to(group, group_size),
          edit cutoffs.chunk_up_to(group, group_size),
          round[batch * lanes..],
          worker.offers[group],
        )
      }
    })
  }

  advice
}

fn Worker.trace(edit self, paths: Paths, sources: [Slot], cutoffs: [u64], rules: Rules) {
  routes = Routes.new(paths.ancestry, [Ends { sources, targets: paths.targets }])
  route = routes.route(0)
  @values.run(paths.ancestry, paths.variances, route, :down)
  if edit @upper_bounds is some(bounds) { bounds.run(paths.ancestry, paths.variances, route, :up) }

  @offers.clear()
  for group, lines in paths.groups {
    (values, theirs) = (@values.kinships(lines), cutoffs.chunk_up_to(group, group_size))
    @offers.push(
      if @upper_bounds is some(bounds) {
        offers.pick(values, bounds.kinships(lines), theirs, rules)
      } else {
        offers.pick(values, values, theirs, rules)
      }
    )
  }
}

fn offer(edit advice: [Advice], edit cutoffs: [u64], rams: [Entry], picked: Offers) {
  var next = 0
  for ewe, offered in picked.lanes {
    var remaining = offered
    while remaining != 0 {
      mating = Mating { ram: rams[remaining.trailing_zeros()], kinship: picked.kinships[next] }
      advice[ewe].shortlist.offer(mating)
      cutoffs[ewe] = advice[ewe].shortlist.cutoff()
      next += 1
      remaining &= remaining - 1
    }
  }
}

spec fn is_allowed(shortlist: Shortlist, limit: Fraction, rams: [Entry]) -> Bool {
  shortlist.limit == limit and every mating in shortlist.matings { rams.has(mating.ram) }
}
