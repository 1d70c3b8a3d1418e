// Ranks the available rams for every ewe.
//
// Each thread traces a batch of rams to all of the ewes. Those rams are then offered to each ewe's
// shortlist, and the traces are reused for the next round.
import masks
import parallel
import ./ancestry { Ancestry, Slot }
import ./excerpt { Excerpt }
import ./flock { Flock }
import ./fraction { Fraction }
import ./gaps { Gaps }
import ./kinship { Threads }
import ./lines { Lines }
import ./pedigree { Animal, Entry, Pedigree, animal_at }
import ./routes { Ends, Routes }
import ./shortlist { Capacity, Mating, Shortlist }
import ./tracing { Row, Trace, at_most_one, lanes }
import ./variances { Variances }

pub data Advice { ewe: Entry, shortlist: Shortlist }

pub data Request { limit: Fraction, top: Capacity }

// This many ewes' kinships with a batch of rams fit in the fastest cache.
const group_size = 128

// Returns the rams in the order that breaks ties. The one whose ancestry is better known is first,
// since his kinship is less likely to be understated.
pub fn available_rams(flock: Flock, gaps: Gaps) -> List<Entry> {
  claim every ram in result {
    flock.sheep[ram].sex == :ram and flock.sheep[ram].is_available == true
  }

  var rams = List<Entry>()
  for entry, sheep in flock.sheep {
    if sheep.sex == :ram and sheep.is_available == true { rams.push(entry) }
  }

  rams.sort_by(ram => (-gaps.complete_generations_of(animal_at(ram)), flock.id(ram)))
  rams
}

// The ewes are in the book's order. They're offered the rams in the same order for any `threads`.
pub fn rank(flock: Flock, rams: [Entry], request: Request, threads: Threads) -> List<Advice> {
  // No mating is above the limit, or with a ram that wasn't among those given.
  tested claim every each in result {
    every mating in each.shortlist.matings {
      mating.kinship <= request.limit and rams.has(mating.ram)
    }
  }

  var ewes = List<Entry>()
  for entry, sheep in flock.sheep {
    if sheep.sex == :ewe and sheep.is_available != false { ewes.push(entry) }
  }

  excerpt = Excerpt.new(flock.pedigree, (rams + ewes).map(animal_at))
  paths = Paths.new(excerpt.pedigree, numbers(excerpt, rams), numbers(excerpt, ewes), threads)
  paths.advise(ewes, rams, request, :margin(tracing.most_error(paths.ancestry)), threads) catch _ {
    paths.advise(ewes, rams, request, :upper_bounds, threads) catch _ {
      panic("an upper bound leaves no doubt")
    }
  }
}

fn numbers(excerpt: Excerpt, entries: [Entry]) -> List<Animal> {
  entries.map(entry => excerpt.number_of(animal_at(entry)))
}

// What it takes to trace the rams to the ewes.
type Paths {
  ancestry: Ancestry,
  variances: Variances,
  sources: List<Slot>,
  groups: List<Lines>,
  targets: List<Slot>,
}

fn Paths.new(pedigree: Pedigree, rams: [Animal], ewes: [Animal], threads: Threads) -> Paths {
  from pedigree

  ancestry = Ancestry.new(pedigree, rams, ewes)
  groups = parallel.map(ewes.chunks(group_size).list(), group => Lines.new(ancestry, group))
  var is_target = List.filled(ancestry.members.size, false)
  for group in groups {
    for slot in group.members() { is_target[slot] = true }
  }

  var targets = List<Slot>()
  for slot in 0..is_target.size {
    if is_target[slot] { targets.push(u32(slot)) }
  }

  variances = kinship.variances_within(ancestry, Excerpt.new(pedigree, rams), threads)
  sources = rams.map(ram => ancestry.slot(ram))
  Paths { ancestry, variances, sources, groups, targets }
}

// A value that was rounded down could slip under the limit. Nearly always, it's under by a margin
// that rules that out. If one isn't, the ranking starts again, and traces upper bounds as well.
type Check = margin(u64) | upper_bounds

type InDoubt {}

type Traces { values: Trace, upper_bounds: Trace? }

fn Paths.advise(
  self,
  ewes: [Entry],
  rams: [Entry],
  request: Request,
  check: Check,
  threads: Threads,
) -> List<Advice> {
  var advice = ewes.map(ewe => Advice { ewe, shortlist: Shortlist.new(request.limit, request.top) })
  var traces = List.filled_by(min(threads, rams.size.ceil_div(lanes)), _ => Traces {
    values: Trace.new(@ancestry),
    upper_bounds: if check is :upper_bounds { Trace.new(@ancestry) } else { none },
  })

  margin = if check is :margin(error) { error } else { 0 }
  for start in 0..rams.size by threads * lanes {
    round = rams[start..].first_items(threads * lanes)
    traces[..round.size.ceil_div(lanes)].parallel_each((batch, edit each) => {
      sources = @sources[start + batch * lanes..].first_items(lanes)
      routes = Routes.new(@ancestry, [Ends { sources, targets: @targets }])
      route = routes.route(0)
      each.values.run(@ancestry, @variances, route, :down)
      if edit each.upper_bounds is some(trace) { trace.run(@ancestry, @variances, route, :up) }
    })

    advice.parallel_chunks(group_size, (first, edit group) => {
      lines = @groups[first / group_size]
      for batch in 0..round.size.ceil_div(lanes) {
        batch_rams = round[batch * lanes..].first_items(lanes)
        values = traces[batch].values.kinships(lines)
        if traces[batch].upper_bounds is some(trace) {
          offer_batch(edit group, batch_rams, values, trace.kinships(lines), 0)
        } else {
          offer_batch(edit group, batch_rams, values, values, margin)
        }
      }
    })
  }

  advice
}

// Each true kinship is at most `margin` above its bound.
simd fn offer_batch(
  edit advice: [Advice],
  rams: [Entry],
  values: [Row],
  bounds: [Row],
  margin: u64,
) {
  require rams.size <= lanes

  has_ram = (u64(1) << rams.size) - 1
  for index, edit each in advice {
    (row, cutoff) = (values[index], each.shortlist.cutoff())
    var promising = has_ram & u64(masks.bitmask_x16(lane => at_most_one(row[lane]) < cutoff))
    while promising != 0 {
      lane = masks.first_set_bit(promising)
      promising = masks.clear_first_set_bit(promising)
      if at_most_one(bounds[index][lane]) > each.shortlist.limit { continue }
      if at_most_one(bounds[index][lane] + margin) > each.shortlist.limit { fail InDoubt {} }
      each.shortlist.offer(Mating { ram: rams[lane], kinship: at_most_one(row[lane]) })
    }
  }
}
