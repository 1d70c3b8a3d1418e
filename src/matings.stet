// Ranks the available rams for every ewe.
//
// Each thread traces a batch of rams to all of the ewes. Those rams are then offered to each ewe's
// shortlist, and the traces are reused for the next round.
import parallel
import ./ancestry { Ancestry }
import ./flock { Flock }
import ./fraction { Fraction }
import ./gaps { Gaps }
import ./generations { Entry }
import ./kinship { Kinship }
import ./lines { Lines }
import ./routes { Ends, Route }
import ./pedigree { Animal }
import ./shortlist { Capacity, Mating, Shortlist }
import ./tracing { Trace, at_most_one, lanes }

pub data Advice { ewe: Entry, shortlist: Shortlist }

pub data Request { limit: Fraction, top: Capacity }

// A value that was rounded down could slip under the limit, so its upper bound has to pass too.
type Traces { values: Trace, upper_bounds: Trace }

// This many ewes' kinships with a batch of rams fit in the fastest cache.
const group_size = 128

// Returns the rams in the order that breaks ties. The one whose ancestry is better known is first,
// since his kinship is less likely to be understated.
pub fn available_rams(flock: Flock, gaps: Gaps) -> List<Entry> {
  claim every ram in result {
    flock.sheep[ram].sex == :ram and flock.sheep[ram].is_available == true
  }

  var rams = List<Entry>()
  for entry, sheep in flock.sheep {
    if sheep.sex == :ram and sheep.is_available == true { rams.push(entry) }
  }

  rams.sort_by(ram => (-gaps.complete_generations_of(flock.pedigree.animal(ram)), flock.id(ram)))
  rams
}

// The ewes are in the book's order. They're offered the rams in the same order for any `threads`.
pub fn rank(flock: Flock, rams: [Entry], request: Request, threads: Int) -> List<Advice> {
  require threads >= 1

  // No mating is above the limit, or with a ram that wasn't among those given.
  tested claim every each in result {
    every mating in each.shortlist.matings {
      mating.kinship <= request.limit and rams.has(mating.ram)
    }
  }

  var advice = List<Advice>()
  for entry, sheep in flock.sheep {
    if sheep.sex == :ewe and sheep.is_available != false {
      advice.push(Advice { ewe: entry, shortlist: Shortlist.new(request.limit, request.top) })
    }
  }

  pedigree = flock.pedigree
  (sires, ewes) = (animals(flock, rams), animals(flock, advice.map(each => each.ewe)))
  kinship = Kinship.for_sources(pedigree, sires, threads)
  ancestry = Ancestry.new(pedigree, sires, pedigree.with_ancestors(sires + ewes).list(), ewes)
  variances = kinship.variances(ancestry)
  groups = parallel.map(ewes.chunks(group_size).list(), group => Lines.new(ancestry, group))
  targets = groups.flat_map(group => group.members())
  var traces = List.filled_by(min(threads, rams.size.ceil_div(lanes)), _ => Traces {
    values: Trace.new(ancestry),
    upper_bounds: Trace.new(ancestry),
  })

  for start in 0..rams.size by threads * lanes {
    round = rams[start..].first_items(threads * lanes)
    traces[..round.size.ceil_div(lanes)].parallel_each((batch, edit each) => {
      sources = sires[start + batch * lanes..].first_items(lanes).map(sire => ancestry.slot(sire))
      route = Route.new(ancestry, Ends { sources, targets: copy targets })
      each.values.run(ancestry, variances, route, :down)
      each.upper_bounds.run(ancestry, variances, route, :up)
    })

    advice.parallel_chunks(group_size, (first, edit group) => {
      offer_round(edit group, groups[first / group_size], round, traces)
    })
  }

  advice
}

fn offer_round(edit advice: [Advice], ewes: Lines, rams: [Entry], traces: [Traces]) {
  for batch in 0..rams.size.ceil_div(lanes) {
    values = traces[batch].values.kinships(ewes)
    upper_bounds = traces[batch].upper_bounds.kinships(ewes)
    for index, edit each in advice {
      for lane, ram in rams[batch * lanes..].first_items(lanes) {
        if at_most_one(upper_bounds[index][lane]) <= each.shortlist.limit {
          each.shortlist.offer(Mating { ram, kinship: at_most_one(values[index][lane]) })
        }
      }
    }
  }
}

fn animals(flock: Flock, entries: [Entry]) -> List<Animal> {
  entries.map(entry => flock.pedigree.animal(entry))
}
