// Ranks the available rams for every ewe.
//
// Each thread traces a batch of rams to all of the ewes. Those rams are then offered to each ewe's
// shortlist, and the traces are dropped before the next round begins.
import parallel
import ./ancestry { Ancestry }
import ./flock { Flock }
import ./fraction { Fraction }
import ./gaps { Gaps }
import ./generations { Entry }
import ./kinship { Kinship }
import ./pedigree { Animal }
import ./shortlist { Capacity, Mating, Shortlist }
import ./tracing { Trace, lanes }

pub data Advice { ewe: Entry, shortlist: Shortlist }

pub data Request { limit: Fraction, top: Capacity }

// A value that was rounded down could slip under the limit, so its upper bound has to pass too.
type Traces { values: Trace, upper_bounds: Trace }

// Returns the rams in the order that breaks ties. The one whose ancestry is better known is first,
// since his kinship is less likely to be understated.
pub fn available_rams(flock: Flock, gaps: Gaps) -> List<Entry> {
  claim every ram in result {
    flock.sheep[ram].sex == :ram and flock.sheep[ram].is_available == true
  }

  var rams = List<Entry>()
  for entry, sheep in flock.sheep {
    if sheep.sex == :ram and sheep.is_available == true { rams.push(entry) }
  }

  rams.sort_by(ram => (-gaps.complete_generations_of(flock.pedigree.animal(ram)), flock.id(ram)))
  rams
}

// The ewes are in the book's order. They're offered the rams in the same order for any `threads`.
pub fn rank(flock: Flock, rams: [Entry], request: Request, threads: Int) -> List<Advice> {
  require threads >= 1

  // No mating is above the limit, or with a ram that wasn't among those given.
  claim every each in result {
    every mating in each.shortlist.matings {
      mating.kinship <= request.limit and rams.has(mating.ram)
    }
  }

  var advice = List<Advice>()
  for entry, sheep in flock.sheep {
    if sheep.sex == :ewe and sheep.is_available != false {
      advice.push(Advice { ewe: entry, shortlist: Shortlist.new(request.limit, request.top) })
    }
  }

  kinship = Kinship.for_sources(flock.pedigree, animals(flock, rams))
  ewes = animals(flock, advice.map(each => each.ewe))
  ancestry = Ancestry.of(flock.pedigree, ewes + animals(flock, rams))
  for start in 0..rams.size by threads * lanes {
    invariant every listed in advice { is_allowed(listed.shortlist, request.limit, rams) }

    round = rams[start..].first_items(threads * lanes)
    batches = round.chunks(lanes).list()
    traces = parallel.map(batches, batch => {
      sources = animals(flock, batch)
      Traces {
        values: kinship.trace(ancestry, sources, :down),
        upper_bounds: kinship.trace(ancestry, sources, :up),
      }
    })

    advice.parallel_each((index, edit each) => {
      offer_round(edit each.shortlist, round, traces, ancestry.slot(ewes[index]))
    })
  }

  advice
}

fn offer_round(edit shortlist: Shortlist, rams: [Entry], traces: [Traces], ewe: ancestry.Slot) {
  claim shortlist.limit == old shortlist.limit
  claim every kept in shortlist.matings { rams.has(kept.ram) or (old shortlist.matings).has(kept) }

  for index, ram in rams {
    Traces { values, upper_bounds } = traces[index / lanes]
    lane = index % lanes
    if upper_bounds.kinship(lane, ewe) <= shortlist.limit {
      shortlist.offer(Mating { ram, kinship: values.kinship(lane, ewe) })
    }
  }
}

fn animals(flock: Flock, entries: [Entry]) -> List<Animal> {
  entries.map(entry => flock.pedigree.animal(entry))
}

spec fn is_allowed(shortlist: Shortlist, limit: Fraction, rams: [Entry]) -> Bool {
  shortlist.limit == limit and every mating in shortlist.matings { rams.has(mating.ram) }
}
