// Decides who is mated: which ewes are listed, and which rams are on offer.
import ./flock { Flock, RamCapacity }
import ./gaps { Gaps }
import ./pedigree { Entry, animal_at }
import ./rejection { Rejected }

// Returns every ewe that isn't marked unavailable, in the book's order.
pub fn listed_ewes(flock: Flock) -> List<Entry> {
  claim result == ewes_before(flock, flock.sheep.size)

  var ewes = List<Entry>()
  for entry, sheep in flock.sheep {
    if sheep.is_available != false and sheep.sex == :ewe { ewes.push(entry) }
  }

  ewes
}

pub spec fn ewes_before(flock: Flock, end: Int) -> List<Int> {
  range_list(0, end).filter(
    entry => flock.sheep.get(entry) is some(sheep)
      and sheep.sex == :ewe
      and sheep.is_available != false
  )
}

// Returns the rams in the order that breaks ties. The one whose ancestry is better known is first,
// since his kinship is less likely to be understated.
pub fn available_rams(flock: Flock, gaps: Gaps) -> List<Entry> {
  claim every ram in result {
    flock.sheep[ram].sex == :ram and flock.sheep[ram].is_available == true
  }

  // No available ram is left out, or listed twice.
  claim every entry, sheep in flock.sheep {
    if sheep.sex == :ram and sheep.is_available == true { result.count_of(entry) == 1 }
  }

  claim are_different(result) and every ram in result { ram < flock.sheep.size }
  claim every at in 1..result.size {
    gaps.complete_generations_of(animal_at(result[at - 1]))
      >= gaps.complete_generations_of(animal_at(result[at]))
  }

  var rams = List<Entry>()
  for entry, sheep in flock.sheep {
    invariant every ram in rams { ram < entry and rams.count_of(ram) == 1 }

    if sheep.is_available_ram() { rams.push(entry) }
  }

  rams.sort_by(ram => (-gaps.complete_generations_of(animal_at(ram)), flock.id(ram)))
  rams
}

pub spec fn are_different(rams: [Entry]) -> Bool {
  every later, ram in rams {
    every earlier in 0..later { rams[earlier] != ram }
  }
}

// Only a plan has a capacity, which is for any ram who has none of his own.
pub data Exclusions { skip_flagged: Bool, capacity: RamCapacity? = none }

// He's marked yes, and isn't left out.
spec fn is_on_offer(flock: Flock, gaps: Gaps, exclusions: Exclusions, entry: Entry) -> Bool {
  flock.sheep.get(entry) is some(sheep)
    and sheep.sex == :ram
    and sheep.is_available == true
    and not (exclusions.skip_flagged and gaps.flagged(animal_at(entry)) is not none)
    and not (exclusions.capacity is some(usual) and (flock.capacities.get(entry) else usual) == 0)
}

// Returns the available rams who aren't left out, in the same order.
pub fn rams_on_offer(flock: Flock, gaps: Gaps, exclusions: Exclusions) -> List<Entry> {
  claim if succeeds { are_different(result) }
  claim if succeeds {
    every ram in result { is_on_offer(flock, gaps, exclusions, ram) }
  }

  // A sire with no row is never on offer.
  claim if succeeds {
    every ram in result { ram < flock.row_count }
  }

  claim every entry in 0..flock.sheep.size {
    if is_on_offer(flock, gaps, exclusions, entry) { succeeds and result.has(entry) }
  }

  // Leaving rams out doesn't change the order of the rest.
  claim if succeeds {
    result == available_rams(flock, gaps).filter(ram => is_on_offer(flock, gaps, exclusions, ram))
  }

  available = available_rams(flock, gaps)
  if available.is_empty() {
    fail Rejected { message: "no ram has yes in a column named available" }
  }

  rams =
    available.filter(ram => not (exclusions.skips(gaps, ram) or exclusions.has_no_room(flock, ram)))
  if rams.is_empty() {
    var reasons = List<Text>()
    if available.any(ram => exclusions.has_no_room(flock, ram)) { reasons.push("has capacity 0") }
    if available.any(ram => exclusions.skips(gaps, ram)) {
      reasons.push("is flagged for missing ancestry")
    }

    fail Rejected { message: "no ram is left: every available ram {reasons.join(" or ")}" }
  }

  rams
}

fn Exclusions.skips(self, gaps: Gaps, ram: Entry) -> Bool {
  @skip_flagged and gaps.flagged(animal_at(ram)) is not none
}

fn Exclusions.has_no_room(self, flock: Flock, ram: Entry) -> Bool {
  @capacity is some(usual) and flock.capacity_of(ram, usual) == 0
}
