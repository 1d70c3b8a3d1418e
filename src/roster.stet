// Decides which of the available rams are left out.
import ./flock { Flock, RamCapacity }
import ./gaps { Gaps }
import ./matings
import ./pedigree { Entry, animal_at }
import ./rejection { Rejected }

// Only a plan has a capacity, which is for any ram who has none of his own.
pub data Exclusions { skip_flagged: Bool, capacity: RamCapacity? = none }

// He's marked yes, and isn't left out.
spec fn is_on_offer(flock: Flock, gaps: Gaps, exclusions: Exclusions, entry: Entry) -> Bool {
  flock.sheep.get(entry) is some(sheep)
    and sheep.sex == :ram
    and sheep.is_available == true
    and not (exclusions.skip_flagged and gaps.flagged(animal_at(entry)) is not none)
    and not (exclusions.capacity is some(usual) and (flock.capacities.get(entry) else usual) == 0)
}

// Returns the rams in the order that breaks ties.
pub fn rams_on_offer(flock: Flock, gaps: Gaps, exclusions: Exclusions) -> List<Entry> {
  claim if succeeds { matings.are_different(result) }
  claim if succeeds {
    every ram in result { is_on_offer(flock, gaps, exclusions, ram) }
  }

  // A sire with no row is never on offer.
  claim if succeeds {
    every ram in result { ram < flock.row_count }
  }

  claim every entry in 0..flock.sheep.size {
    if is_on_offer(flock, gaps, exclusions, entry) { succeeds and result.has(entry) }
  }

  // Leaving rams out doesn't change the order of the rest.
  claim if succeeds {
    result == matings.available_rams(flock, gaps)
      .filter(ram => is_on_offer(flock, gaps, exclusions, ram))
  }

  available = matings.available_rams(flock, gaps)
  if available.is_empty() {
    fail Rejected { message: "no ram has yes in a column named available" }
  }

  rams =
    available.filter(ram => not (exclusions.skips(gaps, ram) or exclusions.has_no_room(flock, ram)))
  if rams.is_empty() {
    var reasons = List<Text>()
    if available.any(ram => exclusions.has_no_room(flock, ram)) { reasons.push("has capacity 0") }
    if available.any(ram => exclusions.skips(gaps, ram)) {
      reasons.push("is flagged for missing ancestry")
    }

    fail Rejected { message: "no ram is left: every available ram {reasons.join(" or ")}" }
  }

  rams
}

fn Exclusions.skips(self, gaps: Gaps, ram: Entry) -> Bool {
  @skip_flagged and gaps.flagged(animal_at(ram)) is not none
}

fn Exclusions.has_no_room(self, flock: Flock, ram: Entry) -> Bool {
  @capacity is some(usual) and flock.capacity_of(ram, usual) == 0
}
