// Decides which of the available rams are left out.
import ./flock { Flock, Rejected }
import ./gaps { Gaps }
import ./matings
import ./pedigree { Entry, animal_at }

pub data Exclusions { skip_flagged: Bool }

// Returns the available rams who aren't left out, in the order that breaks ties.
pub fn rams_on_offer(flock: Flock, gaps: Gaps, exclusions: Exclusions) -> List<Entry> {
  available = matings.available_rams(flock, gaps)
  if available.is_empty() {
    fail Rejected { message: "no ram has yes in a column named available" }
  }

  rams = available.filter(ram => not exclusions.skips(gaps, ram))
  if rams.is_empty() {
    fail Rejected { message: "no ram is left: every available ram is flagged for missing ancestry" }
  }

  rams
}

fn Exclusions.skips(self, gaps: Gaps, ram: Entry) -> Bool {
  @skip_flagged and gaps.flagged(animal_at(ram)) is not none
}
