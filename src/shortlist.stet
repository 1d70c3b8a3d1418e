// One ewe's best matings, out of those that have been offered so far.
import ./fraction { Fraction }
import ./pedigree { Entry }

pub data Mating { ram: Entry, kinship: Fraction }

// How many rams a shortlist may hold, which is `--top`.
pub type TopCount = Int where it >= 1

pub type Shortlist {
  pub readonly limit: Fraction,
  pub readonly top: TopCount,
  pub readonly matings: List<Mating> = [],
}
  claim every mating in @matings { mating.kinship <= @limit }
  claim @matings.size <= @top

  // The least related ram is first.
  claim every later in 0..@matings.size {
    every earlier in 0..later { @matings[earlier].kinship <= @matings[later].kinship }
  }

pub fn Shortlist.new(limit: Fraction, top: TopCount) -> Shortlist { Shortlist { limit, top } }

// Offering a mating changes nothing unless its kinship is below this.
pub fn Shortlist.cutoff(self) -> u64 {
  if @matings.size == @top { @matings[@top - 1].kinship } else { @limit + 1 }
}

// In a tie, the mating that was offered first ranks higher.
pub fn Shortlist.offer(edit self, offered: Mating) {
  claim @limit == old @limit and @top == old @top
  claim every kept in @matings { kept == offered or (old @matings).has(kept) }

  // A mating within the limit is only left out, or dropped, for others that are at least as good.
  claim if offered.kinship <= @limit { @has_or_beats(offered) }
  claim every earlier in old @matings { @has_or_beats(earlier) }

  claim if offered.kinship >= old @cutoff() { @matings == old @matings }
  claim if offered.kinship < old @cutoff() {
    any rank in 0..@matings.size { is_inserted(old @matings, @matings, @top, offered, rank) }
  }

  claim @cutoff() <= old @cutoff()

  if offered.kinship > @limit { return }
  if @matings.size == @top {
    if offered.kinship >= @matings[@top - 1].kinship { return }
    _ = @matings.pop()
  }

  place = @matings.partition_point(kept => kept.kinship <= offered.kinship)
  @matings.insert(place, offered)
}

spec fn Shortlist.has_or_beats(self, mating: Mating) -> Bool {
  @matings.has(mating)
    or (@matings.size == @top and every kept in @matings { kept.kinship <= mating.kinship })
}

// The mating has gone in behind those that are no more related, and the rest have moved down.
pub spec fn is_inserted(
  before: [Mating],
  after: [Mating],
  top: Int,
  offered: Mating,
  rank: Int,
) -> Bool {
  0 <= rank < after.size
    and after.size == min(before.size + 1, top)
    and after[rank] == offered
    and every at, mating in before {
      if at < rank {
        mating.kinship <= offered.kinship and after[at] == mating
      } else {
        mating.kinship > offered.kinship and (at + 1 >= after.size or after[at + 1] == mating)
      }
    }
}
