// Finds the kinship of a few animals, the sources, with every member of an Ancestry, in two passes
// and with no table of pairs. This is Colleau's indirect method (2002).
//
// The kinship of a and b is the sum, over each ancestor j that they share, themselves included, of
//
//     share(a, j) * variance(j) * share(b, j)
//
// where share(a, j) is the part of a's genes that's expected to come from j. The pass up the
// pedigree finds the first two factors, and the pass down multiplies by the third and adds up the
// terms.
//
// Each source has a lane of its own in a row of numbers, so one visit to an ancestor serves them
// all. Lanes never mix, and a member's value depends only on its own ancestors and the source's. So
// a pair gets the same bits whichever other animals are traced with it.
import ./ancestry { Ancestry, Member }
import ./fraction { Fraction, binary_places, one }
import ./pedigree { Animal, Parents, unknown }

pub const lanes = 16

pub type Lane = Int where 0 <= it < lanes

// The part of an animal's kinship with itself that its parents don't account for, which comes from
// the luck of which gene copies they passed on. It's known as the Mendelian sampling variance.
pub type Variance = u64 where it <= one / 2

// A sire's offspring are side by side, so his row stays in the cache. The dams' rows are scattered,
// and are fetched this many members early.
const look_ahead = 16

type Row = [u64; lanes]

pub type Trace { rows: List<Row> }

pub fn variance(parents: Parents, inbreeding: [Fraction]) -> Variance {
  (variance_from(parents.sire, inbreeding) + variance_from(parents.dam, inbreeding)) / 8
}

// Returns eight times one parent's part. An inbred parent's two copies are more often alike.
fn variance_from(parent: Animal, inbreeding: [Fraction]) -> u64 {
  if parent == unknown { 2 * one } else { one - inbreeding[Int(parent)] }
}

// The sources have to be members, and `variances` has to cover them and their ancestors.
pub fn Trace.new(ancestry: Ancestry, variances: [Variance], sources: [Animal]) -> Trace {
  require sources.size <= lanes

  var rows = List<Row>.filled(ancestry.members.size, [0; lanes])
  for lane, source in sources { rows[ancestry.slot(source)][lane] = one }
  pass_up(ancestry.members, variances, edit rows)
  pass_down(ancestry.members, edit rows)
  Trace { rows }
}

// Returns the kinship of the source in that lane with the member in that slot.
pub fn Trace.kinship(self, lane: Lane, slot: ancestry.Slot) -> Fraction {
  // The true value is at most 1. In a line that's been inbred for hundreds of generations it's so
  // close to 1 that rounding could carry the sum past it.
  min(@rows[slot][lane], one)
}

// Hands half of each member's shares to each of its parents, and then weighs them by its variance.
simd fn pass_up(members: [Member], variances: [Variance], edit rows: [Row]) {
  require rows.size == members.size

  for slot in reverse 1..members.size {
    if slot >= look_ahead {
      upcoming = members[slot - look_ahead]
      rows.prefetch(upcoming.dam)
      variances.prefetch(Int(upcoming.animal))
    }

    shares = rows[slot]
    var any_share: u64 = 0
    for lane in 0..lanes { any_share |= shares[lane] }
    if any_share == 0 { continue }

    member = members[slot]
    if member.sire != 0 { add_half(edit rows[member.sire], shares) }
    if member.dam != 0 { add_half(edit rows[member.dam], shares) }

    weight = variances[Int(member.animal)] << (64 - binary_places)
    for lane in 0..lanes { rows[slot][lane] = shares[lane].mul_high(weight) }
  }
}

inline fn add_half(edit total: Row, shares: Row) {
  for lane in 0..lanes { total[lane] += shares[lane] / 2 }
}

// Adds the mean of its parents' rows to each member's. The unknown parent's row is all zeros.
simd fn pass_down(members: [Member], edit rows: [Row]) {
  require rows.size == members.size

  for slot in 1..members.size {
    if slot + look_ahead < members.size { rows.prefetch(members[slot + look_ahead].dam) }
    sire = rows[members[slot].sire]
    dam = rows[members[slot].dam]
    for lane in 0..lanes { rows[slot][lane] += (sire[lane] + dam[lane]) / 2 }
  }
}
