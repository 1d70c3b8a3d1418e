// Finds the kinship of a few animals, the sources, with every member of an Ancestry, in two passes
// and with no table of pairs. This is Colleau's indirect method (2002).
//
// The kinship of a and b is the sum, over each ancestor j that they share, themselves included, of
//
//     share(a, j) * variance(j) * share(b, j)
//
// where share(a, j) is the part of a's genes that's expected to come from j. The pass up the
// pedigree finds the first two factors, and the pass down multiplies by the third and adds up the
// terms.
//
// Each source has a lane of its own in a row of numbers, so one visit to an ancestor serves them
// all. Lanes never mix, and a member's value depends only on its own ancestors and the source's. So
// a pair gets the same bits whichever other animals are traced with it.
import ./ancestry { Ancestry, Member }
import ./fraction { Fraction, binary_places, one }
import ./pedigree { Animal, Parents, unknown }

pub const lanes = 16

pub type Lane = Int where 0 <= it < lanes

// The part of an animal's kinship with itself that its parents don't account for, which comes from
// the luck of which gene copies they passed on. It's known as the Mendelian sampling variance.
pub type Variance = u64 where it <= one / 2

// A sire's offspring are side by side, so his row stays in the cache. The dams' rows are scattered,
// and are fetched this many members early.
const look_ahead = 16

type Row = [u64; lanes]

pub type Trace { rows: List<Row> }

// Values are exact for 30 generations. After that, what's shown is rounded down, and a trace that
// rounds up gives a bound that's never below the true kinship.
pub type Rounding = down | up

// This rounds up, from inbreeding that was rounded down. So the variances give each animal at least
// the kinship with itself that it should have, and so overstate every kinship if anything. The
// bound relies on that.
pub fn variance(parents: Parents, inbreeding_of: fn(Animal) -> Fraction) -> Variance {
  from_sire = variance_from(parents.sire, inbreeding_of(parents.sire))
  from_dam = variance_from(parents.dam, inbreeding_of(parents.dam))
  (from_sire + from_dam).ceil_div(8)
}

// Returns eight times one parent's part. An inbred parent's two copies are more often alike.
fn variance_from(parent: Animal, inbreeding: Fraction) -> u64 {
  if parent == unknown { 2 * one } else { one - inbreeding }
}

// The sources have to be members, and `variances` has to cover them and their ancestors.
pub fn Trace.new(
  ancestry: Ancestry,
  variances: [Variance],
  sources: [Animal],
  rounding: Rounding,
) -> Trace {
  require sources.size <= lanes

  var rows = List<Row>.filled(ancestry.members.size, [0; lanes])
  for lane, source in sources { rows[ancestry.slot(source)][lane] = one }
  pass_up(ancestry.members, variances, rounding, edit rows)
  pass_down(ancestry.members, rounding, edit rows)
  Trace { rows }
}

// Returns the kinship of the source in that lane with the member in that slot.
pub fn Trace.kinship(self, lane: Lane, slot: ancestry.Slot) -> Fraction {
  // The true value is at most 1. In a line that's been inbred for hundreds of generations it's so
  // close to 1 that rounding could carry the sum past it.
  min(@rows[slot][lane], one)
}

// Hands half of each member's shares to each of its parents, and then weighs them by its variance.
simd fn pass_up(members: [Member], variances: [Variance], rounding: Rounding, edit rows: [Row]) {
  require rows.size == members.size

  for slot in reverse 1..members.size {
    if slot >= look_ahead {
      upcoming = members[slot - look_ahead]
      rows.prefetch(upcoming.dam)
      variances.prefetch(Int(upcoming.animal))
    }

    shares = rows[slot]
    var any_share: u64 = 0
    for lane in 0..lanes { any_share |= shares[lane] }
    if any_share == 0 { continue }

    member = members[slot]
    if member.sire != 0 { add_half(edit rows[member.sire], shares, rounding) }
    if member.dam != 0 { add_half(edit rows[member.dam], shares, rounding) }

    weight = variances[Int(member.animal)] << (64 - binary_places)
    for lane in 0..lanes { rows[slot][lane] = shares[lane].mul_high(weight) }
    if rounding is :up {
      // The low half of each product is what mul_high dropped.
      for lane in 0..lanes { rows[slot][lane] += u64(shares[lane] *% weight != 0) }
    }
  }
}

inline fn add_half(edit total: Row, shares: Row, rounding: Rounding) {
  for lane in 0..lanes { total[lane] += half(shares[lane], rounding) }
}

inline fn half(value: u64, rounding: Rounding) -> u64 {
  odd_bit: u64 = if rounding is :up { 1 } else { 0 }
  value / 2 + (value & odd_bit)
}

// Adds the mean of its parents' rows to each member's. The unknown parent's row is all zeros.
simd fn pass_down(members: [Member], rounding: Rounding, edit rows: [Row]) {
  require rows.size == members.size

  for slot in 1..members.size {
    if slot + look_ahead < members.size { rows.prefetch(members[slot + look_ahead].dam) }
    sire = rows[members[slot].sire]
    dam = rows[members[slot].dam]
    for lane in 0..lanes { rows[slot][lane] += half(sire[lane] + dam[lane], rounding) }
  }
}
