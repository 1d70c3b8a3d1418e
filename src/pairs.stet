// The kinship of any two animals.
//
// Once a pedigree is deep enough for rounding, a trace from one animal and a trace from the other
// can differ in their last bits. So each pair has just one direction. It's from the ram to the ewe,
// as it is for a lamb's inbreeding, and between two of one sex it's from the earlier entry.
import ./accuracy
import ./definition { scale, true_kinship }
import ./flock { Flock }
import ./fraction { Fraction }
import ./kinship
import ./method
import ./pedigree { Animal, Entry, animal_at }
import ./rounds { Threads }

pub fn kinship_between(
  flock: Flock,
  first: Entry,
  second: Entry,
  threads: Threads = 1,
) -> Fraction {
  spec pair = direction(flock, first, second)
  claim result == method.kinship(flock.pedigree, pair.0 + 1, pair.1 + 1, :down)

  // Within 30 generations, it's exactly the true kinship.
  claim if flock.pedigree.generation_count <= 30 {
    result * scale(flock.pedigree) == true_kinship(flock.pedigree, first + 1, second + 1)
  } by {
    accuracy.is_exact(flock.pedigree, pair.0 + 1, pair.1 + 1, :down)
    definition.is_symmetric(flock.pedigree, first + 1, second + 1)
  }

  // A lamb's inbreeding is the kinship that's shown for its parents.
  claim every lamb in 1..flock.pedigree.parents.size {
    if is_lamb_of(flock, lamb, first, second) or is_lamb_of(flock, lamb, second, first) {
      result == method.inbreeding(flock.pedigree, lamb)
    }
  }

  (source, target) = direction(flock, first, second)
  kinship.trace_pair(flock.pedigree, animal_at(source), animal_at(target), threads)
}

spec fn is_lamb_of(flock: Flock, lamb: Int, ram: Entry, ewe: Entry) -> Bool {
  flock.pedigree.sire(lamb) == ram + 1 and flock.pedigree.dam(lamb) == ewe + 1
}

pub proof fn is_the_same_both_ways(flock: Flock, first: Entry, second: Entry, threads: Threads) {
  claim kinship_between(flock, first, second, threads)
    == kinship_between(flock, second, first, threads)
}

fn direction(flock: Flock, first: Entry, second: Entry) -> (Entry, Entry) {
  claim result == (first, second) or result == (second, first)

  // It's from the ram if there is one, as it is in `matings`.
  claim flock.sheep[result.0].sex == :ram or flock.sheep[result.1].sex != :ram

  match (flock.sheep[first].sex == :ram, flock.sheep[second].sex == :ram) {
    (true, false) => (first, second)
    (false, true) => (second, first)
    else => (min(first, second), max(first, second))
  }
}
