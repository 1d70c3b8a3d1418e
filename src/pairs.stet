// The kinship of any two animals.
//
// Once a pedigree is deep enough for rounding, a trace from one animal and a trace from the other
// can differ in their last bits. So each pair has just one direction. It's from the ram to the ewe,
// as it is for a lamb's inbreeding, and between two of one sex it's from the earlier entry.
import ./flock { Flock }
import ./fraction { Fraction }
import ./kinship
import ./pedigree { Entry, animal_at }
import ./rounds { Threads }

pub fn kinship_between(
  flock: Flock,
  first: Entry,
  second: Entry,
  threads: Threads = 1,
) -> Fraction {
  (source, target) = direction(flock, first, second)
  kinship.trace_pair(flock.pedigree, animal_at(source), animal_at(target), threads)
}

pub proof fn is_the_same_both_ways(flock: Flock, first: Entry, second: Entry, threads: Threads) {
  claim kinship_between(flock, first, second, threads)
    == kinship_between(flock, second, first, threads)
}

fn direction(flock: Flock, first: Entry, second: Entry) -> (Entry, Entry) {
  match (flock.sheep[first].sex == :ram, flock.sheep[second].sex == :ram) {
    (true, false) => (first, second)
    (false, true) => (second, first)
    else => (min(first, second), max(first, second))
  }
}
