// Works out each animal's generation from its recorded parents, or finds an animal that's recorded
// as its own ancestor.

// An animal's position in the flock book, whose entries may be in any order.
pub type Entry = Size

pub data Recorded { sire: Entry? = none, dam: Entry? = none }

// Each animal in the chain is followed by one of its parents, and the last is the first again.
pub data OwnAncestor { chain: List<Entry> }

// The path is the line of descent that the search is following, from an animal up to an ancestor.
type Progress = unseen | on_path | placed

// Returns each entry's generation, which is 0 if it has no known parent, and otherwise one more
// than its later parent's.
pub fn find(book: [Recorded]) -> List<Size> {
  // Generations rise along every line of descent, so a book that's accepted has no loop.
  claim if succeeds {
    result.size == book.size
      and every entry in 0..book.size { follows_parents(book, result, entry) }
  }

  // A book is only rejected for a loop that's really in it.
  claim if fails OwnAncestor { chain } {
    chain.size >= 2 and chain[0] == chain[chain.size - 1] and is_line_of_descent(book, chain)
  }

  var generations = List<Size>.filled(book.size, 0)
  var progress = List.filled(book.size, Progress.unseen)

  // A line of descent can be as long as the book, which is too deep for recursion.
  var path = List<Entry>()
  for start in 0..book.size {
    invariant path.is_empty() and every entry in 0..start { progress[entry] is :placed }
    invariant is_settled(book, progress, generations)

    if progress[start] is :placed { continue }
    path.push(start)
    while path.last() is some(entry) {
      invariant is_line_of_descent(book, path)
      invariant every earlier in 0..start { progress[earlier] is :placed }
      invariant if path.is_empty() { progress[start] is :placed } else { path[0] == start }
      invariant every at in 0..path.size - 1 { progress[path[at]] is :on_path }

      progress[entry] = :on_path
      Recorded { sire, dam } = book[entry]
      if (if_unplaced(progress, sire) else if_unplaced(progress, dam)) is some(parent) {
        if progress[parent] is :on_path { fail loop_through(path, parent) }
        path.push(parent)
      } else {
        generations[entry] = max(one_after(generations, sire), one_after(generations, dam))
        progress[entry] = :placed
        _ = path.pop()
      }
    }
  }

  generations
}

fn if_unplaced(progress: [Progress], parent: Entry?) -> Entry? {
  if progress[try parent] is :placed { none } else { parent }
}

fn one_after(generations: [Size], parent: Entry?) -> Size {
  if parent is some(known) { generations[known] + 1 } else { 0 }
}

// Leaves out the start of the path, which only descends from the loop.
fn loop_through(path: [Entry], repeated: Entry) -> OwnAncestor {
  start = path.find(repeated) else panic("an animal that's marked :on_path is on the path")
  OwnAncestor { chain: path[start..] + [repeated] }
}

spec fn is_parent(book: [Recorded], lamb: Entry, parent: Entry) -> Bool {
  lamb < book.size and (book[lamb].sire == parent or book[lamb].dam == parent)
}

spec fn is_line_of_descent(book: [Recorded], line: [Entry]) -> Bool {
  every at in 1..line.size { is_parent(book, line[at - 1], line[at]) }
}

spec fn follows_parents(book: [Recorded], generations: [Size], lamb: Entry) -> Bool {
  every parent: Entry {
    if is_parent(book, lamb, parent) {
      parent < book.size and generations[parent] < generations[lamb]
    }
  }
}

// An animal is only placed after its parents are, and in a later generation.
spec fn is_settled(book: [Recorded], progress: [Progress], generations: [Size]) -> Bool {
  progress.size == book.size and generations.size == book.size and every lamb in 0..book.size {
    if progress[lamb] is :placed {
      follows_parents(book, generations, lamb) and every parent: Entry {
        if is_parent(book, lamb, parent) { progress[parent] is :placed }
      }
    }
  }
}
