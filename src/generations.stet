// Works out each animal's generation from its recorded parents, or finds an animal that's recorded
// as its own ancestor.

// An animal's position in the flock book, whose entries may be in any order.
pub type Entry = Size

pub data Recorded { sire: Entry? = none, dam: Entry? = none }

// Each animal in the chain is followed by one of its parents, and the last is the first again.
pub data OwnAncestor { chain: List<Entry> }

// The path is the line of descent that the search is following, from an animal up to an ancestor.
type Progress = unseen | on_path | placed

// Returns each entry's generation, which is 0 if it has no known parent, and otherwise one more
// than its later parent's.
pub fn find(book: [Recorded]) -> List<Size> {
  var generations = List<Size>.filled(book.size, 0)
  var progress = List.filled(book.size, Progress.unseen)

  // A line of descent can be as long as the book, which is too deep for recursion.
  var path = List<Entry>()
  for start in 0..book.size {
    if progress[start] is :placed { continue }
    path.push(start)
    while path.last() is some(entry) {
      progress[entry] = :on_path
      Recorded { sire, dam } = book[entry]
      if (if_unplaced(progress, sire) else if_unplaced(progress, dam)) is some(parent) {
        if progress[parent] is :on_path { fail loop_through(path, parent) }
        path.push(parent)
      } else {
        generations[entry] = max(one_after(generations, sire), one_after(generations, dam))
        progress[entry] = :placed
        _ = path.pop()
      }
    }
  }

  generations
}

fn if_unplaced(progress: [Progress], parent: Entry?) -> Entry? {
  if progress[try parent] is :placed { none } else { parent }
}

fn one_after(generations: [Size], parent: Entry?) -> Size {
  if parent is some(known) { generations[known] + 1 } else { 0 }
}

// Leaves out the start of the path, which only descends from the loop.
fn loop_through(path: [Entry], repeated: Entry) -> OwnAncestor {
  start = path.find(repeated) else panic("an animal that's marked :on_path is on the path")
  OwnAncestor { chain: path[start..] + [repeated] }
}
