// Works out each animal's generation from its recorded parents, or finds an animal that's recorded
// as its own ancestor.
import ./pedigree { Animal, Parents, unknown }

// Each animal in the chain is followed by one of its parents, and the last is the first again.
pub data OwnAncestor { chain: List<Animal> }

// The path is the line of descent that the search is following, from an animal up to an ancestor.
type Progress = unseen | on_path | placed

// Returns each animal's generation, which is one more than its later parent's. The unknown parent's
// is 0. Both lists are indexed by Animal.
pub fn find(book: [Parents]) -> List<u32> {
  require book.size >= 1

  // Generations rise by one from the later parent, so a book that's accepted has no loop.
  claim if succeeds {
    result.size == book.size and every lamb in 1..book.size { follows_parents(book, result, lamb) }
  }

  claim if succeeds { result[0] == 0 }

  // A book is only rejected for a loop that's really in it.
  claim if fails OwnAncestor { chain } { is_loop(book, chain) }

  // Most books list parents before their offspring, and then there's nothing to search for.
  var generations = List<u32>.filled(book.size, 0), in_order = 1
  while in_order < book.size and book[in_order].come_before(in_order) {
    generations[in_order] = one_after(generations, book[in_order])
    in_order += 1
  }

  var progress = List.filled(book.size, Progress.unseen)
  progress[..in_order].fill(:placed)

  // A line of descent can be as long as the book, which is too deep for recursion.
  var path = List<Animal>()
  for start in in_order..book.size {
    invariant path.is_empty() and every earlier in 0..start { progress[earlier] is :placed }
    invariant is_settled(book, progress, generations) and generations[0] == 0

    if progress[start] is :placed { continue }
    path.push(Animal(start))
    while path.last() is some(animal) {
      invariant is_line_of_descent(book, path) and generations[0] == 0
      invariant every earlier in 0..start { progress[earlier] is :placed }
      invariant if path.is_empty() { progress[start] is :placed } else { Int(path[0]) == start }

      progress[Int(animal)] = :on_path
      Parents { sire, dam } = book[Int(animal)]
      if (if_unplaced(progress, sire) else if_unplaced(progress, dam)) is some(parent) {
        if progress[Int(parent)] is :on_path { fail loop_through(path, parent) }
        path.push(parent)
      } else {
        generations[Int(animal)] = one_after(generations, book[Int(animal)])
        progress[Int(animal)] = :placed
        _ = path.pop()
      }
    }
  }

  generations
}

fn if_unplaced(progress: [Progress], parent: Animal) -> Animal? {
  if progress[Int(parent)] is :placed { none } else { parent }
}

fn one_after(generations: [u32], parents: Parents) -> u32 {
  max(generations[Int(parents.sire)], generations[Int(parents.dam)]) + 1
}

// Leaves out the start of the path, which only descends from the loop.
fn loop_through(path: [Animal], repeated: Animal) -> OwnAncestor {
  start = path.find(repeated) else panic("an animal that's marked :on_path is on the path")
  OwnAncestor { chain: path[start..] + [repeated] }
}

spec fn is_parent(book: [Parents], lamb: Animal, parent: Animal) -> Bool {
  lamb != unknown
    and parent != unknown
    and Int(lamb) < book.size
    and (book[Int(lamb)].sire == parent or book[Int(lamb)].dam == parent)
}

spec fn is_line_of_descent(book: [Parents], line: [Animal]) -> Bool {
  every at in 1..line.size { is_parent(book, line[at - 1], line[at]) }
}

pub spec fn is_loop(book: [Parents], chain: [Animal]) -> Bool {
  chain.size >= 2 and chain[0] == chain[chain.size - 1] and is_line_of_descent(book, chain)
}

pub spec fn follows_parents(book: [Parents], generations: [u32], lamb: Size) -> Bool {
  (sire, dam) = (Int(book[lamb].sire), Int(book[lamb].dam))
  sire < book.size
    and dam < book.size
    and generations[lamb] == max(generations[sire], generations[dam]) + 1
}

// An animal is only placed after its parents are, and in the next generation.
spec fn is_settled(book: [Parents], progress: [Progress], generations: [u32]) -> Bool {
  progress.size == book.size and generations.size == book.size and every lamb in 1..book.size {
    if progress[lamb] is :placed {
      follows_parents(book, generations, lamb)
        and progress[Int(book[lamb].sire)] is :placed
        and progress[Int(book[lamb].dam)] is :placed
    }
  }
}
