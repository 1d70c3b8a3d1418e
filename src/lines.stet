// The maternal lines of some animals, the targets, from each one up to a member of an Ancestry. A
// trace only has numbers for members, and a target's kinship is worked out from those.
import ./ancestry { Ancestry, Slot, Step }
import ./pedigree { Animal, Parents }

// One animal on a target's line. Its step is 0 if it's left out of the ancestry.
pub data Link { target: u32, sire: Slot, step: Step }

pub type Lines {
  // Each target's line ends at this member. A member's own line has no links.
  pub readonly foremothers: List<Slot>,

  // All the targets come first, then their dams, and so on. Following the lines side by side lets
  // the processor fetch many animals at once.
  pub readonly links: List<Link>,
}

type Cursor { target: u32, animal: Animal }

// The targets have to be among the lambs that the ancestry was made for.
pub fn Lines.new(ancestry: Ancestry, targets: [Animal]) -> Lines {
  var foremothers = List<Slot>.filled(targets.size, 0), links = List<Link>()
  links.reserve(4 * targets.size)
  for target in targets { ancestry.prefetch(target) }
  var cursors = List.filled_by(targets.size, at => Cursor { target: u32(at), animal: targets[at] })
  while not cursors.is_empty() {
    // Every cursor is stored, but only those that haven't reached a member are counted, which takes
    // no branch.
    var unfinished = 0
    for at in 0..cursors.size {
      cursor = cursors[at]
      foremothers[cursor.target] = ancestry.place(cursor.animal)
      cursors[unfinished] = cursor
      unfinished += Int(not ancestry.is_member(cursor.animal))
    }

    cursors.truncate(unfinished)
    parents = cursors.map(cursor => ancestry.pedigree.parents_of(cursor.animal))
    for Parents { sire, dam } in parents {
      ancestry.prefetch(sire)
      ancestry.prefetch(dam)
    }

    for at, edit cursor in cursors {
      sire = ancestry.slot(parents[at].sire)
      links.push(Link { target: cursor.target, sire, step: ancestry.step(cursor.animal) })
      cursor.animal = parents[at].dam
    }
  }

  Lines { foremothers, links }
}

// Returns the members that the targets' kinship is worked out from.
pub fn Lines.members(self) -> List<Slot> { @foremothers + @links.map(link => link.sire) }
