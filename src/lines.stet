// The maternal lines of some animals, the targets, from each one up to a member of an Ancestry. A
// trace only has numbers for members, and a target's kinship is worked out from those.
import ./ancestry { Ancestry, Slot, Step }
import ./pedigree { Animal, Parents, Pedigree }

// One animal on a target's line. Its step is 0 if it's left out of the ancestry.
pub data Link { target: u32, sire: Slot, step: Step }

pub type Lines {
  // Each target's line ends at this member. A member's own line has no links.
  pub readonly foremothers: List<Slot>,

  // All the targets come first, then their dams, and so on. Following the lines side by side lets
  // the processor fetch many animals at once.
  pub readonly links: List<Link>,
}

type Cursor { target: u32, animal: Animal, step: Step = 0 }

pub simd fn Lines.new(pedigree: Pedigree, ancestry: Ancestry, targets: [Animal]) -> Lines {
  var foremothers = List<Slot>.filled(targets.size, 0), links = List<Link>()
  links.reserve(4 * targets.size)
  var cursors = List.filled_by(targets.size, at => Cursor { target: u32(at), animal: targets[at] })
  while not cursors.is_empty() {
    // Every cursor is stored, but only those that haven't reached a member are counted, which takes
    // no branch.
    var unfinished = 0
    for at in 0..cursors.size {
      Cursor { target, animal, .. } = cursors[at]
      pedigree.parents.prefetch(Int(animal))
      place = ancestry.place(animal)
      foremothers[target] = place.slot
      cursors[unfinished] = Cursor { target, animal, step: place.step }
      unfinished += Int(not place.is_member)
    }

    cursors.truncate(unfinished)
    for edit cursor in cursors {
      Parents { sire, dam } = pedigree.parents_of(cursor.animal)
      links.push(Link { target: cursor.target, sire: ancestry.slot(sire), step: cursor.step })
      cursor.animal = dam
    }
  }

  Lines { foremothers, links }
}

// Returns the members that the targets' kinship is worked out from.
pub fn Lines.members(self) -> List<Slot> { @foremothers + @links.map(link => link.sire) }
