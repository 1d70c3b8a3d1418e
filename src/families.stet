// Groups lambs by sire, since one trace from a sire reaches all of his mates.
import ./pedigree { Animal, Parents, Pedigree, unknown }

// A position in `Families.dams`. Family 0 is for every lamb that has an unknown parent.
pub type Family = u32

// His families are those from `start` up to `end`.
pub data Sire { animal: Animal, generation: Size, start: Size, end: Size }

pub type Families {
  pub readonly sires: List<Sire>,  // These are in order of generation.
  pub readonly dams: List<Animal>,
  family_by_animal: List<Family>,
}

// Full siblings that are next to each other in the book, as twins are, share one family.
pub fn Families.new(pedigree: Pedigree) -> Families {
  // This holds each sire's count of families, and later the place for his next one.
  var cursors = List<u32>.filled(pedigree.parents.size, 0)
  var animals = List<Animal>(), previous = Parents {}
  for parents in pedigree.parents {
    if not parents.are_known() { continue }
    if cursors[Int(parents.sire)] == 0 { animals.push(parents.sire) }
    cursors[Int(parents.sire)] += u32(parents != previous)
    previous = parents
  }

  // Half brothers have many ancestors in common, so it's cheaper to trace them together.
  animals.sort_by_int(
    sire => (pedigree.generation_of(sire) << 32) | Int(pedigree.parents_of(sire).sire)
  )

  var sires = List<Sire>(), start = 1
  for animal in animals {
    end = start + replace(edit cursors[Int(animal)], u32(start - 1))
    sires.push(Sire { animal, generation: pedigree.generation_of(animal), start, end })
    start = end
  }

  var dams = List.filled(start, unknown)
  var family_by_animal = List<Family>.filled(pedigree.parents.size, 0)
  previous = Parents {}
  for lamb, parents in pedigree.parents {
    if not parents.are_known() { continue }
    edit family = cursors[Int(parents.sire)]
    family += u32(parents != previous)
    dams[family] = parents.dam
    family_by_animal[lamb] = family
    previous = parents
  }

  Families { sires, dams, family_by_animal }
}

pub fn Families.family_of(self, lamb: Animal) -> Family { @family_by_animal[Int(lamb)] }
