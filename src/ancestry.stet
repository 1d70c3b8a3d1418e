// Some animals and all of their ancestors, as a small pedigree of their own. A trace only has to
// visit these, and in a large flock they're a small part of the whole.
import ./pedigree { Animal, Pedigree, unknown }

// A member's position in an Ancestry. Slot 0 is the unknown parent.
pub type Slot = u32

pub data Member { animal: Animal, sire: Slot, dam: Slot }

// Says which of 64 consecutive animals are members, and how many members come before them.
type Block { bits: u64 = 0, members_before: u32 = 0 }

// The members keep the pedigree's order, so parents come before their offspring.
pub type Ancestry { pub readonly members: List<Member>, blocks: List<Block> }

pub fn Ancestry.of(pedigree: Pedigree, animals: [Animal]) -> Ancestry {
  youngest = animals.max() else unknown
  var blocks = List.filled(block_of(youngest) + 1, Block {})
  mark(edit blocks, unknown)
  for animal in animals { mark(edit blocks, animal) }
  mark_ancestors(pedigree, edit blocks)
  members = list_members(pedigree, edit blocks)
  Ancestry { members, blocks }
}

pub fn Ancestry.slot(self, animal: Animal) -> Slot {
  require @blocks[block_of(animal)].bits & bit_of(animal) != 0

  slot_in(@blocks, animal)
}

// The marked animals are too sparse for the processor to see that the walk is in order.
const look_ahead = 512

// Goes from the youngest animal to the oldest, so each is marked before its turn comes.
simd fn mark_ancestors(pedigree: Pedigree, edit blocks: [Block]) {
  for index in reverse 0..blocks.size {
    var visited: u64 = 0
    while blocks[index].bits != visited {
      bit = (blocks[index].bits ^ visited).bit_width() - 1
      visited |= u64(1) << bit
      pedigree.parents.prefetch(64 * index + bit - look_ahead)
      parents = pedigree.parents[64 * index + bit]
      mark(edit blocks, parents.sire)
      mark(edit blocks, parents.dam)
    }
  }
}

// Also fills in each block's `members_before`.
simd fn list_members(pedigree: Pedigree, edit blocks: [Block]) -> List<Member> {
  var count = 0
  for edit block in blocks {
    block.members_before = u32(count)
    count += block.bits.count_ones()
  }

  var members = List<Member>()
  members.reserve(count)
  for index, block in blocks {
    var remaining = block.bits
    while remaining != 0 {
      animal = Animal(64 * index + remaining.trailing_zeros())
      remaining &= remaining - 1
      parents = pedigree.parents_of(animal)
      members.push(Member {
        animal,
        sire: slot_in(blocks, parents.sire),
        dam: slot_in(blocks, parents.dam),
      })
    }
  }

  members
}

inline fn slot_in(blocks: [Block], animal: Animal) -> Slot {
  block = blocks[block_of(animal)]
  block.members_before + u32((block.bits & (bit_of(animal) - 1)).count_ones())
}

inline fn mark(edit blocks: [Block], animal: Animal) {
  blocks[block_of(animal)].bits |= bit_of(animal)
}

inline fn block_of(animal: Animal) -> Int { Int(animal) / 64 }

inline fn bit_of(animal: Animal) -> u64 { u64(1) << (Int(animal) % 64) }
