// Finds animals by their ids. It's a hash table in several shards, which threads fill side by side.
import parallel
import ./ids { Ids }
import ./pedigree { Animal, Entry, animal_at, entry_of, unknown }

const shard_count = 8
const look_ahead = 16

// A slot is 0 if it's free. Otherwise the bits in `number_mask` are an animal's number, and the
// rest are from its id's hash, which rules out most other ids without a look at them.
pub type IdIndex { ids: read Ids, shards: List<List<u32>>, number_mask: u32 }

// The id at `second` was already at `first`.
pub data Repeated { first: Entry, second: Entry }

// Fails with the earliest entry whose id is repeated.
pub fn IdIndex.new(ids: Ids) -> IdIndex {
  var hashes = List<u32>.filled(ids.size(), 0)
  hashes.parallel_chunks(1 << 14, (start, edit chunk) => {
    for at, edit hash in chunk { hash = ids.hash(start + at) }
  })

  number_mask = u32((1 << ids.size().bit_width()) - 1)
  var shards = List.filled(shard_count, List<u32>())
  var repeats = List<Repeated?>.filled(shard_count, none)
  parallel.each_index(shard_count, shard => {
    shards[shard] = fill_shard(ids, hashes, shard, number_mask) catch repeated {
      repeats[shard] = repeated
      []
    }
  })

  if repeats.filter_map(found => found).min_by(found => found.second) is some(repeated) {
    fail repeated
  }

  IdIndex { ids, shards, number_mask }
}

simd fn fill_shard(ids: Ids, hashes: [u32], shard: Size, number_mask: u32) -> List<u32> {
  var slots = List<u32>.filled(2 * hashes.count(hash => shard_of(hash) == shard) + 1, 0)
  var ours = [u32(0); 1024]
  for start in 0..hashes.size by ours.size {
    // Every entry is stored, but only this shard's are counted, which takes no branch.
    var count = 0
    for entry in start..min(start + ours.size, hashes.size) {
      ours[count] = u32(entry)
      count += Int(shard_of(hashes[entry]) == shard)
    }

    for entry in ours[..count] { slots.prefetch(home(slots, hashes[entry])) }
    for entry in ours[..count] {
      hash = hashes[entry]
      at = search(slots, hash, number_mask, other => ids.is_same(entry_of(other), ids, entry))
      if slots[at] != 0 {
        fail Repeated { first: entry_of(Animal(slots[at] & number_mask)), second: entry }
      }

      slots[at] = tag(hash, number_mask) | u32(animal_at(entry))
    }
  }

  slots
}

// Returns the animal that has each id, or `unknown` if none has.
pub fn IdIndex.find_all(self, wanted: Ids) -> List<Animal> {
  hashes = List.filled_by(wanted.size(), index => wanted.hash(index))

  // Nearly always, the first slot with the right tag is the one, so its id is fetched for later.
  var found = List.filled_by(hashes.size, index => {
    if hashes.get(index + look_ahead) is some(upcoming) {
      slots = @shards[shard_of(upcoming)]
      slots.prefetch(home(slots, upcoming))
    }

    animal = @find(hashes[index], _ => true)
    @ids.keys.prefetch(Int(animal) - 1)
    animal
  })

  for index, edit animal in found {
    if animal == unknown or @ids.is_same(entry_of(animal), wanted, index) { continue }
    animal = @find(hashes[index], other => @ids.is_same(entry_of(other), wanted, index))
  }

  found
}

inline fn IdIndex.find(self, hash: u32, is_match: fn(Animal) -> Bool) -> Animal {
  slots = @shards[shard_of(hash)]
  Animal(slots[search(slots, hash, @number_mask, is_match)] & @number_mask)
}

// Returns the position of the slot that has a match, or else of a free one.
inline fn search(slots: [u32], hash: u32, number_mask: u32, is_match: fn(Animal) -> Bool) -> Size {
  var at = home(slots, hash)
  loop {
    slot = slots[at]
    if slot == 0 { return at }
    if slot & ~number_mask == tag(hash, number_mask) and is_match(Animal(slot & number_mask)) {
      return at
    }

    at = if at + 1 == slots.size { 0 } else { at + 1 }
  }
}

// The shard comes from a hash's lowest bits, the tag from the next, and the home from the highest.
inline fn shard_of(hash: u32) -> Size { Int(hash % shard_count) }

inline fn tag(hash: u32, number_mask: u32) -> u32 { (hash / shard_count) *% (number_mask +% 1) }

inline fn home(slots: [u32], hash: u32) -> Size { Int((u64(hash) << 32).mul_high(u64(slots.size))) }
