// Finds animals by their ids. It's a hash table that works on many ids at a time, so that it can
// fetch each one's slot well before it's needed.
import ./ids { Ids }
import ./pedigree { Animal, Entry, animal_at, entry_of, unknown }

// The table has 2^Bits slots.
type Bits = Int where 4 <= it <= 32

// A slot is 0 if it's free. Otherwise its low `bits` bits are an animal's number, and the rest are
// from its id's hash, which rules out most other ids without a look at them.
pub type IdIndex {
  pub readonly ids: Ids = Ids.new(),
  slots: List<u32> = List.filled(16, 0),
  bits: Bits = 4,
}

// The id at `second` was already at `first`.
pub data Repeated { first: Entry, second: Entry }

const look_ahead = 24

pub fn IdIndex.new() -> IdIndex { IdIndex {} }

pub fn IdIndex.into_ids(take self) -> Ids { take @ids }

// Returns how many ids fit before the table has to grow.
pub fn IdIndex.capacity(self) -> Size { @slots.size / 4 * 3 }

pub fn IdIndex.reserve(edit self, total: Size) {
  if total <= @capacity() { return }
  @bits = (total.ceil_div(3) * 4 - 1).bit_width()
  @slots = []
  @slots = List.filled(1 << @bits, 0)
  @ids.reserve(@capacity() - @ids.size())
  @index_from(0) catch _ { panic("these were all indexed before") }
}

// Adds the ids as the next entries. After a failure, the index is only good for its `ids`.
pub fn IdIndex.add(edit self, more: Ids) {
  start = @ids.size()
  @reserve(start + more.size())
  @ids.extend(more)
  @index_from(start)
}

fn IdIndex.index_from(edit self, start: Entry) {
  for first in start..@ids.size() by 4096 {
    hashes = List.filled_by(min(4096, @ids.size() - first), index => @ids.hash(first + index))
    for index, hash in hashes {
      if index + look_ahead < hashes.size { @slots.prefetch(@home(hashes[index + look_ahead])) }
      entry = first + index
      at = @search(hash, animal => @ids.is_same(entry_of(animal), @ids, entry))
      if @slots[at] != 0 {
        fail Repeated { first: entry_of(@animal_in(@slots[at])), second: entry }
      }

      @slots[at] = @tag(hash) | u32(animal_at(entry))
    }
  }
}

// Looks up the wanted ids from `start` up to `end`. One that isn't here is `unknown`.
pub fn IdIndex.find_all(self, wanted: Ids, start: Size, end: Size) -> List<Animal> {
  hashes = List.filled_by(end - start, index => wanted.hash(start + index))

  // Nearly always, the first slot with the right tag is the one, so its id is fetched for later.
  var found = List.filled_by(hashes.size, index => {
    if index + look_ahead < hashes.size { @slots.prefetch(@home(hashes[index + look_ahead])) }
    animal = @animal_in(@slots[@search(hashes[index], _ => true)])
    @ids.keys.prefetch(Int(animal) - 1)
    animal
  })

  for index, edit animal in found {
    if animal == unknown or @ids.is_same(entry_of(animal), wanted, start + index) { continue }
    at = @search(hashes[index], other => @ids.is_same(entry_of(other), wanted, start + index))
    animal = @animal_in(@slots[at])
  }

  found
}

// Returns the position of the slot that has a match, or else of a free one.
inline fn IdIndex.search(self, hash: u64, is_match: fn(Animal) -> Bool) -> Size {
  var at = @home(hash)
  loop {
    slot = @slots[at]
    if slot == 0 or (u64(slot ^ @tag(hash)) >> @bits == 0 and is_match(@animal_in(slot))) {
      return at
    }

    at = (at + 1) & (@slots.size - 1)
  }
}

inline fn IdIndex.home(self, hash: u64) -> Size { Int(hash >> (64 - @bits)) }

inline fn IdIndex.tag(self, hash: u64) -> u32 { u32.wrap(hash) & ~@number_mask() }

inline fn IdIndex.animal_in(self, slot: u32) -> Animal { Animal(slot & @number_mask()) }

inline fn IdIndex.number_mask(self) -> u32 { u32((1 << @bits) - 1) }
