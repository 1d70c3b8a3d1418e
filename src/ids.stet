// A list of ids. Each takes 16 bytes, which is room for an ear tag, and a longer one is kept aside.
import masks
import parallel

// A short id is its bytes, padded with zeros, and then its size in the last byte. A long id has its
// place in `long_text`, and then its size plus `long_mark`.
pub data Key { low: u64 = 0, high: u64 = 0 }

pub const longest_short_id = 15
const long_mark: u64 = 1 << 63

pub type Ids { pub readonly keys: List<Key> = [], long_text: List<u8> = [] }

pub fn Ids.new() -> Ids { Ids {} }

pub fn Ids.size(self) -> Size { @keys.size }

pub fn Ids.reserve(edit self, more: Size) { @keys.reserve(more) }

pub fn Ids.push(edit self, id: [u8]) {
  if id.size > longest_short_id {
    @keys.push(Key { low: u64(@long_text.size), high: long_mark | u64(id.size) })
    @long_text.extend(id)
  } else {
    high = if id.size > 8 { id[8..].load_le64_padded() } else { 0 }
    @keys.push(Key { low: id.first_items(8).load_le64_padded(), high: high | (u64(id.size) << 56) })
  }
}

// Adds the first `size` bytes of the window, with no branch on the size.
pub inline fn Ids.push_start_of(edit self, window: [u8], size: Size) {
  require window.size == 16, size <= longest_short_id

  mask = key_masks[size]
  high = (window.load_le64(8) & mask.high) | (u64(size) << 56)
  @keys.push(Key { low: window.load_le64(0) & mask.low, high })
}

const key_masks = List.filled_by(longest_short_id + 1, size => {
  bits = (i128(1) << (8 * size)) - 1
  Key { low: u64.wrap(bits), high: u64(bits >> 64) }
})

pub fn Ids.push_from(edit self, other: Ids, index: Size) {
  key = other.keys[index]
  if key.is_long() { @push(other.long_id(key)) } else { @keys.push(key) }
}

pub fn Ids.extend(edit self, other: Ids) {
  if other.long_text.is_empty() {
    @keys.extend(other.keys)
  } else {
    for index in 0..other.size() { @push_from(other, index) }
  }
}

// Takes the ids two at a time, and drops each pair whose keys repeat those of the pair before it.
// Returns whether each pair was kept.
pub fn Ids.drop_repeated_pairs(edit self) -> List<Bool> {
  var count = 0, previous = (Key { high: long_mark }, Key {})
  were_kept = List.filled_by(@keys.size / 2, pair => {
    (first, second) = (@keys[2 * pair], @keys[2 * pair + 1])
    is_new = (first.differences(previous.0) | second.differences(previous.1)) != 0
    (@keys[count], @keys[count + 1], previous) = (first, second, (first, second))
    count += 2 * Int(is_new)
    is_new
  })

  @keys = copy @keys[..count]
  were_kept
}

fn Key.differences(self, other: Key) -> u64 { (@low ^ other.low) | (@high ^ other.high) }

pub fn Ids.is_blank(self, index: Size) -> Bool { @keys[index].high == 0 }

pub fn Ids.text(self, index: Size) -> Text {
  var bytes = List<u8>()
  @write(index, edit bytes)
  bytes.into_text() else panic("an id comes from text")
}

pub inline fn Ids.write(self, index: Size, edit out: List<u8>) {
  key = @keys[index]
  if key.is_long() {
    out.extend(@long_id(key))
  } else {
    end = out.size + key.short_size()
    out.put_le64(key.low)
    out.put_le64(key.high)
    out.truncate(end)
  }
}

// Returns true if the id surely needs no quotes in CSV.
pub inline fn Ids.is_plain(self, index: Size) -> Bool {
  key = @keys[index]
  if key.is_long() { return not @long_id(key).any(may_need_quotes) }
  var bytes = [u8(0); 16]
  bytes.store_le64(0, key.low)
  bytes.store_le64(8, key.high)
  masks.bitmask_x16(at => may_need_quotes(bytes[at])) == 0
}

// A byte-order mark begins with 0xef.
pub inline fn may_need_quotes(byte: u8) -> Bool { (byte == ',') | (byte == '"') | (byte == 0xef) }

pub inline fn Ids.is_same(self, index: Size, other: Ids, other_index: Size) -> Bool {
  @matches(@keys[index], other, other.keys[other_index])
}

inline fn Ids.matches(self, key: Key, other: Ids, other_key: Key) -> Bool {
  if key.high != other_key.high { return false }
  if key.is_long() { @long_id(key) == other.long_id(other_key) } else { key.low == other_key.low }
}

pub inline fn Ids.hash(self, index: Size) -> u32 {
  key = @keys[index]
  u32(mix(if key.is_long() { digest(@long_id(key)) } else { key.low }, key.high) >> 32)
}

pub fn Ids.find(self, id: Str) -> Size? {
  var wanted = Ids {}
  wanted.push(id)
  parallel.find_where(@keys, key => @matches(key, wanted, wanted.keys[0]))
}

fn Key.is_long(self) -> Bool { @high >= long_mark }

fn Key.short_size(self) -> Size { Int(@high >> 56) }

fn Ids.long_id(self, key: Key) -> [u8] { @long_text[Int(key.low)..][..Int(key.high - long_mark)] }

fn digest(id: [u8]) -> u64 {
  var state: u64 = 0
  for at in 0..id.size - 8 by 8 { state = mix(state, id.load_le64(at)) }
  mix(state, id.load_le64(id.size - 8))
}

inline fn mix(first: u64, second: u64) -> u64 {
  (left, right) = (first ^ 0xa076_1d64_78bd_642f, second ^ 0xe703_7ed1_a0b4_28db)
  (left.mul_high(right) ^ (left *% right)) *% 0x9e37_79b9_7f4a_7c15
}
