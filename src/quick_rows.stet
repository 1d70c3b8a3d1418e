// Reads a piece of a flock book that has no mistake, blank row or cell of several lines. It gives
// up on any other, which is then left to the csv library.
import masks
import ./flock { Sex, Sheep }
import ./ids { Ids, longest_short_id }
import ./rows { Columns, Rows }
import ./separators

pub fn read(text: Str, columns: Columns) -> Rows? {
  read_or_fail(text, columns) catch _ { none }
}

simd fn read_or_fail(text: Str, columns: Columns) -> Rows? {
  found = try separators.find(text)
  row_count = found.line_count
  if found.positions.size != row_count * columns.count { return none }

  var quick = Rows { line_count: row_count }
  quick.ids.reserve(row_count)
  quick.parents.reserve(2 * row_count)
  quick.sheep.reserve(row_count)
  quick.lines.set(0, 1)
  var start = 0
  for index in 0..row_count {
    ends = found.positions[index * columns.count..][..columns.count]
    row = Row { start, ends }
    start = Int(ends[columns.count - 1]) + 1
    if text[start - 1] != '\n' { return none }

    push_id(edit quick.ids, text, row.cell(text, columns.id))
    if quick.ids.is_blank(index) { return none }
    push_id(edit quick.parents, text, row.cell(text, columns.sire))
    push_id(edit quick.parents, text, row.cell(text, columns.dam))

    sheep = Sheep {
      sex: read_sex(text, row.cell(text, columns.sex)),
      is_available: if columns.available is some(column) {
        read_availability(text, row.cell(text, column))
      } else {
        none
      },
    }

    quick.add_sheep(sheep, columns, any_line, column => row.cell(text, column).contents(text))
  }

  quick
}

type Row { start: Size, ends: [u32] }

// A cell's place in the text, without the quotes around it or a carriage return after it.
type Cell { start: Size, end: Size }

inline fn Row.cell(self, text: Str, column: Size) -> Cell {
  start = if column == 0 { @start } else { Int(@ends[column - 1]) + 1 }
  var end = Int(@ends[column])
  if column == @ends.size - 1 and end > start and text[end - 1] == '\r' { end -= 1 }
  if text[start] == '"' { Cell { start: start + 1, end: end - 1 } } else { Cell { start, end } }
}

fn Cell.unquoted(self, text: Str) -> Str {
  text.slice(@start, @end) else panic("a cell begins and ends at ASCII")
}

// A quote within a cell is written twice. Few cells have one, and it's quicker to look first.
inline fn Cell.contents(self, text: Str) -> Text {
  written = @unquoted(text)
  if written.has('"') { written.replace("\"\"", "\"") } else { written }
}

// A mistake is found again by the library, so its line doesn't matter here.
const any_line = 1

inline fn push_id(edit ids: Ids, text: Str, cell: Cell) {
  size = cell.end - cell.start
  if size <= longest_short_id and cell.start + 16 <= text.size {
    window = text.bytes[cell.start..cell.start + 16]

    // This takes in spaces, quotes, control characters and all that isn't ASCII.
    unusual = masks.bitmask_x16(at => (window[at] <= '"') | (window[at] > '~'))
    if unusual.trailing_zeros() >= size {
      is_unknown = find_word(unknown_words, text, cell) is not none
      ids.push_start_of(window, if is_unknown { 0 } else { size })
      return
    }
  }

  push_any_id(edit ids, cell.unquoted(text))
}

fn push_any_id(edit ids: Ids, written: Str) {
  id = rows.read_id(written, any_line)
  if id.has('"') { ids.push(id.replace("\"\"", "\"")) } else { ids.push(id) }
}

inline fn read_sex(text: Str, cell: Cell) -> Sex? {
  if find_word(sex_words, text, cell) is some(at) { return sexes[at] }
  rows.read_sex(cell.unquoted(text), any_line)
}

inline fn read_availability(text: Str, cell: Cell) -> Bool? {
  if find_word(availability_words, text, cell) is some(at) { return availabilities[at] }
  rows.read_availability(cell.unquoted(text), any_line)
}

// Each word is up to seven bytes in lower case, with its size in the eighth.
type Words = [u64; 16]

const sex_spellings = rows.ewe_words + rows.ram_words + rows.unknown_words
const sex_words = packed(sex_spellings)

const sexes: List<Sex?> =
  sex_spellings.map(word => rows.read_sex(word, any_line) catch _ { panic("{word}") })

const availability_spellings = rows.no_words + rows.yes_words + [""]
const availability_words = packed(availability_spellings)

const availabilities: List<Bool?> = availability_spellings.map(
  word => rows.read_availability(word, any_line) catch _ { panic("{word}") }
)

const unknown_words = packed(rows.unknown_words)

fn packed(spellings: [Text]) -> Words {
  var words = [u64.max_value(); 16]
  for at, word in spellings {
    words[at] = word.bytes.load_le64_padded() | (u64(word.size) << 56)
  }

  words
}

// Compares the cell with all the words at once, since a branch on a lamb's sex is a coin toss.
inline fn find_word(words: Words, text: Str, cell: Cell) -> Size? {
  size = cell.end - cell.start
  if size >= 8 or cell.start + 8 > text.size { return none }
  bytes = text.bytes.load_le64(cell.start) & ((u64(1) << (8 * size)) - 1)
  word = bytes | ((bytes & 0x4040_4040_4040_4040) >> 1) | (u64(size) << 56)
  matches = masks.bitmask_x16(at => words[at] == word)
  if matches == 0 { none } else { matches.trailing_zeros() }
}
