// Reads the rows of a flock book, and checks all that can be checked from one row alone.
import csv
import unicode
import ./flock { RamCapacity, Sex, Sheep, max_capacity }
import ./ids { Ids }
import ./line_numbers { LineNumbers }
import ./pedigree { Entry }
import ./quick_rows
import ./rejection { Mistake, Rejected }

// Which of a book's columns a command reads. It ignores any others, whatever they hold.
pub type ColumnSet = basic | for_plan

table Column | is_only_for_plan: Bool {
  id         | false
  sire       | false
  dam        | false
  sex        | false
  available  | false
  capacity   | true
  chosen_ram | true
}

fn ColumnSet.has(self, column: Column) -> Bool { self == :for_plan or not column.is_only_for_plan }

// Where each column is in a row. An optional one is none if it's absent, or isn't to be read.
pub data Columns {
  id: Size,
  sire: Size,
  dam: Size,
  sex: Size,
  available: Size?,
  capacity: Size?,
  chosen_ram: Size?,
  count: Size,
}

// Reads the first row that isn't blank.
fn Columns.read(edit reader: csv.Reader, wanted: ColumnSet) -> Columns {
  positions = read_names(edit reader, wanted) catch mistake { fail mistake.rejected() }
  Columns {
    id: required(positions, :id),
    sire: required(positions, :sire),
    dam: required(positions, :dam),
    sex: required(positions, :sex),
    available: positions.get(:available),
    capacity: positions.get(:capacity),
    chosen_ram: positions.get(:chosen_ram),
    count: reader.row.size,
  }
}

fn read_names(edit reader: csv.Reader, wanted: ColumnSet) -> Map<Column, Size> {
  var positions = Map<Column, Size>()
  if not next_row(edit reader) { return positions }
  for position, written in reader.row {
    column = Column.from_name(column_name(written)) else continue
    if not wanted.has(column) { continue }
    if positions.has(column) { fail csv_mistake(reader.line, :duplicate_column) }
    positions[column] = position
  }

  positions
}

fn required(positions: Map<Column, Size>, column: Column) -> Size {
  positions.get(column)
    else fail Rejected { message: "the first row has no column named {column.name}" }
}

fn column_name(written: Str) -> Text {
  name = trimmed(written).lower_ascii()
  if name is "chosen ram" | "chosen-ram" { "chosen_ram" } else { name }
}

// Skips blank rows, and returns false if no other is left.
fn next_row(edit reader: csv.Reader) -> Bool {
  while (reader.next() catch error { fail csv_mistake(error.line, error.kind) }) {
    if reader.row.any(may_join_rows) {
      fail Mistake {
        line: reader.line,
        message: "a cell of several lines begins with a comma or a line break, "
          + "so its quote may be a ditto mark",
      }
    }

    if not reader.row.all(cell => cell.is_blank()) { return true }
  }

  false
}

// A ditto mark is a quote that's alone in its cell. CSV takes all that lies between two of them for
// one cell, which then begins with whatever ended the first mark's.
inline fn may_join_rows(cell: Str) -> Bool {
  for character in cell.chars {
    if character is '\r' | '\n' { return true }
    if not is_blank(character) {
      return character == ',' and (cell.has('\r') or cell.has('\n'))
    }
  }

  false
}

fn csv_mistake(line: Size, kind: csv.ErrorKind) -> Mistake {
  Mistake { line, message: kind.message().text() }
}

// The rows of one piece, up to the first mistake. Lines are counted from the start of the piece.
// If the row with the mistake has a sound id, it's in `ids` too, since a repeated id is reported
// before the rest of its row.
pub data Rows {
  ids: Ids = Ids.new(),
  lines: LineNumbers = LineNumbers.new(),
  sheep: List<Sheep> = [],
  capacities: Map<Entry, RamCapacity> = Map(),
  chosen_ids: Map<Entry, Text> = Map(),
  parents: Ids = Ids.new(),  // This has each row's sire and then its dam, blank if unknown.
  mistake: Mistake? = none,
  line_count: Size = 0,
}

// Twins are usually on neighboring rows, and then their parents are only kept once.
pub data ParentIds { ids: Ids, starts_family: List<Bool> }

// Its rows' `parents` have been moved to `parent_ids`.
pub data Piece { rows: Rows, parent_ids: ParentIds }

pub fn Rows.packed(take self) -> Piece {
  var ids = replace(edit @parents, Ids.new())
  starts_family = ids.drop_repeated_pairs()
  Piece { rows: self, parent_ids: ParentIds { ids, starts_family } }
}

// Only the first piece has the row of names.
pub fn read_first_piece(text: Str, wanted: ColumnSet) -> (Columns, Piece) {
  var reader = csv.reader(text, ',')
  columns = Columns.read(edit reader, wanted)
  (columns, Rows.read_rest(edit reader, columns, text.count("\n")).packed())
}

// Returns none if the piece isn't UTF-8. With no columns, that's all that's checked.
pub fn read_later_piece(piece: [u8], columns: Columns?) -> Piece? {
  text = try piece.utf8()
  known = columns else return Rows {}.packed()
  rows = quick_rows.read(text, known) else Rows.read(text, known)
  rows.packed()
}

// Reads a later piece by the csv library.
pub fn Rows.read(text: Str, columns: Columns) -> Rows {
  // The library skips one byte-order mark. It's given this one, since any that begins the piece is
  // in the middle of the book, and belongs to a cell.
  marked = "\u{feff}{text}"
  var reader = csv.reader(marked, ',')
  Rows.read_rest(edit reader, columns, text.count("\n"))
}

fn Rows.read_rest(edit reader: csv.Reader, columns: Columns, line_count: Size) -> Rows {
  var rows = Rows { line_count }
  rows.add_all(edit reader, columns) catch mistake { rows.mistake = mistake }
  rows
}

fn Rows.add_all(edit self, edit reader: csv.Reader, columns: Columns) {
  while next_row(edit reader) {
    if reader.row.size != columns.count { fail csv_mistake(reader.line, :wrong_cell_count) }
    @add(reader.row, columns, reader.line)
  }
}

fn Rows.add(edit self, cells: [Text], columns: Columns, line: Size) {
  id = read_id(cells[columns.id], line)
  if id.is_empty() { fail Mistake { line, message: "the animal has no id" } }
  @lines.set(@ids.size(), line)
  @ids.push(id)

  sex = read_sex(cells[columns.sex], line)
  is_available = if columns.available is some(column) {
    read_availability(cells[column], line)
  } else {
    none
  }

  @add_sheep(Sheep { sex, is_available }, columns, line, column => cells[column])
  @parents.push(read_id(cells[columns.sire], line))
  @parents.push(read_id(cells[columns.dam], line))
}

// Adds the animal whose id was pushed last. Both readers call this, so it's the place for any rule
// about a row, and for any column that's only read for some animals.
pub inline fn Rows.add_sheep(
  edit self,
  sheep: Sheep,
  columns: Columns,
  line: Size,
  cell_at: fn(Size) -> Text,
) {
  entry = @sheep.size
  if sheep.sex is none and sheep.is_available == true {
    fail Mistake { line, message: "{@ids.text(entry)} is available but has no sex" }
  }

  if columns.capacity is some(column) and sheep.is_available_ram() {
    if read_capacity(cell_at(column), line) is some(capacity) { @capacities[entry] = capacity }
  }

  if columns.chosen_ram is some(column) and sheep.may_be_listed_ewe() {
    if read_chosen_id(cell_at(column)) is some(chosen) { @chosen_ids[entry] = chosen }
  }

  @sheep.push(sheep)
}

// Text that's pasted into a spreadsheet brings no-break and zero-width spaces, which `trim` leaves.
fn trimmed(cell: Str) -> Str { unicode.trim_where(cell, is_blank) }

inline fn is_blank(character: Char) -> Bool {
  claim result == is_blank_char(Int(character))

  character.is_space() or character is '\u{200b}'..='\u{200d}' | '\u{2060}' | '\u{feff}'
}

// Returns nothing for an unknown animal.
pub fn read_id(cell: Str, line: Size) -> Str {
  id = trimmed(cell)
  for character in id.chars {
    if character.is_unsafe_to_print() {
      fail Mistake { line, message: "an id has a control character" }
    }
  }

  if is_one_of(id, unknown_words) { "" } else { id }
}

pub const ewe_words: List<Text> = ["f", "ewe", "female"]
pub const ram_words: List<Text> = ["m", "ram", "male"]
pub const no_words: List<Text> = ["no", "n"]
pub const yes_words: List<Text> = ["yes", "y"]

// If one of these were taken for an id, all the lambs that have it as a sire would be half
// siblings.
pub const unknown_words: List<Text> = ["", "0", "?", "-", "na", "n/a", "unknown"]

pub fn read_sex(written: Str, line: Size) -> Sex? {
  cell = trimmed(written)
  if is_one_of(cell, ewe_words) { return :ewe }
  if is_one_of(cell, ram_words) { return :ram }
  if is_one_of(cell, unknown_words) { return none }
  fail Mistake { line, message: "the sex should be ram or ewe, not {cell}" }
}

pub fn read_availability(written: Str, line: Size) -> Bool? {
  cell = trimmed(written)
  if is_one_of(cell, no_words) { return false }
  if is_one_of(cell, yes_words) { return true }
  if cell.is_empty() { return none }
  fail Mistake { line, message: "available should be yes or no, not {cell}" }
}

// Returns none for a blank cell.
fn read_capacity(written: Str, line: Size) -> RamCapacity? {
  cell = trimmed(written)
  if cell.is_empty() { return none }
  if cell.to_int() is some(number) and RamCapacity.of(number) is some(capacity) { return capacity }
  fail Mistake {
    line,
    message: "the capacity should be a whole number from 0 to {max_capacity}, not {cell}",
  }
}

// Returns none if no ram is chosen. Nothing is refused yet, since the row may not be a ewe's.
fn read_chosen_id(written: Str) -> Str? {
  id = trimmed(written)
  if is_one_of(id, unknown_words) { none } else { id }
}

inline fn is_one_of(cell: Str, words: [Text]) -> Bool {
  words.any(word => cell.equals_no_case_ascii(word))
}
