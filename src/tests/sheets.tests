// Writes out a known flock as cells that a test can change. Such a test can't share a mistake with
// the plain reader.
import sim
import /src/flock { Sex }
import /src/reading { read_flock }
import /src/sample_flocks { Recorded, Shape }

pub data Sheet { book: List<Recorded>, rows: List<List<Text>> }

pub fn Sheet.new(shape: Shape) -> Sheet {
  book = sample_flocks.in_birth_order(Shape { ..shape, size: shape.size % 20, reach: 8 })
  rows = sample_flocks.as_csv(book).lines().map(line => line.split(',').map(cell => copy cell))
  Sheet { book, rows }
}

pub fn Sheet.text(self, ending: Str = "\n") -> Text {
  @rows.map(row => "{row.join(",")}{ending}").join("")
}

pub fn Sheet.add_column(edit self, name: Text, cell: Text) {
  column = Sim.below(@rows[0].size + 1)
  for at, edit row in @rows {
    row.insert(column, if at == 0 { name } else { cell })
  }
}

pub fn Sheet.expect_to_read_back(self) {
  for piece_size in [1, 100, 100_000] {
    flock = read_flock(@text(), piece_size)
    expect flock.pedigree.parents == sample_flocks.numbered(@book)
    for entry, sheep in flock.sheep {
      expect flock.id(entry) == sample_flocks.id(entry)
      expect sheep.sex == if sample_flocks.is_ram(entry) { Sex.ram } else { Sex.ewe }
      expect sheep.is_available == sample_flocks.is_available(entry)
    }
  }
}

const blanks = List
  .filled_by(0x1_0000, code => u32(code))
  .filter_map(code => "{try Char.of(code)}")
  .filter(text => text.is_blank())

const blanks_within_line = blanks.filter(blank => blank is not "\n" | "\r")

// A line break only comes after some text, since the quote could otherwise be a ditto mark.
pub fn padded(cell: Str) -> Text {
  var text = copy cell
  for _ in 0..Sim.below(3) { text = sim.one_of(blanks_within_line) + text }
  for _ in 0..Sim.below(3) {
    text += sim.one_of(if cell.is_empty() { blanks_within_line } else { blanks })
  }

  if text.has('\n') or text.has('\r') or Sim.below(4) == 0 { "\"{text}\"" } else { text }
}

pub fn spaces() -> Text {
  List.filled_by(Sim.below(3), _ => sim.one_of([" ", "\t", "\u{a0}", "\u{200b}"])).join("")
}
