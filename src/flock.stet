// Puts a flock book together from its rows, and rejects one that can't be true.
import parallel
import ./id_index { IdIndex, Repeated }
import ./ids { Ids }
import ./line_numbers { LineNumbers }
import ./pedigree {
  Animal, Entry, Impossible, Parents, Pedigree, animal_at, entry_of, max_animals, unknown,
}
import ./pieces { Cutter }
import ./rows { Columns, Mistake, Rows }

pub type Sex = ram | ewe

pub data Sheep { sex: Sex? = none, is_available: Bool? = none }

// The animals are in the order of their rows, followed by the parents that have none.
pub type Flock {
  pub readonly ids: Ids,
  pub readonly sheep: List<Sheep>,
  pub readonly row_count: Size,
  pub readonly pedigree: Pedigree,
}

pub data Rejected { message: Text }

// Reads the text as the command does a file, but on one thread.
pub fn Flock.read(text: [u8], piece_size: Size = 4096) -> Flock {
  var cutter = Cutter.new()
  pieces =
    text.chunks(piece_size).filter_map(chunk => cutter.add(chunk, piece_size)) + [cutter.finish()]
  var draft = Draft.new(pieces[0], text.size)
  for piece in pieces[1..] { draft.add(rows.read_piece(piece, draft.columns)) }
  draft.finish()
}

pub fn Flock.id(self, entry: Entry) -> Text { @ids.text(entry) }

pub fn Flock.find(self, id: Str) -> Entry? { @ids.find(id) }

// A book that's being read. After a mistake it only watches for text that isn't UTF-8, which is
// reported first wherever it comes.
pub type Draft {
  pub readonly columns: Columns? = none,
  rejection: Rejected? = none,
  file_size: Size?,
  bytes_read: Size = 0,
  lines_read: Size = 0,
  index: IdIndex = IdIndex.new(),
  lines: LineNumbers = LineNumbers.new(),
  sheep: List<Sheep> = [],
  book: List<Parents> = [Parents {}],  // This is indexed by Animal.

  // A parent's row may come after its offspring's, so these are kept by name until all are read.
  // Each one's place is twice its lamb's entry, plus 1 for a dam.
  awaited: Ids = Ids.new(),
  awaited_places: List<u32> = [],
}

const not_utf8 = "the pedigree isn't UTF-8 text"

// The file's size is only a hint.
pub fn Draft.new(first_piece: [u8], file_size: Size?) -> Draft {
  text = first_piece.utf8()
    else return Draft { file_size, rejection: Rejected { message: not_utf8 } }
  columns = Columns.find(text) catch rejection { return Draft { file_size, rejection } }
  var draft = Draft { file_size, columns }
  draft.add(Rows.read(text, columns))
  draft
}

// Adds what `read_piece` returned for the next piece.
pub fn Draft.add(edit self, piece: Rows?) {
  if piece is some(rows) {
    if @rejection is none {
      @add_rows(rows) catch rejection { @rejection = rejection }
    }
  } else {
    @rejection = Rejected { message: not_utf8 }
  }
}

// Growing the index is slow, so it's grown to what the whole file is likely to need. The first rows
// say little about that, which is why it grows no more than 16 times at once.
fn Draft.make_room(edit self, count: Size) {
  if count <= @index.capacity() { return }
  likely = if @file_size is some(size) { F64(count) * F64(size) / F64(@bytes_read) } else { 0.0 }
  @index.reserve(likely.to_int_clamped(min(count, max_animals), min(16 * count, max_animals)))
  @sheep.reserve(@index.capacity() - @sheep.size)
  @book.reserve(@index.capacity() - @sheep.size)
}

fn Draft.add_rows(edit self, rows: Rows) {
  (start, first_line) = (@sheep.size, @lines_read)
  @bytes_read += rows.byte_count
  @lines_read += rows.line_count
  @lines.extend(rows.lines, start, first_line)
  @make_room(start + rows.ids.size())
  @add_ids(rows.ids) catch Repeated { first, second } {
    message = "{describe(@index.ids, @lines, first)} has a second row"
    fail Mistake { line: @lines.get(second), message }.rejected()
  }

  if rows.mistake is some(mistake) {
    fail Mistake { ..mistake, line: first_line + mistake.line }.rejected()
  }

  @sheep.extend(rows.sheep)
  found = @index.find_all(rows.parents, 0, rows.parents.size())
  for row in 0..rows.sheep.size {
    @book.push(Parents { sire: found[2 * row], dam: found[2 * row + 1] })
  }

  for at, parent in found {
    if parent == unknown and not rows.parents.is_blank(at) {
      @awaited.push_from(rows.parents, at)
      @awaited_places.push(u32(2 * start + at))
    }
  }
}

fn Draft.add_ids(edit self, ids: Ids) {
  if @index.ids.size() + ids.size() > max_animals {
    fail Rejected { message: "there are over {max_animals} animals" }
  }

  @index.add(ids)
}

pub fn Draft.finish(take self) -> Flock {
  if @rejection is some(rejection) { fail rejection }
  row_count = @sheep.size
  @link_awaited()
  names = Names { ids: (take @index).into_ids(), lines: take @lines, row_count }

  // A loop is the deeper mistake, and may well put an animal in the wrong role too.
  pedigree = Pedigree.new(take @book) catch Impossible { book, chain } {
    fail names.explain_loop(book, chain)
  }

  var sheep = take @sheep
  settle_sexes(edit sheep, pedigree.parents[1..], names)
  Flock { ids: take names.ids, sheep, row_count, pedigree }
}

const lookup_size = 4096

// Looks up the parents whose rows hadn't come yet, and adds those that have none as founders.
fn Draft.link_awaited(edit self) {
  (awaited, places) = (replace(edit @awaited, Ids.new()), @awaited_places.take())
  batches = parallel.filled_by(places.size.ceil_div(lookup_size), batch => {
    @index.find_all(awaited, batch * lookup_size, min((batch + 1) * lookup_size, places.size))
  })

  for at, place in places {
    var parent = batches[at / lookup_size][at % lookup_size]
    if parent == unknown { parent = @find_or_add(awaited, at) }
    edit parents = @book[place / 2 + 1]
    if place % 2 == 0 { parents.sire = parent } else { parents.dam = parent }
  }
}

fn Draft.find_or_add(edit self, ids: Ids, at: Size) -> Animal {
  found = @index.find_all(ids, at, at + 1)[0]
  if found != unknown { return found }

  var founder = Ids.new()
  founder.push_from(ids, at)
  @add_ids(founder) catch Repeated { .. } { panic("it wasn't found") }
  @sheep.push(Sheep {})
  @book.push(Parents {})
  animal_at(@sheep.size - 1)
}

// A parent whose sex isn't recorded gets it from its role.
fn settle_sexes(edit sheep: [Sheep], book: [Parents], names: Names) {
  first_unsettled = parallel.find_where(book, parents => {
    not (is_settled(sheep, parents.sire, :ram) and is_settled(sheep, parents.dam, :ewe))
  })

  for lamb in (first_unsettled else book.size)..book.size {
    settle_sex(edit sheep, book[lamb].sire, :ram, lamb, names)
    settle_sex(edit sheep, book[lamb].dam, :ewe, lamb, names)
  }
}

fn is_settled(sheep: [Sheep], parent: Animal, needed: Sex) -> Bool {
  parent == unknown or sheep[entry_of(parent)].sex == needed
}

inline fn settle_sex(edit sheep: [Sheep], parent: Animal, needed: Sex, lamb: Entry, names: Names) {
  if is_settled(sheep, parent, needed) { return }
  if sheep[entry_of(parent)].sex is some(sex) {
    role = match needed {
      :ram => "sire"
      :ewe => "dam"
    }

    fail Rejected {
      message: "the {role} of {names.describe(lamb)} is a {sex.name}, {names.describe(entry_of(parent))}",
    }
  }

  sheep[entry_of(parent)].sex = needed
}

// What it takes to point out an animal in a message.
type Names { ids: Ids, lines: LineNumbers, row_count: Size }

fn Names.describe(self, entry: Entry) -> Text {
  if entry < @row_count { describe(@ids, @lines, entry) } else { @ids.text(entry) }
}

fn describe(ids: Ids, lines: LineNumbers, entry: Entry) -> Text {
  "{ids.text(entry)} (line {lines.get(entry)})"
}

fn Names.explain_loop(self, book: [Parents], chain: [Animal]) -> Rejected {
  var message = "{@ids.text(entry_of(chain[0]))} is recorded as its own ancestor:"
  for link in 1..chain.size {
    (lamb, parent) = (chain[link - 1], chain[link])
    role = if book[Int(lamb)].sire == parent { "sire" } else { "dam" }
    message.add("\n  the {role} of {@describe(entry_of(lamb))} is {@ids.text(entry_of(parent))}")
  }

  Rejected { message }
}
