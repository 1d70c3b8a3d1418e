// Reads a book for a test, in pieces as the command reads a file, but on one thread.
import ./flock { Draft, Flock, Sheep }
import ./pedigree { Entry, Parents, animal_at }
import ./pieces { Cutter }
import ./plain_flock { PlainFlock }
import ./rejection { MissingRows, Rejected }
import ./rows { ColumnSet }

pub fn read_flock(
  text: [u8],
  piece_size: Size = 4096,
  add_founders: Bool = false,
  wanted: ColumnSet = :basic,
) -> Flock {
  var cutter = Cutter.new()
  pieces =
    text.chunks(piece_size).filter_map(chunk => cutter.add(chunk, piece_size)) + [cutter.finish()]
  var draft = Draft.new(pieces[0], wanted)
  for piece in pieces[1..] { draft.add(rows.read_later_piece(piece, draft.columns)) }
  draft.finish(add_founders)
}

// Returns the message that the book is rejected with, its parents with no row, or "accepted".
pub fn verdict(
  text: [u8],
  piece_size: Size = 4096,
  add_founders: Bool = false,
  wanted: ColumnSet = :basic,
) -> Text {
  outcome(() => { _ = read_flock(text, piece_size, add_founders, wanted) })
}

fn outcome(read_book: fn() fails Rejected | MissingRows) -> Text {
  read_book() catch failure {
    return match failure {
      Rejected(rejected) => ([rejected.message] + rejected.details).join("\n  ")
      MissingRows(missing) => "{missing.parents}"
    }
  }

  "accepted"
}

pub fn parents_of(flock: Flock, entry: Entry) -> Parents {
  flock.pedigree.parents_of(animal_at(entry))
}

pub fn expect_plain_reading(text: Str, piece_size: Size) {
  for add_founders in [false, true] {
    for wanted in ColumnSet.all {
      expect_plain_reading_with(text, piece_size, add_founders, wanted)
    }
  }
}

fn expect_plain_reading_with(text: Str, piece_size: Size, add_founders: Bool, wanted: ColumnSet) {
  plain = PlainFlock.read(text, add_founders, for_plan: wanted == :for_plan) catch failure {
    expect verdict(text, piece_size, add_founders, wanted) == outcome(() => fail failure)
    return
  }

  flock = read_flock(text, piece_size, add_founders, wanted)
  expect List.filled_by(flock.ids.size(), entry => flock.id(entry)) == plain.ids.keys()
  expect flock.sheep
    == plain.sheep.map(each => Sheep { sex: each.sex, is_available: each.is_available })
  for entry, sheep in plain.sheep {
    expect flock.capacities.get(entry) == sheep.capacity
    expect flock.chosen_rams.get(entry) == sheep.chosen_ram
  }

  expect flock.row_count == plain.sheep.count(each => each.line is not none)
  expect flock.pedigree.parents == plain.pedigree.parents
}
