// Gathers the pieces of a book, and then checks all that no row can show by itself.
part of flock

// A book that's being read. After a mistake it only watches for text that isn't UTF-8, which is
// reported first wherever it comes.
pub type Draft {
  pub readonly columns: Columns? = none,
  rejection: Rejected? = none,
  lines_read: Size = 0,
  ids: Ids = Ids.new(),
  lines: LineNumbers = LineNumbers.new(),
  sheep: List<Sheep> = [],
  capacities: Map<Entry, RamCapacity> = Map(),

  // The row of a parent or a chosen ram may come later, so they're kept by name until all are read.
  parent_ids: List<ParentIds> = [],
  chosen_ids: Map<Entry, Text> = Map(),
}

const not_utf8 = "the pedigree isn't UTF-8 text"

pub fn Draft.new(first_piece: [u8], wanted: ColumnSet) -> Draft {
  text = first_piece.utf8() else return Draft { rejection: Rejected { message: not_utf8 } }
  (columns, piece) = rows.read_first_piece(text, wanted) catch rejection {
    return Draft { rejection }
  }

  var draft = Draft { columns }
  draft.add(piece)
  draft
}

// Adds what `read_later_piece` returned for the next piece.
pub fn Draft.add(edit self, take piece: Piece?) {
  Piece { rows, parent_ids } = piece else {
    // Nothing that was read before matters now, not even a repeated id.
    self = Draft { rejection: Rejected { message: not_utf8 } }
    return
  }

  if @rejection is not none { return }
  @lines.extend(rows.lines, @ids.size(), @lines_read)
  for entry, capacity in rows.capacities { @capacities[@ids.size() + entry] = capacity }
  for entry, id in rows.chosen_ids { @chosen_ids[@ids.size() + entry] = id }
  @ids.extend(rows.ids)
  @sheep.extend(rows.sheep)
  @parent_ids.push(parent_ids)
  if rows.mistake is some(mistake) {
    @rejection = Mistake { ..mistake, line: @lines_read + mistake.line }.rejected()
  }

  @lines_read += rows.line_count
}

pub fn Draft.finish(take self, add_founders: Bool) -> Flock {
  claim if succeeds { add_founders or result.sheep.size == result.row_count }

  var sheep = take @sheep
  row_count = sheep.size
  var names = Names { ids: take @ids, lines: take @lines, row_count }
  index = index_ids(names)

  // The ids stop at the first mistake, so a repeated one came before it. That row may have an id
  // and no sheep, but from here on there's one of each for every row.
  if @rejection is some(rejected) { fail rejected }

  (book, founders) = link_parents(index, take @parent_ids, row_count)
  for founder, _ in founders { names.ids.push(founder) }
  sheep.grow_by(founders.size, Sheep { is_available: false })

  // A loop is the deeper mistake, and may well put an animal in the wrong role too.
  pedigree = Pedigree.new(book) catch Impossible { book: refused, chain } {
    fail names.explain_loop(refused, chain)
  }

  settle_sexes(edit sheep, pedigree.parents[1..], names)
  chosen_rams = find_chosen_rams(@chosen_ids, sheep, names)

  // This comes last, since any other mistake is reported in its place.
  if not add_founders and sheep.size != row_count { fail names.list_missing_rows(founders) }

  Flock {
    ids: take names.ids,
    sheep,
    capacities: take @capacities,
    chosen_rams,
    row_count,
    pedigree,
  }
}
