// Reads a book for a test, in pieces as the command reads a file, but on one thread.
import ./flock { Draft, Flock }
import ./pieces { Cutter }
import ./rows { ColumnSet }

pub fn read_flock(
  text: [u8],
  piece_size: Size = 4096,
  add_founders: Bool = false,
  wanted: ColumnSet = :basic,
) -> Flock {
  var cutter = Cutter.new()
  pieces =
    text.chunks(piece_size).filter_map(chunk => cutter.add(chunk, piece_size)) + [cutter.finish()]
  var draft = Draft.new(pieces[0], wanted)
  for piece in pieces[1..] { draft.add(rows.read_later_piece(piece, draft.columns)) }
  draft.finish(add_founders)
}
