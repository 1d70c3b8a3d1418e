// Cuts a stream of CSV into pieces of whole rows, so that threads can read them side by side.
//
// A line ending ends a row if an even number of quotes come before it. In text that isn't valid CSV
// that can go wrong, but only after the first mistake.

pub type Cutter {
  pending: List<u8> = [],
  is_in_quotes: Bool = false,
  has_header: Bool = false,  // The first piece has to reach past any blank rows before it.
}

pub fn Cutter.new() -> Cutter { Cutter {} }

// Returns the whole rows so far, if there are any and that much has come.
pub fn Cutter.add(edit self, chunk: [u8], least_size: Size) -> List<u8>? {
  start = @pending.size
  @pending.extend(chunk)
  @is_in_quotes = @is_in_quotes != has_odd_quotes(chunk)
  if @pending.size < least_size { return none }

  end = try last_row_end(chunk, @is_in_quotes)
  @has_header = @has_header or @pending[start..start + end].any(byte => byte.is_letter())
  if not @has_header { return none }

  var rest = List<u8>()
  rest.reserve(least_size + chunk.size)
  rest.extend(chunk[end..])
  @pending.truncate(start + end)
  replace(edit @pending, rest)
}

// Returns what's left at the end of the stream.
pub fn Cutter.finish(edit self) -> List<u8> { @pending.take() }

simd fn has_odd_quotes(bytes: [u8]) -> Bool {
  var parity: u8 = 0
  for byte in bytes { parity ^= u8(byte == '"') }
  parity != 0
}

fn last_row_end(chunk: [u8], ends_in_quotes: Bool) -> Size? {
  var is_in_quotes = ends_in_quotes
  for at, byte in reverse chunk {
    if byte == '"' { is_in_quotes = not is_in_quotes }
    if byte == '\n' and not is_in_quotes { return at + 1 }
  }

  none
}
