import csv

type Symbol = letter | letters | comma | quote | feed | carriage_return

table spelling(symbol: Symbol) -> Str {
  :letter          => "a"
  :letters         => "abcdefghijklmnopqrstuvwxyz0123"
  :comma           => ","
  :quote           => "\""
  :feed            => "\n"
  :carriage_return => "\r"
}

// Returns how many cells the csv library finds, if it accepts the text and no cell has a line
// break.
fn plain_cell_count(text: Str) -> Int? {
  var reader = csv.reader_with_blank_lines(text, ',')
  cells = (reader.read_all() catch _ { return none }).flatten()
  if cells.any(cell => cell.has('\n') or cell.has('\r')) { none } else { cells.size }
}

fn expect_plain_cells(text: Str) {
  expect find(text).map(found => found.positions.size) == plain_cell_count(text)
}

test "it accepts what the csv library does" (symbols: List<Symbol>) {
  expect_plain_cells(symbols.map(symbol => spelling(symbol)).join("") + "\n")
}

test "quotes and line endings are checked across the end of a block" {
  tricky = each("\"a,\"\"b\",c\r", "\"a\"b", "a\"b\"", "a\rb", "\"a\nb\"", "\"a")
  expect_plain_cells("{"x".repeat(each(50..66))},{tricky}\n")
}

test "every byte may be a separator" {
  found = find(",".repeat(999) + "\n") else panic("it's valid")
  expect found.positions == List.filled_by(1000, at => u32(at)) and found.line_count == 1
}
