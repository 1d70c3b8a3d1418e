// The line that each row is on. Most rows are on the line after the last, so only the others are
// kept.
import ./pedigree { Entry }

type Jump { entry: Entry, line: Size }

pub type LineNumbers { jumps: List<Jump> = [] }

pub fn LineNumbers.new() -> LineNumbers { LineNumbers {} }

// Entries have to be set in order.
pub inline fn LineNumbers.set(edit self, entry: Entry, line: Size) {
  if @jumps.last() is some(last) and line - last.line == entry - last.entry { return }
  @jumps.push(Jump { entry, line })
}

// Adds rows that were counted by themselves, after this many entries and lines.
pub fn LineNumbers.extend(edit self, later: LineNumbers, entries: Size, lines: Size) {
  for Jump { entry, line } in later.jumps { @set(entries + entry, lines + line) }
}

pub fn LineNumbers.get(self, entry: Entry) -> Size {
  jump = @jumps[@jumps.partition_point(each => each.entry <= entry) - 1]
  jump.line + (entry - jump.entry)
}
