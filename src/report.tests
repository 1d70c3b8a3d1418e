import ./matings { Request }
import ./plain_report
import ./reading { read_flock }
import ./roster
import ./sample_flocks { Shape }

type SmallDepth = Int where 1 <= it <= 12

// Gives the animals ids that need quotes, that only look as if they might, and that are long.
fn with_odd_ids(text: Text) -> Text {
  stems = [
    "a,b",
    "\"\"q",
    "\u{feff}y",
    "x\u{feff}",
    "x\u{feff}y",
    "a very long name",
    "a very long name, too",
    "ö",
  ]
  var odd = text
  for number, stem in stems { odd = odd.replace("tag{number + 1},", "\"{stem}\",") }
  odd
}

test "every answer is formatted as the plain version does" (
  shape: Shape,
  places: Places,
  depth: SmallDepth,
  picks: (u8, u8),
) {
  book = sample_flocks.in_birth_order(Shape { ..shape, size: shape.size % 100 + 1 })
  flock = read_flock(with_odd_ids(sample_flocks.as_csv(book)))
  report = Report { flock, gaps: Gaps.new(flock.pedigree, depth), places }
  kinship = Kinship.new(flock.pedigree)
  expect report.inbreeding_rows(kinship, 0, book.size).utf8_lossy()
    == plain_report.inbreeding_rows(report, kinship)

  (first, second) = (Int(picks.0) % min(book.size, 9), Int(picks.1) % book.size)
  expect report.kinship_table(first, second, 1 << 57).utf8_lossy()
    == plain_report.kinship_table(report, first, second, 1 << 57)

  rams = roster.available_rams(flock, report.gaps)
  advice = matings.rank(flock, rams, Request { limit: 1 << 57, top: 12 }, 1)
  expect report.mating_rows(advice).utf8_lossy() == plain_report.mating_rows(report, advice)
}
