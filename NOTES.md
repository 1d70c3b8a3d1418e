# Notes

## Open questions about the spec
None.

## Rules that must always hold
1. The kinship and inbreeding that I'm shown are what the pedigree implies, and a lamb's inbreeding
   is the kinship that was shown for its parents.
2. Two animals have the same kinship whichever I name first.
3. I get the same numbers, to the last bit, and the same plan, on any number of threads.
4. A pedigree in which an animal is its own ancestor is rejected, and I'm shown the chain.
5. No mating that's offered or planned is above my limit, or with a ram who isn't available or is left
   out. A plan never gives a ram more ewes than his capacity.
6. In `matings`, every ewe gets her least related rams, or I'm told that she has none within the
   limit.
7. No other plan that keeps rule 5, and has the same chosen matings, serves more ewes than mine, or as
   many with less total kinship.
8. A ewe whose ram is chosen is never planned with a different one. She gets him unless rule 5 forbids
   it, and never loses her place to a ewe who has no chosen ram. A choice that can't be kept doesn't
   stop the plan.
9. I'm told when a number rests on missing ancestry.
10. A parent with no row is never offered or given a mating. Unless I give `--add-founders`, I get no
    number and no mating from a book that names one, and I'm shown every such parent. Any other
    mistake in the book is reported first.
11. Ditto marks never join two rows of my book unnoticed.
12. No message passes a control character from my book or my command line to the terminal.

## Other rules

### Reading a book
- Spaces around a cell are ignored, including no-break and zero-width ones. So are blank rows, of
  any width, even above the row of names.
- Case matters in ids, and nowhere else.
- A parent whose sex isn't recorded gets it from its role, and `chosen_ram` is read for such a dam too.
  Any other animal of unknown sex can't be a chosen ram.
- With `--add-founders`, `inbreeding` lists the parents with no row last. A sire with no row counts as
  a ram in the book, so he may be chosen, but isn't available.
- A capacity is written in digits, in the book as in the option. `+5` and `05` are 5, while `5.0`,
  `1,000`, `?` and `NA` are refused.

### Mistakes in a book
- A pedigree is rejected for two rows with one id, a sire that's a ewe, a dam that's a ram, an
  available animal with no sex, an id with a control character, a row with too few or too many cells,
  or a repeat of a column that's read. Only the first of these mistakes is reported.
- For `plan`, a wrong capacity is a mistake in its row, even if `--skip-flagged` would leave that ram
  out.
- The rule for ditto marks covers the row of names and blank rows too, and a lone carriage return
  counts as a line break. A row that breaks it is reported for that, unless it isn't valid CSV.
- An id with no row that's named as both a sire and a dam is rejected along with parents of the
  wrong sex, since neither a row nor `--add-founders` would mend it. I'm told that it has no row and is
  named as both, the line where it takes its second role, and that an unknown parent may be left blank.
- A wrong `chosen_ram` is reported after the book's other mistakes, but before parents with no row.
  Only the first is shown.
- Parents with no row are shown once each, in the order first named, a sire before the dam of the
  same row. That comes before the errors that no ram is available, or that an animal isn't there.
- A line number is that of the row's first line, even if a cell takes several.
- A message shows each byte of a control character as an escape, such as `\x1b` or `\x0a`. That
  includes tabs, line separators and marks that change the direction of text.

### Numbers and rankings
- Animals and ewes are listed in the order of the file.
- An animal may be named twice, and its kinship with itself is (1 + its inbreeding) / 2.
- A limit that needs more than 18 decimal places, or 16 as a percentage, is refused, and not rounded.
- The limit isn't compared with the printed number, which is rounded to the nearest, with ties going up.
  A ram's mean kinship is also exact until it's printed.
- Of two rams with the same kinship, the one with more complete generations ranks first, and then the
  one whose id sorts first.
- Past 30 generations, an exact tie may print or rank either way. That's so for a number halfway
  between two that can be printed, and for two rams with the same true kinship.
- If all of the rams marked `yes` are left out, the error gives each reason that applies to any of them.

### Plans
- A tie between equally good plans that the ranking doesn't settle may go either way, including which
  ewe goes without, but always the same way for the same book and options.
- A ram who's chosen for more ewes than his capacity goes to the least related of them.
- A choice that can't be kept takes none of the ram's places. Her note gives the first reason that
  applies: he isn't available, is left out, is above the limit, or is full. A warning says the same,
  with or without `--by-ram`, and the exit code is still 0.
