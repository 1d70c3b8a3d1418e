# Reviews

## 2027-01-08, at 90cf3aa
One bug, of speed. I saw no wrong answer and no panic.

### Bug: `plan` takes minutes over chosen matings that all fit
The book has a million sheep, 50,000 ewes and 6,000 rams. Every ewe has a chosen ram, and no ram is
chosen more than 9 times.

    python3 bench/breed.py 25000 40 6000 > book.csv
    awk -F, 'NR==FNR { if ($4=="M" && $8=="yes") ram[n++]=$1; next }
      { print $0 "," (FNR==1 ? "chosen_ram" : $4=="F" && $8=="yes" ? ram[e++ % n] : "") }' \
      book.csv book.csv > chosen.csv
    tmp/main plan chosen.csv --limit 1 --capacity 10

- **The right answer** is each ewe with her chosen ram, in seconds, since there's nothing to decide.
  `--capacity 100` prints the very same bytes in 13 s, and `matings` ranks all 6,000 rams for every
  ewe in under 3 s.
- **The program** printed that plan after 154 s, on an idle machine. A like book took 140 s and 2.9 GB.
  That's longer than planning the whole flock with no choices, which took 76 s at `--capacity 9`.
- It's milder with fewer rams: 40 s against 8 s for 1,800 rams and 150,000 ewes, and 2 s against
  0.7 s for 600 rams. With two ewes in five chosen, it's 74 s, against 62 s by the old way by hand.

### For the owner to decide
Each of these follows README.md or NOTES.md, but could hurt. The first three change examples/chosen.csv,
with `--limit 12.5% --capacity 2 --depth 1`.
1. **A chosen ram whose `available` is blank gets her no ram.** That's likely for a ram next door, who
   isn't on offer to anyone else. Blank Hamish's cell, and Skye goes without, with a warning and exit
   code 0. It's the open question in NOTES.md.
2. **A column named `chosen ram`, with a space, is ignored with no warning.** The flock is planned as
   if nothing were chosen, and the only sign is that no note says `chosen`.
3. **A ewe with a chosen ram drops out with no warning if her sex and `available` are both blank,** and
   she has no lamb. Blank those for Skye, and the plan has no row for her.
4. **Under `--add-founders`, a mistyped sire can be offered to his daughter.** In examples/croft.csv,
   write Isla's sire as `Hamsh`. At `--limit 12.5% --depth 1` she's offered Hamish, with no note on
   that row, though there's a warning about `Hamsh`. A slip that spells another ram's id, such as
   `Fergus`, does the same without the option, and with no warning.
5. **A book that's cut short in a row's last cell is accepted.** If that's `sire`, `R12` can become
   `R1` or unknown, and R12 is then offered to his daughter.
6. **Thousands of rams are slow with no choices too.** book.csv above took 99 s and 3 GB at
   `--limit 6.25% --capacity 1`. README.md gives 40 s for 6,000 rams, but not for how many ewes.

### What I tried
- All four commands and `--by-ram` on 21,000 random books, against an exact table of kinships and a
  separate search for the best plan. They had odd ids, shuffled rows and columns, many ties, and choices
  that broke each rule. The other ewes always got the rams that the build before the ticket gives by hand.
- 8,000 books of up to 500 sheep in long, inbred lines, with limits at the edge. No mating was above
  its limit, and no error reached 0.000000000000001.
- 36,000 damaged books, which were read the same at the top of a file and late in a long one.
- Empty, doubled and cut files, pipes and links, the program's own output, a full disk, and extreme options.
- Plans for up to 3 million sheep, and for flocks of crofts along a coast, of two blended lines, and
  of nothing but ties.
