# Reviews

Since these reviews, the slow plan over chosen matings, ditto marks, dams with no row and the heading
`chosen ram` have been mended. The owner has settled the open question about choices, and accepts that
thousands of rams who are short of places are slow.

## 2027-01-08, second review, at b3594ab
One more bug, also of speed, and the lesser of the two. I saw no wrong answer and no panic. The code
hasn't changed since the first review below, so its bug and its questions still stand.

### Bug: `plan` takes two minutes for 10,000 ewes when places are short
The book has 200,000 sheep and no chosen rams. Every ram of the last two years is marked `yes`, which
makes 4,997 rams for 10,000 ewes.

    python3 bench/breed.py 5000 40 100 |
      awk -F, -v OFS=, 'NR>1 && $4=="M" && $5>="2025" { $8="yes" } 1' > young.csv
    tmp/main plan young.csv --limit 6.25% --capacity 1

- **The right answer** serves 4,997 ewes with a total kinship of 18.728925300, in seconds. Given the
  same kinships, the textbook's assignment method (shortest augmenting paths, in C, on one thread)
  found that total in 14 s. The program gets the kinships and plans with ample capacity in 4 s.
- **The program** printed a plan with that total after 115 s, on an idle machine.
- README.md warns of thousands of rams, but its figure is 40 s for 6,000. This book has fewer rams than
  that, and a fifth of the ewes of the first review's question 6. This machine took about twice
  README.md's times for plans with 600 rams.
- It's milder in a smaller flock: a simulated one of 2,500 ewes and 1,500 rams took 21 s. With just
  enough places, at `--capacity 2`, young.csv took 77 s, but there the textbook's method was no quicker.

### For the owner to decide
Each of these follows the rules of CSV, README.md or NOTES.md, but could hurt.
1. **Two ditto marks can get a ewe offered her own sire, with no warning.** CSV takes all that lies
   between them for one cell, even in a column that's ignored. In this book Jura vanishes and Isla gets
   her parents. At `--limit 0`, `matings` and `plan` give Isla her sire Hamish at 0.000000, and exit with
   0. It takes a book that's typed as text, since a spreadsheet would quote the marks.

       id,croft,sire,dam,sex,available
       Hamish,North,,,ram,yes
       Rory,South,,,ram,yes
       Flora,North,,,ewe,no
       Isla,",Hamish,Flora,ewe,yes
       Jura,",Rory,Flora,ewe,yes

2. **Under `--add-founders`, dams with no row take rams' places from living ewes.** They may be long
   dead, but are listed as ewes, and look unrelated to most rams. Delete the rows of Flora and Elsie
   from examples/croft.csv, and plan with `--limit 12.5% --capacity 2 --depth 1 --add-founders`. Both
   get a ram, and Tiree is told that every ram is full. The warnings only say that they have no row.
3. **Uneven capacities make a slow plan slower.** For `bench/breed.py 25000 40 1800`, a plan took 30 s
   with 28 places for each ram, and 69 s with 1,350 places for every fiftieth ram and one for the rest.
4. **An id such as `=1+1` is printed as it is,** so a book from someone else can put a formula into the
   spreadsheet that opens the answer.

### What I tried
- 720 plans for simulated breeds of up to 100 islands and 80 years, with up to 50,000 ewes or 2,000
  rams, and even, mixed and lopsided capacities. None panicked, and with 600 rams none took over 15 s.
  For nearly 600 of them I also compared 1 and 3 threads, and added up `--by-ram` again from the plan.
- A book of 100,000 sheep rewritten with long, quoted and accented ids, CR LF, shuffled rows, and notes
  of up to 200,000 lines or that look like rows. Only ties in the plan changed, and line numbers were right.
- Other line endings, separators and encodings, invisible blank rows, stray quotes, odd ways to write a
  limit, and control characters in options, commands and file names.
- A book that's cut or replaced while it's read, a connection that's reset partway, pipes that don't
  block, closed streams, stopping and resuming, and 1 to 256 threads.
- A loop in a shuffled book of a million sheep, and single lines of up to 1,000 generations.

## 2027-01-08, at 90cf3aa
One bug, of speed. I saw no wrong answer and no panic.

### Bug: `plan` takes minutes over chosen matings that all fit
The book has a million sheep, 50,000 ewes and 6,000 rams. Every ewe has a chosen ram, and no ram is
chosen more than 9 times.

    python3 bench/breed.py 25000 40 6000 > book.csv
    awk -F, 'NR==FNR { if ($4=="M" && $8=="yes") ram[n++]=$1; next }
      { print $0 "," (FNR==1 ? "chosen_ram" : $4=="F" && $8=="yes" ? ram[e++ % n] : "") }' \
      book.csv book.csv > chosen.csv
    tmp/main plan chosen.csv --limit 1 --capacity 10

- **The right answer** is each ewe with her chosen ram, in seconds, since there's nothing to decide.
  `--capacity 100` prints the very same bytes in 13 s, and `matings` ranks all 6,000 rams for every
  ewe in under 3 s.
- **The program** printed that plan after 154 s, on an idle machine. A like book took 140 s and 2.9 GB.
  That's longer than planning the whole flock with no choices, which took 76 s at `--capacity 9`.
- It's milder with fewer rams: 40 s against 8 s for 1,800 rams and 150,000 ewes, and 2 s against
  0.7 s for 600 rams. With two ewes in five chosen, it's 74 s, against 62 s by the old way by hand.

### For the owner to decide
Each of these follows README.md or NOTES.md, but could hurt. The first three change examples/chosen.csv,
with `--limit 12.5% --capacity 2 --depth 1`.
1. **A chosen ram whose `available` is blank gets her no ram.** That's likely for a ram next door, who
   isn't on offer to anyone else. Blank Hamish's cell, and Skye goes without, with a warning and exit
   code 0. It's the open question in NOTES.md.
2. **A column named `chosen ram`, with a space, is ignored with no warning.** The flock is planned as
   if nothing were chosen, and the only sign is that no note says `chosen`.
3. **A ewe with a chosen ram drops out with no warning if her sex and `available` are both blank,** and
   she has no lamb. Blank those for Skye, and the plan has no row for her.
4. **Under `--add-founders`, a mistyped sire can be offered to his daughter.** In examples/croft.csv,
   write Isla's sire as `Hamsh`. At `--limit 12.5% --depth 1` she's offered Hamish, with no note on
   that row, though there's a warning about `Hamsh`. A slip that spells another ram's id, such as
   `Fergus`, does the same without the option, and with no warning.
5. **A book that's cut short in a row's last cell is accepted.** If that's `sire`, `R12` can become
   `R1` or unknown, and R12 is then offered to his daughter.
6. **Thousands of rams are slow with no choices too.** book.csv above took 99 s and 3 GB at
   `--limit 6.25% --capacity 1`. README.md gives 40 s for 6,000 rams, but not for how many ewes.

### What I tried
- All four commands and `--by-ram` on 21,000 random books, against an exact table of kinships and a
  separate search for the best plan. They had odd ids, shuffled rows and columns, many ties, and choices
  that broke each rule. The other ewes always got the rams that the build before the ticket gives by hand.
- 8,000 books of up to 500 sheep in long, inbred lines, with limits at the edge. No mating was above
  its limit, and no error reached 0.000000000000001.
- 36,000 damaged books, which were read the same at the top of a file and late in a long one.
- Empty, doubled and cut files, pipes and links, the program's own output, a full disk, and extreme options.
- Plans for up to 3 million sheep, and for flocks of crofts along a coast, of two blended lines, and
  of nothing but ties.
