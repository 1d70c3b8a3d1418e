# flock

`flock` helps a vet or a crofter plan the matings of a rare breed of sheep, in which nearly all of the
animals are related. It reads the breed's flock book, and gives each ewe a ram so that the season's
lambs are as little inbred as they can be. It can also list every animal's inbreeding, and rank the
rams for each ewe.

*Kinship* is the chance that two animals pass on the same ancestral copy of a gene, and a lamb's
*inbreeding* is the kinship of its parents. Kinship is 0.25 for full siblings, 0.125 for half siblings
and 0.0625 for first cousins.

The calculation of kinship is proved, and each plan is checked before it's printed. Reading the book,
handing out work to threads and printing the answer are only tested.
[The last section](#whats-proved-and-whats-tested) gives the details.

## From a flock book to a season's plan

First build the program, from the top of this project.

    stet build -o tmp/flock

A flock book, or pedigree, is a CSV file with a row for each animal, such as a spreadsheet can save. A
parent who isn't known is left blank, as Fergus's sire is here. The last column says who can be mated
this season.

    $ cat examples/croft.csv
    id,sire,dam,sex,available
    Angus,,,ram,no
    Flora,,,ewe,no
    Bruce,,,ram,no
    Elsie,,,ewe,no
    Hamish,Angus,Flora,ram,yes
    Morag,Angus,Flora,ewe,yes
    Rory,Bruce,Elsie,ram,yes
    Skye,Bruce,Flora,ewe,yes
    Isla,Hamish,Morag,ewe,yes
    Fergus,,Elsie,ram,yes
    Jura,Rory,Isla,ewe,yes
    Tiree,Hamish,Elsie,ewe,yes

This command plans the season. `--limit` is the highest kinship that you'll accept in a mating, and
`--capacity` is the most ewes that one ram can serve. This book is short, so `--depth 1` asks for a note
only where an animal's own sire or dam is unknown.

    $ tmp/flock plan examples/croft.csv --limit 12.5% --capacity 2 --depth 1
    ewe,ram,kinship,note
    Morag,Fergus,0.000000,Fergus is missing sire
    Skye,Hamish,0.125000,
    Isla,Rory,0.000000,
    Jura,Fergus,0.062500,Fergus is missing sire
    Tiree,Rory,0.125000,

Each row gives a ewe, her ram, and their kinship, which will be their lamb's inbreeding. The plan serves
as many ewes as it can within the limit and the rams' capacities. Of the plans that do, it's one with
the least total kinship.

An unknown parent counts as unrelated, so **a number with a note of missing ancestry may be too low.**
Fergus may only look unrelated because his sire is unknown. `--skip-flagged` leaves out such rams, and
then two ewes get none.

    $ tmp/flock plan examples/croft.csv --limit 12.5% --capacity 2 --depth 1 --skip-flagged
    ewe,ram,kinship,note
    Morag,Rory,0.000000,
    Skye,Hamish,0.125000,
    Isla,Rory,0.000000,
    Jura,,,no ram is within the limit
    Tiree,,,every ram within the limit is full

`--by-ram` sums up a plan for each ram.

    $ tmp/flock plan examples/croft.csv --limit 12.5% --capacity 2 --depth 1 --by-ram
    ram,ewes,capacity,mean_kinship,flagged_ewes,note
    Hamish,1,2,0.125000,0,
    Rory,2,2,0.062500,0,
    Fergus,2,2,0.031250,0,Fergus is missing sire

### A ram that's already chosen

If a crofter has chosen a ram for a ewe, put his id in her cell of the column `chosen_ram`. She gets
him even if another is less related, and takes one of his places. The other ewes share the places that
remain, and `--by-ram` counts them all alike.

    $ tmp/flock plan examples/chosen.csv --limit 12.5% --capacity 2 --depth 1
    ewe,ram,kinship,note
    Morag,Fergus,0.000000,chosen; Fergus is missing sire
    Skye,Hamish,0.125000,chosen
    Isla,Rory,0.000000,
    Jura,Fergus,0.062500,Fergus is missing sire
    Tiree,Rory,0.125000,

**A choice doesn't override the limit, a ram's capacity, or his being unavailable or left out.** If it
can't be kept, she gets no ram, and her note and a warning say why. Change her cell, or whatever is in
the way, and plan again.

    $ tmp/flock plan examples/chosen.csv --limit 6.25% --capacity 2 --depth 1 | grep Skye
    flock: warning: Skye gets no ram, since her chosen ram Hamish is above the limit
    Skye,,,chosen ram Hamish is above the limit

## The other commands

`matings` ranks the least related rams for each ewe, however many ewes a ram ranks first for.

    $ tmp/flock matings examples/croft.csv --limit 6.25% --top 2 --depth 1
    ewe,rank,ram,kinship,note
    Morag,1,Rory,0.000000,
    Morag,2,Fergus,0.000000,Fergus is missing sire
    Skye,1,Fergus,0.000000,Fergus is missing sire
    Isla,1,Rory,0.000000,
    Isla,2,Fergus,0.000000,Fergus is missing sire
    Jura,1,Fergus,0.062500,Fergus is missing sire
    Tiree,,,,no ram is within the limit

`kinship` gives the kinship of any two animals.

    $ tmp/flock kinship examples/croft.csv Isla Skye --depth 1
    first,second,kinship,note
    Isla,Skye,0.125000,

`inbreeding` lists every animal's inbreeding. Its third column says how many generations of the
animal's ancestors are all known.

    $ tmp/flock inbreeding examples/croft.csv --depth 1 | tail -4
    Isla,0.250000,2,
    Fergus,0.000000,0,missing sire
    Jura,0.000000,2,
    Tiree,0.000000,1,

## Options and exit codes

Each command reads a book, or standard input for `-`, and prints CSV.

| Option | Meaning | Default |
|-|-|-|
| `--limit K` | The highest kinship that `matings` or `plan` may suggest, as 0.0625 or 6.25% | required |
| `--top N` | How many rams `matings` lists for each ewe | 3 |
| `--capacity N` | The most ewes that `plan` gives a ram, from 0 to 1000000 | required |
| `--by-ram` | Have `plan` print a summary for each ram instead | off |
| `--skip-flagged` | Have `matings` or `plan` leave out every ram who's flagged for missing ancestry | off |
| `--depth N` | Flag missing ancestry within this many generations | 3 |
| `--places N` | Decimal places, up to 18 | 6 |
| `--threads N` | Use at most this many threads | one for each core |
| `--add-founders` | Take a parent that has no row as a founder, with a warning | off |

A mating that's exactly at the limit is allowed. A ram who's flagged for missing ancestry is ranked by
the kinship on record, unless he's left out.

The program exits with 1 if it rejects the book, can't find the animals in it or has no ram to offer.
It exits with 2 for a wrong option or a file that can't be read, and with 3 if output was lost.

## Writing a flock book

A book is UTF-8 CSV, whose first row names the columns. Rows and columns may be in any order, and
other columns are ignored.

| Column | Holds |
|-|-|
| `id` | The animal's name or tag |
| `sire`, `dam` | An id. For an unknown parent, leave it blank or write `0`, `?`, `-`, `NA`, `N/A` or `unknown` |
| `sex` | `ram`, `male` or `M`, or `ewe`, `female` or `F`, or unknown as above |
| `available` | `yes`, `no` or blank. A ram is offered only with `yes`, and a ewe is listed unless it's `no`. Only `matings` and `plan` need this column |
| `capacity` | How many ewes this ram can serve, or blank for `--capacity`. 0 leaves him out. The column is optional, and only `plan` reads it, for rams marked `yes` |
| `chosen_ram` | The id of the ram who's chosen for this ewe, or unknown as above if none is. An id that isn't a ram's rejects the book. The column is optional, and only `plan` reads it, for the ewes that it lists |

The column of chosen rams may be headed `chosen_ram`, `chosen ram` or `chosen-ram`, in any case, and
`plan` rejects a book that has two such columns.

Every sire and dam needs a row of its own, since the book can't say whether a parent with none is a
founder or a slip. Otherwise the pedigree is rejected, and each such id is shown with the first line
that names it. Correct the id or add a row. If the book leaves out its founders' rows, give
`--add-founders`. `matings` and `plan` then treat a parent with no row as marked `no`, so **a dam needs
a row to be mated,** as a sire does.

Don't type a ditto mark (`"`), since CSV takes all that lies between two quotes for one cell. A book is
rejected if a quoted cell runs over several lines and, spaces aside, begins with a comma or a line
break, even in a column that's ignored.

### What the program can't catch

These slips can get a ewe offered her own sire, with no error.
- **A mistyped parent may spell another animal's id.** Under `--add-founders`, any other mistyped parent
  is taken for a founder, with only a warning that it has no row.
- **A book that's cut short in its last cell is accepted.** If that column is `sire`, the sire `R12` can
  become `R1`, or unknown.
- **Stray quotes that aren't ditto marks can join rows,** as `"Big` in one row and `12"` in a later one
  do.

These three get no warning either.
- **An animal of unknown sex who's nobody's parent is left out** of `matings` and `plan`, even if a ram
  is chosen for her. If she's marked `yes`, the book is rejected instead.
- **Any other spelling of the column `chosen_ram` is ignored,** so the flock is planned as if no ram
  were chosen.
- **An id such as `=1+1` is printed as it is,** and a spreadsheet may take it for a formula. Take care
  with the answers from someone else's book.

## How it works

The sires are traced a generation at a time, each just once. A thread takes 16 of them, and makes one
pass up through their ancestors and one down to all of their mates (src/tracing.stet). It only keeps
numbers for sires and for the ewes where maternal lines branch (src/ancestry.stet). Full siblings
share a trace, and no table of all pairs is made. `matings`, `plan` and `kinship` only find the
inbreeding that their answers depend on. Numbers have 60 binary places, so they're exact for 30
generations, and deeper ones are rounded in their last few bits.

`plan` does keep each listed ewe's kinship with each ram on offer, in 8 bytes a pair. It puts a price
on each ram who's in demand, and passes ewes along the cheapest chains of rams until none has too many
(src/sharing.stet). If every ewe can have the ram who ranks first for her, there's no search. The prices
then show that no plan is better (src/allotment.stet). It does this first for the ewes whose rams are
chosen, each barred from every other ram, and then for the rest.

## How long it takes

These times are for four cores, and for a breed of 40 years whose book is made by bench/breed.py.
bench/measure.py repeats them. The machine was shared, and they varied by half or more.

| Sheep | Rams a year | `inbreeding` | `matings`, with a year's rams | `kinship` |
|-|-|-|-|-|
| 1 million | 600 | 0.3 s, 95 MB | 0.3 s, 110 MB, for 50,000 ewes | 0.08 s, 75 MB |
| 3 million | 1,800 | 2.1 s, 250 MB | 2.0 s, 300 MB, for 150,000 ewes | 0.25 s, 190 MB |

The time grows with the number of sires times the number of their ancestors. Each thread needs about
200 bytes for each sire, so `--threads` also limits memory.

For the million sheep, with 50,000 ewes and 600 rams, `plan` takes 370 MB. It takes about 1 s with
ample capacity, and 2 to 4 s if that's just enough or short. The slowest book of that size that we
tried takes about 15 s.

**Thousands of rams who are short of places take minutes.** At `--capacity 1`, 10,000 ewes and 4,997
rams take about 2 minutes and 700 MB, and 50,000 ewes and 6,000 rams about 3 minutes and 3 GB. If all
of those 50,000 have a chosen ram, it takes about 20 s when the choices fit, whatever the capacity, and
about 30 s when they don't.

**Uneven capacities make a slow plan slower.** For 50,000 ewes and 1,800 rams, a plan took 30 s with 28
places for each ram. It took 69 s with 1,350 places for every fiftieth ram, and one for each of the rest.

## What's proved, and what's tested

The proofs begin with the parents, sexes, availability, capacities and chosen rams that were read from
the file, and end with the numbers, shortlists, plans and flags that are handed on to be printed.
They say nothing of a run that panics, and those marked † have a condition that's given below.

*True* kinship here is what the book implies, with no rounding. If ancestry is missing or wrong, the
animals may be more closely related than that. Generations are counted along the book's longest line
of descent.

- **The values.** Up to 30 generations, kinship and inbreeding† are exactly what the textbook's rules
  give. In any pedigree, their error has a bound that grows with its size and depth. It's under
  0.000000003 for a million sheep in 40 generations.
- **One number for each pair.** Two animals have the same kinship whichever is named first. It's
  also their lamb's inbreeding†, and the number that `matings` gives them†, to the last bit.
- **Threads.** Their number changes no bit of a kinship, an inbreeding†, a ranking† or a plan†.
  Threads also read the book and format the answers, and that's only tested.
- **Loops.** A pedigree that's accepted has no animal that's its own ancestor, and a chain that's
  reported is a real loop in it.
- **Parents with no row.** Once one is found, no answer is printed without `--add-founders`. With it,
  such a parent counts as marked `no`, and is in no ranking and no plan. Finding them, and showing them,
  is only tested.
- **The limit.** `matings` suggests no pair whose computed kinship is above the limit, and none whose
  true kinship is†, however deep the pedigree. Turning the limit into binary lets nothing above it
  through.
- **The ranking.** Every ewe that isn't marked `no` is listed once. She gets the least related of the
  rams on offer within the limit, in order, and fewer than `--top` only if there are no more†.
- **Rams who are left out.** The rams on offer are just those marked `yes`, less the flagged ones
  under `--skip-flagged`, and in a plan, those with capacity 0. A command only stops for lack of a ram
  if none is on offer.
- **The plan.** It lists every ewe that isn't marked `no` once, and gives each pair the kinship that
  `matings` does†.
- **Missing ancestry.** An animal is flagged just when an ancestor within `--depth` is unknown. The
  flag names the nearest gap, and the count of complete generations is right.

**A plan's rules are checked on every run.** The search for a plan isn't proved, so its answer goes
through a check, and the program panics if that fails. It's proved that in a plan which passes:
- No ram has more ewes than his capacity, and every ram is one of those on offer.
- No mating's true kinship is above the limit†.
- A ewe whose ram is chosen has no other. If he's on offer and within the limit, she has him, unless
  all of his places went to other ewes for whom he's chosen†.
- No other plan within those rules, and with the same chosen matings, serves more ewes, or as many
  with less total kinship†.
- No ewe without a chosen ram could move to a ram with room who ranks higher for her†.
- A ewe who has no ram is given the right reason†. Only rams on offer count, so she may be told that
  no ram is within the limit when one who's left out is. Whether a chosen ram who isn't on offer is
  called unavailable or left out is only tested.

**Past 30 generations,** rankings and plans go by the rounded kinships. A ram then only counts as within
the limit if rounding leaves no doubt of it, so one who's exactly at the limit may be passed over.

† `inbreeding`, `matings` and `plan` hand out their work to threads by code that isn't proved: our
`Round.run_on_demand`, and the library's `parallel.work_through`. These proofs assume that it brings
back the threads' results unchanged, and no others. That's tested on real threads.

The rest is only tested. The tests of each rule are together in src/tests/, and the scripts in test/
run the built program on large books. These are the things that are tested and not proved:
- Reading the file and the options, matching each parent's or chosen ram's id to its animal, passing
  all that to the proved parts, and printing the answers and their notes. Each command's whole output
  is compared with the textbook's table on random flocks, and the reader and the printer with the
  plain versions in src/plain_*.tests.
- That ditto marks never join two rows unnoticed. They're scattered over random flocks.
- That the search always finds a plan that passes the check. It's compared with a search of all plans
  on small flocks, and run on 50,000 ewes.
- That other ties go just as they would if the ewes with chosen rams were marked `no`, and the
  capacities lowered by hand.
- The counts and totals of `--by-ram`. Rounding the mean from those is proved.
- That a message shows control characters escaped. The compiler checks that every message is printed
  by one function of ours that does so, or by the library that reads the options.
- That two rams who tie, and are equally well recorded, rank by their ids.
- That the error past 30 generations is far below its bound in practice, at under 0.000000000000001.
- That the program finishes without a panic, on books of up to a million sheep.

As it runs, the program checks that no batch of sires is lost or comes back twice, and it checks any
index, overflow or range that isn't proved. One such range is that no variance is above 1/2. It panics
if a check fails.

To judge the claims, read these files. The lemmas in src/proofs/ only serve them.

| File | Says |
|-|-|
| src/definition.stet | What true kinship is |
| src/method.stet | The rounded equations that the tuned code is proved to solve |
| src/accuracy.stet | How near those come to the truth |
| src/ranking.stet | Which rams a ewe has to get |
| src/roster.stet | Which ewes are listed, and which rams are on offer |
| src/allotment.stet | What the best plan is |
| src/plan.stet | That the plan is the best one for this book |
