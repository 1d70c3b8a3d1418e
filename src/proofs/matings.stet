// The terms in which the ranking is proved, and why the traces give each ewe's true lineup.
part of matings

spec fn are_allowed(advice: [Advice], ewes: [Entry], limit: Fraction, rams: [Entry]) -> Bool {
  advice.size == ewes.size and every at, each in advice {
    each.ewe == ewes[at]
      and each.shortlist.limit == limit
      and every mating in each.shortlist.matings { rams.has(mating.ram) }
  }
}

// It has only been offered those rams since.
spec fn Advice.follows(self, earlier: Advice, rams: [Entry]) -> Bool {
  @ewe == earlier.ewe
    and @shortlist.limit == earlier.shortlist.limit
    and every mating in @shortlist.matings {
      rams.has(mating.ram) or earlier.shortlist.matings.has(mating)
    }
}

spec fn are_best(
  advice: [Advice],
  rams: [Entry],
  cutoffs: [u64],
  lineups: [Lineup],
  end: Int,
) -> Bool {
  lineups.size == advice.size and cutoffs.size == advice.size and every at, each in advice {
    lineups[at].rams == rams and is_best_so_far(lineups[at], each.shortlist, end, cutoffs[at])
  }
}

spec fn no_lineup() -> Lineup {
  Lineup { rams: [], kinships: [], bounds: [], limit: 0, top: 0 }
}

spec fn of_group<T: Exact>(items: [T], group: Int) -> [T] {
  first = (group * group_size).clamp(0, items.size)
  items[first..min(first + group_size, items.size)]
}

spec fn are_fair_to_all(picked: Offers, lineups: [Lineup], start: Int, cutoffs: [u64]) -> Bool {
  picked.start_of(0) == 0
    and cutoffs.size == lineups.size
    and every ewe, lineup in lineups { picked.are_fair_to(ewe, lineup, start, cutoffs[ewe]) }
}

spec fn are_fair_to_group(
  picked: Offers,
  lineups: [Lineup],
  start: Int,
  cutoffs: [u64],
  group: Int,
) -> Bool {
  are_fair_to_all(picked, of_group(lineups, group), start, of_group(cutoffs, group))
}

spec fn are_fair(by_group: [Offers], lineups: [Lineup], start: Int, cutoffs: [u64]) -> Bool {
  every group, picked in by_group { are_fair_to_group(picked, lineups, start, cutoffs, group) }
}

spec fn are_set(slots: [Slot], flags: [Bool]) -> Bool {
  every slot in slots { flags.get(slot) == true }
}

spec fn are_among(slots: [Slot], targets: [Slot]) -> Bool {
  every slot in slots { visits(targets, slot) }
}

spec fn lead_to(lines: Lines, ancestry: Ancestry, ewes: [Animal], group: Int) -> Bool {
  identical(lines.ancestry, ancestry)
    and lines.targets() == of_group(ewes, group)
    and every ewe in lines.targets() { ancestry.leaves_at_member(Int(ewe)) }
}

spec fn is_margin_for(ancestry: Ancestry, source: Slot, margin: Int) -> Bool {
  every target in 0..ancestry.pedigree.parents.size {
    accuracy.is_within(ancestry.pedigree, ancestry.member(source), target, margin)
  }
}

proof fn steps_have_own_ancestors(ancestry: Ancestry, source: Slot) {
  spec steps = ancestry.animals[..ancestry.step_count().clamp(0, ancestry.animals.size)]

  require source < ancestry.members.size

  claim accuracy.has_own_ancestors(ancestry.pedigree, steps)
    and steps.has(Animal(ancestry.member(source)))

  prove every step, lamb in steps {
    steps.has(Animal(ancestry.pedigree.sire(Int(lamb))))
      and steps.has(Animal(ancestry.pedigree.dam(Int(lamb))))
  } by {
    know_step(ancestry, step)
  }
}

spec fn Paths.ram(self, position: Int) -> Int { @ancestry.member(@sources.get(position) else 0) }

spec fn Paths.ewe(self, position: Int) -> Int { Int(@ewes.get(position) else pedigree.unknown) }

spec fn Paths.kinship(self, ram: Int, ewe: Int, rounding: method.Rounding) -> Int {
  method.kinship(@ancestry.pedigree, @ram(ram), @ewe(ewe), rounding)
}

spec fn Paths.have_right_variances(self) -> Bool {
  opaque

  every ram in 0..@sources.size {
    every ancestor in 1..@ancestry.pedigree.parents.size {
      if method.descends(@ancestry.pedigree, @ram(ram), ancestor) {
        @variances.are_right_for(@ancestry, ancestor)
      }
    }
  }
}

// The ram and the ewe at those positions have the kinship of that sire and dam in the whole
// pedigree.
spec fn Paths.stand_for(self, ram: Int, ewe: Int, whole: Pedigree, sire: Int, dam: Int) -> Bool {
  @ewe(ewe) < @ancestry.pedigree.parents.size
    and @kinship(ram, ewe, :down) == method.kinship(whole, sire, dam, :down)
    and @kinship(ram, ewe, :up) == method.kinship(whole, sire, dam, :up)
}

spec fn Paths.are_between(self, whole: Pedigree, rams: [Entry], ewes: [Entry]) -> Bool {
  @have_right_variances()
    and @sources.size == rams.size
    and @ewes.size == ewes.size
    and every ewe in 0..ewes.size {
      every ram in 0..rams.size { @stand_for(ram, ewe, whole, rams[ram] + 1, ewes[ewe] + 1) }
    }
}

spec fn Paths.serve(self, lineups: [Lineup], rams: [Entry], request: Request) -> Bool {
  @have_right_variances()
    and @sources.size == rams.size
    and @ewes.size == lineups.size
    and every ewe, lineup in lineups {
      lineup.rams == rams
        and lineup.limit == request.limit
        and lineup.top == request.top
        and offers.is_sound(lineup)
        and @lead_to_lineup(ewe, lineup)
    }
}

spec fn Paths.lead_to_lineup(self, ewe: Int, lineup: Lineup) -> Bool {
  opaque

  every ram in 0..@sources.size {
    lineup.kinship(ram) == @kinship(ram, ewe, :down)
      and lineup.bound(ram) == @kinship(ram, ewe, :up)
      and lineup.kinship(ram) <= lineup.bound(ram) <= lineup.kinship(ram) + @margin
  }
}

proof fn paths_serve(
  paths: Paths,
  whole: Pedigree,
  rams: [Entry],
  ewes: [Entry],
  request: Request,
  lineups: [Lineup],
) {
  require paths.are_between(whole, rams, ewes), are_different(rams)
  require lineups == ewes.map(ewe => lineup_for(whole, ewe, rams, request.limit, request.top))
  claim paths.serve(lineups, rams, request)

  prove every ewe, lineup in lineups {
    paths.lead_to_lineup(ewe, lineup) and offers.is_sound(lineup)
  }
}

spec fn Paths.task(self, start: Int, rounding: method.Rounding) -> Task {
  first = start.clamp(0, @sources.size)
  Task {
    ancestry: @ancestry,
    variances: @variances,
    sources: @sources[first..min(first + lanes, @sources.size)],
    rounding,
  }
}

spec fn Paths.are_traced(self, trace: Trace, start: Int, rounding: method.Rounding) -> Bool {
  0 <= start <= @sources.size
    and identical(trace.task, @task(start, rounding))
    and trace.has_done(trace.task, trace.down)
    and every slot in @targets { slot >= @ancestry.members.size or visits(trace.down, slot) }
}

proof fn rows_are_traced(
  paths: Paths,
  lineups: [Lineup],
  rams: [Entry],
  request: Request,
  start: Size,
  ewe: Int,
  row: Row,
  bound: Row,
  rules: Rules,
) {
  require paths.serve(lineups, rams, request), 0 <= ewe < lineups.size
  require rules.ram_count == min(rams.size - start, lanes),
    rules.limit == request.limit,
    rules.top == request.top
  require paths.task(start, :down).has_values(row, paths.ewe(ewe))
  require (bound == row and rules.margin == paths.margin)
    or paths.task(start, :up).has_values(bound, paths.ewe(ewe))
  claim offers.is_traced(lineups[ewe], start, row, bound, rules)

  animal = paths.ewe(ewe)
  (down, up) = (paths.task(start, :down), paths.task(start, :up))
  prove every lane in 0..rules.ram_count {
    down.source(lane) == paths.ram(start + lane)
      and down.is_sure(lane, animal)
      and up.is_sure(lane, animal)
  } by {
    down.makes_sure(lane, animal, animal)
  }

  unfold paths.lead_to_lineup(ewe, lineups[ewe])
}

// The row has that ewe's kinships with the batch of rams from `start` on.
spec fn Paths.are_kinships(
  self,
  row: Row,
  ewe: Int,
  start: Int,
  rounding: method.Rounding,
) -> Bool {
  if @have_right_variances() and @ewe(ewe) < @ancestry.pedigree.parents.size {
    every lane in 0..min(@sources.size - start, lanes) {
      min(row[lane], fraction.one) == @kinship(start + lane, ewe, rounding)
    }
  }
}

proof fn values_are_kinships(
  paths: Paths,
  row: Row,
  ewe: Int,
  start: Size,
  rounding: method.Rounding,
) {
  require paths.task(start, rounding).has_values(row, paths.ewe(ewe))
  claim paths.are_kinships(row, ewe, start, rounding)

  if not paths.have_right_variances() or paths.ewe(ewe) >= paths.ancestry.pedigree.parents.size {
    return
  }

  (animal, task) = (paths.ewe(ewe), paths.task(start, rounding))
  prove every lane in 0..min(paths.sources.size - start, lanes) {
    task.source(lane) == paths.ram(start + lane) and task.is_sure(lane, animal)
  } by {
    task.makes_sure(lane, animal, animal)
  }
}

spec fn Paths.are_costs(self, row: [Cost], ewe: Int, limit: Int) -> Bool {
  every ram, cost in row {
    cost == if @kinship(ram, ewe, :up) > limit { barred } else { @kinship(ram, ewe, :down) }
  }
}
