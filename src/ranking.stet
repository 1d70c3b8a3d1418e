// Which rams a ewe has to be offered, and in what order. Claims hold `matings.rank` to this.
import ./accuracy
import ./allotment { barred }
import ./definition { scale, true_kinship }
import ./method
import ./pedigree { Entry, Pedigree }
import ./shortlist { Mating }

// The rams who are to be ranked for one ewe, with her kinship with each, and its upper bound.
pub spec data Lineup {
  rams: List<Entry>,
  kinships: List<Int>,
  bounds: List<Int>,
  limit: Int,
  top: Int,
}

pub spec fn lineup_for(
  pedigree: Pedigree,
  ewe: Entry,
  rams: [Entry],
  limit: Int,
  top: Int,
) -> Lineup {
  kinships = rams.map(ram => method.kinship(pedigree, ram + 1, ewe + 1, :down))
  bounds = rams.map(ram => method.kinship(pedigree, ram + 1, ewe + 1, :up))
  Lineup { rams, kinships, bounds, limit, top }
}

// What a plan counts for a pair. The kinship and its upper bound are the same as in a Lineup.
pub spec fn cost_of(pedigree: Pedigree, ewe: Int, ram: Int, limit: Int) -> Int {
  if method.kinship(pedigree, ram + 1, ewe + 1, :up) > limit { return barred }
  method.kinship(pedigree, ram + 1, ewe + 1, :down)
}

pub spec fn Lineup.position(self, mating: Mating) -> Int {
  opaque

  claim 0 <= result <= @rams.size
    and if result < @rams.size { @rams[result] == mating.ram } else { not @rams.has(mating.ram) }

  @rams.find(mating.ram) else @rams.size
}

pub spec fn Lineup.kinship(self, position: Int) -> Int { @kinships.get(position) else 0 }

pub spec fn Lineup.bound(self, position: Int) -> Int { @bounds.get(position) else 0 }

pub spec fn Lineup.allows(self, position: Int) -> Bool {
  position < @rams.size and @bound(position) <= @limit
}

// Of two rams with the same kinship, the one that's listed first wins.
pub spec fn Lineup.prefers(self, first: Int, second: Int) -> Bool {
  @kinship(first) < @kinship(second) or (@kinship(first) == @kinship(second) and first < second)
}

// These are the `top` least related rams that are allowed, or all of them if there are fewer.
pub spec fn Lineup.is_answer(self, matings: [Mating]) -> Bool {
  @is_ranked(matings) and every position in 0..@rams.size {
    if @allows(position) { @has_or_beats(matings, position) }
  }
}

pub spec fn Lineup.is_ranked(self, matings: [Mating]) -> Bool {
  matings.size <= @top and every rank, mating in matings {
    position = @position(mating)
    @allows(position)
      and mating.kinship == @kinship(position)
      and every higher in 0..rank { @prefers(@position(matings[higher]), position) }
  }
}

pub spec fn Lineup.has_or_beats(self, matings: [Mating], position: Int) -> Bool {
  @beats(matings, position) or any mating in matings { @position(mating) == position }
}

pub spec fn Lineup.beats(self, matings: [Mating], position: Int) -> Bool {
  matings.size == @top and every mating in matings { @prefers(@position(mating), position) }
}

// There's only one answer, so neither the threads nor the way that it's found can change it.
pub proof fn answer_is_unique(lineup: Lineup, first: [Mating], second: [Mating]) {
  require lineup.is_answer(first), lineup.is_answer(second)
  claim first == second

  answers_agree(lineup, first, second, max(first.size, second.size))
}

proof fn answers_agree(lineup: Lineup, first: [Mating], second: [Mating], count: Int) {
  require lineup.is_answer(first), lineup.is_answer(second)
  decreases count
  claim every rank in 0..count { first.get(rank) == second.get(rank) }

  if count <= 0 { return }
  answers_agree(lineup, first, second, count - 1)
}

// Rounding never lets through a mating whose true kinship is above the limit.
pub proof fn none_is_truly_above(
  pedigree: Pedigree,
  ewe: Entry,
  rams: [Entry],
  limit: Int,
  top: Int,
  matings: [Mating],
) {
  require lineup_for(pedigree, ewe, rams, limit, top).is_answer(matings)
  claim every mating in matings {
    true_kinship(pedigree, mating.ram + 1, ewe + 1) <= limit * scale(pedigree)
  } by {
    accuracy.rounding_up_is_a_bound(pedigree, mating.ram + 1, ewe + 1)
  }
}

// Within 30 generations, a ram that's truly within the limit is only left out for `top` others that
// are truly no more related.
pub proof fn none_is_wrongly_left_out(
  pedigree: Pedigree,
  ewe: Entry,
  rams: [Entry],
  limit: Int,
  top: Int,
  matings: [Mating],
  position: Size,
) {
  spec ram = rams[position]
  spec his = true_kinship(pedigree, ram + 1, ewe + 1)

  require lineup_for(pedigree, ewe, rams, limit, top).is_answer(matings), position < rams.size
  require pedigree.generation_count <= 30, his <= limit * scale(pedigree)

  claim (any mating in matings { mating.ram == ram })
    or (matings.size == top
      and every mating in matings { true_kinship(pedigree, mating.ram + 1, ewe + 1) <= his })

  lineup = lineup_for(pedigree, ewe, rams, limit, top)
  accuracy.is_exact(pedigree, ram + 1, ewe + 1, :down)

  prove lineup.has_or_beats(matings, position)
}
