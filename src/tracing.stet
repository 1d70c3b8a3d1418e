// Finds the kinship of a few animals, the sources, with every member of an Ancestry, in two passes
// and with no table of pairs. This is Colleau's indirect method (2002).
//
// The kinship of a and b is the sum, over each ancestor j that they share, themselves included, of
//
//     share(a, j) * variance(j) * share(b, j)
//
// where share(a, j) is the part of a's genes that's expected to come from j. The pass up the
// pedigree finds the first two factors, and the pass down multiplies by the third and adds up the
// terms.
//
// Each source has a lane of its own in a row of numbers, so one visit to an ancestor serves them
// all. Lanes never mix, and a member's value depends only on its own ancestors and the source's. So
// a pair gets the same bits whichever other animals are traced with it.
part proofs/pass_down, proofs/pass_up

import cpu/simd512
import ./ancestry {
  Ancestry, Member, Slot, Step, generations_rise, know_generations, know_place, know_slot,
  know_step, parents_are_older, step_is_older,
}
import ./fraction { Fraction, binary_places, one }
import ./halving { halves_evenly }
import ./lines { Lines, ends_at, is_link }
import ./method { Rounding, descends, per_role, spare_in_kinship, weighed }
import ./pedigree { Animal, unknown }
import ./routes { Route, is_rising, is_walk, visits, visits_parents }
import ./variances { Variance, Variances, descends_from_parents, line_variance }

pub const lanes = 16

pub type Lane = Int where 0 <= it < lanes

// A share or a kinship is at most 1, give or take rounding. With this much room to spare, the sums
// along a maternal line can't overflow, and only need to be checked when they're stored.
type Value = u64 where it < 2 * one
type Sum = u64 where it < 8 * one

pub type Row = [Value; lanes]
type Sums = [Sum; lanes]

// The rows are reused from one trace to the next. Those that are off its route hold stale numbers.
// There's one for each member, and then one that's always zeros. Between traces, no member is
// started.
pub type Trace {
  rows: List<Row>,
  is_started: List<Bool>,
  rounding: Rounding = :down,

  // What the last call of `run` was asked for, and the members that it came down through.
  pub readonly task: ProofOnly<Task>,
  pub readonly down: ProofOnly<List<Slot>> = proof_only([]),
}
  claim @rows.size == @is_started.size + 1 and is_zeros(@rows[@is_started.size])
  claim every slot in 1..@is_started.size { not @is_started[slot] }

spec fn is_zeros(row: Row) -> Bool {
  every lane in 0..lanes { row[lane] == 0 }
}

// What one trace has to find.
pub spec data Task {
  ancestry: Ancestry,
  variances: Variances,
  sources: List<Slot>,
  rounding: Rounding,
}

pub spec fn task_of(route: Route, variances: Variances, rounding: Rounding) -> Task {
  Task { ancestry: route.ancestry, variances, sources: route.sources, rounding }
}

// A lane that's not in use has the unknown parent.
pub spec fn Task.source(self, lane: Int) -> Int { @ancestry.member(@sources.get(lane) else 0) }

pub spec fn Task.has_known_sources(self) -> Bool {
  every source in @sources { 1 <= source < @ancestry.members.size }
}

pub spec fn Task.can_run(self, ancestry: Ancestry) -> Bool {
  identical(@ancestry, ancestry) and @has_known_sources()
}

// The row has each source's kinship with the animal, as the method finds it.
pub spec fn Task.has_values(self, row: [u64], animal: Int) -> Bool {
  row.size == lanes and every lane in 0..lanes { @is_value(lane, animal, row[lane]) }
}

pub spec fn Task.is_value(self, lane: Int, animal: Int, found: Int) -> Bool {
  not @is_sure(lane, animal) or found == @value(lane, animal)
}

// The variances are right for each ancestor that the animal shares with the lane's source.
pub spec fn Task.is_sure(self, lane: Int, animal: Int) -> Bool {
  opaque

  decreases @ancestry.pedigree.generation(animal)

  pedigree = @ancestry.pedigree
  if not pedigree.has(animal) { return true }
  @is_sure(lane, pedigree.sire(animal))
    and @is_sure(lane, pedigree.dam(animal))
    and (@variances.are_right_for(@ancestry, animal)
      or not descends(pedigree, @source(lane), animal))
}

pub proof fn Task.makes_sure(self, lane: Int, target: Int, animal: Int) {
  spec pedigree = @ancestry.pedigree

  require animal == target or not pedigree.has(animal) or descends(pedigree, target, animal)
  require every shared in 1..pedigree.parents.size {
    if descends(pedigree, @source(lane), shared) and descends(pedigree, target, shared) {
      @variances.are_right_for(@ancestry, shared)
    }
  }

  decreases pedigree.generation(animal)

  claim @is_sure(lane, animal)

  if not pedigree.has(animal) { return }
  descends_from_parents(pedigree, target, animal)
  @makes_sure(lane, target, pedigree.sire(animal))
  @makes_sure(lane, target, pedigree.dam(animal))
}

pub spec fn Task.value(self, lane: Int, animal: Int) -> Int {
  method.traced(@ancestry.pedigree, @source(lane), animal, @rounding)
}

pub spec fn Trace.has_done(self, task: Task, slots: [Slot]) -> Bool {
  @rounding == task.rounding and every slot, row in @rows {
    if slot < task.ancestry.members.size and visits(slots, slot) {
      task.has_values(row, task.ancestry.member(slot))
    }
  }
}

pub fn Trace.new(ancestry: Ancestry) -> Trace {
  Trace {
    rows: List.filled(ancestry.members.size + 1, [0; lanes]),
    is_started: List.filled(ancestry.members.size, false),
    task: proof_only(Task { ancestry, variances: Variances.new(), sources: [], rounding: :down }),
  }
}

// Afterward, `kinships` has the answers for the route's targets.
pub fn Trace.run(
  edit self,
  ancestry: Ancestry,
  variances: Variances,
  route: Route,
  rounding: Rounding,
) {
  proved require task_of(route, variances, rounding).can_run(ancestry)
  claim identical(@task, task_of(route, variances, rounding))
    and @down == route.down
    and @has_done(@task, @down)

  @go_up(ancestry, route, rounding, proof_only(variances))
  @go_down(ancestry, route, variances)
  (@task, @down) = (proof_only(task_of(route, variances, rounding)), proof_only(route.down))
}

// Finds the share of each source's genes that comes from each of its ancestors.
fn Trace.go_up(
  edit self,
  ancestry: Ancestry,
  route: Route,
  rounding: Rounding,
  variances: ProofOnly<Variances>,
) {
  require @is_started.size == ancestry.members.size
  spec task = task_of(route, variances, rounding)
  proved require identical(route.ancestry, ancestry) and task.has_known_sources()
  claim @rounding == rounding and @has_gone_up(task, route.up)

  @rounding = rounding
  start_sources(route.sources, edit @rows, edit @is_started)
  proof starts_up(task, route.up, @rows, @is_started)
  pass_up(
    ancestry.members,
    ancestry.sires,
    route.up,
    rounding,
    edit @rows,
    edit @is_started,
    proof_only(task),
  )
  @rows[0] = [0; lanes]
}

// Gives each source the whole of its own genes.
fn start_sources(sources: [Slot], edit rows: [Row], edit is_started: [Bool]) {
  require sources.size <= lanes
  proved require is_started.size < rows.size
  claim every slot, is_set in is_started {
    is_set == ((old is_started)[slot] or any source in sources { source == slot })
  }

  claim every source in sources {
    source < is_started.size and is_own_row(sources, source, rows[source])
  }

  claim rows[rows.size - 1] == (old rows)[rows.size - 1]

  for source in sources {
    var row: Row = [0; lanes]
    for lane in 0..lanes {
      row[lane] = if sources.get(lane) == source { one } else { 0 }
    }

    (rows[source], is_started[source]) = (row, true)
  }
}

// Turns the shares into kinship. `variances` has to cover the steps of the sources' ancestors.
fn Trace.go_down(edit self, ancestry: Ancestry, route: Route, variances: Variances) {
  spec task = task_of(route, variances, old @rounding)
  proved require task.can_run(ancestry) and @has_gone_up(task, route.up)
  claim @has_done(task, route.down)

  end = exact_end(ancestry, route.sources)
  exact = route.down.partition_point(slot => slot < end)
  proof starts_down(task, route.up, route.down, self)
  prove every at in 0..exact { task.is_exact(route.down[at]) } by {
    prove ancestry.generation(route.down[at]) <= ancestry.generation(route.down[exact - 1])
  }

  pass_down_exactly(
    ancestry.members,
    ancestry.sires,
    variances.by_member,
    route,
    exact,
    edit @rows,
    proof_only(task),
  )
  pass_down(
    ancestry.members,
    ancestry.sires,
    variances.by_step,
    route,
    exact,
    @rounding,
    edit @rows,
    proof_only(task),
  )
}

// Nothing is rounded for the members before this slot. A kinship needs one binary place for each
// generation of the source and each of the member, less one.
fn exact_end(ancestry: Ancestry, sources: [Slot]) -> Size {
  proved require every source in sources { source < ancestry.members.size }
  claim every slot in 1..result {
    every source in sources {
      ancestry.generation(source) + ancestry.generation(slot) - 1 <= binary_places
    }
  }

  latest = sources.max() else 0
  prove every source in sources { ancestry.generation(source) <= ancestry.generation(latest) } by {
    generations_rise(ancestry, source, latest)
  }

  generation = binary_places + 1 - ancestry.generation_of(latest)
  ancestry.generation_ends[generation.clamp(0, ancestry.generation_ends.size - 1)]
}

// Does a whole trace, and finds each target's kinship with the source in that target's lane.
pub fn Trace.find_pairs(
  edit self,
  ancestry: Ancestry,
  variances: Variances,
  route: Route,
  targets: Lines,
  target_lanes: [Lane],
) -> List<Fraction> {
  spec task = task_of(route, variances, :down)
  require target_lanes.size == targets.foremothers.size
  proved require task.can_run(ancestry) and targets.are_reached_by(ancestry, route.down)
  claim result.size == target_lanes.size and every at, found in result {
    (lane, target) = (target_lanes[at], Int(targets.targets()[at]))
    not task.is_sure(lane, target)
      or found == method.kinship(ancestry.pedigree, task.source(lane), target, :down)
  }

  @go_up(ancestry, route, :down, proof_only(variances))

  // A ewe on a target's line may be its source's ancestor too. Her share is about to be
  // overwritten.
  own_terms = targets.links.map(
    link => @own_term(ancestry, variances, route, link.step, target_lanes[link.target])
  )

  @go_down(ancestry, route, variances)
  var values =
    List<u64>.filled_by(target_lanes.size, at => @rows[targets.foremothers[at]][target_lanes[at]])

  for at, link in reverse targets.links {
    invariant every target, value in values {
      task.is_value(target_lanes[target], Int(targets.stages[at][target]), value)
    }

    proof line_goes_on(task, self, route.down, targets, at)
    from_sire = @rows[link.sire][target_lanes[link.target]]
    values[link.target] = (values[link.target] + from_sire) / 2 + own_terms[at]
  }

  values.map(at_most_one)
}

// Returns a step's share in the lane's source, weighed by its variance.
inline fn Trace.own_term(
  self,
  ancestry: Ancestry,
  variances: Variances,
  route: Route,
  step: Step,
  lane: Lane,
) -> u64 {
  spec task = task_of(route, variances, :down)
  claim if task.can_run(ancestry) and @has_gone_up(task, route.up) {
    task.is_own_term(lane, step, result)
  }

  proof if task.can_run(ancestry) { own_term_is(task, route.up, lane, step) }
  heir = ancestry.heirs[step]
  if not route.goes_up_through(heir) { return 0 }
  distance = ancestry.members[heir].end_step() - 1 - Int(step)
  weigh(halved(@rows[heir][lane], distance, :down), variances.by_step[step], :down)
}

// Returns each target's kinship with every source. They have to be among the ancestry's `ewes`,
// so that no ewe on their lines is a source's ancestor.
pub simd fn Trace.kinships(self, targets: Lines) -> List<Row> {
  spec task = @task
  spec down = @down
  proved require task.has_known_sources()
    and @has_done(task, down)
    and targets.are_reached_by(task.ancestry, down)
  proved require every ewe in targets.targets() { task.ancestry.leaves_at_member(Int(ewe)) }
  claim result.size == targets.targets().size
    and every at, row in result { task.has_values(row, Int(targets.targets()[at])) }

  var rows = targets.foremothers.map(foremother => @rows[foremother])

  for at, link in reverse targets.links {
    invariant every target, row in rows { task.has_values(row, Int(targets.stages[at][target])) }

    if at >= look_ahead { @rows.prefetch(targets.links[at - look_ahead].sire) }
    proof line_goes_on(task, self, down, targets, at)
    var sums = widened(rows[link.target])
    average_with(edit sums, @rows[link.sire], @rounding)
    rows[link.target] = checked(sums)
  }

  rows
}

// The true value is at most 1. In a line that's been inbred for hundreds of generations it's so
// close to 1 that rounding could carry the sum past it.
pub inline fn at_most_one(value: u64) -> Fraction { min(value, one) }

// Rows are scattered over megabytes, so each member's are fetched this many members early.
const look_ahead = 16

inline fn prefetch(members: [Member], sires: [Slot], rows: [Row], slot: Slot) {
  member = members[slot]
  rows.prefetch(slot)
  rows.prefetch(member.foremother)
  for sire in sires[Int(member.first_step)..member.end_step()] { rows.prefetch(sire) }
}

// Hands half of each step's shares to its sire, and half to the step before.
simd fn pass_up(
  members: [Member],
  sires: [Slot],
  slots: [Slot],
  rounding: Rounding,
  edit rows: [Row],
  edit is_started: [Bool],
  task: ProofOnly<Task>,
) {
  proved require task.is_given(members, sires, rounding) and task.can_go_up(slots)
  proved require task.is_up_to(slots, slots.size, rows, is_started)
  claim task.is_up_to(slots, 0, rows, is_started)

  simd512.enable()
  if rounding is :up {
    pass_up_with(members, sires, slots, :up, edit rows, edit is_started, task)
  } else {
    pass_up_with(members, sires, slots, :down, edit rows, edit is_started, task)
  }
}

inline fn pass_up_with(
  members: [Member],
  sires: [Slot],
  slots: [Slot],
  rounding: Rounding,
  edit rows: [Row],
  edit is_started: [Bool],
  task: ProofOnly<Task>,
) {
  proved require task.is_given(members, sires, rounding) and task.can_go_up(slots)
  proved require task.is_up_to(slots, slots.size, rows, is_started)
  claim task.is_up_to(slots, 0, rows, is_started)

  for at, slot in reverse slots {
    // The later members have their shares, and the earlier ones have what those hand them.
    invariant task.is_up_to(slots, at, rows, is_started)

    if at >= look_ahead { prefetch(members, sires, rows, slots[at - look_ahead]) }
    spec before = rows
    spec was_started = is_started
    proof reaches_member(task, slots, at, rows, is_started)
    hand_up(members, sires, slot, rounding, edit rows, edit is_started, task)
    proof leaves_member(task, slots, at, before, was_started, rows, is_started)
  }
}

inline fn hand_up(
  members: [Member],
  sires: [Slot],
  slot: Slot,
  rounding: Rounding,
  edit rows: [Row],
  edit is_started: [Bool],
  task: ProofOnly<Task>,
) {
  spec layout = task.ancestry
  proved require task.is_given(members, sires, rounding)
    and task.has_known_sources()
    and 1 <= slot < members.size
  proved require task.has_received(rows, is_started, slot, layout.end(slot))
  proved require task.is_due(rows, is_started, slot)
  claim task.has_shares(rows[slot], layout.member(slot))
  claim task.has_received(rows, is_started, slot, layout.first(slot))
  claim task.has_only_started_parents(slot, old rows, old is_started, rows, is_started)

  member = members[slot]
  if not is_started[slot] { rows[slot] = [0; lanes] }
  var shares = copy rows[slot]
  is_started[slot] = false
  proof know_slot(layout, slot)
  for at, sire in reverse sires[Int(member.first_step)..member.end_step()] {
    invariant task.is_handing_up(rows, is_started, slot, layout.first(slot) + at, shares)

    spec step = layout.first(slot) + at
    proof step_is_older(layout, slot, step)
    proof step_hands_up(task, slot, step)
    shares = halves(shares, rounding)
    add(edit rows, edit is_started, sire, shares)
  }

  add(edit rows, edit is_started, member.foremother, shares)
}

inline fn halves(row: Row, rounding: Rounding) -> Row {
  claim every lane in 0..lanes { result[lane] == method.half(row[lane], rounding) }

  var found: Row = [0; lanes]
  for lane in 0..lanes { found[lane] = half(row[lane], rounding) }
  found
}

// A stale row is taken for zeros, which spares a trip through memory to clear them all first.
inline fn add(edit rows: [Row], edit is_started: [Bool], slot: Slot, shares: Row) {
  proved require rows.size == is_started.size + 1 and is_zeros(rows[is_started.size])
  claim slot < is_started.size and is_started == (old is_started).with_item_at(slot, true)
  claim every other, row in rows { other == slot or row == (old rows)[other] }
  claim every lane in 0..lanes {
    rows[slot][lane] == amount(old rows, old is_started, slot, lane) + shares[lane]
  }

  zeros = rows.size - 1
  total = rows[zeros - (zeros - Int(slot)) * Int(is_started[slot])]
  is_started[slot] = true
  var sums: Sums = [0; lanes]
  for lane in 0..lanes { sums[lane] = total[lane] + shares[lane] }
  rows[slot] = checked(sums)
}

inline fn widened(row: Row) -> Sums {
  claim every lane in 0..lanes { result[lane] == row[lane] }

  var sums: Sums = [0; lanes]
  for lane in 0..lanes { sums[lane] = row[lane] }
  sums
}

// Testing all the lanes at once keeps the row in vectors, which a guard on each lane doesn't.
inline fn checked(sums: Sums) -> Row {
  claim every lane in 0..lanes { result[lane] == sums[lane] }

  var is_too_large = false
  for lane in 0..lanes {
    invariant is_too_large or every earlier in 0..lane { sums[earlier] < 2 * one }

    is_too_large = is_too_large | (sums[lane] >= 2 * one)
  }

  if is_too_large { panic("no share or kinship is much above 1") }
  var row: Row = [0; lanes]
  for lane in 0..lanes { row[lane] = sums[lane] }
  row
}

inline fn average_with(edit sums: Sums, sire: Row, rounding: Rounding) {
  claim every lane in 0..lanes {
    sums[lane] == method.half((old sums)[lane] + sire[lane], rounding)
  }

  for lane in 0..lanes { sums[lane] = half(sums[lane] + sire[lane], rounding) }
}

// Does what `pass_down` would, with one product for each member and not one for each step.
simd fn pass_down_exactly(
  members: [Member],
  sires: [Slot],
  variances: [Variance],
  route: Route,
  count: Size,
  edit rows: [Row],
  task: ProofOnly<Task>,
) {
  proved require task.is_for(route)
    and task.is_given(members, sires, task.rounding)
    and variances == task.variances.by_member
  proved require count <= route.down.size and every at in 0..count { task.is_exact(route.down[at]) }
  proved require task.is_down_to(route.up, route.down, 0, rows)
  claim task.is_down_to(route.up, route.down, count, rows)

  simd512.enable()
  slots = route.down[..count]
  for at, slot in slots {
    // The members so far have their kinship, and the rest still have their shares.
    invariant task.is_down_to(route.up, route.down, at, rows)

    if at + look_ahead < slots.size { prefetch(members, sires, rows, slots[at + look_ahead]) }
    proof comes_down_to_member(task, route.up, route.down, at, rows)
    rows[slot] =
      checked(exact_sums(members, sires, variances, slot, route.goes_up_through(slot), rows, task))
  }
}

inline fn exact_sums(
  members: [Member],
  sires: [Slot],
  variances: [Variance],
  slot: Slot,
  has_shares: Bool,
  rows: [Row],
  task: ProofOnly<Task>,
) -> Sums {
  proved require task.is_given(members, sires, task.rounding)
    and variances == task.variances.by_member
  proved require task.is_ready(rows, slot, has_shares) and task.is_exact(slot)
  claim task.has_values(result, task.ancestry.member(slot))

  member = members[slot]
  var sums = widened(rows[member.foremother])
  for at, sire in sires[Int(member.first_step)..member.end_step()] {
    invariant every lane in 0..lanes {
      task.is_inherited(lane, slot, member.first_step + at, sums[lane])
    }

    spec step = member.first_step + at
    average_with(edit sums, rows[sire], :down)
    prove every lane in 0..lanes { task.is_inherited(lane, slot, step + 1, sums[lane]) } by {
      step_is_exact(task, lane, slot, step)
      value_of_step(task, lane, slot, step)
    }
  }

  prove every lane in 0..lanes { task.is_weighed_at_once(lane, slot) } by {
    line_is_exact(task, lane, slot)
  }

  if has_shares {
    (shares, variance) = (rows[slot], variances[slot])
    for lane in 0..lanes { sums[lane] += weigh(shares[lane], variance, :down) }
  }

  sums
}

// Each step gets the mean of its parents' kinship, and its own share weighed by its variance. The
// unknown parent's row is all zeros.
simd fn pass_down(
  members: [Member],
  sires: [Slot],
  variances: [Variance],
  route: Route,
  start: Size,
  rounding: Rounding,
  edit rows: [Row],
  task: ProofOnly<Task>,
) {
  proved require task.is_for(route)
    and task.is_given(members, sires, rounding)
    and variances == task.variances.by_step
  proved require start <= route.down.size and task.is_down_to(route.up, route.down, start, rows)
  claim task.is_down_to(route.up, route.down, route.down.size, rows)

  simd512.enable()
  if rounding is :up {
    pass_down_with(members, sires, variances, route, start, :up, edit rows, task)
  } else {
    pass_down_with(members, sires, variances, route, start, :down, edit rows, task)
  }
}

inline fn pass_down_with(
  members: [Member],
  sires: [Slot],
  variances: [Variance],
  route: Route,
  start: Size,
  rounding: Rounding,
  edit rows: [Row],
  task: ProofOnly<Task>,
) {
  proved require task.is_for(route)
    and task.is_given(members, sires, rounding)
    and variances == task.variances.by_step
  proved require start <= route.down.size and task.is_down_to(route.up, route.down, start, rows)
  claim task.is_down_to(route.up, route.down, route.down.size, rows)

  slots = route.down[start..]
  for at, slot in slots {
    // The members so far have their kinship, and the rest still have their shares.
    invariant task.is_down_to(route.up, route.down, start + at, rows)

    if at + look_ahead < slots.size { prefetch(members, sires, rows, slots[at + look_ahead]) }
    proof comes_down_to_member(task, route.up, route.down, start + at, rows)
    rows[slot] = checked(
      rounded_sums(
        members,
        sires,
        variances,
        slot,
        route.goes_up_through(slot),
        rounding,
        rows,
        task,
      )
    )
  }
}

inline fn rounded_sums(
  members: [Member],
  sires: [Slot],
  variances: [Variance],
  slot: Slot,
  has_shares: Bool,
  rounding: Rounding,
  rows: [Row],
  task: ProofOnly<Task>,
) -> Sums {
  proved require task.is_given(members, sires, rounding) and variances == task.variances.by_step
  proved require task.is_ready(rows, slot, has_shares)
  claim task.has_values(result, task.ancestry.member(slot))

  member = members[slot]
  var sums = widened(rows[member.foremother])
  if has_shares {
    shares = rows[slot]
    for step in Int(member.first_step)..member.end_step() {
      invariant task.has_values(sums, dam_of(task.ancestry, slot, step))

      (sire, variance) = (rows[sires[step]], variances[step])
      distance: Distance = member.end_step() - 1 - step
      for lane in 0..lanes {
        invariant every done in 0..lane {
          task.is_value(done, task.ancestry.animal(step), sums[done])
        }

        proof value_of_step(task, lane, slot, step)
        proof share_by_distance(task, lane, slot, step)
        own = weigh(halved(shares[lane], distance, rounding), variance, rounding)
        sums[lane] = half(sums[lane] + sire[lane], rounding) + own
      }
    }
  } else {
    for at, sire in sires[Int(member.first_step)..member.end_step()] {
      invariant task.has_values(sums, dam_of(task.ancestry, slot, member.first_step + at))

      spec step = member.first_step + at
      average_with(edit sums, rows[sire], rounding)
      prove every lane in 0..lanes {
        task.is_value(lane, task.ancestry.animal(step), sums[lane])
      } by {
        value_of_step(task, lane, slot, step)
        share_by_distance(task, lane, slot, step)
      }
    }
  }

  sums
}

// How many steps come between a ewe and the member that she leads to.
type Distance = Int where 0 <= it < ancestry.longest_line

inline fn half(value: u64, rounding: Rounding) -> u64 {
  (if rounding is :up { value + 1 } else { value }) / 2
}

spec fn half_by_half(value: Int, times: Int, rounding: Rounding) -> Int {
  claim if value == 0 { result == 0 }

  if times <= 0 {
    value
  } else {
    method.half(half_by_half(value, times - 1, rounding), rounding)
  }
}

inline fn halved(value: Value, times: Distance, rounding: Rounding) -> Value {
  claim result == half_by_half(value, times, rounding)

  (if rounding is :up { value + ((u64(1) << times) - 1) } else { value }) >> times
}

// Returns share * variance / one. Vectors can only multiply 32 bits by 32, so it goes by halves.
inline fn weigh(share: Value, variance: Variance, rounding: Rounding) -> u64 {
  claim result == weighed(share, variance, rounding)

  (share_high, share_low) = (u32(share >> 32), u32(share & low_half))
  (variance_high, variance_low) = (u32(variance >> 32), u32(variance & low_half))
  bias: u64 = if rounding is :up { one - 1 } else { 0 }
  low = u64(share_low) * u64(variance_low) + (bias & low_half)
  middle = u64(share_high) * u64(variance_low) + u64(share_low) * u64(variance_high) + (bias >> 32)
  u64(share_high) * u64(variance_high * 16) + ((middle + (low >> 32)) >> 28)
}

const low_half: u64 = 0xffff_ffff
