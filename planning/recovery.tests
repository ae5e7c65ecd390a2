import random
import ../line/layout { Layout, Place, water }
import ../line/rack { RackId, Stage }
import ../line/samples { acid, etch, move, put, row, step }

const usual = Policy { margin: 0, search_limit: 1000 }

fn Plan.route(self, rack: RackId) -> List<(Place, Stage, Int)> {
  @moves.filter(move => move.rack == rack).map(move => (move.to, move.stage, move.lift_at))
}

// Rack 1 is in acid, with etch and water to come.
fn one_rack(chemistries: [u32]) -> (Line, Plan) {
  var line = Line.new(row(chemistries))
  put(edit line, 1, [step(acid, 100, 120), step(etch, 10, 20), step(water, 70, 90)], 0)
  plan = replan(line, Plan.empty(), usual)
  (line, plan)
}

test "a rack in a failed bath goes to water at once" {
  var (line, plan) = one_rack([acid, etch, water])
  line.set_clock(30)
  line.fail_bath(0)
  expect replan(line, plan, usual).route(1) == [(:bath(2), :rescue, 30), (:exit, :withdrawn, 130)]
}

test "a failed bath's twin takes its place" {
  var (line, plan) = one_rack([acid, etch, etch, water])
  line.fail_bath(1)
  expect replan(line, plan, usual).route(1)
    == [(:bath(2), :step(1), 100), (:bath(3), :step(2), 160), (:exit, :done, 260)]
}

test "with no twin a rack is rescued after its soak, unless the bath is repaired by then" {
  var (line, plan) = one_rack([acid, etch, water])
  line.fail_bath(1)
  rescue = replan(line, plan, usual)
  expect rescue.route(1) == [(:bath(2), :rescue, 100), (:exit, :withdrawn, 200)]

  line.repair_bath(1)
  expect replan(line, rescue, usual) == plan
}

test "a delay shifts the plan, until the rack can't be reached in time" {
  (now, stage) = each((120, Stage.step(1)), (121, Stage.rescue))
  var (line, plan) = one_rack([acid, etch, water])
  line.set_clock(now)
  first = replan(line, plan, usual).moves[0]
  expect first.stage == stage and first.lift_at == now
}

test "of two racks that are due together, one is lifted early so that neither overstays" {
  var line = Line.new(row([acid, etch, water, water]))
  put(edit line, 1, [step(acid, 500, 500), step(water, 50, 900)], 0)
  put(edit line, 2, [step(etch, 500, 500), step(water, 50, 900)], 1)
  plan = replan(line, Plan.empty(), usual)
  expect plan.route(1) == [(:bath(2), :step(1), 500), (:exit, :done, 600)]
  expect plan.route(2) == [(:bath(2), :rescue, 0), (:exit, :withdrawn, 80)]
}

test "a rack that can still be saved goes before one that can't" {
  var line = Line.new(row([acid, etch, water, water]))
  put(edit line, 1, [step(acid, 100, 210), step(water, 50, 900)], 0)
  put(edit line, 2, [step(etch, 100, 150), step(water, 50, 900)], 1)
  line.set_clock(200)
  plan = replan(line, Plan.empty(), usual)
  expect plan.route(1)[0] == (:bath(2), :step(1), 210)
  expect plan.route(2)[0] == (:bath(3), :rescue, 270)
}

test "the rinse bath is cleared for a rescue" {
  var line = Line.new(row([acid, water]))
  put(edit line, 1, [step(acid, 100, 300), step(water, 50, 900)], 0)
  put(edit line, 2, [step(water, 40, 900)], 1)
  line.fail_bath(0)
  plan = replan(line, Plan.empty(), usual)
  expect plan.route(2) == [(:exit, :done, 40)]
  expect plan.route(1) == [(:bath(1), :rescue, 90), (:exit, :withdrawn, 170)]
}

test "a long rinse is cut short only if another rack would overstay" {
  (limit, way_out) = each((950, (Stage.done, 900)), (949, (Stage.withdrawn, 50)))
  var line = Line.new(row([acid, water]))
  put(edit line, 1, [step(acid, 100, u32(limit)), step(water, 50, 900)], 0)
  put(edit line, 2, [step(water, 900, 2000)], 1)
  line.fail_bath(0)
  expect replan(line, Plan.empty(), usual).route(2) == [(:exit, way_out.0, way_out.1)]
}

test "as much of the margin is kept as the racks allow" {
  // Rack 1's etch can't end until 550 plus the margin, and may last 140 less the margin. So it
  // leaves its acid at 380 plus twice the margin, which has to be by 430 less the margin.
  (margin, lift_at) = each((0, 380), (16, 412), (17, 396), (40, 400))
  var line = Line.new(row([acid, etch, water]))
  put(edit line, 1, [step(acid, 0, 430), step(etch, 100, 140), step(water, 0, 900)], 0)
  put(edit line, 2, [step(water, 500, 900)], 2)
  expect replan(line, Plan.empty(), Policy { ..usual, margin: u32(margin) }).route(1)[0].2
    == lift_at
}

test "a rack that can't be completed gives way to one that an earlier plan gave up" {
  var line = Line.new(row([acid, etch, water, water]))
  put(edit line, 1, [step(water, 500, 500), step(acid, 10, 20)], 2)
  put(edit line, 2, [step(water, 500, 500)], 3)
  earlier = replan(line, Plan.empty(), usual)
  expect earlier.route(2) == [(:exit, :withdrawn, 50)]

  line.fail_bath(0)
  plan = replan(line, earlier, usual)
  expect plan.route(1) == [(:exit, :withdrawn, 50)]
  expect plan.route(2) == [(:exit, :done, 500)]
}

test "a rack that can't be completed doesn't decide which of two others is" {
  // Only one of racks 1 and 2 can be lifted at 500, and rack 1's next lift would clash with rack
  // 3's.
  var line = Line.new(row([acid, etch, water, water, water]))
  put(edit line, 1, [step(water, 0, 0), step(water, 500, 500), step(etch, 100, 100)], 2)
  line.start(move(line, 1, :bath(2), :bath(2), :step(1), 0))
  _ = line.finish_trip(0)
  put(edit line, 2, [step(water, 500, 500)], 3)
  put(edit line, 3, [step(water, 630, 630), step(acid, 10, 20)], 4)
  line.fail_bath(0)
  done = replan(line, Plan.empty(), usual).moves.filter(move => move.stage is :done)
  expect done.map(move => move.rack) == [1]
}

test "a recipe is given up to prevent an overstay that an earlier plan had accepted" {
  // Racks 1 and 2 can't both be lifted in time, and neither can be if rack 3 is lifted at 165.
  var line = Line.new(row([acid, etch, acid, water, water]))
  put(edit line, 1, [step(acid, 0, 160)], 0)
  put(edit line, 2, [step(etch, 0, 160)], 1)
  earlier = Plan.evacuating(line, [])
  put(edit line, 3, [step(acid, 165, 165)], 2)
  line.set_clock(100)
  plan = replan(line, earlier, usual)
  expect plan.route(3)[0] == (:bath(3), :rescue, 100)
  expect plan.route(1)[0].2 == 160
}

test "the order changes if another keeps more of the margin" {
  // Rack 1's bath has failed. If it goes first, rack 2 can only be lifted just at its limit.
  (margin, first) = each((0, 1), (8, 2))
  var line = Line.new(row([acid, etch, water]))
  put(edit line, 1, [step(acid, 0, 900)], 0)
  put(edit line, 2, [step(etch, 0, 70)], 1)
  line.fail_bath(0)
  plan = replan(line, Plan.empty(), Policy { ..usual, margin: u32(margin) })
  expect plan.moves[0].rack == first and plan.route(2).last()?.1 == Stage.done
}

test "another order may only leave a rack that overstays for as long as a rescue's rinse" {
  // The robot could reach rack 1 at 20. Any margin needs rack 2 to go first, and then it's 90 plus
  // that margin.
  (rescue_rinse, lift_at) = each((78, 98), (77, 94), (70, 20))
  var line = Line.new(Layout { ..row([acid, etch, water]), rescue_rinse: u32(rescue_rinse) })
  put(edit line, 1, [step(acid, 0, 0)], 0)
  put(edit line, 2, [step(etch, 0, 80)], 1)
  line.set_clock(10)
  expect replan(line, Plan.empty(), Policy { ..usual, margin: 8 }).route(1)[0].2 == lift_at
}

// Racks 1 and 2 have the two baths of water until these times, and rack 3 is over its limit in
// acid. Rack 1 has the higher priority.
fn behind_rinses(first: u32, second: u32) -> Line {
  var line = Line.new(row([acid, water, water]))
  put(edit line, 1, [step(water, first, 9000)], 1)
  put(edit line, 2, [step(water, second, 9000)], 2)
  put(edit line, 3, [step(acid, 0, 0)], 0)
  line.set_clock(100)
  line
}

test "only one rinse is cut for an overstay, and only if waiting for another costs too much" {
  // Cutting rack 2's rinse gets rack 3 lifted at 180, and rack 1 frees its bath 80 after it's
  // lifted.
  (first, completed, lift_at) =
    each((5000, List.filled(1, 1), 180), (151, [1], 180), (150, [1, 2], 230))
  plan = replan(behind_rinses(u32(first), 5000), Plan.empty(), usual)
  expect plan.completed() == Set.of(completed) and plan.route(3)[0].2 == lift_at
}

test "a rinse that's still to come is cut for an overstay, but not the soak before it" {
  // Rack 1 needs the only water before rack 2 could be out of it.
  var line = Line.new(row([acid, etch, water]))
  put(edit line, 1, [step(acid, 150, 160), step(water, 5000, 9000)], 0)
  put(edit line, 2, [step(etch, 0, 0)], 1)
  line.set_clock(100)
  plan = replan(line, Plan.empty(), usual)
  expect plan.route(1) == [(:bath(2), :step(1), 150), (:exit, :withdrawn, 250)]
  expect plan.route(2)[0] == (:bath(2), :rescue, 300)
}

test "a rinse isn't cut for an overstay in water" {
  var line = Line.new(row([water, water]))
  put(edit line, 1, [step(water, 5000, 9000)], 0)
  put(edit line, 2, [step(water, 0, 0)], 1)
  line.set_clock(100)
  line.fail_bath(1)
  expect replan(line, Plan.empty(), usual).completed() == Set.of([1])
}

// Replans after each move on a random line, with failures and delays, and shows each plan to
// `check` along with the one before it. No admission would crowd the line like this. It then does
// the same with short lives.
fn run_crowded_line(seed: Int, check: fn(Line, Plan, Policy, Plan)) {
  for longest_life in [0, 3] { run_with_lives(seed, longest_life, 50, check) }
}

fn run_with_lives(
  seed: Int,
  longest_life: Int,
  rescue_rinse: u32,
  check: fn(Line, Plan, Policy, Plan),
) {
  var rng = random.new(seed)
  chemistries = List.filled_by(rng.between(1, 7), _ => u32(rng.below(3)))
  policy = Policy { margin: u32(rng.below(3) * 7), search_limit: u32(rng.below(3) * 20) }

  var life_rng = random.stream(seed, 1)
  lives =
    chemistries.map(it => if it == water { 0 } else { u32(life_rng.between(0, longest_life)) })
  var line = Line.new(Layout { ..row(chemistries), rescue_rinse }, lives), plan = Plan.empty()
  for bath, first in chemistries {
    later = List.filled_by(rng.below(3), _ => chemistries[rng.below(chemistries.size)])
    recipe = ([first] + later).map(chemistry => {
      min_soak = u32(rng.below(500))
      step(chemistry, min_soak, min_soak + u32(rng.below(3) * 200))
    })

    if rng.chance(0.8) { put(edit line, bath, recipe, bath) }
  }

  while not line.racks.is_empty() {
    if rng.chance(0.3) { line.fail_bath(rng.below(chemistries.size)) }
    if rng.chance(0.5) { line.repair_bath(rng.below(chemistries.size)) }
    previous = plan
    plan = replan(line, previous, policy)
    check(line, previous, policy, plan)

    next = plan.take_first()
    line.start(next)
    line.set_clock(next.down_at + rng.below(2) * 100)
    _ = line.finish_trip(next.lift_at)
  }
}

test "the search always finds a way out, so the evacuation is never needed" (seed: Int) {
  run_crowded_line(seed, (line, previous, policy, plan) => {
    expect best_plan(line, previous, policy) == plan
  })
}

fn Plan.completed(self) -> Set<RackId> {
  Set.of(@moves.filter(move => move.stage is :done).map(move => move.rack))
}

fn Plan.overstayed(self, line: Line) -> Set<RackId> {
  late = line.racks.filter(rack => rack.overstay_at(@route(rack.id)[0].2) is not none)
  Set.of(late.map(rack => rack.id))
}

fn judge_cost_of_margin(seed: Int) {
  run_crowded_line(seed, (line, previous, policy, plan) => {
    tight = replan(line, previous, Policy { ..policy, margin: 0 })
    expect plan.completed().has_all(tight.completed())
    expect tight.overstayed(line).has_all(plan.overstayed(line))
  })
}

test "the margin never costs a recipe or an overstay, whatever the search limit" (seed: Int) {
  judge_cost_of_margin(seed)
}

test "an overstay that a sooner rescue avoids isn't kept for the margin" {
  judge_cost_of_margin(2_143_188_680_708)
}

// Returns whether a new plan would complete more racks than this one, avoid one of its overstays or
// end one more than a rescue's rinse sooner. A gain is measured before margins are added.
fn Plan.can_gain(self, line: Line, policy: Policy) -> Bool {
  tight = replan(line, self, Policy { ..policy, margin: 0 })
  tight.completed().size > @completed().size or line.racks.any(rack => {
    (was, now) = (rack.next_lift_in(@moves), rack.next_lift_in(tight.moves))
    rack.overstay_at(was) is not none
      and (rack.overstay_at(now) is none or was - now > line.layout.rescue_rinse)
  })
}

// Makes a plan's moves on time, and after each shows `check` the line and the rest of the plan.
fn follow(take line: Line, take plan: Plan, check: fn(Line, Plan)) {
  while not plan.moves.is_empty() {
    next = plan.take_first()
    line.start(next)
    line.set_clock(next.down_at)
    _ = line.finish_trip(next.lift_at)
    check(line, plan)
  }
}

fn judge_choices(seed: Int) {
  run_crowded_line(seed, (start, _, policy, first) => follow(start, first, (line, plan) => {
    again = replan(line, plan, policy)
    expect again.completed().has_all(plan.completed()) or plan.can_gain(line, policy)
  }))
}

test "with no news, a rack that was to be completed is only given up for a gain" (seed: Int) {
  judge_choices(seed)
}

test "that holds when a limited search comes on another trade, or the margin hides a cut's gain" {
  judge_choices(each(4_294_967_296_050, -857_835_511))
}

fn judge_allowance(start: Line, policy: Policy, first: Plan) {
  follow(start, first, (line, plan) => {
    again = replan(line, plan, policy)
    for rack in line.racks {
      (was, now) = (rack.next_lift_in(plan.moves), rack.next_lift_in(again.moves))
      if rack.overstay_at(was) is none or line.layout.is_water(rack.place) { continue }
      expect now <= start.reach_time(rack) + line.layout.rescue_rinse
        or now <= was + rack.next_move_in(plan.moves) * policy.margin
        or plan.can_gain(line, policy)
    }
  })
}

fn judge_allowances(seed: Int) {
  // The longer a rescue's rinse is, the more there is to allow.
  for rescue_rinse in [50, 100, 200, 400] {
    run_with_lives(
      seed,
      0,
      u32(rescue_rinse),
      (line, _, policy, plan) => judge_allowance(line, policy, plan),
    )
  }
}

test "with no news, an overstay is left for the others' margin only once" (seed: Int) {
  judge_allowances(seed)
}

test "the same order of moves can't leave an overstay longer than another order could" {
  judge_allowances(1013)
}

fn judge_shortening(seed: Int) {
  run_crowded_line(seed, (line, previous, policy, _) => {
    ideal = triage.ideal_goals(line, previous)
    first = triage.first_proposal(line, previous, ideal, policy.search_limit)
      else panic("there's always one")
    shortened = shortening.shorten_overstays(line, ideal, first.moves, policy.search_limit)
    (before, after) = (previous.revised(line, first.moves, 0), previous.revised(line, shortened, 0))

    expect way_out.is_way_out(line, after.moves)
    expect before.overstayed(line).has_all(after.overstayed(line))

    for rack in line.racks {
      if line.layout.is_water(rack.place) { continue }
      (was, now) = (before.route(rack.id)[0].2, after.route(rack.id)[0].2)
      if rack.overstay_at(was) is not none {
        expect now <= was
      } else if before.completed().has(rack.id) {
        expect now - rack.since >= line.min_soak(rack, rack.stage)
        expect after.route(rack.id).all(((_, stage, _)) => stage is not :rescue)
      }
    }
  })
}

test "shortening an overstay adds none, lengthens none outside water and cuts only rinses" (
  seed: Int,
) {
  judge_shortening(seed)
}

test "giving recipes back after a cut doesn't leave the overstay longer than it was" {
  judge_shortening(-5_654_888_439_958_764_544)
}

const long_rinse = step(water, 50, 5000)
const last_etch = step(etch, 10, 5000)

// Rack 1 is in acid, with water and etch to come. Rack 2 is in water, a step ahead of it. Each etch
// has a life of 1.
fn two_for_etch() -> Line {
  var line = Line.new(row([acid, etch, etch, water, water]), [0, 1, 1])
  put(edit line, 2, [step(acid, 0, 0), step(water, 900, 5000), last_etch], 0)
  line.start(move(line, 2, :bath(0), :bath(4), :step(1), 0))
  _ = line.finish_trip(0)
  put(edit line, 1, [step(acid, 100, 5000), long_rinse, last_etch], 0)
  line
}

fn Plan.stages(self, rack: RackId) -> List<Stage> { @route(rack).map(leg => leg.1) }

test "a fill's last place goes to the rack with more steps done, and the other goes as far as it can" {
  policy = Policy { margin: each(0, 8), search_limit: each(0, 1000) }
  var line = two_for_etch()
  plan = replan(line, Plan.empty(), policy)
  expect plan.completed() == Set.of([1, 2])

  line.fail_bath(each(1, 2))
  short = replan(line, plan, policy)
  expect short.stages(2) == [:step(2), :done] and short.stages(1) == [:step(1), :withdrawn]

  line.repair_bath(1)
  line.repair_bath(2)
  expect replan(line, short, policy).completed() == Set.of([1, 2])
}

test "a rack that can't be completed doesn't take a fill's last place from one that can" {
  var line = Line.new(row([acid, etch, water, water]), [0, 1])
  put(edit line, 1, [long_rinse, last_etch, step(acid, 10, 20)], 2)
  put(edit line, 2, [step(water, 900, 5000), last_etch], 3)
  line.fail_bath(0)
  plan = replan(line, Plan.empty(), usual)
  expect plan.stages(1) == [:withdrawn] and plan.stages(2) == [:step(1), :done]
}

test "a rack keeps to the fill that has counted it, if another rack needs the only other place" {
  // The other etch is nearer to rack 1's rinse.
  var line = Line.new(row([etch, etch, water, acid]), [1, 1])
  put(edit line, 1, [last_etch, long_rinse, last_etch], 0)
  put(edit line, 2, [step(acid, 900, 5000), last_etch], 3)
  expect replan(line, Plan.empty(), Policy { ..usual, search_limit: 0 }).completed()
    == Set.of([1, 2])
}

test "one overstay isn't lengthened just to shorten another by as much" {
  var line = Line.new(row([acid, acid, water]))
  put(edit line, 1, [step(acid, 0, 0)], 0)
  put(edit line, 2, [step(acid, 0, 0)], 1)
  line.set_clock(100)
  [one_first, two_first] = [(1, 2), (2, 1)].map(((first, second)) => [
    move(line, first, :bath(Size(first - 1)), :bath(2), :rescue, 110),
    move(line, second, :bath(Size(second - 1)), :bath(2), :rescue, 300),
  ]) else panic("there are two orders")

  expect is_needless_trade(line, one_first, two_first)
}
