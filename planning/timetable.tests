fn at(event: Size, offset: Int) -> Bound { Bound { event, offset } }

test "a late event pulls an earlier one after it, until it's removed" {
  var timetable = Timetable.new(100)
  expect timetable.add([], [at(origin, 40)])
  expect timetable.add([at(origin, 50)], [at(1, 20)])
  expect timetable.times == [100, 130, 150]

  timetable.remove_last()
  expect not timetable.add([at(origin, 61)], [at(1, 20)])
  expect timetable.times == [100, 100]
}

// The event `later` is at least `gap` after the event `earlier`.
data Rule { earlier: Size, later: Size, gap: Int }

// Applies all the rules again and again. If the times haven't settled by then, they never will.
fn plain_times(count: Size, rules: [Rule]) -> List<Int>? {
  var times = List.filled(count, 0)
  for _ in 0..count {
    for rule in rules {
      times[rule.later] = max(times[rule.later], times[rule.earlier] + rule.gap)
    }
  }

  is_settled = rules.all(rule => times[rule.later] >= times[rule.earlier] + rule.gap)
  if is_settled and times[0] == 0 { times } else { none }
}

type Action = add(List<(u8, u8)>, List<(u8, u8)>) | remove_last

test "a timetable agrees with a plain solver" (actions: List<Action>) {
  var timetable = Timetable.new(0), events = List<List<Rule>>()
  for action in actions {
    count = events.size + 1
    match action {
      :add(lower, upper) => {
        not_before = lower.map(((event, offset)) => at(Int(event) % count, offset))
        not_after = upper.map(((event, offset)) => at(Int(event) % count, offset))
        events.push(
          not_before.map(b => Rule { earlier: b.event, later: count, gap: b.offset })
            + not_after.map(b => Rule { earlier: count, later: b.event, gap: -b.offset })
        )

        fits = plain_times(count + 1, events.flat_map(rules => rules)) is not none
        expect timetable.add(not_before, not_after) == fits
        if not fits { _ = events.pop() }
      }
      :remove_last => if events.pop() is not none { timetable.remove_last() }
    }

    expect plain_times(events.size + 1, events.flat_map(rules => rules)) == timetable.times
  }
}
