test "each lift has its own deadline, which can be replaced or removed" {
  lifts: List<Lift> = [
    :next,
    :from(Stay { place: :bath(0), stage: :step(0) }),
    :from(Stay { place: :bath(1), stage: :step(0) }),
    :to(:step(0)),
    :to(:rescue),
  ]

  var deadlines = Deadlines.new()
  for i, lift in lifts { deadlines.set(lift, i) }

  changed = each(0..lifts.size)
  deadlines.set(lifts[changed], 99)
  expect deadlines.get(lifts[changed]) == 99
  deadlines.remove(lifts[changed])
  for i, lift in lifts {
    expect deadlines.get(lift) == if i == changed { none } else { some(i) }
  }
}
