import ../line/samples { acid, etch, put, row, step }

// Rack 1 is in acid, and has etch and water to come.
fn in_acid() -> Line {
  var line = Line.new(row([acid, etch, water]))
  put(edit line, 1, [step(acid, 100, 120), step(etch, 10, 20), step(water, 70, 90)], 0)
  line
}

fn ways_on(line: Line, care: Care) -> List<Leg> {
  legs(line, line.racks[0], care, present_stay(line.racks[0]))
}

const to_etch = Leg { to: :bath(1), stage: :step(1), min_soak: 100 }

fn to_water(min_soak: Int) -> Leg { Leg { to: :bath(2), stage: :rescue, min_soak } }

expect ways_on(in_acid(), :full) == [to_etch]
expect ways_on(in_acid(), :whole_soaks) == [to_etch, to_water(100)]
expect ways_on(in_acid(), :protect) == [to_etch, to_water(0)]
expect ways_on(in_acid(), :salvage) == [to_water(0)]

test "with no bath for its next step, a rack goes to water, or else to the exit" {
  var line = in_acid()
  line.fail_bath(1)
  expect ways_on(line, :full) == [to_water(100)]

  line.fail_bath(2)
  expect ways_on(line, :full) == [Leg { to: :exit, stage: :withdrawn, min_soak: 100 }]
}

test "a rack whose bath failed can't go on" {
  var line = in_acid()
  line.fail_bath(0)
  expect ways_on(line, :protect) == [to_water(0)]
}

test "a rack in water leaves once it's rinsed, and gets a new rinse if that bath failed" {
  var line = Line.new(row([acid, etch, water]))
  put(edit line, 1, [step(water, 70, 90), step(acid, 100, 120)], 2)
  expect ways_on(line, :whole_soaks).last() == Leg { to: :exit, stage: :withdrawn, min_soak: 70 }
  expect ways_on(line, :salvage) == [Leg { to: :exit, stage: :withdrawn, min_soak: 50 }]

  line.fail_bath(2)
  line.repair_bath(2)
  expect ways_on(line, :protect) == [to_water(0)]
}
