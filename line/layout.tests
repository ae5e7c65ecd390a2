import ./samples { acid, row }

test "travel takes the same time in both directions, and a carry adds the handling" {
  layout = row([acid, water])
  expect layout.travel_time(:entry, :exit) == 30
  expect layout.travel_time(:exit, :bath(0)) == 20
  expect layout.carry_time(:bath(0), :exit) == 50
  expect layout.carry_time(:bath(1), :bath(1)) == 10
}

expect time_to_cover(1, 3) == 334
expect time_to_cover(4_294_967_295, 1) == 4_294_967_295_000

test "a line needs water, and a robot that moves" {
  var layout = row([acid, water])
  layout.validate()
  expect row([acid]).validate() fails :no_rinse_bath

  layout.robot.loaded_speed = each(0, 1001)
  expect layout.validate() fails :bad_speed
}
