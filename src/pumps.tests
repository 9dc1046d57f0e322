import ./helpers { wait_until }

fn small_pumps() -> Pumps { Pumps.new(Amounts { nutrient: 50, acid: 20 }, 20) }

test "a dose comes off its own pump's allowance, until midnight" {
  var pumps = small_pumps()
  pumps.run(Pulse { pump: :nutrient, ml: 30 })
  wait_until(edit pumps, 1439)
  expect pumps.allowance(:nutrient) == 20 and pumps.allowance(:acid) == 20
  pumps.run(Pulse { pump: :nutrient, ml: 20 })
  expect pumps.allowance(:nutrient) == 0
  pumps.pass_minute()
  expect pumps.allowance(:nutrient) == 50
}

test "the other pump waits for 20 minutes after the latest dose, even past midnight" {
  var pumps = small_pumps()
  wait_until(edit pumps, 1425)
  pumps.run(Pulse { pump: :acid, ml: 1 })
  expect pumps.allowance(:nutrient) == 0
  wait_until(edit pumps, 1430)
  pumps.run(Pulse { pump: :acid, ml: 1 })
  wait_until(edit pumps, 1449)
  expect pumps.allowance(:nutrient) == 0
  pumps.pass_minute()
  expect pumps.allowance(:nutrient) == 50
}

test "the other pump waits for just the mixing period that was given" {
  mixing = each(10..=60)
  var pumps = Pumps.new(Amounts { nutrient: 50, acid: 20 }, mixing)
  pumps.run(Pulse { pump: :nutrient, ml: 1 })
  wait_until(edit pumps, mixing - 1)
  expect pumps.allowance(:acid) == 0
  pumps.pass_minute()
  expect pumps.allowance(:acid) == 20
}
