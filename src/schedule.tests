expect Outage.read("600-660") == Outage { from: 600, to: 660 }

test "an outage needs two minutes in order" {
  expect Outage.read(each("", "5", "5-", "-5", "5-5", "6-5", "1-2-3", "1--2", "a-b")) is none
}

test "outages may overlap, and come in any order" {
  schedule = Schedule {
    outages: [Outage { from: 7, to: 8 }, Outage { from: 2, to: 5 }, Outage { from: 1, to: 3 }],
  }

  expect List.filled_by(10, minute => minute).filter(minute => schedule.events(minute).is_stale)
    == [1, 2, 3, 4, 7]
}

test "the tank is topped up at 08:00 each day, and at any extra minutes" {
  schedule = Schedule { extra_top_ups: [900, 480, 900] }
  expect List.filled_by(2880, minute => minute).filter(minute => schedule.events(minute).is_top_up)
    == [480, 900, 1920]
}
