import ./helpers { celsius, paper_night, patient_night, weak_night }
import ./scenario { Scenario }

test "with the backup, two degrees take 1440 ln(62/60) = 47.2 minutes" {
  expect latest_start(Night(paper_night), :minute, celsius(18)) == 510 - 48
}

test "with the pump alone, they take 1440 ln(22/20) = 137.2 minutes" {
  expect latest_start(Night(patient_night), :minute, celsius(18)) == 510 - 138
}

test "a plan that doesn't turn down needs no warm-up" {
  expect latest_start(Night(paper_night), :minute, celsius(20)) == 510
}

test "no start will do if the heaters can't hold the house" {
  night = Night(Scenario { ..weak_night, backup_output: 2000 })
  expect latest_start(night, each(Spacing.all), celsius(each(18, 20))) is none
}

test "the latest start is found although earlier ones fail" {
  // The pump has almost nothing to spare, and the backup waits for the room to be 3 °C short.
  night = Night(Scenario { ..paper_night, mild_output: 5100, cold_output: 5100, backup_gap: 270 })
  start = latest_start(night, :minute, celsius(14)) else panic("there is a start")
  expect start > 300
  early = Run(night, Plan { setting: celsius(14), start: 100 })
  expect early.room_at(510).warmth < night.scenario.comfortable_warmth()
}

test "on the quarter hour, 05:42 goes back to 05:30, since 05:45 would be late" {
  expect latest_start(Night(paper_night), :quarter_hour, celsius(18)) == 450
  expect latest_start(Night(paper_night), :quarter_hour, celsius(20)) == 510
}

test "the latest quarter hour is found although those on both sides of the latest minute fail" {
  // From 01:59 the room is just cold enough to call a backup that's just large enough. Any earlier
  // and the pump works alone, which takes seven hours.
  night = Night(Scenario {
    ..paper_night,
    mild_output: 6000,
    cold_output: 6000,
    backup_output: 2700,
    backup_gap: 270,
  })

  expect latest_start(night, :minute, celsius(14)) == 239
  expect latest_start(night, :quarter_hour, celsius(14)) == 90
  for start in 90..=510 by 15 {
    warmth = Run(night, Plan { setting: celsius(14), start }).room_at(510).warmth
    expect (warmth == night.scenario.comfortable_warmth()) == (start == 90)
  }
}
