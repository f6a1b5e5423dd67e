import ./helpers { celsius, paper_night }
import ./scenario { Scenario }

test "with the backup, two degrees take 1440 ln(62/60) = 47.2 minutes" {
  expect latest_start(Night(paper_night), celsius(18)) == 510 - 48
}

test "with the pump alone, they take 1440 ln(22/20) = 137.2 minutes" {
  night = Night(Scenario { ..paper_night, recovery: :pump_first })
  expect latest_start(night, celsius(18)) == 510 - 138
}

test "a plan that doesn't turn down needs no warm-up" {
  expect latest_start(Night(paper_night), celsius(20)) == 510
}

test "no start will do if the heaters can't hold the house" {
  weak = Scenario { ..paper_night, mild_output: 2000, cold_output: 2000, backup_output: 2000 }
  expect latest_start(Night(weak), celsius(each(18, 20))) is none
}

test "the latest start is found although earlier ones fail" {
  // The pump has almost nothing to spare, and the backup waits for the room to be 3 °C short.
  night = Night(Scenario { ..paper_night, mild_output: 5100, cold_output: 5100, backup_gap: 270 })
  start = latest_start(night, celsius(14)) else panic("there is a start")
  expect start > 300
  early = night.run(Plan { setting: celsius(14), start: 100 })
  expect early.room_at(510).warmth < night.scenario.comfortable_warmth()
}
