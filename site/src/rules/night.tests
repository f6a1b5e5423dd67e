import ./helpers { celsius, paper_night }

fn degrees_at(night: Night, run: Run, minute: Int) -> F64 {
  F64(run.room_at(minute).warmth) / F64(night.scenario.warmth_at(90))
}

test "holding steady takes 2 kW for eleven and a half hours" {
  night = Night(paper_night)
  run = night.run(night.steady_plan())
  expect run.electricity == 23 * 3_600_000
  expect run.minutes_in(:pump) == 690
}

test "an unheated house cools as Newton's law says" {
  night = Night(paper_night)
  run = night.run(Plan { setting: celsius(10), start: 480 })
  expect degrees_at(night, run, 480).is_near(20.0 * (-8.0 / 24.0).exp(), 0.005)
  expect run.minutes_in(:off) == 480
}

test "a setback coasts, holds, rushes back and holds again" {
  run = Night(paper_night).run(Plan { setting: celsius(18), start: 400 })

  // Cooling takes 1440 ln(20/18) = 151.7 minutes, and warming 1440 ln(62/60) = 47.2.
  modes = [0, 150, 151, 399, 400, 446, 447, 689].map(minute => run.minutes[minute].mode)
  expect modes == [:off, :off, :pump, :pump, :pump_and_backup, :pump_and_backup, :pump, :pump]
}

// The check is in degrees and watts, and shares no arithmetic with the rules.
test "each minute's change of temperature follows from its watts" (
  scenario: Scenario,
  depth: u8,
  start: u8,
) {
  night = Night(scenario)
  run = night.run(Plan { setting: scenario.comfort - Int(depth) * 3, start: Int(start) * 2 })
  for index, minute in run.minutes {
    indoor = degrees_at(night, run, index)
    outdoor = F64(night.conditions[index].outdoor) / 90.0
    watts = F64(minute.heat()) / 60.0 - F64(scenario.heat_loss) / 10.0 * (indoor - outdoor)
    next = indoor + watts / 60.0 / F64(scenario.heat_storage)
    expect (degrees_at(night, run, index + 1) - next).abs() < 0.000001
  }
}
