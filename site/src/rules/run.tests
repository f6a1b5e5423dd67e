import ./helpers { celsius, paper_night }
import ./scenario { Recovery }

fn degrees_at(night: Night, run: Run, minute: Int) -> F64 {
  F64(run.room_at(minute).warmth) / F64(night.scenario.warmth_at(90))
}

test "holding steady takes 2 kW for eleven and a half hours" {
  night = Night(paper_night)
  run = steady_run(night)
  expect run.electricity == 23 * 3_600_000
  expect run.minutes_in(:pump) == 690
}

test "an unheated house cools as Newton's law says" {
  night = Night(paper_night)
  run = Run(night, Plan { setting: celsius(10), start: 480 })
  expect degrees_at(night, run, 480).is_near(20.0 * (-8.0 / 24.0).exp(), 0.005)
  expect run.minutes_in(:off) == 480
}

test "a setback coasts, holds, rushes back and holds again" {
  run = Run(Night(paper_night), Plan { setting: celsius(18), start: 400 })

  // Cooling takes 1440 ln(20/18) = 151.7 minutes, and warming 1440 ln(62/60) = 47.2.
  modes = [0, 150, 151, 399, 400, 446, 447, 689].map(minute => run.minutes[minute].mode)
  expect modes == [:off, :off, :pump, :pump, :pump_and_backup, :pump_and_backup, :pump, :pump]
}

// The check is in degrees and watts, and shares no arithmetic with the rules.
test "each minute's change of temperature follows from its watts" (
  scenario: Scenario,
  depth: u8,
  start: u8,
) {
  night = Night(scenario)
  run = Run(night, Plan { setting: scenario.comfort - Int(depth) * 3, start: Int(start) * 2 })
  for index, minute in run.minutes {
    indoor = degrees_at(night, run, index)
    outdoor = F64(night.conditions[index].outdoor) / 90.0
    watts = F64(minute.heat()) / 60.0 - F64(scenario.heat_loss) / 10.0 * (indoor - outdoor)
    next = indoor + watts / 60.0 / F64(scenario.heat_storage)
    expect (degrees_at(night, run, index + 1) - next).abs() < 0.000001
  }
}

// The mode of each minute by README.md's rules, in degrees and watts, in weather that doesn't
// change. The pump's output is the same in any weather.
fn plain_modes(scenario: Scenario, plan: Plan) -> List<Mode> {
  (pump, backup) = (F64(scenario.mild_output), F64(scenario.backup_output))
  watts_for_a_degree = F64(scenario.heat_storage) * 60.0
  var indoor = F64(scenario.comfort) / 90.0, is_called = false, modes = List<Mode>()
  for minute in 0..scenario.end_minute() {
    setting = F64(if minute < plan.start { plan.setting } else { scenario.comfort }) / 90.0
    leak = F64(scenario.heat_loss) / 10.0 * (indoor - F64(scenario.outdoor_at_bedtime) / 90.0)
    needed = max((setting - indoor) * watts_for_a_degree + leak, 0.0)
    is_far_short = setting - indoor > F64(scenario.backup_gap) / 90.0 + 0.000001
    if pump <= leak or (scenario.recovery == :rush and is_far_short) { is_called = true }
    if needed <= pump or backup == 0.0 { is_called = false }
    modes.push(match (needed > 0.0 and pump > 0.0, is_called) {
      (false, false) => :off
      (true, false) => :pump
      (true, true) => :pump_and_backup
      (false, true) => :backup
    })

    indoor += (min(needed, if is_called { pump + backup } else { pump }) - leak)
      / watts_for_a_degree
  }

  modes
}

test "the backup joins and leaves at the same minutes as in a plain model" {
  // Holding 20 °C takes 5 kW, so these pumps range from none to one with plenty to spare.
  output = each(0, 4000, 4800, 5300, 10_000)
  for recovery in Recovery.all {
    for (backup_output, backup_gap) in [(0, 90), (700, 0), (10_000, 90), (10_000, 200)] {
      scenario = Scenario {
        ..paper_night,
        mild_output: output,
        cold_output: output,
        backup_output,
        backup_gap,
        recovery,
      }

      for (degrees, start) in [(20, 510), (19, 300), (18, 400), (14, 100), (14, 510)] {
        plan = Plan { setting: celsius(degrees), start }
        modes = Run(Night(scenario), plan).minutes.map(minute => minute.mode)
        expect modes == plain_modes(scenario, plan)
      }
    }
  }
}
